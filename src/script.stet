// Reads a script, which has a command on each line. All of it is checked before any of it runs.
import scan { ParseError, Scanner }
import ./facts { Fact, Kind, Value }
import ./following { Follow, Pattern }
import ./radio { Delay, Direction, LinkState }
import ./rules
import ./syntax { comma_list, eat_keyword, token_start }

pub type Command =
  | change(Change, written: Text)
  | run(rounds: Int)
  | show(Selection)
  | why(Selection)
  | watch(Selection)
  | unwatch
  | traffic
  | follow(Follow)
  | reach(Selection)
  | outages(Selection)

pub type Change =
  | add_node(Text)
  | set_links(List<Direction>, LinkState)
  | set_delays(List<Direction>, Delay)
  | give(node: Text, Fact)
  | keep(node: Text, Fact)
  | stop(node: Text, Fact)

// Which beliefs to report, as in `route, offer at mill, barn`.
pub data Selection { kinds: List<Kind> = [], nodes: List<Text> = [] }

pub fn Selection.has_node(self, name: Str) -> Bool { @nodes.is_empty() or @nodes.has(name) }

// `neighbor` only repeats the script, so it's left out unless it's asked for.
pub fn Selection.has_kind(self, kind: Kind) -> Bool {
  if @kinds.is_empty() { kind != rules.neighbor } else { @kinds.has(kind) }
}

// Whether the commands so far have checked a round that `reach` or `outages` could report on.
pub type Checking = not_following | waiting_for_a_run | checked

pub fn Checking.after(self, command: Command) -> Checking {
  if command is :follow(_) { return :waiting_for_a_run }
  if command is :run(_) and self == :waiting_for_a_run { :checked } else { self }
}

// What the lines so far have set up, so that a misspelled name is caught.
type Parser {
  kinds: Map<Text, Kind>,
  nodes: Set<Text> = Set(),
  links: Set<Direction> = Set(),
  kept: Set<(Text, Fact)> = Set(),
  checking: Checking = :not_following,
}

pub fn parse(text: Str, kinds: Map<Text, Kind>) -> List<Command> {
  var parser = Parser { kinds }, commands = List<Command>()
  for index, line in text.lines() {
    var input = syntax.scanner(line)
    if input.skip_to_token() is none { continue }
    {
      command = parser.command(edit input)
      parser.checking = parser.checking.after(command)
      commands.push(command)
      if input.skip_to_token() is not none { fail input.error("expected the end of the line") }
    } catch e {
      fail ParseError { ..e, line: index + 1 }
    }
  }

  commands
}

fn Parser.command(edit self, edit input: Scanner) -> Command {
  start = input.offset()
  change: Change = match syntax.word(edit input) {
    "run" => return :run(syntax.count_of_rounds(edit input))
    "show" => return :show(@selection(edit input))
    "why" => return :why(@selection(edit input))
    "watch" => return :watch(@selection(edit input))
    "unwatch" => return :unwatch
    "traffic" => return :traffic
    "follow" => return :follow(@follow(edit input))
    "reach" => return :reach(@checked_nodes(edit input, start))
    "outages" => return :outages(@checked_nodes(edit input, start))
    "node" => :add_node(@new_or_known_node(edit input))
    "link" => :set_links(@new_links(edit input), :working)
    "cut" => :set_links(@known_link(edit input), :cut)
    "restore" => :set_links(@known_link(edit input), :working)
    "delay" => :set_delays(@known_link(edit input), delay(edit input))
    "give" => :give(@known_node(edit input), @fact(edit input))
    "keep" => @keep(edit input)
    "stop" => @stop(edit input)
    else => fail input.error_at(
      start,
      "expected node, link, cut, restore, delay, give, keep, stop, run, show, why, watch, unwatch, "
        + "traffic, follow, reach or outages",
    )
  }

  :change(change, input.text.cut('#').0.trim())
}

fn Parser.new_or_known_node(edit self, edit input: Scanner) -> Text {
  name = syntax.name(edit input, "a node")
  _ = @nodes.add(name)
  name
}

fn Parser.known_node(self, edit input: Scanner) -> Text {
  start = token_start(edit input)
  name = syntax.name(edit input, "a node")
  if not @nodes.has(name) {
    fail input.error_at(start, "no `link` or `node` above has named `{name}`")
  }

  name
}

// Reads `a b c`, which links a with b, and b with c.
fn Parser.new_links(edit self, edit input: Scanner) -> List<Direction> {
  var from = @new_or_known_node(edit input), directions = List<Direction>()
  while directions.is_empty() or input.skip_to_token() is not none {
    start = token_start(edit input)
    to = @new_or_known_node(edit input)
    if to == from {
      fail input.error_at(start, "a node can't be linked to itself")
    }

    for direction in both_ways(from, to) {
      if not @links.add(direction) {
        fail input.error_at(start, "`{from}` and `{to}` are already linked")
      }

      directions.push(direction)
    }

    from = to
  }

  directions
}

// Reads `a b` for both directions, or `a > b` for one.
fn Parser.known_link(self, edit input: Scanner) -> List<Direction> {
  start = token_start(edit input)
  from = @known_node(edit input)
  is_one_way = input.eat_token(">")
  to = @known_node(edit input)
  if not @links.has(Direction { from, to }) {
    fail input.error_at(start, "there's no link between `{from}` and `{to}`")
  }

  if is_one_way { [Direction { from, to }] } else { both_ways(from, to) }
}

fn both_ways(a: Str, b: Str) -> List<Direction> {
  [Direction { from: a, to: b }, Direction { from: b, to: a }]
}

fn delay(edit input: Scanner) -> Delay {
  start = token_start(edit input)
  Delay.of(syntax.count_of_rounds(edit input))
    else fail input.error_at(start, "a delay can be at most {radio.longest_delay} rounds")
}

fn Parser.fact(self, edit input: Scanner) -> Fact {
  start = token_start(edit input)
  (kind, values) = syntax.fact(edit input, @kinds, (edit rest) => syntax.value(edit rest))
  if kind == rules.neighbor {
    fail input.error_at(start, "only `link` can make a neighbor")
  }

  Fact { kind, values }
}

fn Parser.keep(edit self, edit input: Scanner) -> Change {
  node = @known_node(edit input)
  fact = @fact(edit input)
  _ = @kept.add((node, fact))
  :keep(node, fact)
}

fn Parser.stop(edit self, edit input: Scanner) -> Change {
  node = @known_node(edit input)
  start = token_start(edit input)
  fact = @fact(edit input)
  if not @kept.swap_remove((node, fact)) {
    fail input.error_at(start, "`{fact}` isn't being kept at `{node}`")
  }

  :stop(node, fact)
}

fn Parser.selection(self, edit input: Scanner) -> Selection {
  var selection = Selection {}
  if input.skip_to_token() is none { return selection }
  if not eat_keyword(edit input, "at") {
    selection.kinds = comma_list(edit input, (edit rest) => syntax.kind(edit rest, @kinds))
    if not eat_keyword(edit input, "at") { return selection }
  }

  selection.nodes = comma_list(edit input, (edit rest) => @known_node(edit rest))
  selection
}

// Reads `route(_, Via, _) to uplink`.
fn Parser.follow(self, edit input: Scanner) -> Follow {
  start = token_start(edit input)
  (kind, slots) = syntax.fact(edit input, @kinds, (edit rest) => route_slot(edit rest))
  hop_at = slots.find(:next_hop)
    else fail input.error_at(start, "this pattern needs a variable, for the next hop")
  if slots[hop_at + 1..].has(:next_hop) {
    fail input.error_at(start, "only the next hop can be a variable, so use `_` for the rest")
  }

  syntax.expect_keyword(edit input, "to")
  values = slots.map(slot => if slot is :other(value) { value } else { none })
  Follow { route: Pattern { kind, values }, hop_at, gateway: @gateway(edit input) }
}

type RouteSlot = next_hop | other(Value?)

fn route_slot(edit input: Scanner) -> RouteSlot {
  if not syntax.is_at_variable(edit input) { return :other(value_or_blank(edit input)) }
  _ = syntax.word(edit input)
  :next_hop
}

fn Parser.gateway(self, edit input: Scanner) -> Pattern {
  (kind, values) = syntax.fact(edit input, @kinds, (edit rest) => {
    if syntax.is_at_variable(edit rest) {
      fail rest.error("a gateway's pattern can't have a variable, so use `_`")
    }

    value_or_blank(edit rest)
  })

  Pattern { kind, values }
}

fn value_or_blank(edit input: Scanner) -> Value? {
  if eat_keyword(edit input, "_") { none } else { syntax.value(edit input) }
}

// Reads the rest of a command that begins at `start`, and reports on what `follow` has found.
fn Parser.checked_nodes(self, edit input: Scanner, start: Size) -> Selection {
  match @checking {
    :not_following => fail input.error_at(start, "this needs a `follow` above it")
    :waiting_for_a_run =>
      fail input.error_at(start, "there's been no `run` since the last `follow`")
    :checked => {}
  }

  if input.skip_to_token() is none { return Selection {} }
  syntax.expect_keyword(edit input, "at")
  Selection { nodes: comma_list(edit input, (edit rest) => @known_node(edit rest)) }
}
