// The rule language, written out from README.md's words with none of the program's code, and
// compared with the program on made-up protocols.
import random { Rng }
import ./helpers { output }
import ./made_up { Condition, Kind, Pattern, Rule, Term, Value, Variable, one_of, places }
import ./rule_parser

fn kinds_read(rule: Rule) -> List<Kind> {
  rule.conditions.filter_map(condition => match condition {
    :holds(pattern) | :is_new(pattern) | :lacks(pattern) => some(pattern.kind)
    :compare(_, _, _) => none
  })
}

// Returns this kind, and all those that it depends on within one round.
fn sources(kind: Kind, rules: [Rule]) -> Set<Kind> {
  var found = Set.of([kind])
  for _ in Kind.all {
    for rule in rules {
      if rule.ending == :here and found.has(rule.conclusion.kind) { found.extend(kinds_read(rule)) }
    }
  }

  found
}

// "A rule is refused if it uses `not`, `pick` or arithmetic to conclude something that it depends
// on within one round."
fn is_circular(rule: Rule, rules: [Rule]) -> Bool {
  looping = kinds_read(rule).filter(kind => sources(kind, rules).has(rule.conclusion.kind))
  if rule.ending != :here or looping.is_empty() { return false }
  rule.conditions.any(condition => condition is :lacks(pattern) and looping.has(pattern.kind))
    or not rule.preferences.is_empty()
    or rule.conclusion.terms.any(term => term is :one_more(_))
}

// "A fixed name anywhere after `lowest`, `highest` or `per`" is a mistake.
fn picks_by_a_name(rule: Rule) -> Bool {
  terms = rule.preferences.map(preference => copy preference.term) + rule.per
  terms.any(term => term is :constant(value) and not value.name.is_empty())
}

// Returns some words of the message, if these rules are refused.
fn refusal(rules: [Rule]) -> Text? {
  if rules.any(picks_by_a_name) { return "A variable starts with a capital" }
  if rules.any(rule => is_circular(rule, rules)) { return "depends on this rule in the same round" }
  none
}

test "just those protocols are refused that the model refuses" (seed: u64) {
  var rng = random.new(seed), rules = List<Rule>()
  for at in 0..10 {
    rules.push(made_up.draw_rule(edit rng, "r{at}"))
    if refusal(rules) is some(words) {
      expect rule_parser.parse(made_up.rules_text(rules)) fails problem
        and problem.message.contains(words)
      _ = rules.pop()
    } else {
      expect rule_parser.parse(made_up.rules_text(rules)) succeeds
    }
  }
}

data Fact { kind: Kind, values: List<Value> }

fn Fact.written(self) -> Text {
  made_up.written_fact(@kind, @values.map(value => value.written()))
}

// A node learned a fact. If a rule caused that, `by` says from what.
data Learning { round: Int, node: Text, fact: Fact, by: Derivation? = none }
data Derivation { rule: Text, round: Int, node: Text, premises: List<Fact> }

type Fate = in_the_air | arrived | lost | no_link
data Message { rule: Text, learning: Learning, from: Text, fate: Fate }

// The model never forgets anything. It works out what's held from the dates in its log.
type Model {
  rules: List<Rule>,
  round: Int = 0,
  is_working: Map<(Text, Text), Bool> = Map(),
  delays: Map<(Text, Text), Int> = Map(),
  kept: List<(Text, Fact)> = [],
  log: Map<Text, List<Learning>> = Map(),  // Some of it is for the next round.
  messages: List<Message> = [],
}

fn Model.learn(edit self, learning: Learning) {
  @log.get_or_insert(learning.node, []).push(learning)
}

// Returns the round in which each fact that's held was last learned.
fn Model.held(self, node: Text, round: Int) -> Map<Fact, Int> {
  var dates = Map<Fact, Int>()
  for each in @log.get(node) else [] {
    if each.round <= round < each.round + each.fact.kind.lifetime { dates[each.fact] = each.round }
  }

  dates
}

fn in_order(facts: [Fact]) -> List<Fact> {
  facts.sorted_by(fact => (fact.kind.label, copy fact.values))
}

data Match {
  me: Text,
  now: Int,
  variables: Map<Variable, Value> = Map(),
  premises: List<Fact> = [],
}

fn Match.value(self, term: Term) -> Value {
  match term {
    :anything => panic("`_` is only in patterns")
    :constant(value) => value
    :variable(variable) => @variables[variable]
    :one_more(variable) => Value { number: @variables[variable].number + 1 }
    :me => Value { name: @me }
    :now => Value { number: @now }
  }
}

fn Match.values(self, terms: [Term]) -> List<Value> { terms.map(term => @value(term)) }

fn Match.with_premise(self, pattern: Pattern, fact: Fact) -> Match? {
  if fact.kind != pattern.kind { return none }
  var longer = Match { ..self, premises: @premises + [fact] }
  for at, term in pattern.terms {
    if term is :variable(variable) {
      _ = longer.variables.get_or_insert(variable, fact.values[at])
    }

    if term != :anything and longer.value(term) != fact.values[at] { return none }
  }

  longer
}

fn Match.extended(self, condition: Condition, held: [Fact], new: [Fact]) -> List<Match> {
  is_met = match condition {
    :holds(pattern) => return held.filter_map(fact => @with_premise(pattern, fact))
    :is_new(pattern) => return new.filter_map(fact => @with_premise(pattern, fact))
    :lacks(pattern) => held.all(fact => @with_premise(pattern, fact) is none)
    :compare(left, symbol, right) => {
      (a, b) = (@value(left), @value(right))
      if symbol == "!=" {
        a != b
      } else {
        symbol.has(if a < b { '<' } else if a > b { '>' } else { '=' })
      }
    }
  }

  if is_met { [self] } else { [] }
}

// `pick`, as a series of eliminations among the matches of one group.
fn best(group: [Match], rule: Rule) -> Match {
  var left = copy group
  for preference in rule.preferences {
    keys = left.map(each => each.value(preference.term))
    wanted = if preference.is_highest { keys.max() } else { keys.min() }
    left.retain(each => each.value(preference.term) == wanted)
  }

  left[0]
}

fn Model.matches(self, rule: Rule, node: Text) -> List<Match> {
  if (@round - 1) % rule.period != 0 { return [] }
  held = in_order(@held(node, @round).keys())
  held_before = @held(node, @round - 1)
  new = held.filter(fact => not held_before.has(fact))
  var found: List<Match> = [Match { me: node, now: @round }]
  for condition in rule.conditions {
    found = found.flat_map(each => each.extended(condition, held, new))
  }

  if rule.preferences.is_empty() { return found }
  found.group_by(each => each.values(rule.per)).map((_, group) => best(group, rule))
}

fn Model.run_rule(edit self, rule: Rule, node: Text) {
  var sent = Set<(Text, Fact)>()
  for each in @matches(rule, node) {
    fact = Fact { kind: rule.conclusion.kind, values: each.values(rule.conclusion.terms) }
    by = Derivation { rule: rule.name, round: @round, node, premises: each.premises }
    match rule.ending {
      :here => @learn(Learning { round: @round, node, fact, by })
      :next_round => @learn(Learning { round: @round + 1, node, fact, by })
      :send(address) => {
        to = each.value(address).written()
        if not sent.add((to, fact)) { continue }
        fate: Fate = match @is_working.get((node, to)) {
          some(true) => :in_the_air
          some(false) => :lost
          none => :no_link
        }

        delay = @delays.get((node, to)) else 1
        learning = Learning { round: @round + delay, node: to, fact, by }
        @messages.push(Message { rule: rule.name, learning, from: node, fate })
      }
    }
  }
}

fn Model.take_turn(edit self, node: Text) {
  // A kind that depends on another has more sources than that one, unless they're in a loop.
  local = @rules.filter(rule => rule.ending == :here)
  levels = local.group_by(rule => sources(rule.conclusion.kind, local).size)
  for level in levels.keys().sorted() {
    loop {
      before = @held(node, @round)
      for rule in levels[level] { @run_rule(rule, node) }
      if @held(node, @round) == before { break }
    }
  }

  for rule in @rules.filter(rule => rule.ending != :here) { @run_rule(rule, node) }
}

fn Model.play(edit self) {
  @round += 1
  for (node, fact) in copy @kept { @learn(Learning { round: @round, node, fact }) }
  for at in 0..@messages.size {
    message = @messages[at]
    if message.fate != :in_the_air { continue }
    if not @is_working[(message.from, message.learning.node)] {
      @messages[at].fate = :lost
    } else if message.learning.round == @round {
      @learn(message.learning)
      @messages[at].fate = :arrived
    }
  }

  for node in places { @take_turn(node) }
}

// Each of these makes a change, and returns the line of a script that makes it too.
fn Model.link(edit self, one: Text, other: Text) -> Text {
  for (from, to) in [(one, other), (other, one)] {
    @is_working[(from, to)] = true
    @kept.push((from, Fact { kind: :neighbor, values: [Value { name: to }] }))
  }

  "link {one} {other}\n"
}

fn Model.draw_change(edit self, edit rng: Rng) -> Text {
  (node, other) = (one_of(edit rng, places), one_of(edit rng, places))
  kind = one_of(edit rng, made_up.declared)
  fact = Fact { kind, values: made_up.draw_values(edit rng, kind) }
  if rng.chance(0.3) and node != other {
    is_working = @is_working.get((node, other)) else return @link(node, other)
    @is_working[(node, other)] = not is_working
    return "{if is_working { "cut" } else { "restore" }} {node} > {other}\n"
  }

  if @is_working.has((node, other)) and rng.chance(0.4) {
    delay = rng.between(1, 4)
    @delays[(node, other)] = delay
    if rng.chance(0.5) { return "delay {node} > {other} {delay}\n" }
    @delays[(other, node)] = delay
    return "delay {node} {other} {delay}\n"
  }

  if rng.chance(0.7) {
    @learn(Learning { round: @round + 1, node, fact })
    return "give {node} {fact.written()}\n"
  }

  if @kept.find_where(((at, kept)) => at == node and kept.kind == kind) is some(at) {
    return "stop {node} {@kept.remove(at).1.written()}\n"
  }

  @kept.push((node, fact))
  "keep {node} {fact.written()}\n"
}

// Returns a protocol that isn't refused, and a script that sets up its village.
fn draw_start(edit rng: Rng) -> (Model, Text) {
  var rules = List<Rule>()
  for at in 0..rng.between(3, 10) {
    rules.push(made_up.draw_rule(edit rng, "r{at}"))
    if refusal(rules) is not none { _ = rules.pop() }
  }

  var model = Model { rules }
  script = model.link("c", "b") + model.link("a", "b") + model.link("c", "d")
  (model, script)
}

fn Model.draw_round(edit self, edit rng: Rng) -> Text {
  changes = List.filled_by(rng.below(if @round == 0 { 16 } else { 6 }), _ => @draw_change(edit rng))
  @play()
  "{changes.join("")}run 1\n"
}

// What `watch`, `show` and `traffic` print of the last round, without the routes.
fn Model.report(self) -> List<Text> {
  var changes = List<Text>(), beliefs = List<Text>()
  for node in places {
    (had, has) = (@held(node, @round - 1), @held(node, @round))
    for fact in shown(had) {
      if not has.has(fact) {
        changes.push("round {@round}: {node} loses {fact.written()}")
      }
    }

    if shown(has).is_empty() { beliefs.push("{node} (nothing)") }
    for at, fact in shown(has) {
      if not had.has(fact) {
        changes.push("round {@round}: {node} gains {fact.written()}")
      }

      label = if at == 0 { "{node} " } else { "" }
      beliefs.push("{label}{fact.written()} {has[fact] + fact.kind.lifetime}")
    }
  }

  senders = @rules.filter(rule => rule.ending is :send(_)).map(rule => copy rule.name)
  traffic = (senders + ["(all)"]).map(rule => {
    sent = @messages.filter(message => rule == message.rule or rule == "(all)")
    counts = [Fate.arrived, :lost, :no_link, :in_the_air].map(
      fate => "{sent.count(message => message.fate == fate)}"
    )
    "{rule} {sent.size} {counts.join(" ")}"
  })

  changes + beliefs + traffic
}

fn shown(dates: Map<Fact, Int>) -> List<Fact> {
  in_order(dates.keys()).filter(fact => fact.kind != :neighbor)
}

// The columns of a table are at least two spaces apart.
fn cells(row: Str) -> List<Text> {
  row.split_text("  ").map(cell => copy cell.trim()).filter(cell => not cell.is_empty())
}

fn without_routes(printed: Str) -> List<Text> {
  var kept = List<Text>(), is_in_beliefs = false
  for line in printed.lines() {
    if line.starts_with("round") { kept.push(line.cut_text(" by ").0) }
    if not line.starts_with(" ") {
      is_in_beliefs = line.starts_with("Beliefs")
      continue
    }

    var row = cells(line)
    if row[0] is "node" | "rule" { continue }
    if is_in_beliefs and row.size > 2 { row.truncate(row.size - 2) }
    kept.push(row.join(" "))
  }

  kept
}

test "beliefs, expiry and traffic match the model, which follows no routes" (seed: u64) {
  var rng = random.new(seed)
  var (model, script) = draw_start(edit rng)
  var expected = List<Text>()
  for _ in 0..8 {
    script += "watch\n{model.draw_round(edit rng)}show\ntraffic\n"
    expected.append(model.report())
  }

  expect without_routes(output(made_up.rules_text(model.rules), script, seed)) == expected
}

// A row of what `why` prints.
data Row { round: Int, node: Text, belief: Text, how: Text }

fn rows_of(explanation: Str) -> List<Row> {
  explanation.lines()[2..].map(line => {
    [round, node, belief, how] = cells(line) else panic("a row has four cells")
    Row { round: round.to_int() else panic("it starts with a round"), node, belief, how }
  })
}

// Says whether this is what `row` describes, and came from what `earlier` describes.
fn Model.is_step(self, learning: Learning, row: Row, earlier: Row?) -> Bool {
  if learning.round != row.round or learning.fact.written() != row.belief { return false }
  by = learning.by else {
    how = if learning.fact.kind == :neighbor { "from its links" } else { "from the script" }
    return earlier is none and row.how == how
  }

  source = if by.node != row.node {
    "from {by.node}, "
  } else if by.round != row.round {
    "from the round before, "
  } else {
    ""
  }

  lead = earlier else return by.premises.is_empty() and row.how == "{source}by {by.rule}"
  for at, premise in by.premises {
    if lead.node != by.node or lead.belief != premise.written() { continue }

    // A loop of rules may use a fact first, and then refresh it.
    is_latest = lead.round == @held(by.node, by.round).get(premise)
      or (source == "" and lead.round == @held(by.node, by.round - 1).get(premise))
    others = (by.premises[..at] + by.premises[at + 1..]).map(other => other.written())
    with_others = if others.is_empty() { "" } else { " with {others.join(", ")}" }
    if is_latest and row.how == "{source}by {by.rule}{with_others}" { return true }
  }

  false
}

test "each step that `why` gives really happened, and `show` gives the nodes on the way" (
  seed: u64,
) {
  var rng = random.new(seed)
  var (model, script) = draw_start(edit rng)
  for _ in 0..rng.between(1, 10) { script += model.draw_round(edit rng) }
  rules_text = made_up.rules_text(model.rules)
  for node in places {
    held = model.held(node, model.round)
    if shown(held).is_empty() { continue }
    printed = output(rules_text, "{script}traffic\nshow at {node}\nwhy at {node}")
    sections = printed.split_text("\n\n").list().last_items(shown(held).size + 1)
    for at, fact in shown(held) {
      rows = rows_of(sections[at + 1])
      last = rows[rows.size - 1]
      expect (last.round, last.node, last.belief) == (held[fact], node, fact.written())
      for step, row in rows {
        expect model.log[row.node].any(each => model.is_step(each, row, rows.get(step - 1)))
      }

      var route = rows.map(row => copy row.node)
      route.dedup()

      // A rule that matches no fact leaves no row at its sender.
      if rows[0].how.words().list() is ["from", sender, "by", _] {
        route.insert(0, sender.trim_suffix(","))
      }

      expect sections[0].lines()[at + 2].ends_with("  {route.join(" > ")}")
    }
  }
}
