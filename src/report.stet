// The tables that a script asks for.
import unicode
import ./beliefs { Belief }
import ./facts { Fact }
import ./following { Follower, Reach, Uptime }
import ./node { Node }
import ./radio { Tally }
import ./rules { Program }
import ./script { Selection }
import ./shortening { names_at_an_end }
import ./trails { Cause, Reason, Step }
import ./village { Village }

pub fn beliefs(village: Village, selection: Selection) -> Text {
  claim trails.steps_to never called  // A trail can be as long as the run.

  var rows: List<List<Text>> = [["node", "belief", "gone in round", "from", "route"]]
  for roof in village.roofs {
    if selection.has_node(roof.node.name) { rows.append(belief_rows(roof.node, selection)) }
  }

  "Beliefs after round {village.round}\n{indented_table(rows, [:left, :left, :right])}"
}

fn belief_rows(node: Node, selection: Selection) -> List<List<Text>> {
  spec shown = node.memory.beliefs.entries().filter(entry => selection.has_kind(entry.key.kind))
  claim result.size == max(shown.size, 1)
    and every at, entry in shown { is_row_for(result[at], entry.key, entry.value, node.name) }

  var rows = List<List<Text>>()
  for at, entry in node.memory.beliefs.iter() {
    spec all = node.memory.beliefs.entries()
    spec done = all[..at].filter(each => selection.has_kind(each.key.kind))

    invariant at <= all.size and identical(_rest.remaining(), all[at..])
    invariant rows.size == done.size
    invariant every row, each in done { is_row_for(rows[row], each.key, each.value, node.name) }

    if selection.has_kind(entry.key.kind) {
      rows.push(belief_row(entry.key, entry.value, node.name))
    }
  }

  if rows.is_empty() { return [[node.name, "(nothing)"]] }
  rows[0][0] = node.name
  rows
}

// The first cell is for the node's name, which only its first row has.
fn belief_row(fact: Fact, belief: Belief, holder: Str) -> List<Text> {
  claim is_row_for(result, fact, belief, holder)

  step = belief.last_refresh
  ["", fact.text(), "{belief.expiry()}", source(step.cause), route(step, holder)]
}

spec fn is_row_for(row: [Text], fact: Fact, belief: Belief, holder: Text) -> Bool {
  row is [_, written, gone_in_round, _, way]
    and written == fact.text()
    and gone_in_round == signed_decimal(belief.expiry())
    and way == route(belief.last_refresh, holder)
}

fn source(cause: Cause) -> Text {
  match cause {
    :script => "(script)"
    :link => "(link)"
    :concluded(reason) | :deferred(reason) | :received(_, reason) => reason.rule
  }
}

// A route names each sender, and then the node that holds the belief.
fn route(step: Frozen<Step>, holder: Str) -> Text {
  shortening.written(
    step.hops + 1,
    () => last_names(step, holder, step.hops + 1),
    () => (trails.first_senders(step), last_names(step, holder, names_at_an_end)),
  )
}

fn last_names(step: Frozen<Step>, holder: Str, count: Int) -> List<Str> {
  var names = trails.last_senders(step, count - 1)
  names.push(holder)
  names
}

// Lists each step of the trail of each selected belief.
pub fn explanations(village: Village, selection: Selection) -> Text {
  var parts = List<Text>()
  for roof in village.roofs {
    name = roof.node.name
    if not selection.has_node(name) { continue }
    for (fact, belief) in roof.node.memory.beliefs.pairs() {
      if not selection.has_kind(fact.kind) { continue }
      heading = "Why {name} believes {fact} after round {village.round}"
      parts.push("{heading}\n{explanation(belief.last_refresh, name)}")
    }
  }

  if parts.is_empty() { "No such belief after round {village.round}\n" } else { parts.join("\n") }
}

fn explanation(last: Frozen<Step>, holder: Str) -> Text {
  nodes = trails.route(last, holder)
  var rows: List<List<Text>> = [["round", "node", "belief", "how"]]
  for step in trails.steps_to(last) {
    rows.push(["{step.round}", nodes[step.hops], step.fact.text(), how(step.cause)])
  }

  indented_table(rows, [:right])
}

fn how(cause: Cause) -> Text {
  match cause {
    :script => "from the script"
    :link => "from its links"
    :concluded(reason) => "by {rule_and_others(reason)}"
    :deferred(reason) => "from the round before, by {rule_and_others(reason)}"
    :received(sender, reason) => "from {sender}, by {rule_and_others(reason)}"
  }
}

fn rule_and_others(reason: Reason) -> Text {
  if reason.others.is_empty() { return reason.rule }
  "{reason.rule} with {reason.others.map(fact => fact.text()).join(", ")}"
}

// Returns a line for each selected belief that the last round took away or brought.
pub fn changes(village: Village, selection: Selection) -> List<Text> {
  claim trails.steps_to never called  // A trail can be as long as the run.

  var lines = List<Text>()
  for roof in village.roofs {
    name = roof.node.name
    if not selection.has_node(name) { continue }
    for fact in roof.node.memory.lost
        .filter(each => selection.has_kind(each.kind))
        .keys()
        .sorted() {
      lines.push("round {village.round}: {name} loses {fact}")
    }

    for (fact, belief) in roof.node.memory.gained.pairs() {
      if not selection.has_kind(fact.kind) { continue }
      way = if belief.last_refresh.hops == 0 {
        ""
      } else {
        " by {route(belief.last_refresh, name)}"
      }

      lines.push("round {village.round}: {name} gains {fact}{way}")
    }
  }

  lines
}

pub fn traffic(village: Village, program: Program) -> Text {
  var rows: List<List<Text>> = [["rule", "sent", "arrived", "lost", "no link", "in the air"]]
  var total = Tally {}
  for rule in program.rules {
    if rule.conclusion.destination is not :neighbor(_) { continue }
    tally = village.radio.tally(rule.name)
    rows.push(traffic_row(rule.name, tally))
    total.sent += tally.sent
    total.arrived += tally.arrived
    total.lost += tally.lost
    total.no_link += tally.no_link
  }

  rows.push(traffic_row("(all)", total))
  "Messages up to round {village.round}\n{indented_table(rows, [:left, :right, :right, :right, :right, :right])}"
}

fn traffic_row(label: Str, tally: Tally) -> List<Text> {
  [
    label,
    "{tally.sent}",
    "{tally.arrived}",
    "{tally.lost}",
    "{tally.no_link}",
    "{tally.in_the_air()}",
  ]
}

pub fn reach(latest: Reach, selection: Selection) -> Text {
  var rows: List<List<Text>> = [["node", "state", "path"]]
  for at, name in latest.names {
    if selection.has_node(name) { rows.push([name, latest.state(at).label, path(latest, at)]) }
  }

  "Reach after round {latest.round}\n{indented_table(rows, [])}"
}

// Returns a line for each selected node that has just had its first check, or changed its state.
pub fn state_changes(follower: Follower, selection: Selection) -> List<Text> {
  var lines = List<Text>()
  latest = follower.latest
  for at, name in latest.names {
    if not follower.uptimes[name].has_changed or not selection.has_node(name) { continue }
    state = latest.state(at)
    status = if state == :online { "online" } else { "offline ({state.label})" }
    lines.push("round {latest.round}: {name} is {status}: {path(latest, at)}")
  }

  lines
}

fn path(latest: Reach, at: Size) -> Text {
  size = latest.path_size(at)
  shortening.written(
    size,
    () => latest.path_start(at, size),
    () => (latest.path_start(at, names_at_an_end), latest.path_end(at)),
  )
}

pub fn outages(follower: Follower, selection: Selection) -> Text {
  var rows: List<List<Text>> = [["node", "online", "offline", "misled", "outages", "longest"]]
  var total = Uptime {}
  for name in follower.latest.names {
    if not selection.has_node(name) { continue }
    uptime = follower.uptimes[name]
    rows.push(outage_row(name, uptime))
    total.online += uptime.online
    total.offline += uptime.offline
    total.misled += uptime.misled
    total.outages += uptime.outages
    total.longest_outage = max(total.longest_outage, uptime.longest_outage)
  }

  rows.push(outage_row("(all)", total))
  heading = "Outages in rounds {follower.started_after + 1} to {follower.latest.round}"
  "{heading}\n{indented_table(rows, [:left, :right, :right, :right, :right, :right])}"
}

fn outage_row(label: Str, uptime: Uptime) -> List<Text> {
  Uptime { online, offline, misled, outages: count, longest_outage, .. } = uptime
  [label, "{online}", "{offline}", "{misled}", "{count}", "{longest_outage}"]
}

fn indented_table(rows: [List<Text>], alignments: [unicode.Align]) -> Text {
  unicode.format_table(rows, alignments).lines().map(line => "  {line}\n").join("")
}
