// The tables that a script asks for.
import unicode
import ./radio { Tally }
import ./rules { Program }
import ./script { Selection }
import ./trails { Cause, Step }
import ./village { Village }

pub fn beliefs(village: Village, selection: Selection) -> Text {
  var rows: List<List<Text>> = [["node", "belief", "gone in round", "from", "route"]]
  for roof in village.roofs {
    name = roof.node.name
    if not selection.has_node(name) { continue }

    var label = copy name
    for (fact, belief) in roof.node.memory.beliefs.pairs() {
      if not selection.has_kind(fact.kind) { continue }
      step = belief.last_refresh
      rows.push([
        replace(edit label, ""),
        fact.text(),
        "{belief.expiry()}",
        source(step.cause),
        route(step, name),
      ])
    }

    if not label.is_empty() { rows.push([label, "(nothing)"]) }
  }

  "Beliefs after round {village.round}\n{indented_table(rows, [:left, :left, :right])}"
}

fn source(cause: Cause) -> Text {
  match cause {
    :script => "(script)"
    :link => "(link)"
    :concluded(reason) | :received(_, reason) => reason.rule
  }
}

// A belief that's going round in a loop has a longer route in each round, so only its ends are
// shown.
fn route(step: Frozen<Step>, holder: Str) -> Text {
  nodes = trails.route(step, holder)
  if nodes.size <= 12 { return nodes.join(" > ") }
  "{nodes.first_items(5).join(" > ")} > ({nodes.size - 10} more) > {nodes.last_items(5).join(" > ")}"
}

pub fn traffic(village: Village, program: Program) -> Text {
  var rows: List<List<Text>> = [["rule", "sent", "arrived", "lost", "no link", "in the air"]]
  var total = Tally {}
  for rule in program.rules {
    if rule.conclusion.destination is not :neighbor(_) { continue }
    tally = village.radio.tally(rule.name)
    in_the_air = village.radio.in_the_air.count(message => message.reason.rule == rule.name)
    rows.push(traffic_row(rule.name, tally, in_the_air))
    total.sent += tally.sent
    total.arrived += tally.arrived
    total.lost += tally.lost
    total.no_link += tally.no_link
  }

  rows.push(traffic_row("(all)", total, village.radio.in_the_air.size))
  "Messages up to round {village.round}\n{indented_table(rows, [:left, :right, :right, :right, :right, :right])}"
}

fn traffic_row(label: Str, tally: Tally, in_the_air: Int) -> List<Text> {
  [label, "{tally.sent}", "{tally.arrived}", "{tally.lost}", "{tally.no_link}", "{in_the_air}"]
}

fn indented_table(rows: [List<Text>], alignments: [unicode.Align]) -> Text {
  unicode.format_table(rows, alignments).lines().map(line => "  {line}\n").join("")
}
