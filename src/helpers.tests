// Helpers that several modules' tests share.
import ./arrivals { Arrival }
import ./facts { Fact }
import ./findings { Finding, findings }
import ./memory { Memory }
import ./node { Node, Turn, take_turn }
import ./rule_parser
import ./rules { Program }
import ./script
import ./simulation
import ./syntax

// The rules of README.md's first try.
pub const offers = """
  fact uplink lasts 1
  fact offer(via, hops) lasts 3
  fact route(via, hops) lasts 1
  rule announce: if uplink, neighbor(N) send offer(me, 1) to N
  rule choose: if offer(Via, Hops) pick lowest Hops then route(Via, Hops)
  rule relay: if route(Via, Hops), neighbor(N), N != Via send offer(me, Hops + 1) to N
  """

// Reads facts such as "up, route(mill, 2)".
pub fn facts_of(text: Str, program: Program) -> List<Fact> {
  if text.is_empty() { return [] }
  var input = syntax.scanner(text)
  syntax.comma_list(edit input, (edit rest) => {
    (kind, values) = syntax.fact(edit rest, program.kinds, (edit inner) => syntax.value(edit inner))
    Fact { kind, values }
  })
}

// Returns all that a run prints.
pub fn output(rules_text: Str, script_text: Str, seed: u64? = none) -> Text {
  program = rule_parser.parse(rules_text)
  var printed = ""
  simulation.run(program, script.parse(script_text, program.kinds), seed, text => printed.add(text))
  printed
}

const declarations = """
  fact up lasts 1  fact one(a) lasts 1  fact two(a, b) lasts 1  fact three(a, b, c) lasts 1
  fact out(a) lasts 1

  """

// Returns what a rule finds at the mill, which holds these facts.
pub fn findings_at_mill(rule: Str, held: Str, round: Int = 1) -> List<Finding> {
  program = rule_parser.parse(declarations + rule)
  var memory = Memory.new(program.lookups)
  for _ in 0..round { memory.begin_round() }
  for fact in facts_of(held, program) { memory.learn(fact, :script) }
  findings(program.rules[0], "mill", memory)
}

// Returns the same as text, given what follows the rule's name.
pub fn found(body: Str, held: Str) -> Text {
  findings_at_mill("rule r: {body}", held)
    .map(each => if each.to is some(to) { "{each.fact} to {to}" } else { "{each.fact}" })
    .join(" ")
}

// Runs the mill for a round for each entry, which lists the facts that arrive in that round.
pub fn turns(rules_text: Str, rounds: [Str]) -> List<Turn> {
  program = rule_parser.parse(rules_text)
  var node = Node { name: "mill", memory: Memory.new(program.lookups) }, all = List<Turn>()
  for arriving in rounds {
    turn = take_turn(program, node, facts_of(arriving, program)
      .map(fact => Arrival { fact, cause: :script }))
    node = turn.node
    all.push(turn)
  }

  all
}

// Returns what it believes after each of those rounds.
pub fn beliefs(rules_text: Str, rounds: [Str]) -> List<Text> {
  turns(rules_text, rounds)
    .map(turn => turn.node.memory.beliefs.keys().map(fact => fact.text()).join(" "))
}
