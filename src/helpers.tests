// Helpers that several modules' tests share.
import ./facts { Fact }
import ./rule_parser
import ./rules { Program }
import ./script
import ./simulation
import ./syntax

// The rules of README.md's first try.
pub const offers = """
  fact uplink lasts 1
  fact offer(via, hops) lasts 3
  fact route(via, hops) lasts 1
  rule announce: if uplink, neighbor(N) send offer(me, 1) to N
  rule choose: if offer(Via, Hops) pick lowest Hops then route(Via, Hops)
  rule relay: if route(Via, Hops), neighbor(N), N != Via send offer(me, Hops + 1) to N
  """

// Reads facts such as "up, route(mill, 2)".
pub fn facts_of(text: Str, program: Program) -> List<Fact> {
  if text.is_empty() { return [] }
  var input = syntax.scanner(text)
  syntax.comma_list(edit input, (edit rest) => {
    (kind, values) = syntax.fact(edit rest, program.kinds, (edit inner) => syntax.value(edit inner))
    Fact { kind, values }
  })
}

// Returns all that a run prints.
pub fn output(rules_text: Str, script_text: Str, seed: u64? = none) -> Text {
  program = rule_parser.parse(rules_text)
  var printed = ""
  simulation.run(program, script.parse(script_text, program.kinds), seed, text => printed.add(text))
  printed
}
