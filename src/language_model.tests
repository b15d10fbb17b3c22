// The rule language, written out from README.md's words with none of the program's code, and
// compared with the program on made-up protocols.
import random { Rng }
import ./made_up { Kind, Rule }
import ./rule_parser

fn kinds_read(rule: Rule) -> List<Kind> {
  rule.conditions.filter_map(condition => match condition {
    :holds(pattern) | :is_new(pattern) | :lacks(pattern) => some(pattern.kind)
    :compare(_, _, _) => none
  })
}

// Returns this kind, and all those that it depends on within one round.
fn sources(kind: Kind, rules: [Rule]) -> Set<Kind> {
  var found = Set.of([kind])
  for _ in Kind.all {
    for rule in rules {
      if rule.ending == :here and found.has(rule.conclusion.kind) { found.extend(kinds_read(rule)) }
    }
  }

  found
}

// "A rule is refused if it uses `not`, `pick` or arithmetic to conclude something that it depends
// on within one round."
fn is_refused(rule: Rule, rules: [Rule]) -> Bool {
  looping = kinds_read(rule).filter(kind => sources(kind, rules).has(rule.conclusion.kind))
  if rule.ending != :here or looping.is_empty() { return false }
  rule.conditions.any(condition => condition is :lacks(pattern) and looping.has(pattern.kind))
    or not rule.preferences.is_empty()
    or rule.conclusion.terms.any(term => term is :one_more(_))
}

test "just those protocols are refused that the model refuses" (seed: u64) {
  var rng = random.new(seed), rules = List<Rule>()
  for at in 0..10 {
    rules.push(made_up.draw_rule(edit rng, "r{at}"))
    if rules.any(rule => is_refused(rule, rules)) {
      expect rule_parser.parse(made_up.rules_text(rules)) fails problem
        and problem.message.contains("depends on this rule in the same round")
      _ = rules.pop()
    } else {
      expect rule_parser.parse(made_up.rules_text(rules)) succeeds
    }
  }
}
