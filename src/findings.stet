// What one rule concludes from one node's memory, and why.
import ./expressions { BadArithmetic }
import ./facts { Fact, Value }
import ./matching { Match, matches, ways_of }
import ./memory { Memory }
import ./picking { picked }
import ./routes
import ./rules { Rule }
import ./spec/causes { follows_a_premise, hides_no_journey, is_reason_for }
import ./spec/meaning { Drawn, Way }
import ./spec/shortcuts { first_giving }
import ./trails { Reason }

// `to` is none unless the rule sends its conclusion.
pub data Finding { fact: Fact, to: Value?, reason: Reason }

pub spec fn Finding.drawn(self) -> Drawn { Drawn { fact: @fact, to: @to } }

pub spec fn Finding.is_from_first(self, all: [Way], rule: Rule, memory: Memory) -> Bool {
  @reason.rule == rule.name
    and first_giving(all, rule, @drawn()) is some(way)
    and follows_a_premise(@reason, way, memory)
    and hides_no_journey(@reason, way, rule, memory)
}

// A rule did arithmetic that has no answer.
pub data RuleFailed { rule: Text, message: Text }

// Does some of a rule's work, and names that rule if it fails.
pub fn in_rule<T>(rule: Rule, work: fn() -> T fails BadArithmetic) -> T {
  work() catch e { fail RuleFailed { rule: rule.name, message: e.message } }
}

// The same conclusion is only found once, however many matches lead to it.
pub fn findings(rule: Rule, node: Str, memory: Memory) -> List<Finding> {
  require not node.is_empty()
  claim if succeeds {
    every finding in result {
      finding.fact.kind == rule.conclusion.kind and finding.reason.rule == rule.name
    }
  }

  claim if succeeds {
    result.map(finding => finding.drawn())
      == meaning.conclusions(rule, Value.of_name(node), memory.outlook())
  }

  claim if succeeds {
    every finding in result {
      is_reason_for(finding.drawn(), finding.reason, rule, Value.of_name(node), memory)
    }
  }

  if not rule.is_due(memory.round) { return [] }

  proof shortcuts.needed_ways_are_enough(rule, Set(), Value.of_name(node), memory.outlook())
  first_findings(picked(matches(rule, node, memory), rule.pick), rule, proof_only(memory))
}

// Returns each different conclusion of these matches, with the reason of the first that gives it.
pub fn first_findings(used: [Match], rule: Rule, memory: ProofOnly<Memory>) -> List<Finding> {
  proved require every each in used { each.is_from(memory) }
  claim if succeeds {
    result.map(finding => finding.drawn())
      == meaning.without_repeats(ways_of(used).map(way => way.drawn(rule)))
  }

  claim if succeeds {
    every finding in result { finding.is_from_first(ways_of(used), rule, memory) }
  }

  if used.is_empty() { return [] }

  given = routes.values_given(rule)
  var found = List<Finding>(), seen = Set<(Fact, Value?)>()
  for at, each in used {
    spec drawn = found.map(finding => finding.drawn())

    invariant drawn == meaning.without_repeats(ways_of(used).map(way => way.drawn(rule))[..at])
    invariant every key: (Fact, Value?) {
      seen.has(key) == drawn.has(Drawn { fact: key.0, to: key.1 })
    }

    invariant every finding in found { finding.is_from_first(ways_of(used), rule, memory) }

    (fact, to) = each.conclusion(rule)
    if seen.add((fact, to)) {
      reason = routes.reason_for(each, rule.name, given)
      prove each.is_from(memory)
      prove follows_a_premise(reason, each.way(), memory)
      prove hides_no_journey(reason, each.way(), rule, memory)
      prove each.way() == ways_of(used)[at]
      prove every earlier in 0..at { ways_of(used)[earlier].drawn(rule) != Drawn { fact, to } }
      prove first_giving(ways_of(used), rule, Drawn { fact, to }) == each.way()
      found.push(Finding { fact, to, reason })
    }
  }

  found
}
