// Chooses which of a match's facts passes its route on to the conclusion.
import ./expressions { Expression }
import ./matching { Match }
import ./rules { Pattern, Rule }
import ./spec/meaning
import ./trails { Reason, Step }

// `given` says how many values each premise gives the conclusion.
pub fn reason_for(found: Match, rule: Str, given: [Int]) -> Reason {
  require given.size == found.premises.size
  claim result.rule == rule

  // A conclusion that takes a value from a fact that came by radio never seems to have begun here.
  claim every at, premise in found.premises {
    if given[at] > 0 and premise.hops > 0 and premise.fact.kind != rules.neighbor {
      result.hops() > 0
    }
  }

  // It carries on the route of one of its premises, and names the rest.
  claim if result.lead is some(followed) {
    any at, premise in found.premises {
      identical(premise, followed) and result.others == found.way().premises.without(at)
    }
  } else {
    found.premises.is_empty()
  }

  lead = lead_premise(found.premises, given)
  var reason = Reason { rule, lead: lead.map(at => copy found.premises[at]) }
  for at, premise in found.premises {
    spec done = found.way().premises[..at]

    invariant reason.others
      == if lead is some(chosen) and chosen < at { done.without(chosen) } else { done }

    if at != lead { reason.others.push(premise.fact) }
  }

  reason
}

// A conclusion carries on the route of the premise with the highest rank, and of the first if
// there's a tie.
fn lead_premise(premises: [Frozen<Step>], given: [Int]) -> Int? {
  require given.size == premises.size
  claim if result is some(chosen) {
    0 <= chosen < premises.size and every at, premise in premises {
      rank(premise, given[at]) <= rank(premises[chosen], given[chosen])
    }
  } else {
    premises.is_empty()
  }

  if premises.is_empty() { return none }
  var lead = 0
  for at in 1..premises.size {
    if rank(premises[at], given[at]) > rank(premises[lead], given[lead]) { lead = at }
  }

  lead
}

// Later fields settle the ties of earlier ones.
data Rank { can_travel: Bool, brings_a_value_by_radio: Bool, values: Int, hops: Int }

Rank is Ordered

// How far a fact has come only counts if the conclusion takes a value from it.
fn rank(premise: Step, values: Int) -> Rank {
  hops = if values > 0 { premise.hops } else { 0 }
  Rank {
    can_travel: premise.fact.kind != rules.neighbor,
    brings_a_value_by_radio: hops > 0,
    values,
    hops,
  }
}

// Returns how many values each of a rule's premises gives its conclusion.
pub fn values_given(rule: Rule) -> List<Int> {
  claim result.size == meaning.patterns(rule.conditions).size
  claim every at, pattern in meaning.patterns(rule.conditions) {
    result[at] == shared_variables(pattern, rule.conclusion.values).size and every variable: Size {
      if meaning.gives(pattern, variable, rule.conclusion.values) { result[at] > 0 }
    }
  }

  patterns = rule.conditions.filter_map(condition => condition.premise())
  patterns.map(pattern => shared_variables(pattern, rule.conclusion.values).size)
}

// Returns the different variables that stand alone in a pattern and are used in `values`.
fn shared_variables(pattern: Pattern, values: [Expression]) -> List<Size> {
  claim every variable: Size {
    result.count_of(variable) == if meaning.gives(pattern, variable, values) { 1 } else { 0 }
  }

  var variables = List<Size>()
  for slot in pattern.slots {
    (:bind(variable) | :equal(:variable(variable))) = slot else continue
    if values.any(value => value.uses(variable)) { _ = variables.push_unique(variable) }
  }

  variables
}
