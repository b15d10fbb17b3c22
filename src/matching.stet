// Finds what one rule concludes from one node's memory.
import ./expressions { Expression, Scope }
import ./facts { Fact, Value }
import ./memory { Belief, Memory }
import ./rules { Condition, Pattern, Pick, Preference, Rule }
import ./trails { Reason, Step }

// One way in which a rule's conditions hold. It has a premise for each fact that they matched.
type Match { scope: Scope, premises: List<Frozen<Step>> }

// `to` is none unless the rule sends its conclusion.
pub data Finding { fact: Fact, to: Value?, reason: Reason }

// The same conclusion is only found once, however many matches lead to it.
pub fn findings(rule: Rule, node: Str, memory: Memory) -> List<Finding> {
  require not node.is_empty()
  claim if succeeds {
    every finding in result { finding.fact.kind == rule.conclusion.kind }
  }

  if not rule.is_due(memory.round) { return [] }

  given = values_given(rule)
  var found = List<Finding>(), seen = Set<(Fact, Value?)>()
  for each in picked(matches(rule, node, memory), rule.pick) {
    conclusion = rule.conclusion
    fact = Fact {
      kind: conclusion.kind,
      values: conclusion.values.map(value => value.value(each.scope)),
    }

    to: Value? = if conclusion.destination is :neighbor(address) {
      address.value(each.scope)
    } else {
      none
    }

    if seen.add((fact, to)) {
      found.push(Finding { fact, to, reason: each.reason(rule.name, given) })
    }
  }

  found
}

fn matches(rule: Rule, node: Str, memory: Memory) -> List<Match> {
  scope = Scope { me: Value.of_name(node), now: memory.round }
  var so_far: List<Match> = [Match { scope, premises: [] }]
  for condition in rule.conditions {
    var longer = List<Match>()
    for each in take so_far { extend(each, condition, memory, edit longer) }
    so_far = longer
  }

  so_far
}

// Adds to `longer` each way in which a match can go on to meet one more condition.
fn extend(take partial: Match, condition: Condition, memory: Memory, edit longer: List<Match>) {
  match condition {
    :holds(pattern) => each_fit(pattern, partial.scope, memory, (belief, scope) => {
      longer.push(Match { scope, premises: partial.premises + [belief.last_refresh] })
    })
    :holds_new(pattern) => each_fit(pattern, partial.scope, memory, (belief, scope) => {
      if not memory.was_held_last_round(belief.last_refresh.fact) {
        longer.push(Match { scope, premises: partial.premises + [belief.last_refresh] })
      }
    })
    :lacks(pattern) => {
      var is_held = false
      each_fit(pattern, partial.scope, memory, (_, _) => is_held = true)
      if not is_held { longer.push(partial) }
    }
    :compare(left, comparison, right) => {
      if comparison.is_true_of(left.value(partial.scope), right.value(partial.scope)) {
        longer.push(partial)
      }
    }
  }
}

// Visits each belief that fits a pattern, in order, with the scope that has its variables added.
fn each_fit(pattern: Pattern, scope: Scope, memory: Memory, visit: fn(Belief, Scope)) {
  // Beliefs are sorted, so those that start with the values that are known already lie together.
  var start = Fact { kind: pattern.kind }
  for slot in pattern.slots {
    :equal(known) = slot else break
    start.values.push(known.value(scope))
  }

  var inner = copy scope
  for (fact, belief) in memory.beliefs.iter().at_least(start).pairs() {
    if fact.kind != start.kind or fact.values[..start.values.size] != start.values { break }
    inner.variables.truncate(scope.variables.size)
    if fits(pattern, fact, edit inner) { visit(belief, inner) }
  }
}

fn fits(pattern: Pattern, fact: Fact, edit scope: Scope) -> Bool {
  for at, slot in pattern.slots {
    match slot {
      :anything => {}
      :bind(_) => scope.variables.push(fact.values[at])
      :equal(expected) => if expected.value(scope) != fact.values[at] { return false }
    }
  }

  true
}

// A tie goes to the first match. Matches are in the order of their facts, and not of their arrival.
fn picked(take candidates: List<Match>, rule_pick: Pick?) -> List<Match> {
  pick = rule_pick else return candidates
  var best = Map<List<Value>, (List<Value>, Match)>()
  for each in take candidates {
    group = pick.per.map(key => key.value(each.scope))
    keys = pick.preferences.map(preference => preference.key.value(each.scope))
    if best.get(group) is some((best_keys, _))
        and not is_better(keys, best_keys, pick.preferences) {
      continue
    }

    best[group] = (keys, each)
  }

  best.map((_, (_, winner)) => copy winner)
}

fn is_better(keys: [Value], rival: [Value], preferences: [Preference]) -> Bool {
  for at, preference in preferences {
    if keys[at] != rival[at] { return (keys[at] > rival[at]) == preference.is_highest }
  }

  false
}

// `given` says how many values each premise gives the conclusion.
fn Match.reason(self, rule: Str, given: [Int]) -> Reason {
  require given.size == @premises.size

  // A conclusion that takes a value from a fact that came by radio never seems to have begun here.
  claim every at, premise in @premises {
    if given[at] > 0 and premise.hops > 0 and premise.fact.kind != rules.neighbor {
      result.hops() > 0
    }
  }

  // It never carries on a route that none of its premises took.
  claim if result.lead is some(followed) {
    any premise in @premises { identical(premise, followed) }
  }

  lead = lead_premise(@premises, given)
  var reason = Reason { rule, lead: lead.map(at => copy @premises[at]) }
  for at, premise in @premises {
    if at != lead { reason.others.push(premise.fact) }
  }

  reason
}

// A conclusion carries on the route of the premise with the highest rank, and of the first if
// there's a tie.
fn lead_premise(premises: [Frozen<Step>], given: [Int]) -> Int? {
  require given.size == premises.size
  claim if result is some(chosen) {
    0 <= chosen < premises.size and every at, premise in premises {
      rank(premise, given[at]) <= rank(premises[chosen], given[chosen])
    }
  } else {
    premises.is_empty()
  }

  if premises.is_empty() { return none }
  var lead = 0
  for at in 1..premises.size {
    if rank(premises[at], given[at]) > rank(premises[lead], given[lead]) { lead = at }
  }

  lead
}

// Later fields settle the ties of earlier ones.
data Rank { can_travel: Bool, brings_a_value_by_radio: Bool, values: Int, hops: Int }

Rank is Ordered

// How far a fact has come only counts if the conclusion takes a value from it.
fn rank(premise: Step, values: Int) -> Rank {
  hops = if values > 0 { premise.hops } else { 0 }
  Rank {
    can_travel: premise.fact.kind != rules.neighbor,
    brings_a_value_by_radio: hops > 0,
    values,
    hops,
  }
}

// Returns how many values each of a rule's premises gives its conclusion.
fn values_given(rule: Rule) -> List<Int> {
  patterns = rule.conditions.filter_map(condition => condition.premise())
  patterns.map(pattern => shared_variables(pattern, rule.conclusion.values).size)
}

// Returns the different variables that stand alone in a pattern and are used in `values`.
fn shared_variables(pattern: Pattern, values: [Expression]) -> List<Size> {
  var variables = List<Size>()
  for slot in pattern.slots {
    (:bind(variable) | :equal(:variable(variable))) = slot else continue
    if values.any(value => value.uses(variable)) { _ = variables.push_unique(variable) }
  }

  variables
}
