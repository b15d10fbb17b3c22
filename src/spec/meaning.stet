// What rules mean, for the claims about the code that runs them. None of this is built.
import ../expressions { Expression, Operation, Operator, Scope }
import ../facts { Fact, Value }
import ../rules { Comparison, Condition, Pattern, Pick, Preference, Rule, Slot, Stage }

// A Scope, as a proof holds it.
pub spec data Bindings { me: Value, now: Int, variables: List<Value> }

pub spec fn bindings(scope: Scope) -> Bindings {
  Bindings { me: scope.me, now: scope.now, variables: scope.variables }
}

// Returns none if its arithmetic has no answer.
pub spec fn value_of(expression: Expression, known: Bindings) -> Value? {
  match expression {
    :constant(value) => value
    :variable(position) => known.variables.get(position)
    :me => known.me
    :now => number_value(known.now)
    :arithmetic(first, operations) => total_from(try value_of(first, known), operations, 0, known)
  }
}

// Carries on from `total` with the operations from `at` on.
pub spec fn total_from(total: Value, operations: [Operation], at: Int, known: Bindings) -> Value? {
  if at < 0 or at >= operations.size { return total }
  operand = try value_of(operations[at].operand, known)
  total_from(try answer_of(total, operations[at].operator, operand), operations, at + 1, known)
}

pub spec fn answer_of(left: Value, operator: Operator, right: Value) -> Value? {
  (a, b) = (try left.as_number(), try right.as_number())
  exact = match operator {
    :add => a + b
    :subtract => a - b
    :multiply => a * b
    :divide if b == 0 => return none
    :divide => a / b
  }

  number_value(exact)
}

// Numbers have 64 bits.
spec fn number_value(exact: Int) -> Value? {
  if Int.min_value() <= exact <= Int.max_value() { Value.of_number(exact) } else { none }
}

pub spec fn mentions(expression: Expression, variable: Int) -> Bool {
  match expression {
    :constant(_) | :me | :now => false
    :variable(position) => position == variable
    :arithmetic(first, operations) => mentions(first, variable)
      or any each in operations { mentions(each.operand, variable) }
  }
}

// Says whether a fact that fits this pattern gives this variable's value to these expressions.
pub spec fn gives(pattern: Pattern, variable: Size, values: [Expression]) -> Bool {
  (pattern.slots.has(:bind(variable)) or pattern.slots.has(:equal(:variable(variable))))
    and any value in values { mentions(value, variable) }
}

// The pattern that each of a rule's premises fits.
pub spec fn patterns(conditions: [Condition]) -> [Pattern] {
  conditions.flat_map(condition => if condition is :holds(pattern) { [pattern] } else { [] })
}

// All that a node knows, without the routes. Each list is in order, and has no fact twice.
pub spec data Outlook { now: Int, held: List<Fact>, refreshed: List<Fact>, held_before: List<Fact> }

// One way in which some conditions hold, with the facts that they matched.
pub spec data Way { known: Bindings, premises: List<Fact> }

// Every way in which all the conditions hold at this node, in the order of their facts.
pub spec fn ways(conditions: [Condition], me: Value, outlook: Outlook) -> [Way] {
  last = conditions.last()
    else return [Way { known: Bindings { me, now: outlook.now, variables: [] }, premises: [] }]

  ways(conditions[..conditions.size - 1], me, outlook).flat_map(way => way.meeting(last, outlook))
}

// Every way to go on from this one, and meet one more condition.
pub spec fn Way.meeting(self, condition: Condition, outlook: Outlook) -> [Way] {
  match condition {
    :holds(pattern) => @with_each(pattern, outlook.held, outlook.held_before)
    :lacks(pattern) => if @with_each(pattern, outlook.held, outlook.held_before).is_empty() {
      [self]
    } else {
      []
    }
    :compare(left, comparison, right) => if compares(
      value_of(left, @known),
      comparison,
      value_of(right, @known),
    ) {
      [self]
    } else {
      []
    }
  }
}

pub spec fn Way.with_each(self, pattern: Pattern, held: [Fact], held_before: [Fact]) -> [Way] {
  held.flat_map(fact => if is_too_old(fact, pattern, held_before) {
    []
  } else {
    @with_premise(pattern, fact)
  })
}

pub spec fn is_too_old(fact: Fact, pattern: Pattern, held_before: [Fact]) -> Bool {
  pattern.is_new and held_before.has(fact)
}

// This is empty if the fact doesn't fit.
pub spec fn Way.with_premise(self, pattern: Pattern, fact: Fact) -> [Way] {
  if fact.kind != pattern.kind { return [] }
  known = fitted(@known, pattern.slots, fact.values, 0) else return []
  [Way { known, premises: @premises + [fact] }]
}

// Fits the values into their slots from `at` on, and returns what's known then.
pub spec fn fitted(known: Bindings, slots: [Slot], values: [Value], at: Int) -> Bindings? {
  if at < 0 or at >= slots.size { return known }
  match slots[at] {
    :anything => fitted(known, slots, values, at + 1)
    :bind(_) => fitted(
      Bindings { ..known, variables: known.variables + [try values.get(at)] },
      slots,
      values,
      at + 1,
    )
    :equal(expected) => if value_of(expected, known) == try values.get(at) {
      fitted(known, slots, values, at + 1)
    } else {
      none
    }
  }
}

pub spec fn compares(one: Value?, comparison: Comparison, other: Value?) -> Bool {
  (some(left), some(right)) = (one, other) else return false
  if left < right { return comparison is :less | :at_most | :different }
  if left > right { return comparison is :greater | :at_least | :different }
  comparison is :same | :at_most | :at_least
}

// The run stops at arithmetic that has no answer, so it never matters what this returns for that.
pub spec fn Way.values(self, expressions: [Expression]) -> [Value] {
  expressions.map(expression => value_of(expression, @known) else Value.of_number(0))
}

pub spec fn Way.keys(self, pick: Pick) -> [Value] {
  @values(pick.preferences.map(preference => preference.key))
}

// Says whether the first preference that tells these keys from their rival's is for them.
pub spec fn beats(keys: [Value], rival: [Value], preferences: [Preference]) -> Bool {
  keys.size == rival.size == preferences.size and any at, preference in preferences {
    (every earlier in 0..at { keys[earlier] == rival[earlier] })
      and if preference.is_highest { keys[at] > rival[at] } else { keys[at] < rival[at] }
  }
}

pub spec fn Way.beats(self, rival: Way, pick: Pick) -> Bool {
  beats(@keys(pick), rival.keys(pick), pick.preferences)
}

pub spec fn Way.is_rival_of(self, other: Way, pick: Pick) -> Bool {
  @values(pick.per) == other.values(pick.per)
}

// Says whether a way is the best in its group. A tie goes to the first.
pub spec fn wins(all: [Way], at: Int, pick: Pick) -> Bool {
  0 <= at < all.size and every other, rival in all {
    if rival.is_rival_of(all[at], pick) {
      if other < at { all[at].beats(rival, pick) } else { not rival.beats(all[at], pick) }
    }
  }
}

// The best way in each group, still in the order of their facts.
pub spec fn winners(all: [Way], pick: Pick) -> [Way] {
  claim every winner in result { all.has(winner) }
  claim every later in 0..result.size {
    every earlier in 0..later { not result[earlier].is_rival_of(result[later], pick) }
  }

  claim every way in all {
    any winner in result {
      winner.is_rival_of(way, pick) and not way.beats(winner, pick)
    }
  }

  prove every way in all {
    any at, best in all { best.is_rival_of(way, pick) and wins(all, at, pick) }
  } by {
    has_a_winner(all, way, pick)
  }

  winners_before(all, all.size, pick)
}

pub spec fn winners_before(all: [Way], end: Int, pick: Pick) -> [Way] {
  require 0 <= end <= all.size
  claim every at in 0..end {
    if wins(all, at, pick) { result.has(all[at]) }
  }

  claim every winner in result {
    any at in 0..end { winner == all[at] and wins(all, at, pick) }
  }

  claim every later in 0..result.size {
    every earlier in 0..later { not result[earlier].is_rival_of(result[later], pick) }
  }

  if end == 0 { return [] }
  winners_before(all, end - 1, pick) + if wins(all, end - 1, pick) { [all[end - 1]] } else { [] }
}

// Each group that has any way in it has a winner.
proof fn has_a_winner(all: [Way], way: Way, pick: Pick) {
  claim (every other in all { not other.is_rival_of(way, pick) })
    or any at, best in all { best.is_rival_of(way, pick) and wins(all, at, pick) }

  if all.size > 0 {
    last = all.size - 1
    has_a_winner(all[..last], way, pick)
    prove every at in 0..last {
      if wins(all[..last], at, pick) {
        wins(all, at, pick) or (all[last].is_rival_of(all[at], pick) and wins(all, last, pick))
      }
    } by {
      meets_the_winner(all, at, pick)
    }
  }
}

// The last way takes the place of its group's winner so far, just if it beats that one.
pub proof fn meets_the_winner(all: [Way], at: Int, pick: Pick) {
  spec last = all.size - 1

  require all.size > 0, wins(all[..all.size - 1], at, pick)

  claim wins(
    all,
    if all[last].is_rival_of(all[at], pick) and all[last].beats(all[at], pick) { last } else { at },
    pick,
  )

  prove every other in all {
    if all[last].beats(all[at], pick) and not other.beats(all[at], pick) {
      all[last].beats(other, pick)
    }
  } by {
    beats_any_that_is_no_better(
      all[last].keys(pick),
      all[at].keys(pick),
      other.keys(pick),
      pick.preferences,
    )
  }
}

proof fn beats_any_that_is_no_better(
  best: [Value],
  beaten: [Value],
  other: [Value],
  preferences: [Preference],
) {
  require other.size == beaten.size,
    beats(best, beaten, preferences),
    not beats(other, beaten, preferences)
  claim beats(best, other, preferences)
}

// The ways that a rule draws a conclusion from.
pub spec fn ways_used(rule: Rule, me: Value, outlook: Outlook) -> [Way] {
  if (outlook.now - 1) % rule.period != 0 { return [] }
  all = ways(rule.conditions, me, outlook)
  if rule.pick is some(pick) { winners(all, pick) } else { all }
}

// A fact, and the address if the rule sends it.
pub spec data Drawn { fact: Fact, to: Value? }

pub spec fn Way.drawn(self, rule: Rule) -> Drawn {
  conclusion = rule.conclusion
  Drawn {
    fact: Fact { kind: conclusion.kind, values: @values(conclusion.values) },
    to: if conclusion.destination is :neighbor(address) { value_of(address, @known) } else { none },
  }
}

// All that a rule concludes at this node.
pub spec fn conclusions(rule: Rule, me: Value, outlook: Outlook) -> [Drawn] {
  without_repeats(ways_used(rule, me, outlook).map(way => way.drawn(rule)))
}

pub spec fn without_repeats(all: [Drawn]) -> [Drawn] {
  claim (every each in all { result.has(each) }) and every each in result { all.has(each) }

  last = all.last() else return []
  so_far = without_repeats(all[..all.size - 1])
  if so_far.has(last) { so_far } else { so_far + [last] }
}

// What a node knows once it has also learned or refreshed these facts.
pub spec fn Outlook.learning(self, learned: [Fact]) -> Outlook {
  Outlook { ..self, held: in_order(@held + learned), refreshed: in_order(@refreshed + learned) }
}

pub spec fn in_order(all: [Fact]) -> [Fact] {
  claim is_in_order(result)
  claim every fact: Fact { result.has(fact) == all.has(fact) }

  last = all.last() else return []
  so_far = in_order(all[..all.size - 1])
  so_far.filter(fact => fact < last) + [last] + so_far.filter(fact => fact > last)
}

pub spec fn is_in_order(all: [Fact]) -> Bool {
  every later in 0..all.size {
    every earlier in 0..later { all[earlier] < all[later] }
  }
}

pub proof fn has_one_order(one: [Fact], other: [Fact]) {
  require is_in_order(one), is_in_order(other)
  require every fact: Fact { one.has(fact) == other.has(fact) }
  claim one == other

  same_members_sorted(one, other, (a, b) => a < b)
}

// It makes no difference in what order facts are learned, or how often.
pub proof fn learning_in_two_parts(start: Outlook, first: [Fact], second: [Fact], all: [Fact]) {
  require every fact: Fact { all.has(fact) == (first.has(fact) or second.has(fact)) }
  claim start.learning(first).learning(second) == start.learning(all)

  has_one_order(start.learning(first).learning(second).held, start.learning(all).held)
  has_one_order(start.learning(first).learning(second).refreshed, start.learning(all).refreshed)
}

pub proof fn learning_the_same(start: Outlook, one: [Fact], other: [Fact]) {
  require every fact: Fact { one.has(fact) == other.has(fact) }
  claim start.learning(one) == start.learning(other)

  learning_in_two_parts(start, one, [], one)
  learning_in_two_parts(start, one, [], other)
}

pub proof fn learning_nothing(start: Outlook) {
  require is_in_order(start.held), is_in_order(start.refreshed)
  claim start.learning([]) == start

  has_one_order(start.learning([]).held, start.held)
  has_one_order(start.learning([]).refreshed, start.refreshed)
}

pub spec fn concluded(rule: Rule, me: Value, outlook: Outlook) -> [Fact] {
  conclusions(rule, me, outlook).map(each => each.fact)
}

// Each rule sees what those before it concluded.
pub spec fn after_rules(all: [Rule], me: Value, start: Outlook) -> Outlook {
  last = all.last() else return start
  so_far = after_rules(all[..all.size - 1], me, start)
  so_far.learning(concluded(last, me, so_far))
}

// A loop runs again as long as it adds a fact. No memory has room for more than the limit.
pub spec fn after_stage(stage: Stage, me: Value, start: Outlook) -> Outlook {
  decreases max(Size.max_items() - start.held.size, 0)

  end = after_rules(stage.rules, me, start)
  if not stage.looping.is_empty() and start.held.size < end.held.size <= Size.max_items() {
    after_stage(stage, me, end)
  } else {
    end
  }
}

pub spec fn after_stages(all: [Stage], me: Value, start: Outlook) -> Outlook {
  last = all.last() else return start
  after_stage(last, me, after_stages(all[..all.size - 1], me, start))
}

// What the `then next` rules leave for the next round.
pub spec fn left_for_later(all: [Rule], me: Value, outlook: Outlook) -> [Fact] {
  all.flat_map(rule => if rule.conclusion.destination is :next_round {
    concluded(rule, me, outlook)
  } else {
    []
  })
}

// A message, without its route.
pub spec data Sending { rule: Text, from: Text, to: List<u8>, fact: Fact }

// What the `send` rules send.
pub spec fn sendings(all: [Rule], name: Text, outlook: Outlook) -> [Sending] {
  require not name.is_empty()

  all.flat_map(rule => if rule.conclusion.destination is :neighbor(_) {
    sendings_by(rule, name, outlook)
  } else {
    []
  })
}

pub spec fn sendings_by(rule: Rule, name: Text, outlook: Outlook) -> [Sending] {
  require not name.is_empty()

  conclusions(rule, Value.of_name(name), outlook).map(each => {
    Sending {
      rule: rule.name,
      from: name,
      to: if each.to is some(to) { to.written() } else { [] },
      fact: each.fact,
    }
  })
}
