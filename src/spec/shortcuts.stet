// Proves that matching's shortcuts change no conclusion or route. It stops at the first fit of a
// pattern that gives no variable its value, and skips facts that lack a known value. None of this
// is built.
import ../expressions { Expression, Operation }
import ../facts { Fact, Value }
import ./meaning {
  Bindings, Drawn, Outlook, Way, answer_of, fitted, has_one_order, is_in_order, is_too_old,
  total_from, value_of,
}
import ../rules { Condition, Pattern, Pick, Rule, Slot }

// Those of `meaning.ways` that the program finds.
pub spec fn needed_ways(
  conditions: [Condition],
  looping: Set<Text>,
  me: Value,
  outlook: Outlook,
) -> [Way] {
  last = conditions.last() else return meaning.ways(conditions, me, outlook)
  needed_ways(conditions[..conditions.size - 1], looping, me, outlook)
    .flat_map(way => onward(way, last, looping, outlook))
}

pub spec fn onward(way: Way, condition: Condition, looping: Set<Text>, outlook: Outlook) -> [Way] {
  all = way.meeting(condition, outlook)
  if condition is :holds(pattern) and pattern.needs_only_first_fit(looping) {
    all.first_items(1)
  } else {
    all
  }
}

pub spec fn picked(all: [Way], rule: Rule) -> [Way] {
  if rule.pick is some(pick) { meaning.winners(all, pick) } else { all }
}

pub spec fn first_giving(all: [Way], rule: Rule, drawn: Drawn) -> Way? {
  claim if result is some(first) {
    any at, way in all {
      way == first
        and way.drawn(rule) == drawn
        and every earlier in 0..at { all[earlier].drawn(rule) != drawn }
    }
  } else {
    every way in all { way.drawn(rule) != drawn }
  }

  last = try all.last()
  if first_giving(all[..all.size - 1], rule, drawn) is some(first) { return first }
  if last.drawn(rule) == drawn { last } else { none }
}

// Says that two lists give the same conclusions in the same order, each first by the same way.
pub spec fn conclude_alike(one: [Way], other: [Way], rule: Rule) -> Bool {
  meaning.without_repeats(one.map(way => way.drawn(rule)))
      == meaning.without_repeats(other.map(way => way.drawn(rule)))
    and every drawn: Drawn {
      first_giving(one, rule, drawn) == first_giving(other, rule, drawn)
    }
}

pub proof fn needed_ways_are_enough(rule: Rule, looping: Set<Text>, me: Value, outlook: Outlook) {
  spec needed = needed_ways(rule.conditions, looping, me, outlook)
  spec all = meaning.ways(rule.conditions, me, outlook)
  claim conclude_alike(picked(needed, rule), picked(all, rule), rule)

  only_repeats_are_held_before(rule.conditions, looping, me, outlook)
  if rule.pick is some(pick) {
    // Both lists have the winners of the same distinct ways.
    repeats_never_win(needed, pick)
    repeats_never_win(all, pick)
  } else {
    repeats_conclude_nothing(needed, rule)
    repeats_conclude_nothing(all, rule)
  }
}

spec fn knows(all: [Way], known: Bindings) -> Bool {
  any way in all { way.known == known }
}

// Leaves out each repeat, which is a way with the same variables as an earlier one.
spec fn distinct(all: [Way]) -> [Way] {
  claim every way in result { all.has(way) }
  claim every way in all { knows(result, way.known) }

  last = all.last() else return []
  earlier = all[..all.size - 1]
  if knows(earlier, last.known) { distinct(earlier) } else { distinct(earlier) + [last] }
}

proof fn only_repeats_are_held_before(
  conditions: [Condition],
  looping: Set<Text>,
  me: Value,
  outlook: Outlook,
) {
  claim distinct(needed_ways(conditions, looping, me, outlook))
    == distinct(meaning.ways(conditions, me, outlook))

  if conditions.last() is some(last) {
    earlier = conditions[..conditions.size - 1]
    only_repeats_are_held_before(earlier, looping, me, outlook)
    later_fits_are_repeats(needed_ways(earlier, looping, me, outlook), last, looping, outlook)
    repeats_lead_to_repeats(needed_ways(earlier, looping, me, outlook), last, outlook)
    repeats_lead_to_repeats(meaning.ways(earlier, me, outlook), last, outlook)
  }
}

spec fn meeting_all(all: [Way], condition: Condition, outlook: Outlook) -> [Way] {
  all.flat_map(way => way.meeting(condition, outlook))
}

proof fn later_fits_are_repeats(
  all: [Way],
  condition: Condition,
  looping: Set<Text>,
  outlook: Outlook,
) {
  claim distinct(all.flat_map(way => onward(way, condition, looping, outlook)))
    == distinct(meeting_all(all, condition, outlook))

  if all.last() is some(last) {
    earlier = all[..all.size - 1]
    later_fits_are_repeats(earlier, condition, looping, outlook)
    (few, many) = (
      earlier.flat_map(way => onward(way, condition, looping, outlook)),
      meeting_all(earlier, condition, outlook),
    )
    (kept, fits) = (onward(last, condition, looping, outlook), last.meeting(condition, outlook))
    adding_the_same(few, many, kept)
    if condition is :holds(pattern) and kept != fits {
      prove every fact: Fact {
        every way in last.with_premise(pattern, fact) { way.known == last.known }
      } by {
        binds_nothing(last.known, pattern.slots, fact.values, 0)
      }

      prove every way in fits { way.known == last.known }
      adding_repeats(many + kept, fits[1..])
      prove many + kept + fits[1..] == many + fits
    }
  }
}

proof fn binds_nothing(known: Bindings, slots: [Slot], values: [Value], at: Int) {
  require every slot in slots { slot is not :bind(_) }
  claim if meaning.fitted(known, slots, values, at) is some(after) { after == known }
  decreases slots.size - at

  if 0 <= at < slots.size { binds_nothing(known, slots, values, at + 1) }
}

proof fn repeats_lead_to_repeats(all: [Way], condition: Condition, outlook: Outlook) {
  claim distinct(meeting_all(all, condition, outlook))
    == distinct(meeting_all(distinct(all), condition, outlook))

  if all.last() is some(last) {
    earlier = all[..all.size - 1]
    repeats_lead_to_repeats(earlier, condition, outlook)
    (so_far, fits) = (meeting_all(earlier, condition, outlook), last.meeting(condition, outlook))
    if earlier.first_where(way => way.known == last.known) is some(twin) {
      twins_go_on_alike(last, twin, condition, outlook)
      prove every way in twin.meeting(condition, outlook) { so_far.has(way) }
      adding_repeats(so_far, fits)
    } else {
      adding_the_same(so_far, meeting_all(distinct(earlier), condition, outlook), fits)
      prove meeting_all(distinct(all), condition, outlook)
        == meeting_all(distinct(earlier), condition, outlook) + fits
    }
  }
}

proof fn twins_go_on_alike(one: Way, twin: Way, condition: Condition, outlook: Outlook) {
  require one.known == twin.known
  claim every way in one.meeting(condition, outlook) {
    knows(twin.meeting(condition, outlook), way.known)
  }

  if condition is :holds(pattern) | :lacks(pattern) {
    twins_fit_alike(one, twin, pattern, outlook.held, outlook.held_before)
  }
}

proof fn twins_fit_alike(one: Way, twin: Way, pattern: Pattern, held: [Fact], held_before: [Fact]) {
  require one.known == twin.known

  spec fits = twin.with_each(pattern, held, held_before)
  claim one.with_each(pattern, held, held_before).size == fits.size
    and every at, way in one.with_each(pattern, held, held_before) { way.known == fits[at].known }

  if held.size > 0 {
    twins_fit_alike(one, twin, pattern, held[..held.size - 1], held_before)
  }
}

proof fn adding_the_same(one: [Way], other: [Way], more: [Way]) {
  require distinct(one) == distinct(other)
  claim distinct(one + more) == distinct(other + more)

  if more.last() is some(last) {
    earlier = more[..more.size - 1]
    adding_the_same(one, other, earlier)
    prove knows(one + earlier, last.known) == knows(distinct(one + earlier), last.known)
  }
}

proof fn adding_repeats(all: [Way], more: [Way]) {
  require every way in more { knows(all, way.known) }
  claim distinct(all + more) == distinct(all)

  if more.last() is some(last) {
    earlier = more[..more.size - 1]
    adding_repeats(all, earlier)
  }
}

proof fn repeats_conclude_nothing(all: [Way], rule: Rule) {
  claim conclude_alike(distinct(all), all, rule)

  if all.last() is some(last) {
    earlier = all[..all.size - 1]
    repeats_conclude_nothing(earlier, rule)
    prove all.map(way => way.drawn(rule))[..all.size - 1] == earlier.map(way => way.drawn(rule))
  }
}

proof fn repeats_never_win(all: [Way], pick: Pick) {
  claim meaning.winners(distinct(all), pick) == meaning.winners(all, pick)

  winners_so_far_agree(all, all.size, pick)
}

proof fn winners_so_far_agree(all: [Way], end: Int, pick: Pick) {
  require 0 <= end <= all.size

  spec kept = distinct(all[..end]).size
  claim kept <= distinct(all).size
    and meaning.winners_before(distinct(all), kept, pick) == meaning.winners_before(all, end, pick)

  keeps_its_start(all, end)
  if end > 0 {
    at = end - 1
    winners_so_far_agree(all, at, pick)
    if knows(all[..at], all[at].known) {
      prove not meaning.wins(all, at, pick)
    } else {
      prove distinct(all)[..kept - 1] == distinct(all[..at]) and distinct(all)[kept - 1] == all[at]
      wins_among_twins(all, at, distinct(all), kept - 1, pick)
    }
  }
}

proof fn keeps_its_start(all: [Way], end: Int) {
  require 0 <= end <= all.size
  claim distinct(all[..end]).is_prefix_of(distinct(all))

  if end < all.size { keeps_its_start(all[..all.size - 1], end) }
}

proof fn wins_among_twins(all: [Way], at: Int, twins: [Way], place: Int, pick: Pick) {
  require 0 <= at < all.size, 0 <= place < twins.size, all[at] == twins[place]
  require every way in twins { knows(all, way.known) }
  require every way in twins[..place] { knows(all[..at], way.known) }
  claim if meaning.wins(all, at, pick) { meaning.wins(twins, place, pick) }
}

pub proof fn only_fits_matter(
  way: Way,
  pattern: Pattern,
  one: [Fact],
  other: [Fact],
  held_before: [Fact],
) {
  require is_in_order(one), is_in_order(other)
  require every fact: Fact {
    is_too_old(fact, pattern, held_before)
      or way.with_premise(pattern, fact).is_empty()
      or one.has(fact) == other.has(fact)
  }

  claim way.with_each(pattern, one, held_before) == way.with_each(pattern, other, held_before)

  has_one_order(
    fits_among(way, pattern, one, held_before),
    fits_among(way, pattern, other, held_before),
  )
}

spec fn fits_among(way: Way, pattern: Pattern, held: [Fact], held_before: [Fact]) -> [Fact] {
  claim if is_in_order(held) { is_in_order(result) }
  claim way.with_each(pattern, result, held_before)
      == way.with_each(pattern, held, held_before) by {
    filter_flat_map(
      held,
      fact => not is_too_old(fact, pattern, held_before)
        and not way.with_premise(pattern, fact).is_empty(),
      fact => if is_too_old(fact, pattern, held_before) {
        []
      } else {
        way.with_premise(pattern, fact)
      },
    )
  }

  held.filter(
    fact => not is_too_old(fact, pattern, held_before)
      and not way.with_premise(pattern, fact).is_empty()
  )
}

// If a slot's value can be worked out early, a fact that fits has that value there.
pub proof fn has_the_known_value(
  known: Bindings,
  slots: [Slot],
  values: [Value],
  at: Int,
  place: Int,
  value: Value,
) {
  require 0 <= at <= place < slots.size
  require slots[place] is :equal(expected) and value_of(expected, known) == value
  claim fitted(known, slots, values, at) is none or values.get(place) == value
  decreases place - at

  if at < place {
    has_the_known_value(known, slots, values, at + 1, place, value)
    if slots[place] is :equal(expression) and values.get(at) is some(bound) {
      keeps_its_value(expression, known, bound)
      has_the_known_value(binding(known, bound), slots, values, at + 1, place, value)
    }
  }
}

spec fn binding(known: Bindings, value: Value) -> Bindings {
  Bindings { ..known, variables: known.variables + [value] }
}

proof fn keeps_its_value(expression: Expression, known: Bindings, bound: Value) {
  claim value_of(expression, known) is none
    or value_of(expression, binding(known, bound)) == value_of(expression, known)

  if expression is :arithmetic(first, operations) and value_of(first, known) is some(total) {
    keeps_its_value(first, known, bound)
    keeps_its_total(total, operations, 0, known, bound)
  }
}

proof fn keeps_its_total(
  total: Value,
  operations: [Operation],
  at: Int,
  known: Bindings,
  bound: Value,
) {
  claim total_from(total, operations, at, known) is none
    or total_from(total, operations, at, binding(known, bound))
      == total_from(total, operations, at, known)

  if 0 <= at < operations.size
      and value_of(operations[at].operand, known) is some(operand)
      and answer_of(total, operations[at].operator, operand) is some(next) {
    keeps_its_value(operations[at].operand, known, bound)
    keeps_its_total(next, operations, at + 1, known, bound)
  }
}
