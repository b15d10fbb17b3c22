// Proves how a rule's matches change as a loop adds facts, and what order they're in. None of this
// is built.
import ../facts { Fact, Value }
import ./meaning { Outlook, Way, is_too_old }
import ../rules { Condition, Pattern, Rule }
import ./shortcuts { first_giving, needed_ways, onward }

// Says that a node holds what it did earlier in the round, and nothing more but facts of these
// kinds.
pub spec fn has_grown(earlier: Outlook, later: Outlook, looping: Set<Text>) -> Bool {
  earlier.now == later.now
    and earlier.held_before == later.held_before
    and meaning.is_in_order(earlier.held)
    and meaning.is_in_order(later.held)
    and every fact: Fact {
      if earlier.held.has(fact) {
        later.held.has(fact)
      } else {
        looping.has(fact.kind.name) or not later.held.has(fact)
      }
    }
}

pub spec fn reads(condition: Condition, looping: Set<Text>) -> Bool {
  condition is :holds(pattern) | :lacks(pattern) and looping.has(pattern.kind.name)
}

proof fn is_met_as_before(
  way: Way,
  condition: Condition,
  looping: Set<Text>,
  earlier: Outlook,
  later: Outlook,
) {
  require has_grown(earlier, later, looping), not reads(condition, looping)
  claim way.meeting(condition, later) == way.meeting(condition, earlier)

  if condition is :holds(pattern) | :lacks(pattern) {
    shortcuts.only_fits_matter(way, pattern, earlier.held, later.held, later.held_before)
  }
}

pub proof fn has_the_same_ways(
  conditions: [Condition],
  looping: Set<Text>,
  me: Value,
  earlier: Outlook,
  later: Outlook,
) {
  require has_grown(earlier, later, looping)
  require every condition in conditions { not reads(condition, looping) }
  claim meaning.ways(conditions, me, later) == meaning.ways(conditions, me, earlier)

  if conditions.last() is some(last) {
    has_the_same_ways(conditions[..conditions.size - 1], looping, me, earlier, later)
    shorter = meaning.ways(conditions[..conditions.size - 1], me, later)
    prove every way in shorter { way.meeting(last, later) == way.meeting(last, earlier) } by {
      is_met_as_before(way, last, looping, earlier, later)
    }
  }
}

pub spec fn is_union(all: [Way], one: [Way], other: [Way]) -> Bool {
  every way: Way { all.has(way) == (one.has(way) or other.has(way)) }
}

// Says that `woken` has each way in which one that was waiting goes on with one of these facts.
pub spec fn are_woken(
  woken: [Way],
  waiting: [Way],
  pattern: Pattern,
  added: [Fact],
  held_before: [Fact],
) -> Bool {
  every way: Way {
    woken.has(way) == any fact in added {
      not is_too_old(fact, pattern, held_before) and goes_on(way, waiting, pattern, fact)
    }
  }
}

pub spec fn goes_on(way: Way, waiting: [Way], pattern: Pattern, fact: Fact) -> Bool {
  any partial in waiting { partial.with_premise(pattern, fact).has(way) }
}

pub spec fn all_onward(
  all: [Way],
  condition: Condition,
  looping: Set<Text>,
  outlook: Outlook,
) -> [Way] {
  all.flat_map(way => onward(way, condition, looping, outlook))
}

// A way that's new past a condition was either new before it, or else was woken there.
pub proof fn nothing_is_missed(
  all: [Way],
  waiting: [Way],
  fresh: [Way],
  woken: [Way],
  added: [Fact],
  condition: Condition,
  looping: Set<Text>,
  earlier: Outlook,
  later: Outlook,
) {
  require has_grown(earlier, later, looping), is_union(all, waiting, fresh)
  require if condition is :holds(pattern) and looping.has(pattern.kind.name) {
    are_woken(woken, waiting, pattern, added, later.held_before)
      and (every fact in added { later.held.has(fact) })
      and every fact in later.held {
        fact.kind != pattern.kind or earlier.held.has(fact) or added.has(fact)
      }
  } else {
    woken.is_empty() and not reads(condition, looping)
  }

  claim is_union(
    all_onward(all, condition, looping, later),
    all_onward(waiting, condition, looping, earlier),
    all_onward(fresh, condition, looping, later) + woken,
  )

  if condition is :holds(pattern) and looping.has(pattern.kind.name) {
    goes_on_with_each(all, pattern, condition, looping, later)
    goes_on_with_each(waiting, pattern, condition, looping, earlier)
    goes_on_with_each(fresh, pattern, condition, looping, later)
    prove every way: Way {
      every fact: Fact {
        goes_on(way, all, pattern, fact)
          == (goes_on(way, waiting, pattern, fact) or goes_on(way, fresh, pattern, fact))
      }
    }

    prove every way: Way {
      all_onward(all, condition, looping, later).has(way)
        == (all_onward(waiting, condition, looping, earlier).has(way)
          or all_onward(fresh, condition, looping, later).has(way)
          or woken.has(way))
    }
  } else {
    prove every way: Way {
      onward(way, condition, looping, later) == onward(way, condition, looping, earlier)
    } by {
      is_met_as_before(way, condition, looping, earlier, later)
    }

    goes_on_from_both(all, waiting, fresh, condition, looping, later)
  }
}

proof fn goes_on_from_both(
  all: [Way],
  one: [Way],
  other: [Way],
  condition: Condition,
  looping: Set<Text>,
  outlook: Outlook,
) {
  require is_union(all, one, other)
  claim is_union(
    all_onward(all, condition, looping, outlook),
    all_onward(one, condition, looping, outlook),
    all_onward(other, condition, looping, outlook),
  )
}

proof fn goes_on_with_each(
  all: [Way],
  pattern: Pattern,
  condition: Condition,
  looping: Set<Text>,
  outlook: Outlook,
) {
  require condition is :holds(own) and own == pattern, looping.has(pattern.kind.name)

  claim are_woken(
    all_onward(all, condition, looping, outlook),
    all,
    pattern,
    outlook.held,
    outlook.held_before,
  )

  if all.last() is some(last) {
    earlier = all[..all.size - 1]
    goes_on_with_each(earlier, pattern, condition, looping, outlook)
    prove all_onward(all, condition, looping, outlook)
      == all_onward(earlier, condition, looping, outlook)
        + last.with_each(pattern, outlook.held, outlook.held_before)
    prove every way: Way {
      every fact: Fact {
        goes_on(way, all, pattern, fact)
          == (goes_on(way, earlier, pattern, fact) or last.with_premise(pattern, fact).has(way))
      }
    }
  }
}

pub spec fn are_in_order(all: [Way]) -> Bool {
  every later in 0..all.size {
    every earlier in 0..later {
      all[earlier].premises.size == all[later].premises.size
        and comes_before(all[earlier], all[later])
    }
  }
}

pub spec fn comes_before(one: Way, other: Way) -> Bool { one.premises < other.premises }

pub proof fn ways_are_in_order(
  conditions: [Condition],
  looping: Set<Text>,
  me: Value,
  outlook: Outlook,
) {
  require meaning.is_in_order(outlook.held)
  claim are_in_order(needed_ways(conditions, looping, me, outlook))

  if conditions.last() is some(last) {
    ways_are_in_order(conditions[..conditions.size - 1], looping, me, outlook)
    stay_in_order(
      needed_ways(conditions[..conditions.size - 1], looping, me, outlook),
      last,
      looping,
      outlook,
    )
  }
}

spec fn extends(longer: Way, way: Way, more: Int) -> Bool {
  longer.premises.size == way.premises.size + more and way.premises.is_prefix_of(longer.premises)
}

proof fn stay_in_order(all: [Way], condition: Condition, looping: Set<Text>, outlook: Outlook) {
  require are_in_order(all), meaning.is_in_order(outlook.held)

  spec more = if condition is :holds(_) { 1 } else { 0 }
  claim are_in_order(all_onward(all, condition, looping, outlook))
  claim every longer in all_onward(all, condition, looping, outlook) {
    any way in all { extends(longer, way, more) }
  }

  if all.last() is some(last) {
    stay_in_order(all[..all.size - 1], condition, looping, outlook)
    if condition is :holds(pattern) {
      fits_are_in_order(last, pattern, outlook.held, outlook.held_before)
    }

    (so_far, fits) = (
      all_onward(all[..all.size - 1], condition, looping, outlook),
      onward(last, condition, looping, outlook),
    )
    prove all_onward(all, condition, looping, outlook) == so_far + fits
  }
}

proof fn joined_in_order(first: [Way], second: [Way]) {
  require are_in_order(first), are_in_order(second)
  require every one in first {
    every other in second {
      one.premises.size == other.premises.size and comes_before(one, other)
    }
  }

  claim are_in_order(first + second)
}

proof fn fits_are_in_order(way: Way, pattern: Pattern, held: [Fact], held_before: [Fact]) {
  require meaning.is_in_order(held)
  claim are_in_order(way.with_each(pattern, held, held_before))
  claim every fit in way.with_each(pattern, held, held_before) {
    extends(fit, way, 1) and held.has(fit.premises[way.premises.size])
  }

  if held.last() is some(last) {
    earlier = held[..held.size - 1]
    fits_are_in_order(way, pattern, earlier, held_before)
    fits = if held_before.has(last) { [] } else { way.with_premise(pattern, last) }

    joined_in_order(way.with_each(pattern, earlier, held_before), fits)
  }
}

// If some of the ways include all that give a conclusion, sorting them finds the first of those.
pub proof fn sorting_finds_the_first(found: [Way], all: [Way], rule: Rule, drawn: meaning.Drawn) {
  require are_in_order(all)
  require every later in 0..found.size {
    every earlier in 0..later { not comes_before(found[later], found[earlier]) }
  }

  require every way: Way {
    if way.drawn(rule) == drawn { found.has(way) == all.has(way) }
  }

  claim first_giving(found, rule, drawn) == first_giving(all, rule, drawn)
}
