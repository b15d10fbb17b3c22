// Some beliefs in the order of their facts, and how to read just those that start alike.
import sorted { SortedMap }
import ./facts { Fact }
import ./spec/meaning
import ./trails { Step }

pub data Belief { last_refresh: Frozen<Step> }

// The first round in which the belief won't be held, unless it's refreshed.
pub fn Belief.expiry(self) -> i128 { i128(@last_refresh.round) + @last_refresh.fact.kind.lifetime }

pub type Beliefs = SortedMap<Fact, Belief>

pub spec fn facts_in(beliefs: Beliefs) -> [Fact] {
  claim if beliefs.is_valid() {
    meaning.is_in_order(result) and every fact: Fact { result.has(fact) == beliefs.has(fact) }
  }

  beliefs.entries().map(entry => entry.key)
}

// Gives the last step of each belief that has this kind and these first values, in order. It takes
// no time for those that aren't read.
pub fn starting_with(beliefs: Beliefs, take start: Fact) -> Steps {
  proved require beliefs.is_valid()
  proved require every fact: Fact {
    if beliefs.get(fact) is some(belief) { belief.last_refresh.fact == fact }
  }

  claim result.remaining().map(step => step.fact)
    == facts_in(beliefs).filter(fact => fact.starts_with(old start))
  claim every step in result.remaining() {
    identical(beliefs.get(step.fact)?.last_refresh, some(step))
  }

  spec all = beliefs.entries()
  spec skipped = sorted.count_below(all, start)
  proof {
    beliefs.is_ascending_when_valid()
    sorted.ranges_split_at_key(all, sorted.WrappedKey { key: start })
  }

  rest = beliefs.iter().at_least(start)
  prove identical(rest.remaining(), all[skipped..])
  prove every entry in all[..skipped] { entry.key < start }
  prove every entry in all[..skipped] { not entry.key.starts_with(start) }
  prove identical(steps_in(all[skipped..], start), steps_in(all, start))
  prove every entry in all { identical(beliefs.get(entry.key), some(entry.value)) }
  prove every entry in all { entry.value.last_refresh.fact == entry.key }
  proof are_the_steps_of(all, start)
  Steps { rest, start }
}

spec fn steps_in(entries: [sorted.Entry<Fact, Belief>], start: Fact) -> [Frozen<Step>] {
  entries.filter(entry => entry.key.starts_with(start)).map(entry => entry.value.last_refresh)
}

proof fn are_the_steps_of(entries: [sorted.Entry<Fact, Belief>], start: Fact) {
  require every entry in entries { entry.value.last_refresh.fact == entry.key }
  claim steps_in(entries, start).map(step => step.fact)
    == entries.map(entry => entry.key).filter(fact => fact.starts_with(start))
  claim every step in steps_in(entries, start) {
    any entry in entries { identical(entry.value.last_refresh, step) }
  }

  if entries.size > 0 { are_the_steps_of(entries[..entries.size - 1], start) }
}

pub type Steps { rest: sorted.Iter<Fact, Belief>, start: Fact }
  claim @rest.is_valid() and sorted.is_ascending(@rest.remaining())
  claim every entry in @rest.remaining() { not entry.key < @start }

pub spec fn Steps.remaining(self) -> [Frozen<Step>] { steps_in(@rest.remaining(), @start) }

pub Steps is Iterator {
  fn next(edit self) -> read Frozen<Step>? {
    claim if result is some(step) {
      identical((old self).remaining(), [step] + @remaining())
    } else {
      (old self).remaining().is_empty()
    }

    // Beliefs are sorted, so those that start alike lie together.
    entry = try @rest.next()
    if entry.key.starts_with(@start) { entry.value.last_refresh } else { none }
  }
}
