// Forgets the facts whose lifetimes end in a round. A calendar finds them without going over the
// rest.
import ./beliefs { Beliefs }
import ./facts { Fact, Round }

// For each round, the facts that may expire in it. A refresh leaves a fact where it is, and it's
// moved on when that round comes.
pub type Calendar = Map<i128, List<Fact>>

// Says that each belief is listed for a coming round, no later than its expiry, and that one which
// lasts a single round is listed for just that.
pub spec fn is_calendar_for(calendar: Calendar, beliefs: Beliefs, now: Int) -> Bool {
  (every fact: Fact {
    if beliefs.get(fact) is some(belief) and belief.expiry() > now {
      is_listed(calendar, fact, now, belief.expiry())
    }
  })
    and every round: i128 {
      every fact: Fact {
        if calendar.get(round) is some(due) and due.has(fact) and fact.kind.lifetime == 1 {
          round == now + 1 and beliefs.get(fact)?.expiry() == round
        }
      }
    }
}

spec fn is_listed(calendar: Calendar, fact: Fact, now: Int, expiry: i128) -> Bool {
  any round: i128 {
    now < round <= expiry and calendar.get(round) is some(due) and due.has(fact)
  }
}

// Looking up one belief takes about as long as going past this many.
const lookup_cost = 32

// Forgets the beliefs that have expired by this round, and lists them in `ended`.
pub fn forget_expired(
  round: Round,
  edit calendar: Calendar,
  edit beliefs: Beliefs,
  edit ended: Set<Fact>,
) {
  proved require ended.is_empty(), beliefs.is_valid(), is_calendar_for(calendar, beliefs, round - 1)
  proved require every fact: Fact {
    if beliefs.get(fact) is some(belief) { belief.expiry() >= round }
  }

  claim beliefs.is_valid() and is_calendar_for(calendar, beliefs, round)
  claim every fact: Fact {
    ended.has(fact) == ((old beliefs).get(fact)?.expiry() == round)
  }

  claim every fact: Fact {
    identical(beliefs.get(fact), if ended.has(fact) { none } else { (old beliefs).get(fact) })
  }

  due = calendar.swap_remove(round) else []

  // If many may go, one sweep at the end is quicker than removing them one by one.
  will_sweep = due.size > beliefs.size / lookup_cost
  spec all = due
  for at, fact in take due {
    invariant beliefs.is_valid() and every each: Fact {
      identical(
        beliefs.get(each),
        if ended.has(each) and not will_sweep { none } else { (old beliefs).get(each) },
      )
    }

    invariant every each: Fact {
      ended.has(each) == (all[..at].has(each) and (old beliefs).get(each)?.expiry() == round)
    }

    invariant every each: Fact {
      if (old beliefs).get(each) is some(belief) and belief.expiry() > round {
        all[at..].has(each) or is_listed(calendar, each, round, belief.expiry())
      }
    }

    invariant every later: i128 {
      every each: Fact {
        if calendar.get(later) is some(waiting) and waiting.has(each) { each.kind.lifetime > 1 }
      }
    }

    // One that lasts a single round has had no time to be refreshed.
    expiry: i128 = if fact.kind.lifetime == 1 {
      round
    } else {
      beliefs.get(fact)?.expiry() else panic("a fact is held until its round in the calendar")
    }

    if expiry > round {
      calendar.get_or_insert(expiry, []).push(fact)
    } else {
      if not will_sweep { _ = beliefs.remove(fact) }
      _ = ended.add(fact)
    }
  }

  if will_sweep { beliefs.retain((_, belief) => belief.expiry() > round) }
}
