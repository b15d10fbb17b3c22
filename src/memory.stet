// What one node believes. A fact is only ever stored, refreshed or forgotten through this type.
import sorted { SortedMap }
import ./beliefs { Belief, Beliefs, facts_in }
import ./expiries { Calendar, forget_expired, is_calendar_for }
import ./facts { Fact, Round }
import ./indexes { Index, Lookup }
import ./spec/meaning { Outlook }
import ./trails { Cause, Step }

// A round takes time for the facts that come and go in it, and none for those that are merely held.
pub type Memory {
  pub readonly round: Round,
  pub readonly beliefs: Beliefs = SortedMap.new(),
  pub readonly gained: Beliefs = SortedMap.new(),
  pub readonly lost: Set<Fact> = Set(),
  pub readonly indexes: List<Index> = [],
  held_before: ProofOnly<List<Fact>> = proof_only([]),
  calendar: Calendar = Map(),
}
  claim @beliefs.is_valid() and @gained.is_valid()
  claim every index in @indexes { index.is_of(@beliefs) }

  // A fact that expires and is learned again in the same round was never missed, so it's neither
  // gained nor lost.
  claim every fact: Fact {
    identical(@gained.get(fact), if @held_before.has(fact) { none } else { @beliefs.get(fact) })
  }

  claim every fact: Fact {
    if @gained.get(fact) is some(belief) { belief.last_refresh.round == @round }
  }

  claim every fact: Fact {
    @lost.has(fact) == (@held_before.has(fact) and not @beliefs.has(fact))
  }

  claim is_calendar_for(@calendar, @beliefs, @round)

  claim every fact: Fact {
    if @beliefs.get(fact) is some(belief) { belief.last_refresh.fact == fact }
  }

  // No fact is ever held after its lifetime has ended.
  claim every fact: Fact {
    if @beliefs.get(fact) is some(belief) {
      belief.last_refresh.round <= @round < belief.last_refresh.round + fact.kind.lifetime
    }
  }

// It keeps an index for each of the lookups.
pub fn Memory.new(lookups: [Lookup], round: Round = 0) -> Memory {
  Memory { round, indexes: lookups.map(lookup => Index(lookup)) }
}

pub spec fn Memory.outlook(self) -> Outlook {
  claim meaning.is_in_order(result.held) and meaning.is_in_order(result.refreshed)
  claim every fact: Fact { result.refreshed.has(fact) == @is_fresh(fact) }

  Outlook {
    now: @round,
    held: facts_in(@beliefs),
    refreshed: facts_in(@beliefs).filter(fact => @is_fresh(fact)),
    held_before: @held_before,
  }
}

// What it knows as the next round begins, before anything arrives.
pub spec fn Memory.next_outlook(self) -> Outlook {
  Outlook {
    now: @round + 1,
    held: facts_in(@beliefs).filter(
      fact => @beliefs.get(fact) is some(belief)
        and @round + 1 < belief.last_refresh.round + fact.kind.lifetime
    ),
    refreshed: [],
    held_before: facts_in(@beliefs),
  }
}

// Says whether this is the step by which the node last refreshed a fact that it holds.
pub spec fn Memory.has_step(self, step: Frozen<Step>) -> Bool {
  @beliefs.get(step.fact) is some(belief) and identical(belief.last_refresh, step)
}

// Moves on to the next round, and forgets the facts whose lifetimes have ended.
pub fn Memory.begin_round(edit self) {
  claim @round == old @round + 1
  claim @outlook() == (old self).next_outlook() by {
    meaning.has_one_order(@outlook().held, (old self).next_outlook().held)
  }

  claim every fact: Fact {
    if (old @beliefs).get(fact) is some(belief)
        and @round < belief.last_refresh.round + fact.kind.lifetime {
      identical(@beliefs.get(fact), (old @beliefs).get(fact))
    } else {
      not @beliefs.has(fact)
    }
  }

  @round += 1
  @held_before = proof_only(facts_in(@beliefs))
  @gained.clear()
  @lost.clear()
  forget_expired(@round, edit @calendar, edit @beliefs, edit @lost)
  indexes.remove_from_each(edit @indexes, @lost, proof_only(old @beliefs), proof_only(@beliefs))
}

// Says that a fact was either refreshed in this round, or else has only grown older since `before`:
// it's still there, unchanged, just if its lifetime hasn't ended.
pub spec fn Memory.is_refreshed_or_aged(self, before: Memory, fact: Fact) -> Bool {
  if @beliefs.get(fact) is some(belief) and belief.last_refresh.round == @round { return true }
  if before.beliefs.get(fact) is some(earlier)
      and @round < earlier.last_refresh.round + fact.kind.lifetime {
    identical(@beliefs.get(fact), before.beliefs.get(fact))
  } else {
    not @beliefs.has(fact)
  }
}

// Says that this is a moment on the way from one memory to another: what's fresh now is still there
// at the end, and the rest was there at the start.
pub spec fn Memory.is_between(self, start: Memory, end: Memory) -> Bool {
  @round == end.round and every fact: Fact {
    if @beliefs.has(fact) {
      identical(
        @beliefs.get(fact),
        if @is_fresh(fact) { end.beliefs.get(fact) } else { start.beliefs.get(fact) },
      )
    }
  }
}

// Says that this is `before` later in the same round, when some facts may have become fresh.
pub spec fn Memory.has_only_learned(self, before: Memory) -> Bool {
  @round == before.round and every fact: Fact {
    identical(@beliefs.get(fact), before.beliefs.get(fact))
      or (@is_fresh(fact) and not before.is_fresh(fact))
  }
}

// Says whether a fact has been learned or refreshed in this round.
pub fn Memory.is_fresh(self, fact: Fact) -> Bool {
  @beliefs.get(fact) is some(belief) and belief.last_refresh.round == @round
}

pub fn Memory.last_step(self, fact: Fact) -> Frozen<Step> {
  claim result.fact == fact and @has_step(result)

  (@beliefs.get(fact) else panic("only a fact that's held is asked for")).last_refresh
}

// Adds a fact, or starts its lifetime again. Of several causes in one round, the first is kept.
pub fn Memory.learn(edit self, take learned: Fact, take cause: Cause) {
  spec fact = old learned
  claim @round == old @round
  claim @outlook() == (old self).outlook().learning([fact]) by {
    prove every other: Fact {
      @is_fresh(other) == (other == fact or (old self).is_fresh(other))
    }

    meaning.has_one_order(@outlook().held, (old self).outlook().learning([fact]).held)
    meaning.has_one_order(@outlook().refreshed, (old self).outlook().learning([fact]).refreshed)
  }

  claim @beliefs.get(fact) is some(belief) and belief.last_refresh.round == @round
  claim if (old self).is_fresh(fact) {
    identical(@beliefs.get(fact), (old @beliefs).get(fact))
  } else {
    @beliefs.get(fact) is some(belief) and identical(belief.last_refresh.cause, old cause)
  }

  claim every other: Fact {
    other == fact or identical(@beliefs.get(other), (old @beliefs).get(other))
  }

  if @is_fresh(learned) { return }
  belief = Belief { last_refresh: Frozen.of(Step(learned, @round, cause)) }
  was_held = @beliefs.put(learned, belief) is not none
  indexes.put_in_each(
    edit @indexes,
    learned,
    belief,
    proof_only(old @beliefs),
    proof_only(@beliefs),
  )
  if was_held { return }
  if not @lost.swap_remove(learned) { _ = @gained.put(learned, belief) }
  @calendar.get_or_insert(belief.expiry(), []).push(learned)
}

// Says that two memories have the same facts with the same dates, whatever their routes.
pub spec fn Memory.is_like(self, other: Memory) -> Bool {
  @round == other.round and every fact: Fact {
    @beliefs.get(fact)?.last_refresh.round == other.beliefs.get(fact)?.last_refresh.round
  }
}

pub proof fn next_outlooks_agree(one: Memory, other: Memory) {
  require one.is_like(other)
  claim one.next_outlook() == other.next_outlook()

  meaning.has_one_order(facts_in(one.beliefs), facts_in(other.beliefs))
  meaning.has_one_order(one.next_outlook().held, other.next_outlook().held)
}

pub proof fn are_alike_again(one: Memory, first: Memory, other: Memory, second: Memory) {
  require one.is_like(other), first.outlook() == second.outlook()
  require every fact: Fact { first.is_refreshed_or_aged(one, fact) }
  require every fact: Fact { second.is_refreshed_or_aged(other, fact) }
  claim first.is_like(second)
}
