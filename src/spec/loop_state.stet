// What's true of a loop between its passes, for the claims in loops.stet and loop_search.stet.
// None of this is built.
part of loops

// The ways that get as far as one condition: `all` of them now, and those that did `earlier`.
spec data Progress { all: List<Way>, waiting: List<Way>, earlier: Outlook }

spec fn Queue.under(self, key: List<Value>?) -> [Way] { ways_of(@by_key.get(key) else []) }

spec fn Queue.has(self, way: Way) -> Bool {
  any key: List<Value>? { @under(key).has(way) }
}

spec fn Queue.is_keyed_for(self, pattern: Pattern) -> Bool {
  every key: List<Value>? {
    every way in @under(key) {
      if key is some(values) { is_key_for(values, pattern, pattern.known, way.known) }
    }
  }
}

proof fn no_other_key_fits(
  queue: Queue,
  waiting: [Way],
  pattern: Pattern,
  fact: Fact,
  key: List<Value>?,
) {
  require queue.is_keyed_for(pattern), every way: Way { queue.has(way) == waiting.has(way) }
  require key is some(values) and indexes.has_key(fact, pattern.known, values)
  claim every way: Way {
    goes_on(way, waiting, pattern, fact)
      == (goes_on(way, queue.under(key), pattern, fact)
        or goes_on(way, queue.under(none), pattern, fact))
  }

  prove every other: List<Value>? {
    every way in queue.under(other) {
      way.with_premise(pattern, fact).is_empty() or other is none or other == key
    }
  }

  prove every way in queue.under(key) { waiting.has(way) }
  prove every way in queue.under(none) { waiting.has(way) }
  prove every way in waiting {
    way.with_premise(pattern, fact).is_empty()
      or queue.under(key).has(way)
      or queue.under(none).has(way)
  }
}

// Says that just these ways wait here, if the loop may add facts for this condition.
spec fn Queue.is_for(self, condition: Condition, looping: Set<Text>, waiting: [Way]) -> Bool {
  opaque
  if condition is :holds(pattern) and looping.has(pattern.kind.name) {
    @is_keyed_for(pattern) and every way: Way { @has(way) == waiting.has(way) }
  } else {
    true
  }
}

// Says that each fact that has come since `earlier` is among the additions that it hasn't tried.
spec fn Queue.will_try_all(
  self,
  condition: Condition,
  earlier: Outlook,
  later: Outlook,
  additions: Additions,
) -> Bool {
  :holds(pattern) = condition else return true
  added = added_of(additions, pattern.kind)
  @tried <= added.size and every fact in later.held {
    fact.kind != pattern.kind or earlier.held.has(fact) or added[@tried..].has(fact)
  }
}

spec fn added_of(additions: Additions, kind: Kind) -> [Fact] { additions.get(kind) else [] }

spec fn are_held(additions: Additions, outlook: Outlook) -> Bool {
  every kind: Kind {
    every fact in added_of(additions, kind) { fact.kind == kind and outlook.held.has(fact) }
  }
}

// Says that these additions go on from those `before`, with each fact that has come since then.
spec fn go_on_from(
  additions: Additions,
  before: Additions,
  earlier: Outlook,
  later: Outlook,
) -> Bool {
  (every kind: Kind {
    added_of(before, kind).is_prefix_of(added_of(additions, kind))
  })
    and every fact in later.held {
      earlier.held.has(fact)
        or added_of(additions, fact.kind)[added_of(before, fact.kind).size..].has(fact)
    }
}

spec fn Search.is_unused(self, rule: Rule) -> Bool {
  not @has_begun
    and @queues.size == rule.conditions.size
    and every queue in @queues { queue.by_key.is_empty() and queue.tried == 0 }
}

// The ways that met these conditions when the rule last ran.
spec fn Search.ways_to(self, conditions: [Condition], looping: Set<Text>, me: Value) -> [Way] {
  if @has_begun { needed_ways(conditions, looping, me, @seen) } else { [] }
}

// Says that these are the ways that it didn't have yet. On its first run, they're in order.
spec fn Search.lacked(
  self,
  found: [Way],
  conditions: [Condition],
  looping: Set<Text>,
  me: Value,
  outlook: Outlook,
) -> Bool {
  all = needed_ways(conditions, looping, me, outlook)
  if @has_begun {
    is_union(all, needed_ways(conditions, looping, me, @seen), found)
  } else {
    found == all
  }
}

spec fn Search.has_queued(self, rule: Rule, looping: Set<Text>, me: Value) -> Bool {
  @queues.size == rule.conditions.size and every at, condition in rule.conditions {
    @queues[at].is_for(condition, looping, @ways_to(rule.conditions[..at], looping, me))
  }
}

// Says that all that has changed since the rule last ran is that the loop has learned facts.
spec fn Search.is_behind(
  self,
  rule: Rule,
  looping: Set<Text>,
  outlook: Outlook,
  additions: Additions,
) -> Bool {
  earlier = if @has_begun { @seen } else { outlook }
  growing.has_grown(earlier, outlook, looping)
    and @queues.size == rule.conditions.size
    and every at, condition in rule.conditions {
      @queues[at].will_try_all(condition, earlier, outlook, additions)
    }
}

spec fn Search.has_just_run(
  self,
  rule: Rule,
  looping: Set<Text>,
  me: Value,
  outlook: Outlook,
  additions: Additions,
) -> Bool {
  opaque
  @has_begun
    and @seen == outlook
    and @is_behind(rule, looping, outlook, additions)
    and ((outlook.now - 1) % rule.period != 0 or @has_queued(rule, looping, me))
}

spec fn Search.can_resume(
  self,
  rule: Rule,
  looping: Set<Text>,
  me: Value,
  outlook: Outlook,
  additions: Additions,
) -> Bool {
  opaque
  @is_behind(rule, looping, outlook, additions)
    and ((outlook.now - 1) % rule.period != 0 or @has_queued(rule, looping, me))
    and (not @has_begun
      or every fact in meaning.concluded(rule, me, @seen) { outlook.refreshed.has(fact) })
}

spec fn Loop.can_resume(self, stage: Stage, me: Value, outlook: Outlook) -> Bool {
  are_held(@additions, outlook)
    and @searches.size == stage.rules.size
    and every at, rule in stage.rules {
      @searches[at].can_resume(rule, stage.looping, me, outlook, @additions)
    }
}

proof fn can_begin(
  search: Search,
  rule: Rule,
  looping: Set<Text>,
  me: Value,
  outlook: Outlook,
  additions: Additions,
) {
  require search.is_unused(rule), meaning.is_in_order(outlook.held)
  claim search.can_resume(rule, looping, me, outlook, additions)
}

proof fn can_resume_after_learning(
  search: Search,
  rule: Rule,
  looping: Set<Text>,
  me: Value,
  earlier: Outlook,
  before: Additions,
  learned: [Fact],
  additions: Additions,
) {
  spec later = earlier.learning(learned)

  require go_on_from(additions, before, earlier, later),
    every fact in learned { looping.has(fact.kind.name) }
  require search.can_resume(rule, looping, me, earlier, before)
    or (search.has_just_run(rule, looping, me, earlier, before)
      and learned == meaning.concluded(rule, me, earlier))

  claim search.can_resume(rule, looping, me, later, additions)

  prove search.is_behind(rule, looping, earlier, before)
  prove every at, condition in rule.conditions {
    search.queues[at].will_try_all(
      condition,
      if search.has_begun { search.seen } else { later },
      later,
      additions,
    )
  }
}

// Says that these are true findings of the rule, and include all that aren't fresh already.
spec fn are_enough(found: [Finding], rule: Rule, me: Value, memory: Memory) -> Bool {
  concluded = meaning.concluded(rule, me, memory.outlook())
  (every finding in found {
    concluded.has(finding.fact) and is_reason_for(finding.drawn(), finding.reason, rule, me, memory)
  })
    and every fact in concluded {
      memory.is_fresh(fact) or any finding in found { finding.fact == fact }
    }
}

// Says that they give each conclusion first by the same way, but may leave out one that's fresh.
spec fn stand_for(used: [Way], all: [Way], rule: Rule, memory: Memory) -> Bool {
  every drawn: Drawn {
    first_giving(used, rule, drawn) == first_giving(all, rule, drawn)
      or (first_giving(used, rule, drawn) is none and memory.is_fresh(drawn.fact))
  }
}

proof fn gives_what_is_concluded(rule: Rule, looping: Set<Text>, me: Value, outlook: Outlook) {
  require rule.pick is none, (outlook.now - 1) % rule.period == 0

  spec needed = needed_ways(rule.conditions, looping, me, outlook)
  claim every fact: Fact {
    meaning.concluded(rule, me, outlook).has(fact)
      == any way in needed { way.drawn(rule).fact == fact }
  }

  shortcuts.needed_ways_are_enough(rule, looping, me, outlook)
  prove every drawn: Drawn {
    meaning.conclusions(rule, me, outlook).has(drawn)
      == needed.map(way => way.drawn(rule)).has(drawn)
  }
}

proof fn first_findings_are_enough(
  found: [Finding],
  used: [Way],
  rule: Rule,
  looping: Set<Text>,
  me: Value,
  memory: Memory,
) {
  spec needed = needed_ways(rule.conditions, looping, me, memory.outlook())

  require rule.pick is none, rule.is_due(memory.round), stand_for(used, needed, rule, memory)
  require found.map(finding => finding.drawn())
    == meaning.without_repeats(used.map(way => way.drawn(rule)))
  require every finding in found { finding.is_from_first(used, rule, memory) }

  claim are_enough(found, rule, me, memory)

  shortcuts.needed_ways_are_enough(rule, looping, me, memory.outlook())
  gives_what_is_concluded(rule, looping, me, memory.outlook())
  prove every finding in found { finding.is_from_first(needed, rule, memory) }
  prove every finding in found {
    finding.is_from_first(meaning.ways_used(rule, me, memory.outlook()), rule, memory)
  }

  prove every way in needed { first_giving(needed, rule, way.drawn(rule)) is not none }
  prove every way in needed {
    memory.is_fresh(way.drawn(rule).fact) or used.map(each => each.drawn(rule)).has(way.drawn(rule))
  }

  prove every way in needed {
    memory.is_fresh(way.drawn(rule).fact)
      or found.map(finding => finding.drawn()).has(way.drawn(rule))
  }
}

proof fn are_all_that_is_concluded(
  arrivals: [Arrival],
  found: [Finding],
  rule: Rule,
  me: Value,
  memory: Memory,
) {
  require are_from(arrivals, found, rule), are_enough(found, rule, me, memory)

  spec start = memory.outlook()
  spec concluded = meaning.concluded(rule, me, start)
  claim start.learning(facts_in(arrivals)) == start.learning(concluded)
  claim every fact in concluded { fact.kind == rule.conclusion.kind }
  claim every arrival in arrivals {
    arrival.fact.kind == rule.conclusion.kind and causes.is_drawn_by(arrival, rule, me, memory)
  }

  prove every fact in facts_in(arrivals) { concluded.has(fact) }
  prove facts_in(arrivals) == found.map(finding => finding.fact)
  prove every fact in concluded {
    facts_in(arrivals).has(fact) or (start.held.has(fact) and start.refreshed.has(fact))
  }

  meaning.has_one_order(start.learning(facts_in(arrivals)).held, start.learning(concluded).held)
  meaning.has_one_order(
    start.learning(facts_in(arrivals)).refreshed,
    start.learning(concluded).refreshed,
  )
}
