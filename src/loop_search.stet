// Runs a rule again and again in a loop, without finding any match twice. A partial match waits at
// each condition that the loop may conclude more facts for, and goes on when one of those fits.
part of loops

// What one rule of a loop has matched so far in this round.
type Search {
  has_begun: Bool = false,
  queues: List<Queue>,  // There's one for each condition.

  // What the node knew when the rule last ran.
  seen: ProofOnly<Outlook> =
    proof_only(Outlook { now: 0, held: [], refreshed: [], held_before: [] }),
}

// The matches that wait at one condition, by the values that a fact needs in its known places. They
// have been tried with the first `tried` additions of its kind.
type Queue { by_key: Map<List<Value>?, List<Match>> = Map(), tried: Size = 0 }

fn Search.new(rule: Rule) -> Search {
  claim result.is_unused(rule)

  Search { queues: List.filled(rule.conditions.size, Queue {}) }
}

// Returns the rule's `findings`, but may leave out those that are fresh already. `looping` names
// the kinds that the loop concludes.
fn Search.resume(
  edit self,
  rule: Rule,
  looping: Set<Text>,
  node: Str,
  memory: Memory,
  additions: Additions,
) -> List<Finding> {
  require not node.is_empty()
  spec me = Value.of_name(node)
  spec outlook = memory.outlook()
  proved require rule.can_loop_over(looping), are_held(additions, outlook)
  proved require @can_resume(rule, looping, me, outlook, additions)
  claim if succeeds { @has_just_run(rule, looping, me, outlook, additions) }
  claim if succeeds { are_enough(result, rule, me, memory) }

  if not rule.is_due(memory.round) or not rule.matches_any(looping) {
    prove if @has_begun and rule.is_due(memory.round) {
      meaning.concluded(rule, me, outlook) == meaning.concluded(rule, me, @seen)
    } by {
      growing.has_the_same_ways(rule.conditions, looping, me, @seen, outlook)
    }

    @seen = proof_only(outlook)
    return if replace(edit @has_begun, true) { [] } else { findings(rule, node, memory) }
  }

  spec needed = needed_ways(rule.conditions, looping, me, outlook)
  prove if @has_begun {
    every way in needed_ways(rule.conditions, looping, me, @seen) {
      memory.is_fresh(way.drawn(rule).fact)
    }
  } by {
    gives_what_is_concluded(rule, looping, me, @seen)
  }

  var used = new_matches(rule, looping, node, memory, additions, edit self)
  @seen = proof_only(outlook)

  // The first match gives a conclusion its route, and those that were woken are out of order.
  if replace(edit @has_begun, true) {
    proof growing.ways_are_in_order(rule.conditions, looping, me, outlook)
    used = unconcluded_in_order(used, rule, memory, proof_only(needed))
  }

  found = first_findings(used, rule, proof_only(memory))
  proof first_findings_are_enough(found, ways_of(used), rule, looping, me, memory)
  found
}

// Returns the matches that the rule didn't have when it last ran.
fn new_matches(
  rule: Rule,
  looping: Set<Text>,
  node: Str,
  memory: Memory,
  additions: Additions,
  edit search: Search,
) -> List<Match> {
  require not node.is_empty()
  spec me = Value.of_name(node)
  spec outlook = memory.outlook()
  spec was = old search
  proved require rule.can_loop_over(looping), are_held(additions, outlook)
  proved require search.has_queued(rule, looping, me),
    search.is_behind(rule, looping, outlook, additions)
  claim search.has_begun == was.has_begun and search.queues.size == was.queues.size
  claim if succeeds {
    every each in result { each.is_from(memory) }
  }

  claim if succeeds {
    was.lacked(ways_of(result), rule.conditions, looping, me, outlook)
  }

  claim if succeeds {
    every at, condition in rule.conditions {
      search.queues[at].is_for(
        condition,
        looping,
        needed_ways(rule.conditions[..at], looping, me, outlook),
      ) and search.queues[at].will_try_all(condition, outlook, outlook, additions)
    }
  }

  var so_far: List<Match> = if search.has_begun { [] } else { [Match.empty(node, memory)] }
  for at, condition in rule.conditions {
    invariant was.lacked(ways_of(so_far), rule.conditions[..at], looping, me, outlook)

    invariant every done in 0..at {
      search.queues[done].is_for(
        rule.conditions[done],
        looping,
        needed_ways(rule.conditions[..done], looping, me, outlook),
      ) and search.queues[done].will_try_all(rule.conditions[done], outlook, outlook, additions)
    }

    spec all = needed_ways(rule.conditions[..at], looping, me, outlook)
    spec waiting = was.ways_to(rule.conditions[..at], looping, me)
    so_far = search.queues[at].passed(
      so_far,
      condition,
      looping,
      memory,
      additions,
      proof_only(
        Progress { all, waiting, earlier: if was.has_begun { was.seen } else { outlook } }
      ),
    )
  }

  so_far
}

// Returns the new matches that get past a condition, given the new ones that reach it.
fn Queue.passed(
  edit self,
  take partials: List<Match>,
  condition: Condition,
  looping: Set<Text>,
  memory: Memory,
  additions: Additions,
  progress: ProofOnly<Progress>,
) -> List<Match> {
  spec fresh = ways_of(old partials)
  spec outlook = memory.outlook()
  proved require every each in partials { each.is_from(memory) }
  proved require is_union(progress.all, progress.waiting, ways_of(partials)),
    @is_for(condition, looping, progress.waiting)
  proved require growing.has_grown(progress.earlier, outlook, looping), are_held(additions, outlook)
  proved require @will_try_all(condition, progress.earlier, outlook, additions)
  proved require condition is not :lacks(_) or not growing.reads(condition, looping)
  claim @will_try_all(condition, outlook, outlook, additions)
  claim if succeeds {
    @is_for(condition, looping, progress.all) and every each in result { each.is_from(memory) }
  }

  claim if succeeds {
    is_union(
      all_onward(progress.all, condition, looping, outlook),
      all_onward(progress.waiting, condition, looping, progress.earlier),
      ways_of(result),
    )
  }

  claim if succeeds and progress.waiting.is_empty() {
    ways_of(result) == all_onward(fresh, condition, looping, outlook)
  }

  var woken = List<Match>()
  spec untried = if condition is :holds(pattern) {
    added_of(additions, pattern.kind)[@tried..]
  } else {
    []
  }

  if condition is :holds(pattern) and looping.has(pattern.kind.name) {
    added = additions.get(pattern.kind) else []
    woken = @woken(pattern, added[@tried..], memory, proof_only(progress.waiting))
    @tried = added.size
    @join(partials, pattern)
  }

  proof growing.nothing_is_missed(
    progress.all,
    progress.waiting,
    fresh,
    ways_of(woken),
    untried,
    condition,
    looping,
    progress.earlier,
    outlook,
  )
  prove woken.is_empty() or ways_of(woken).has(woken[0].way())
  extended(partials, condition, looping, memory) + woken
}

fn Queue.join(edit self, partials: [Match], pattern: Pattern) {
  proved require @is_keyed_for(pattern)
  claim @is_keyed_for(pattern)
  claim every way: Way {
    @has(way) == ((old self).has(way) or ways_of(partials).has(way))
  }

  for at, partial in partials {
    invariant @is_keyed_for(pattern)
    invariant every way: Way {
      @has(way) == ((old self).has(way) or ways_of(partials)[..at].has(way))
    }

    spec before = self
    key = key_for(pattern, partial.scope)
    @by_key.get_or_insert(key, []).push(partial)
    prove every other: List<Value>? {
      @under(other) == before.under(other) + if other == key { [partial.way()] } else { [] }
    }

    prove @under(key).has(partial.way())
    prove every way: Way { @has(way) == (before.has(way) or way == partial.way()) }
  }
}

// Returns each way in which a waiting match goes on with one of these facts.
fn Queue.woken(
  self,
  pattern: Pattern,
  added: [Fact],
  memory: Memory,
  waiting: ProofOnly<List<Way>>,
) -> List<Match> {
  spec held_before = memory.outlook().held_before
  proved require @is_keyed_for(pattern), every way: Way { @has(way) == waiting.has(way) }
  proved require every fact in added { fact.kind == pattern.kind and memory.beliefs.has(fact) }
  claim if succeeds {
    every each in result { each.is_from(memory) }
  }

  claim if succeeds {
    growing.are_woken(ways_of(result), waiting, pattern, added, held_before)
  }

  var longer = List<Match>()
  for at, fact in added {
    invariant growing.are_woken(ways_of(longer), waiting, pattern, added[..at], held_before)

    if is_too_old(fact, pattern, memory) { continue }
    key: List<Value>? = indexes.key_of(fact, pattern.known)
    add_each_with(fact, @by_key.get(key) else [], pattern, memory, edit longer)
    add_each_with(fact, @by_key.get(none) else [], pattern, memory, edit longer)
    proof no_other_key_fits(self, waiting, pattern, fact, key)
  }

  longer
}

// Adds to `longer` each of these matches that can go on with this fact.
fn add_each_with(
  fact: Fact,
  partials: [Match],
  pattern: Pattern,
  memory: Memory,
  edit longer: List<Match>,
) {
  proved require fact.kind == pattern.kind, every each in longer { each.is_from(memory) }
  claim every each in longer { each.is_from(memory) }
  claim if succeeds {
    every way: Way {
      ways_of(longer).has(way)
        == (ways_of(old longer).has(way) or goes_on(way, ways_of(partials), pattern, fact))
    }
  }

  for at, partial in partials {
    invariant every each in longer { each.is_from(memory) }
    invariant ways_of(longer)
      == ways_of(old longer)
        + ways_of(partials)[..at].flat_map(way => way.with_premise(pattern, fact))

    var scope = copy partial.scope
    if not fits(pattern, fact, edit scope) { continue }

    // The loop may have refreshed a premise while this waited, and so changed its route.
    premises = partial.premises.map(premise => memory.last_step(premise.fact))
    prove premises.map(premise => premise.fact) == partial.way().premises
    longer.push(Match { scope, premises: premises + [memory.last_step(fact)] })
  }
}

// Returns the matches whose conclusions aren't fresh yet, in the order of their facts.
fn unconcluded_in_order(
  take found: List<Match>,
  rule: Rule,
  memory: Memory,
  needed: ProofOnly<List<Way>>,
) -> List<Match> {
  spec all = ways_of(old found)
  proved require growing.are_in_order(needed), every each in found { each.is_from(memory) }
  proved require every way: Way {
    if ways_of(found).has(way) {
      needed.has(way)
    } else {
      not needed.has(way) or memory.is_fresh(way.drawn(rule).fact)
    }
  }

  claim if succeeds {
    every each in result { each.is_from(memory) }
  }

  claim if succeeds { stand_for(ways_of(result), needed, rule, memory) }

  var kept = List<Match>()
  for at, each in take found {
    invariant ways_of(kept) == all[..at].filter(way => not memory.is_fresh(way.drawn(rule).fact))

    if not memory.is_fresh(each.conclusion(rule).0) { kept.push(each) }
  }

  sort_by_facts(edit kept)
  prove every drawn: Drawn {
    if not memory.is_fresh(drawn.fact) {
      first_giving(ways_of(kept), rule, drawn) == first_giving(needed, rule, drawn)
    }
  } by {
    growing.sorting_finds_the_first(ways_of(kept), needed, rule, drawn)
  }

  kept
}

fn sort_by_facts(edit found: List<Match>) {
  claim is_permutation(found, old found)
  claim every way: Way { ways_of(found).has(way) == ways_of(old found).has(way) }
  claim every later in 0..found.size {
    every earlier in 0..later {
      not growing.comes_before(ways_of(found)[later], ways_of(found)[earlier])
    }
  }

  prove every first in found {
    every second in found {
      every third in found {
        if is_before(first, third) { is_before(first, second) or is_before(second, third) }
      }
    }
  }

  found.sort_with((one, other) => is_before(one, other))
  prove every later in 0..found.size {
    every earlier in 0..later { not is_before(found[later], found[earlier]) }
  }
}

fn is_before(one: Match, other: Match) -> Bool {
  claim result == growing.comes_before(one.way(), other.way())
  claim never panics
  claim terminates

  for at, premise in one.premises {
    rival = other.premises.get(at) else return false
    if premise.fact != rival.fact { return premise.fact < rival.fact }
  }

  one.premises.size < other.premises.size
}
