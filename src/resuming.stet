// Runs a rule again and again in a loop, without finding any match twice. A partial match waits at
// each condition that the loop may conclude more facts for, and goes on when one of those fits.
part of matching

// The facts that a loop has added to a memory so far, by the name of their kind.
pub type Additions = Map<Text, List<Fact>>

// What one rule of a loop has matched so far in this round.
pub type Search {
  has_begun: Bool = false,
  queues: List<Queue>,  // There's one for each condition.
}

// The matches that wait at one condition, by the values that a fact needs in its known places. They
// have been tried with the first `tried` additions of its kind.
type Queue { by_key: Map<List<Value>?, List<Match>> = Map(), tried: Size = 0 }

pub fn Search.new(rule: Rule) -> Search { Search { queues: rule.conditions.map(_ => Queue {}) } }

// Returns the rule's `findings`, but may leave out those that are fresh already. All that it
// returned before has to have been learned.
pub fn Search.resume(
  edit self,
  rule: Rule,
  looping: Set<Text>,
  node: Str,
  memory: Memory,
  additions: Additions,
) -> List<Finding> {
  require not node.is_empty()

  has_begun = replace(edit @has_begun, true)
  if not rule.is_due(memory.round) { return [] }
  if not rule.matches_any(looping) {
    return if has_begun { [] } else { findings(rule, node, memory) }
  }

  var so_far: List<Match> = if has_begun { [] } else { [Match.empty(node, memory)] }
  for at, condition in rule.conditions {
    var woken = List<Match>()
    if condition is :holds(pattern) | :holds_new(pattern) and looping.has(pattern.kind.name) {
      added = additions.get(pattern.kind.name) else []
      woken = @queues[at].woken(pattern, condition is :holds_new(_), added, memory)
      @queues[at].tried = added.size
      @queues[at].join(so_far, pattern)
    }

    so_far = extended(so_far, condition, looping, memory)
    so_far.append(woken)
  }

  // The first match gives a conclusion its route, and those that were woken are out of order.
  if has_begun {
    so_far.retain(each => not memory.is_fresh(each.conclusion(rule).0))
    so_far.sort_with((one, other) => one.is_before(other))
  }

  first_findings(so_far, rule)
}

fn Queue.join(edit self, partials: [Match], pattern: Pattern) {
  for partial in partials {
    @by_key.get_or_insert(known_values(pattern, partial.scope), []).push(partial)
  }
}

// Returns each way in which a waiting match goes on with an addition that it hasn't tried.
fn Queue.woken(
  self,
  pattern: Pattern,
  has_to_be_new: Bool,
  added: [Fact],
  memory: Memory,
) -> List<Match> {
  var longer = List<Match>()
  for fact in added[@tried..] {
    if has_to_be_new and not memory.gained.has(fact) { continue }
    step = memory.last_step(fact)
    for key in [some(indexes.key_of(fact, pattern.known)), none] {
      for partial in @by_key.get(key) else [] {
        var scope = copy partial.scope
        if not fits(pattern, fact, edit scope) { continue }

        // The loop may have refreshed a premise while this waited, and so changed its route.
        premises = partial.premises.map(premise => memory.last_step(premise.fact))
        longer.push(Match { scope, premises: premises + [step] })
      }
    }
  }

  longer
}

// Says whether this match's facts sort before the other's.
fn Match.is_before(self, other: Match) -> Bool {
  for at, premise in @premises {
    if premise.fact != other.premises[at].fact { return premise.fact < other.premises[at].fact }
  }

  false
}
