// Finds the ways in which a rule's conditions hold in one node's memory.
import ./beliefs { Steps }
import ./candidates { candidates_for }
import ./expressions { Expression, Scope }
import ./facts { Fact, Value }
import ./memory { Memory }
import ./rules { Condition, Pattern, Rule }
import ./spec/meaning { Drawn, Way, bindings }
import ./spec/shortcuts { needed_ways, onward }
import ./trails { Step }

// One way in which a rule's conditions hold. It has a premise for each fact that they matched.
pub data Match { scope: Scope, premises: List<Frozen<Step>> }

pub spec fn Match.way(self) -> Way {
  Way { known: bindings(@scope), premises: @premises.map(premise => premise.fact) }
}

pub spec fn ways_of(found: [Match]) -> [Way] { found.map(each => each.way()) }

pub spec fn Match.is_from(self, memory: Memory) -> Bool {
  every premise in @premises { memory.has_step(premise) }
}

pub fn Match.conclusion(self, rule: Rule) -> (Fact, Value?) {
  claim if succeeds { Drawn { fact: result.0, to: result.1 } == @way().drawn(rule) }

  conclusion = rule.conclusion
  fact = Fact { kind: conclusion.kind, values: @values(conclusion.values) }
  :neighbor(address) = conclusion.destination else return (fact, none)
  (fact, address.value(@scope))
}

pub fn Match.values(self, expressions: [Expression]) -> List<Value> {
  claim if succeeds { result == @way().values(expressions) }

  expressions.map(expression => expression.value(@scope))
}

pub fn matches(rule: Rule, node: Str, memory: Memory) -> List<Match> {
  require not node.is_empty()
  claim if succeeds {
    ways_of(result) == needed_ways(rule.conditions, Set(), Value.of_name(node), memory.outlook())
  }

  claim if succeeds {
    every each in result { each.is_from(memory) }
  }

  var so_far: List<Match> = [Match.empty(node, memory)]
  for at, condition in rule.conditions {
    invariant ways_of(so_far)
      == needed_ways(rule.conditions[..at], Set(), Value.of_name(node), memory.outlook())

    so_far = extended(so_far, condition, Set(), memory)
  }

  so_far
}

pub fn Match.empty(node: Str, memory: Memory) -> Match {
  require not node.is_empty()

  Match { scope: Scope { me: Value.of_name(node), now: memory.round }, premises: [] }
}

// `looping` names the kinds that the memory may gain more facts of, while these matches are in use.
pub fn extended(
  take partials: List<Match>,
  condition: Condition,
  looping: Set<Text>,
  memory: Memory,
) -> List<Match> {
  spec shorter = ways_of(old partials)
  proved require every each in partials { each.is_from(memory) }
  claim if succeeds {
    ways_of(result) == shorter.flat_map(way => onward(way, condition, looping, memory.outlook()))
      and every each in result { each.is_from(memory) }
  }

  var longer = List<Match>()
  for done, each in take partials {
    invariant ways_of(longer)
      == shorter[..done].flat_map(way => onward(way, condition, looping, memory.outlook()))

    extend(each, condition, looping, memory, edit longer)
  }

  longer
}

// Adds to `longer` each way in which a match can go on to meet one more condition.
inline fn extend(
  take partial: Match,
  condition: Condition,
  looping: Set<Text>,
  memory: Memory,
  edit longer: List<Match>,
) {
  proved require partial.is_from(memory), every each in longer { each.is_from(memory) }
  claim if succeeds {
    ways_of(longer)
      == ways_of(old longer) + onward((old partial).way(), condition, looping, memory.outlook())
  }

  claim every each in longer { each.is_from(memory) }

  match condition {
    :holds(pattern) => add_fits(
      partial,
      pattern,
      memory,
      edit longer,
      is_one_enough: pattern.needs_only_first_fit(looping),
    )
    :lacks(pattern) => if not has_fit(partial, pattern, memory) { longer.push(partial) }
    :compare(left, comparison, right) => {
      if comparison.is_true_of(left.value(partial.scope), right.value(partial.scope)) {
        longer.push(partial)
      }
    }
  }
}

fn has_fit(partial: Match, pattern: Pattern, memory: Memory) -> Bool {
  claim if succeeds {
    result == not partial.way().meeting(:holds(pattern), memory.outlook()).is_empty()
  }

  var rest = candidates_for(pattern, partial.scope, memory), scope = copy partial.scope
  next_fit(edit rest, partial, pattern, memory, edit scope) is not none
}

// Adds to `longer` a match for each belief that fits a pattern, in order.
fn add_fits(
  partial: Match,
  pattern: Pattern,
  memory: Memory,
  edit longer: List<Match>,
  is_one_enough: Bool,
) {
  spec all = partial.way().meeting(:holds(pattern), memory.outlook())
  proved require partial.is_from(memory), every each in longer { each.is_from(memory) }
  claim if succeeds {
    ways_of(longer) == ways_of(old longer) + if is_one_enough { all.first_items(1) } else { all }
  }

  claim every each in longer { each.is_from(memory) }

  var rest = candidates_for(pattern, partial.scope, memory), scope = copy partial.scope
  loop {
    invariant not is_one_enough or longer.size == old longer.size
    invariant ways_of(longer) + partial.ways_with(rest, pattern, memory)
      == ways_of(old longer) + all

    step = next_fit(edit rest, partial, pattern, memory, edit scope) else return
    longer.push(Match { scope, premises: partial.premises + [step] })
    if is_one_enough { return }
  }
}

// Reads on to the next candidate that fits, and leaves its variables in `scope`. That begins as a
// copy of the partial match's, and is used again so that each fact that's tried doesn't need its
// own.
inline fn next_fit(
  edit rest: Steps,
  partial: Match,
  pattern: Pattern,
  memory: Memory,
  edit scope: Scope,
) -> Frozen<Step>? {
  spec all = partial.ways_with(old rest, pattern, memory)
  proved require are_candidates(rest, pattern, memory), partial.is_start_of(scope)
  claim if succeeds and result is none { all.is_empty() }
  claim if succeeds and result is some(step) {
    fit = Way { known: bindings(scope), premises: partial.way().premises + [step.fact] }
    all == [fit] + partial.ways_with(rest, pattern, memory)
      and memory.has_step(step)
      and are_candidates(rest, pattern, memory)
      and partial.is_start_of(scope)
  }

  loop {
    invariant partial.ways_with(rest, pattern, memory) == all
    invariant are_candidates(rest, pattern, memory) and partial.is_start_of(scope)

    step = try rest.next()
    scope.variables.truncate(partial.scope.variables.size)

    // Even after `new`, the candidates have old facts among them if they came from an index.
    if fits(pattern, step.fact, edit scope) and not is_too_old(step.fact, pattern, memory) {
      return step
    }
  }
}

// The ways in which a match goes on with the candidates that haven't been read yet.
spec fn Match.ways_with(self, rest: Steps, pattern: Pattern, memory: Memory) -> [Way] {
  @way().with_each(pattern, rest.remaining().map(step => step.fact), memory.outlook().held_before)
}

spec fn Match.is_start_of(self, scope: Scope) -> Bool {
  scope.me == @scope.me
    and scope.now == @scope.now
    and @scope.variables.is_prefix_of(scope.variables)
}

spec fn are_candidates(rest: Steps, pattern: Pattern, memory: Memory) -> Bool {
  every step in rest.remaining() { memory.has_step(step) and step.fact.kind == pattern.kind }
}

pub fn fits(pattern: Pattern, fact: Fact, edit scope: Scope) -> Bool {
  spec meant = meaning.fitted(bindings(old scope), pattern.slots, fact.values, 0)
  claim if succeeds {
    meant == if result { some(bindings(scope)) } else { none }
  }

  claim scope.me == old scope.me and scope.now == old scope.now
  claim (old scope.variables).is_prefix_of(scope.variables)

  for at, slot in pattern.slots {
    match slot {
      :anything => {}
      :bind(_) => scope.variables.push(fact.values[at])
      :equal(expected) => if expected.value(scope) != fact.values[at] { return false }
    }
  }

  true
}

pub fn is_too_old(fact: Fact, pattern: Pattern, memory: Memory) -> Bool {
  claim if memory.beliefs.has(fact) {
    result == meaning.is_too_old(fact, pattern, memory.outlook().held_before)
  }

  pattern.is_new and not memory.gained.has(fact)
}
