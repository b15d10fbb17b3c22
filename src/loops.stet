// Runs a loop of `then` rules, pass after pass, until it adds no more facts.
part loop_search, spec/loop_state

import ./arrivals { Arrival, are_from, arrivals_from, facts_in, learn_all }
import ./candidates { is_key_for, key_for }
import ./facts { Fact, Kind, Value }
import ./findings { Finding, findings, first_findings, in_rule }
import ./indexes
import ./matching { Match, extended, fits, is_too_old, ways_of }
import ./memory { Memory }
import ./rules { Condition, Pattern, Rule, Stage }
import ./spec/causes { can_conclude, is_reason_for, stays_concluded }
import ./spec/growing { all_onward, goes_on, is_union }
import ./spec/meaning { Drawn, Outlook, Way }
import ./spec/shortcuts { first_giving, needed_ways }

// How far a loop has got, at one node in one round.
type Loop {
  searches: List<Search>,  // There's one for each rule.
  additions: Additions = Map(),
}

// The facts of each kind that a loop has added to a memory so far.
type Additions = Map<Kind, List<Fact>>

pub fn run_loop(stage: Stage, name: Str, edit memory: Memory) {
  require not name.is_empty()
  spec me = Value.of_name(name)
  proved require stage.is_loop()
  claim if succeeds {
    memory.outlook() == meaning.after_stage(stage, me, (old memory).outlook())
  }

  claim every fact: Fact {
    can_conclude(stage, fact) or identical(memory.beliefs.get(fact), (old memory).beliefs.get(fact))
  }

  claim causes.has_only_concluded(stage.rules, me, old memory, memory)

  var state = Loop { searches: stage.rules.map(rule => Search(rule)) }
  prove every at, rule in stage.rules {
    state.searches[at].can_resume(rule, stage.looping, me, memory.outlook(), state.additions)
  } by {
    can_begin(state.searches[at], rule, stage.looping, me, memory.outlook(), state.additions)
  }

  // This ends because a loop of rules does no arithmetic, so it can only make so many facts.
  loop {
    invariant meaning.after_stage(stage, me, memory.outlook())
      == meaning.after_stage(stage, me, (old memory).outlook())
    invariant causes.has_only_concluded(stage.rules, me, old memory, memory)
    invariant state.can_resume(stage, me, memory.outlook())

    size_before = memory.beliefs.size
    spec start = memory.outlook()
    for at in 0..stage.rules.size {
      invariant memory.outlook() == meaning.after_rules(stage.rules[..at], me, start)
      invariant memory.beliefs.size >= size_before
      invariant causes.has_only_concluded(stage.rules, me, old memory, memory)
      invariant state.can_resume(stage, me, memory.outlook())

      spec before = memory
      state.run_rule(stage, at, name, edit memory)
      proof stays_concluded(stage.rules, me, old memory, old memory, before, memory)
      proof stays_concluded(stage.rules, me, old memory, before, memory, memory)
    }

    if memory.beliefs.size == size_before { return }
  }
}

// Runs one rule of a loop once more, and learns what it concludes.
fn Loop.run_rule(edit self, stage: Stage, at: Size, name: Str, edit memory: Memory) {
  require not name.is_empty(), at < stage.rules.size
  spec me = Value.of_name(name)
  spec start = (old memory).outlook()
  spec concluded = meaning.concluded(stage.rules[at], me, start)
  proved require stage.is_loop(), @can_resume(stage, me, memory.outlook())
  claim if succeeds {
    memory.outlook() == start.learning(concluded)
  } else {
    identical(memory, old memory)
  }

  claim if succeeds { @can_resume(stage, me, memory.outlook()) }

  claim memory.beliefs.size >= old memory.beliefs.size
  claim causes.has_only_concluded(stage.rules, me, old memory, memory)
  claim every fact: Fact {
    can_conclude(stage, fact) or identical(memory.beliefs.get(fact), (old memory).beliefs.get(fact))
  }

  rule = stage.rules[at]
  found = in_rule(rule, () => @searches[at].resume(rule, stage.looping, name, memory, @additions))

  spec all_found = found
  arrivals = arrivals_from(found, rule)
  proof are_all_that_is_concluded(arrivals, all_found, rule, me, memory)
  note_additions(arrivals, memory, edit @additions)
  prove every other, each in stage.rules {
    @searches[other].can_resume(each, stage.looping, me, start.learning(concluded), @additions)
  } by {
    can_resume_after_learning(
      @searches[other],
      each,
      stage.looping,
      me,
      start,
      old @additions,
      concluded,
      @additions,
    )
  }

  learn_all(arrivals, edit memory)
  prove (old memory).is_between(old memory, memory)
}

fn note_additions(arrivals: [Arrival], memory: Memory, edit additions: Additions) {
  spec later = memory.outlook().learning(facts_in(arrivals))
  proved require are_held(additions, memory.outlook())
  claim are_held(additions, later)
  claim go_on_from(additions, old additions, memory.outlook(), later)

  for at, arrival in arrivals {
    invariant every kind: Kind {
      added_of(additions, kind)
        == added_of(old additions, kind) + facts_in(arrivals)[..at]
          .filter(fact => fact.kind == kind and not memory.beliefs.has(fact))
    }

    if not memory.beliefs.has(arrival.fact) {
      additions.get_or_insert(arrival.fact.kind, []).push(arrival.fact)
    }
  }
}
