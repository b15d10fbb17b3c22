// Facts that a node is about to learn, each with its cause.
import ./facts { Fact, Value }
import ./findings { Finding, findings, in_rule }
import ./memory { Memory }
import ./rules { Rule }
import ./spec/causes { has_first_cause }
import ./spec/meaning
import ./trails { Cause }

pub data Arrival { fact: Fact, cause: Cause }

pub spec fn facts_in(arrivals: [Arrival]) -> [Fact] { arrivals.map(arrival => arrival.fact) }

pub fn learn_all(take arrivals: List<Arrival>, edit memory: Memory) {
  spec all = facts_in(old arrivals)
  claim memory.outlook() == (old memory).outlook().learning(all)
  claim every fact: Fact {
    if all.has(fact) {
      memory.is_fresh(fact)
    } else {
      identical(memory.beliefs.get(fact), (old memory).beliefs.get(fact))
    }
  }

  claim memory.has_only_learned(old memory) and memory.beliefs.size >= old memory.beliefs.size
  claim every fact: Fact {
    if all.has(fact) and not (old memory).is_fresh(fact) {
      has_first_cause(fact, memory, old arrivals)
    }
  }

  proof meaning.learning_nothing(memory.outlook())
  for at, arrival in take arrivals {
    invariant memory.has_only_learned(old memory) and memory.beliefs.size >= old memory.beliefs.size
    invariant every fact: Fact {
      if all[..at].has(fact) {
        memory.is_fresh(fact)
          and ((old memory).is_fresh(fact) or has_first_cause(fact, memory, old arrivals))
      } else {
        identical(memory.beliefs.get(fact), (old memory).beliefs.get(fact))
      }
    }

    memory.learn(take arrival.fact, take arrival.cause)
    proof meaning.learning_in_two_parts((old memory).outlook(), all[..at], [all[at]], all[..at + 1])
  }
}

// Returns what a `then` or a `then next` rule concludes.
pub fn conclusions(rule: Rule, name: Str, memory: Memory) -> List<Arrival> {
  require not name.is_empty()
  spec me = Value.of_name(name)
  claim if succeeds {
    facts_in(result) == meaning.concluded(rule, me, memory.outlook())
  }

  claim if succeeds {
    every arrival in result {
      arrival.fact.kind == rule.conclusion.kind and causes.is_drawn_by(arrival, rule, me, memory)
    }
  }

  arrivals_from(in_rule(rule, () => findings(rule, name, memory)), rule)
}

pub spec fn are_from(arrivals: [Arrival], found: [Finding], rule: Rule) -> Bool {
  arrivals.size == found.size and every at, arrival in arrivals {
    arrival.fact == found[at].fact
      and (arrival.cause is :deferred(_)) == (rule.conclusion.destination is :next_round)
      and arrival.cause is :concluded(reason) | :deferred(reason)
      and identical(reason, found[at].reason)
  }
}

pub fn arrivals_from(take found: List<Finding>, rule: Rule) -> List<Arrival> {
  claim are_from(result, old found, rule)

  var arrivals = List<Arrival>()
  for finding in take found {
    Finding { fact, reason, .. } = take finding
    cause: Cause = if rule.conclusion.destination is :next_round {
      :deferred(reason)
    } else {
      :concluded(reason)
    }

    arrivals.push(Arrival { fact, cause })
  }

  arrivals
}
