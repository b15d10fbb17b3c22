// One node's turn. It's given nothing but the rules, its own memory and what reaches it.
import ./causes { has_first_cause, is_concluded, is_sent_by, stays_concluded }
import ./facts { Fact, Value }
import ./matching { Additions, Finding, Search }
import ./meaning
import ./memory { Memory }
import ./radio { Direction, Message, without_routes }
import ./rules { Program, Rule, Stage }
import ./trails { Cause }

pub data Node { name: Text, memory: Memory, deferred: List<Arrival> = [] }

// A fact that reaches a node at the start of a round.
pub data Arrival { fact: Fact, cause: Cause }

pub data Turn { node: Node, sent: List<Message> }

// A rule did arithmetic that has no answer.
pub data RuleFailed { rule: Text, message: Text }

// Returns the node as it is at the end of the next round, and what it sends in that round.
pub fn take_turn(program: Program, take node: Node, arrivals: [Arrival]) -> Turn {
  require not node.name.is_empty()
  spec was = old node

  claim if succeeds {
    result.is_meant(program, was, facts_in(arrivals + was.deferred))
  }

  claim if succeeds {
    result.node.name == was.name and result.node.memory.round == was.memory.round + 1
  }

  claim if succeeds {
    every fact: Fact { result.node.memory.is_refreshed_or_aged(was.memory, fact) }
  }

  claim if succeeds {
    every arrival in arrivals { result.node.memory.is_fresh(arrival.fact) }
  }

  claim if succeeds {
    every message in result.sent { message.direction.from == was.name }
  }

  // A fact is only refreshed if it arrives, or if there's a rule that can conclude it.
  claim if succeeds {
    every fact: Fact {
      if result.node.memory.is_fresh(fact) {
        (any arrival in arrivals + was.deferred { arrival.fact == fact })
          or any stage in program.stages { can_conclude(stage, fact) }
      }
    }
  }

  // Each fresh belief has the cause that it was first handed with, or else a rule concluded it
  // here.
  spec me = Value.of_name(was.name)
  claim if succeeds {
    every fact: Fact {
      if facts_in(arrivals + was.deferred).has(fact) {
        has_first_cause(fact, result.node.memory, arrivals + was.deferred)
      } else {
        not result.node.memory.is_fresh(fact) or any stage in program.stages {
          is_concluded(fact, stage.rules, me, was.memory, result.node.memory)
        }
      }
    }
  }

  // What it sends, or leaves for the next round, carries on the route of a fact that it came from.
  claim if succeeds {
    (every message in result.sent {
      any rule in program.rules { is_sent_by(message, rule, me, result.node.memory) }
    })
      and every arrival in result.node.deferred {
        any rule in program.rules { causes.is_drawn_by(arrival, rule, me, result.node.memory) }
      }
  }

  var memory = take node.memory
  memory.prepare(program.lookups)
  memory.begin_round()
  learn_all(arrivals + node.deferred, edit memory)
  spec start = memory
  for at, stage in program.stages {
    invariant memory.outlook() == meaning.after_stages(program.stages[..at], me, start.outlook())
    invariant memory.has_only_learned(start)
    invariant every fact: Fact {
      if memory.is_fresh(fact) and not start.is_fresh(fact) {
        any done in program.stages { is_concluded(fact, done.rules, me, was.memory, memory) }
      }
    }

    spec before = memory
    run_stage(stage, node.name, edit memory)
    proof stays_concluded(stage.rules, me, was.memory, before, memory, memory)
    prove every done in program.stages {
      every fact: Fact {
        if before.is_fresh(fact) and is_concluded(fact, done.rules, me, was.memory, before) {
          is_concluded(fact, done.rules, me, was.memory, memory)
        }
      }
    } by {
      stays_concluded(done.rules, me, was.memory, was.memory, before, memory)
    }
  }

  sent = messages(program, node.name, memory)
  Turn {
    node: Node { name: node.name, memory, deferred: deferred(program, node.name, memory) },
    sent,
  }
}

// Says that the node believes just what follows from what it still held and what it was handed, and
// sends or leaves for the next round just what follows from that. No route has any part in this.
pub spec fn Turn.is_meant(self, program: Program, before: Node, handed: [Fact]) -> Bool {
  if before.name.is_empty() { return false }
  me = Value.of_name(before.name)
  end = meaning.after_stages(program.stages, me, before.memory.next_outlook().learning(handed))
  @node.name == before.name
    and @node.memory.outlook() == end
    and (every fact: Fact { @node.memory.is_refreshed_or_aged(before.memory, fact) })
    and without_routes(@sent) == meaning.sendings(program.rules, before.name, end)
    and facts_in(@node.deferred) == meaning.left_for_later(program.rules, me, end)
}

pub spec fn facts_in(arrivals: [Arrival]) -> [Fact] { arrivals.map(arrival => arrival.fact) }

fn learn_all(take arrivals: List<Arrival>, edit memory: Memory) {
  spec all = facts_in(old arrivals)
  claim memory.outlook() == (old memory).outlook().learning(all)
  claim every fact: Fact {
    if all.has(fact) {
      memory.is_fresh(fact)
    } else {
      identical(memory.beliefs.get(fact), (old memory).beliefs.get(fact))
    }
  }

  claim memory.has_only_learned(old memory)
  claim every fact: Fact {
    if all.has(fact) and not (old memory).is_fresh(fact) {
      has_first_cause(fact, memory, old arrivals)
    }
  }

  proof meaning.learning_nothing(memory.outlook())
  for at, arrival in take arrivals {
    invariant memory.outlook() == (old memory).outlook().learning(all[..at])
    invariant memory.has_only_learned(old memory)
    invariant every fact: Fact {
      if all[..at].has(fact) {
        memory.is_fresh(fact)
          and ((old memory).is_fresh(fact) or has_first_cause(fact, memory, old arrivals))
      } else {
        identical(memory.beliefs.get(fact), (old memory).beliefs.get(fact))
      }
    }

    memory.learn(arrival.fact, take arrival.cause)
    proof meaning.learning_in_two_parts((old memory).outlook(), all[..at], [all[at]], all[..at + 1])
  }
}

spec fn can_conclude(stage: Stage, fact: Fact) -> Bool {
  any rule in stage.rules { rule.conclusion.kind == fact.kind }
}

fn run_stage(stage: Stage, name: Str, edit memory: Memory) {
  require not name.is_empty()
  spec me = Value.of_name(name)
  claim memory.round == old memory.round
  claim if succeeds {
    memory.outlook() == meaning.after_stage(stage, me, (old memory).outlook())
  }

  claim every fact: Fact {
    memory.is_fresh(fact) or identical(memory.beliefs.get(fact), (old memory).beliefs.get(fact))
  }

  claim every fact: Fact {
    can_conclude(stage, fact) or identical(memory.beliefs.get(fact), (old memory).beliefs.get(fact))
  }

  claim causes.has_only_concluded(stage.rules, me, old memory, memory)

  if stage.is_loop { return run_loop(stage, name, edit memory) }

  spec start = memory.outlook()
  for at, rule in stage.rules {
    invariant memory.outlook() == meaning.after_rules(stage.rules[..at], me, start)
    invariant causes.has_only_concluded(stage.rules, me, old memory, memory)

    spec before = memory
    learn_all(conclusions(rule, name, memory), edit memory)
    proof stays_concluded(stage.rules, me, old memory, old memory, before, memory)
    prove before.is_between(old memory, memory)
  }
}

fn run_loop(stage: Stage, name: Str, edit memory: Memory) {
  require not name.is_empty()

  var searches = stage.rules.map(rule => Search(rule)), additions: Additions = Map()

  // This ends because a loop of rules does no arithmetic, so it can only make so many facts.
  loop {
    size_before = memory.beliefs.size
    for at, rule in stage.rules {
      found = searches[at].resume(rule, stage.kinds, name, memory, additions) catch e {
        fail RuleFailed { rule: rule.name, message: e.message }
      }

      for finding in found {
        if not memory.beliefs.has(finding.fact) {
          additions.get_or_insert(finding.fact.kind.name, []).push(finding.fact)
        }
      }

      learn_all(arrivals_from(found, rule), edit memory)
    }

    if memory.beliefs.size == size_before { return }
  }
}

fn messages(program: Program, name: Str, memory: Memory) -> List<Message> {
  require not name.is_empty()
  claim if succeeds {
    without_routes(result) == meaning.sendings(program.rules, name, memory.outlook())
  }

  claim if succeeds {
    every message in result {
      message.direction.from == name
        and any rule in program.rules { is_sent_by(message, rule, Value.of_name(name), memory) }
    }
  }

  var sent = List<Message>()
  for at, rule in program.rules {
    invariant without_routes(sent) == meaning.sendings(program.rules[..at], name, memory.outlook())

    if rule.conclusion.destination is :neighbor(_) {
      sent.append(messages_by(rule, at, name, memory))
    }
  }

  sent
}

fn messages_by(rule: Rule, rule_at: Size, name: Str, memory: Memory) -> List<Message> {
  require not name.is_empty()
  spec meant = meaning.sendings_by(rule, name, memory.outlook())
  claim if succeeds { without_routes(result) == meant }
  claim if succeeds {
    every message in result {
      message.direction.from == name and is_sent_by(message, rule, Value.of_name(name), memory)
    }
  }

  var sent = List<Message>()
  for at, finding in take findings(rule, name, memory) {
    invariant at <= meant.size and without_routes(sent) == meant[..at]

    to = finding.to else panic("a rule that sends gives an address")
    sent.push(Message {
      direction: Direction { from: name, to: to.text() },
      fact: finding.fact,
      reason: finding.reason,
      rule_at,
    })
  }

  sent
}

fn deferred(program: Program, name: Str, memory: Memory) -> List<Arrival> {
  require not name.is_empty()
  spec me = Value.of_name(name)
  claim if succeeds {
    facts_in(result) == meaning.left_for_later(program.rules, me, memory.outlook())
  }

  claim if succeeds {
    every arrival in result {
      any rule in program.rules { causes.is_drawn_by(arrival, rule, me, memory) }
    }
  }

  var arrivals = List<Arrival>()
  for at, rule in program.rules {
    invariant facts_in(arrivals)
      == meaning.left_for_later(program.rules[..at], me, memory.outlook())

    if rule.conclusion.destination is not :next_round { continue }
    arrivals.append(conclusions(rule, name, memory))
  }

  arrivals
}

// Returns what a `then` or a `then next` rule concludes.
fn conclusions(rule: Rule, name: Str, memory: Memory) -> List<Arrival> {
  require not name.is_empty()
  spec me = Value.of_name(name)
  claim if succeeds {
    facts_in(result) == meaning.concluded(rule, me, memory.outlook())
  }

  claim if succeeds {
    every arrival in result {
      arrival.fact.kind == rule.conclusion.kind and causes.is_drawn_by(arrival, rule, me, memory)
    }
  }

  arrivals_from(findings(rule, name, memory), rule)
}

fn arrivals_from(take found: List<Finding>, rule: Rule) -> List<Arrival> {
  var arrivals = List<Arrival>()
  for finding in take found {
    Finding { fact, reason, .. } = take finding
    cause: Cause = if rule.conclusion.destination is :next_round {
      :deferred(reason)
    } else {
      :concluded(reason)
    }

    arrivals.push(Arrival { fact, cause })
  }

  arrivals
}

fn findings(rule: Rule, name: Str, memory: Memory) -> List<Finding> {
  matching.findings(rule, name, memory) catch e {
    fail RuleFailed { rule: rule.name, message: e.message }
  }
}
