// One node's turn. It's given nothing but the rules, its own memory and what reaches it.
import ./spec/causes { can_conclude, has_first_cause, is_concluded, is_sent_by, stays_concluded }
import ./arrivals { Arrival, conclusions, facts_in, learn_all }
import ./facts { Fact, Value }
import ./findings { findings, in_rule }
import ./loops { run_loop }
import ./spec/meaning
import ./memory { Memory }
import ./radio { Direction, Message, without_routes }
import ./rules { Program, Rule, Stage }

pub data Node { name: Text, memory: Memory, deferred: List<Arrival> = [] }

pub data Turn { node: Node, sent: List<Message> }

// Returns the node as it is at the end of the next round, and what it sends in that round.
pub fn take_turn(program: Program, take node: Node, take arrivals: List<Arrival>) -> Turn {
  require not node.name.is_empty()
  spec was = old node
  spec handed = old arrivals + was.deferred

  claim if succeeds {
    result.node.is_meant(result.sent, program, was, facts_in(handed))
  }

  claim if succeeds {
    result.node.name == was.name and result.node.memory.round == was.memory.round + 1
  }

  claim if succeeds {
    every fact: Fact { result.node.memory.is_refreshed_or_aged(was.memory, fact) }
  }

  claim if succeeds {
    every arrival in old arrivals { result.node.memory.is_fresh(arrival.fact) }
  }

  claim if succeeds {
    every message in result.sent { message.direction.from == was.name }
  }

  // A fact is only refreshed if it arrives, or if there's a rule that can conclude it.
  claim if succeeds {
    every fact: Fact {
      if result.node.memory.is_fresh(fact) {
        (any arrival in handed { arrival.fact == fact })
          or any stage in program.stages { can_conclude(stage, fact) }
      }
    }
  }

  // Each fresh belief has the cause that it was first handed with, or else a rule concluded it
  // here.
  spec me = Value.of_name(was.name)
  claim if succeeds {
    every fact: Fact {
      if facts_in(handed).has(fact) {
        has_first_cause(fact, result.node.memory, handed)
      } else {
        not result.node.memory.is_fresh(fact) or any stage in program.stages {
          is_concluded(fact, stage.rules, me, was.memory, result.node.memory)
        }
      }
    }
  }

  // What it sends, or leaves for the next round, carries on the route of a fact that it came from.
  claim if succeeds {
    (every message in result.sent {
      any rule in program.rules { is_sent_by(message, rule, me, result.node.memory) }
    })
      and every arrival in result.node.deferred {
        any rule in program.rules { causes.is_drawn_by(arrival, rule, me, result.node.memory) }
      }
  }

  var memory = take node.memory
  memory.begin_round()
  arrivals.append(take node.deferred)
  learn_all(arrivals, edit memory)
  spec start = memory
  for at, stage in program.stages {
    invariant memory.outlook() == meaning.after_stages(program.stages[..at], me, start.outlook())
    invariant memory.has_only_learned(start)
    invariant every fact: Fact {
      if memory.is_fresh(fact) and not start.is_fresh(fact) {
        any done in program.stages { is_concluded(fact, done.rules, me, was.memory, memory) }
      }
    }

    spec before = memory
    run_stage(stage, node.name, edit memory)
    proof stays_concluded(stage.rules, me, was.memory, before, memory, memory)
    prove every done in program.stages {
      every fact: Fact {
        if before.is_fresh(fact) and is_concluded(fact, done.rules, me, was.memory, before) {
          is_concluded(fact, done.rules, me, was.memory, memory)
        }
      }
    } by {
      stays_concluded(done.rules, me, was.memory, was.memory, before, memory)
    }
  }

  sent = messages(program, node.name, memory)
  Turn {
    node: Node { name: node.name, memory, deferred: deferred(program, node.name, memory) },
    sent,
  }
}

// Says that the node believes just what follows from what it still held and what it was handed, and
// sends or leaves for the next round just what follows from that. No route has any part in this.
pub spec fn Node.is_meant(
  self,
  sent: [Message],
  program: Program,
  before: Node,
  handed: [Fact],
) -> Bool {
  if before.name.is_empty() { return false }
  me = Value.of_name(before.name)
  end = meaning.after_stages(program.stages, me, before.memory.next_outlook().learning(handed))
  @name == before.name
    and @memory.outlook() == end
    and (every fact: Fact { @memory.is_refreshed_or_aged(before.memory, fact) })
    and without_routes(sent) == meaning.sendings(program.rules, before.name, end)
    and facts_in(@deferred) == meaning.left_for_later(program.rules, me, end)
}

pub fn run_stage(stage: Stage, name: Str, edit memory: Memory) {
  require not name.is_empty()
  spec me = Value.of_name(name)
  claim if succeeds {
    memory.outlook() == meaning.after_stage(stage, me, (old memory).outlook())
  }

  claim every fact: Fact {
    can_conclude(stage, fact) or identical(memory.beliefs.get(fact), (old memory).beliefs.get(fact))
  }

  claim causes.has_only_concluded(stage.rules, me, old memory, memory)

  if stage.is_loop() { return run_loop(stage, name, edit memory) }

  spec start = memory.outlook()
  for at, rule in stage.rules {
    invariant memory.outlook() == meaning.after_rules(stage.rules[..at], me, start)
    invariant causes.has_only_concluded(stage.rules, me, old memory, memory)

    spec before = memory
    learn_all(conclusions(rule, name, memory), edit memory)
    proof stays_concluded(stage.rules, me, old memory, old memory, before, memory)
    prove before.is_between(old memory, memory)
  }
}

fn messages(program: Program, name: Str, memory: Memory) -> List<Message> {
  require not name.is_empty()
  claim if succeeds {
    without_routes(result) == meaning.sendings(program.rules, name, memory.outlook())
  }

  claim if succeeds {
    every message in result {
      message.direction.from == name
        and any rule in program.rules { is_sent_by(message, rule, Value.of_name(name), memory) }
    }
  }

  var sent = List<Message>()
  for at, rule in program.rules {
    invariant without_routes(sent) == meaning.sendings(program.rules[..at], name, memory.outlook())

    if rule.conclusion.destination is :neighbor(_) {
      sent.append(messages_by(rule, at, name, memory))
    }
  }

  sent
}

fn messages_by(rule: Rule, rule_at: Size, name: Str, memory: Memory) -> List<Message> {
  require not name.is_empty()
  spec meant = meaning.sendings_by(rule, name, memory.outlook())
  claim if succeeds { without_routes(result) == meant }
  claim if succeeds {
    every message in result {
      message.direction.from == name and is_sent_by(message, rule, Value.of_name(name), memory)
    }
  }

  var sent = List<Message>()
  found = in_rule(rule, () => findings(rule, name, memory))
  for at, finding in take found {
    invariant at <= meant.size and without_routes(sent) == meant[..at]

    to = finding.to else panic("a rule that sends gives an address")
    sent.push(Message {
      direction: Direction { from: name, to: to.text() },
      fact: finding.fact,
      reason: finding.reason,
      rule_at,
    })
  }

  sent
}

fn deferred(program: Program, name: Str, memory: Memory) -> List<Arrival> {
  require not name.is_empty()
  spec me = Value.of_name(name)
  claim if succeeds {
    facts_in(result) == meaning.left_for_later(program.rules, me, memory.outlook())
  }

  claim if succeeds {
    every arrival in result {
      any rule in program.rules { causes.is_drawn_by(arrival, rule, me, memory) }
    }
  }

  var arrivals = List<Arrival>()
  for at, rule in program.rules {
    invariant facts_in(arrivals)
      == meaning.left_for_later(program.rules[..at], me, memory.outlook())

    if rule.conclusion.destination is not :next_round { continue }
    arrivals.append(conclusions(rule, name, memory))
  }

  arrivals
}
