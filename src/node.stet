// One node's turn. It's given nothing but the rules, its own memory and what reaches it.
import ./facts { Fact }
import ./matching
import ./memory { Memory }
import ./radio { Direction, Message }
import ./rules { Program, Rule, Stage }
import ./trails { Cause }

pub data Node { name: Text, memory: Memory, deferred: List<Arrival> = [] }

// A fact that reaches a node at the start of a round.
pub data Arrival { fact: Fact, cause: Cause }

pub data Turn { node: Node, sent: List<Message> }

// A rule did arithmetic that has no answer.
pub data RuleFailed { rule: Text, message: Text }

// Returns the node as it is at the end of the next round, and what it sends in that round.
pub fn take_turn(program: Program, node: Node, arrivals: [Arrival]) -> Turn {
  claim if succeeds {
    result.node.name == node.name and result.node.memory.round == node.memory.round + 1
  }

  claim if succeeds {
    every fact: Fact { result.node.memory.is_refreshed_or_aged(node.memory, fact) }
  }

  claim if succeeds {
    every arrival in arrivals { result.node.memory.is_fresh(arrival.fact) }
  }

  claim if succeeds {
    every message in result.sent { message.direction.from == node.name }
  }

  // A fact is only refreshed if it arrives, or if there's a rule that can conclude it.
  claim if succeeds {
    every fact: Fact {
      if result.node.memory.is_fresh(fact) {
        (any arrival in arrivals + node.deferred { arrival.fact == fact })
          or any stage in program.stages { can_conclude(stage, fact) }
      }
    }
  }

  var memory = copy node.memory
  memory.begin_round()
  for arrival in arrivals + node.deferred { memory.learn(arrival.fact, arrival.cause) }
  for stage in program.stages { run_stage(stage, node.name, edit memory) }
  sent = messages(program, node.name, memory)
  Turn {
    node: Node { name: node.name, memory, deferred: deferred(program, node.name, memory) },
    sent,
  }
}

spec fn can_conclude(stage: Stage, fact: Fact) -> Bool {
  any rule in stage.rules { rule.conclusion.kind == fact.kind }
}

fn run_stage(stage: Stage, name: Str, edit memory: Memory) {
  claim memory.round == old memory.round
  claim every fact: Fact {
    memory.is_fresh(fact) or identical(memory.beliefs.get(fact), (old memory).beliefs.get(fact))
  }

  claim every fact: Fact {
    can_conclude(stage, fact) or identical(memory.beliefs.get(fact), (old memory).beliefs.get(fact))
  }

  // This ends because a loop of rules does no arithmetic, so it can only make so many facts.
  loop {
    size_before = memory.beliefs.size
    for rule in stage.rules {
      for finding in take findings(rule, name, memory) {
        memory.learn(finding.fact, :concluded(finding.reason))
      }
    }

    if not stage.is_loop or memory.beliefs.size == size_before { return }
  }
}

fn messages(program: Program, name: Str, memory: Memory) -> List<Message> {
  claim if succeeds {
    every message in result { message.direction.from == name }
  }

  var sent = List<Message>()
  for rule in program.rules {
    if rule.conclusion.destination is not :neighbor(_) { continue }
    for finding in take findings(rule, name, memory) {
      to = finding.to else panic("a rule that sends gives an address")
      sent.push(Message {
        direction: Direction { from: name, to: to.text() },
        fact: finding.fact,
        reason: finding.reason,
      })
    }
  }

  sent
}

fn deferred(program: Program, name: Str, memory: Memory) -> List<Arrival> {
  var arrivals = List<Arrival>()
  for rule in program.rules {
    if rule.conclusion.destination is not :next_round { continue }
    for finding in take findings(rule, name, memory) {
      arrivals.push(Arrival { fact: finding.fact, cause: :deferred(finding.reason) })
    }
  }

  arrivals
}

fn findings(rule: Rule, name: Str, memory: Memory) -> List<matching.Finding> {
  matching.findings(rule, name, memory) catch e {
    fail RuleFailed { rule: rule.name, message: e.message }
  }
}
