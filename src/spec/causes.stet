// What it takes for a belief's cause to be the true one, for the claims. None of this is built.
import ../facts { Fact, Value }
import ./meaning { Drawn, Way }
import ../memory { Memory }
import ../arrivals { Arrival }
import ../node { Node }
import ../radio { Message }
import ../rules { Rule, Stage }
import ../trails { Reason }

// Says that a rule concludes this from a node's memory, and that `reason` truly tells of the first
// way in which it does.
pub spec fn is_reason_for(
  drawn: Drawn,
  reason: Reason,
  rule: Rule,
  me: Value,
  memory: Memory,
) -> Bool {
  used = meaning.ways_used(rule, me, memory.outlook())
  reason.rule == rule.name and any at, way in used {
    way.drawn(rule) == drawn
      and (every earlier in 0..at { used[earlier].drawn(rule) != drawn })
      and follows_a_premise(reason, way, memory)
      and hides_no_journey(reason, way, rule, memory)
  }
}

pub spec fn follows_a_premise(reason: Reason, way: Way, memory: Memory) -> Bool {
  lead = reason.lead else return way.premises.is_empty()
  memory.has_step(lead) and any at, premise in way.premises {
    premise == lead.fact and reason.others == way.premises.without(at)
  }
}

// A conclusion that takes a value from a fact that came by radio never seems to have begun here.
pub spec fn hides_no_journey(reason: Reason, way: Way, rule: Rule, memory: Memory) -> Bool {
  patterns = meaning.patterns(rule.conditions)
  patterns.size == way.premises.size and every at, premise in way.premises {
    if premise.kind != rules.neighbor
        and memory.beliefs.get(premise) is some(belief)
        and belief.last_refresh.hops > 0
        and any variable: Size {
          meaning.gives(patterns[at], variable, rule.conclusion.values)
        } {
      reason.hops() > 0
    }
  }
}

// Says that a rule concludes this fact from a node's memory, just as its cause says.
pub spec fn is_drawn_by(arrival: Arrival, rule: Rule, me: Value, memory: Memory) -> Bool {
  opaque
  (arrival.cause is :deferred(_)) == (rule.conclusion.destination is :next_round)
    and arrival.cause is :concluded(reason) | :deferred(reason)
    and any to: Value? {
      is_reason_for(Drawn { fact: arrival.fact, to }, reason, rule, me, memory)
    }
}

// Says that a rule sends this message from a node's memory, just as its reason says.
pub spec fn is_sent_by(message: Message, rule: Rule, me: Value, memory: Memory) -> Bool {
  opaque
  any to: Value {
    to.written() == message.direction.to.bytes
      and is_reason_for(Drawn { fact: message.fact, to }, message.reason, rule, me, memory)
  }
}

// Says that this belief has the cause of the first of these arrivals that brings its fact.
pub spec fn has_first_cause(fact: Fact, memory: Memory, arrivals: [Arrival]) -> Bool {
  arrivals.find_where(arrival => arrival.fact == fact) is some(first)
    and memory.beliefs.get(fact) is some(belief)
    and identical(belief.last_refresh.cause, arrivals[first].cause)
}

// Says that one of these rules concluded this belief, just as its cause says, at some moment while
// the node's memory went from `start` to `end`.
pub spec fn is_concluded(fact: Fact, local: [Rule], me: Value, start: Memory, end: Memory) -> Bool {
  opaque
  end.beliefs.get(fact) is some(belief) and any moment: Memory {
    moment.is_between(start, end) and any rule in local {
      is_drawn_by(Arrival { fact, cause: belief.last_refresh.cause }, rule, me, moment)
    }
  }
}

pub spec fn can_conclude(stage: Stage, fact: Fact) -> Bool {
  any rule in stage.rules { rule.conclusion.kind == fact.kind }
}

// Says that all that has changed from `start` to `end` is that these rules have concluded facts.
pub spec fn has_only_concluded(local: [Rule], me: Value, start: Memory, end: Memory) -> Bool {
  end.has_only_learned(start) and every fact: Fact {
    if end.is_fresh(fact) and not start.is_fresh(fact) { is_concluded(fact, local, me, start, end) }
  }
}

// A belief that was concluded in part of a turn was concluded in any longer part.
pub proof fn stays_concluded(
  local: [Rule],
  me: Value,
  earlier: Memory,
  start: Memory,
  end: Memory,
  later: Memory,
) {
  require later.has_only_learned(end)
  require every fact: Fact {
    if start.beliefs.get(fact) is some(belief) and belief.last_refresh.round != end.round {
      identical(start.beliefs.get(fact), earlier.beliefs.get(fact))
    }
  }

  claim every fact: Fact {
    if end.is_fresh(fact) and is_concluded(fact, local, me, start, end) {
      is_concluded(fact, local, me, earlier, later)
    }
  }
}

// Says that each fresh belief that's shown as coming from a neighbor came in one of these messages.
pub spec fn has_really_heard(node: Node, inbox: [Message]) -> Bool {
  opaque
  every fact: Fact {
    if node.memory.is_fresh(fact)
        and node.memory.beliefs.get(fact) is some(belief)
        and belief.last_refresh.cause is :received(sender, reason) {
      any message in inbox {
        message.direction.from == sender
          and message.fact == fact
          and identical(message.reason, reason)
      }
    }
  }
}

// Says that a message names this node as its sender, and carries on the route of one of its
// beliefs.
pub spec fn is_really_from(message: Message, node: Node) -> Bool {
  opaque
  message.direction.from == node.name
    and (message.reason.lead is not some(lead) or node.memory.has_step(lead))
}
