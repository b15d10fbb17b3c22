// How a node came to believe a fact. A trail leads back, a step at a time, to where it began.
import cost
import ./facts { Fact, Round }
import ./shortening { names_at_an_end }

// In this round, a node learned or refreshed this fact.
pub type Step {
  pub readonly fact: Fact,
  pub readonly round: Round,
  pub readonly cause: Cause,
  pub readonly hops: Int,  // How many messages the trail has so far.
  last_hop: Frozen<Hop>?,
  last_early_hop: Frozen<Hop>?,  // This stops moving on after `names_at_an_end`.
}
  claim @hops == senders(@cause).size
  claim senders_to(@last_hop) == senders(@cause)
  claim senders_to(@last_early_hop) == senders(@cause).first_items(names_at_an_end)

// A trail gains steps for as long as the run goes on. Its hops are also chained by themselves, so
// that either end of its route can be read without going over the rest.
type Hop { sender: Text, earlier: Frozen<Hop>? }

spec fn senders_to(last: Frozen<Hop>?) -> [Text] {
  if last is some(hop) { senders_to(hop.earlier) + [hop.sender] } else { [] }
}

// The nodes that sent the messages on a trail, from the earliest on.
pub spec fn senders(cause: Cause) -> [Text] {
  match cause {
    :script | :link => []
    :concluded(reason) | :deferred(reason) => if reason.lead is some(lead) {
      senders(lead.cause)
    } else {
      []
    }
    :received(sender, reason) =>
      (if reason.lead is some(lead) { senders(lead.cause) } else { [] }) + [sender]
  }
}

pub fn Step.new(fact: Fact, round: Round, take cause: Cause) -> Step {
  var hops = 0, last_hop: Frozen<Hop>? = none, last_early_hop: Frozen<Hop>? = none
  if cause.reason()?.lead is some(lead) {
    (hops, last_hop, last_early_hop) = (lead.hops, lead.last_hop, lead.last_early_hop)
  }

  if cause is :received(sender, _) {
    hops += 1
    last_hop = Frozen.of(Hop { sender, earlier: last_hop })
    if hops <= names_at_an_end { last_early_hop = last_hop }
  }

  Step { fact, round, cause, hops, last_hop, last_early_hop }
}

pub type Cause =
  | script
  | link  // Each node is told who its neighbors are.
  | concluded(Reason)
  | deferred(Reason)  // The node concluded it in the round before, with `then next`.
  | received(sender: Text, Reason)

// A rule, and the facts that it matched. The trail only goes on through `lead`, so that a long run
// doesn't keep the history of everything that a belief ever touched.
pub data Reason { rule: Text, lead: Frozen<Step>?, others: List<Fact> = [] }

pub fn Reason.hops(self) -> Int { @lead?.hops else 0 }

pub fn Cause.reason(self) -> read Reason? {
  match self {
    :script | :link => none
    :concluded(reason) | :deferred(reason) | :received(_, reason) => reason
  }
}

// Returns the steps that ended with `last`, from the earliest on.
pub fn steps_to(last: Frozen<Step>) -> List<Frozen<Step>> {
  claim result.size > 0 and identical(result[result.size - 1], last)
  claim result[0].cause.reason()?.lead is none
  claim every at in 1..result.size {
    identical(result[at].cause.reason()?.lead, some(result[at - 1]))
  }

  var steps: List<Frozen<Step>> = [last]
  while steps[steps.size - 1].cause.reason() is some(reason) and reason.lead is some(earlier) {
    steps.push(earlier)
  }

  steps.reversed()
}

// Returns the nodes that a belief came through, ending with the one that holds it.
pub fn route(last: Frozen<Step>, holder: Str) -> List<Text> {
  claim result == senders(last.cause) + [holder]

  var nodes = List<Text>()
  steps = steps_to(last)
  for at, step in steps {
    invariant nodes == if at == 0 { [] } else { senders(steps[at - 1].cause) }

    if step.cause is :received(sender, _) { nodes.push(sender) }
  }

  nodes.push(holder)
  nodes
}

// These two return the ends of a route, in a time that doesn't depend on the length of its trail.
pub fn first_senders(last: Frozen<Step>) -> List<Str> {
  claim result == senders(last.cause).first_items(names_at_an_end)
  claim cost.steps() <= 100 * names_at_an_end

  last_of(last.last_early_hop, names_at_an_end)
}

pub fn last_senders(last: Frozen<Step>, count: Size) -> List<Str> {
  claim result == senders(last.cause).last_items(count)
  claim cost.steps() <= 100 * count

  last_of(last.last_hop, count)
}

fn last_of(last: Frozen<Hop>?, count: Size) -> List<Str> {
  claim result == senders_to(last).last_items(count)
  claim cost.steps() <= 100 * count

  if count == 0 { return [] }
  hop = last else return []
  var found = last_of(hop.earlier, count - 1)
  found.push(hop.sender)
  found
}
