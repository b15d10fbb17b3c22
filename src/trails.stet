// How a node came to believe a fact. A trail leads back, a step at a time, to where it began.
import ./facts { Fact, Round }

// In this round, a node learned or refreshed this fact.
pub type Step {
  pub readonly fact: Fact,
  pub readonly round: Round,
  pub readonly cause: Cause,
  pub readonly hops: Int,  // How many messages the trail has so far.
}

pub fn Step.new(fact: Fact, round: Round, take cause: Cause) -> Step {
  hops = match cause {
    :script | :link => 0
    :concluded(reason) | :deferred(reason) => reason.hops()
    :received(_, reason) => reason.hops() + 1
  }

  Step { fact, round, cause, hops }
}

pub type Cause =
  | script
  | link  // Each node is told who its neighbors are.
  | concluded(Reason)
  | deferred(Reason)  // The node concluded it in the round before, with `then next`.
  | received(sender: Text, Reason)

// A rule, and the facts that it matched. The trail only goes on through `lead`, so that a long run
// doesn't keep the history of everything that a belief ever touched.
pub data Reason { rule: Text, lead: Frozen<Step>?, others: List<Fact> = [] }

pub fn Reason.hops(self) -> Int { @lead?.hops else 0 }

pub fn Cause.reason(self) -> read Reason? {
  match self {
    :script | :link => none
    :concluded(reason) | :deferred(reason) | :received(_, reason) => reason
  }
}

// Returns the steps that ended with `last`, from the earliest on.
pub fn steps_to(last: Frozen<Step>) -> List<Frozen<Step>> {
  var steps: List<Frozen<Step>> = [last]
  while steps[steps.size - 1].cause.reason() is some(reason) and reason.lead is some(earlier) {
    steps.push(earlier)
  }

  steps.reversed()
}

// Returns the nodes that a belief came through, ending with the one that holds it.
pub fn route(last: Frozen<Step>, holder: Str) -> List<Text> {
  var nodes = List<Text>()
  for step in steps_to(last) {
    if step.cause is :received(sender, _) { nodes.push(sender) }
  }

  nodes.push(holder)
  nodes
}
