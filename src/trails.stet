// How a node came to believe a fact. A trail leads back, a step at a time, to where it began.
import ./facts { Fact, Round }

// In this round, a node learned or refreshed this fact.
pub data Step { fact: Fact, round: Round, cause: Cause }

pub type Cause =
  | script
  | link  // Each node is told who its neighbors are.
  | concluded(Reason)
  | received(sender: Text, Reason)

// A rule, and the facts that it matched. The trail only goes on through `lead`, so that a long run
// doesn't keep the history of everything that a belief ever touched.
pub data Reason { rule: Text, lead: Frozen<Step>?, others: List<Fact> = [] }

pub fn Cause.reason(self) -> read Reason? {
  match self {
    :script | :link => none
    :concluded(reason) | :received(_, reason) => reason
  }
}

// Returns the steps that ended with `last`, from the earliest on.
pub fn steps_to(last: Frozen<Step>) -> List<Frozen<Step>> {
  var steps: List<Frozen<Step>> = [last]
  while steps[steps.size - 1].cause.reason() is some(reason) and reason.lead is some(earlier) {
    steps.push(earlier)
  }

  steps.reversed()
}

// Returns the nodes that a belief came through, ending with the one that holds it.
pub fn route(last: Frozen<Step>, holder: Str) -> List<Text> {
  var nodes = List<Text>()
  for step in steps_to(last) {
    if step.cause is :received(sender, _) { nodes.push(sender) }
  }

  nodes.push(holder)
  nodes
}
