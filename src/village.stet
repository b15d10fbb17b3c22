// All the nodes and the radio between them, a round at a time.
part spec/alike

import ./spec/causes
import ./arrivals { Arrival, facts_in }
import ./facts { Fact, Round, Value }
import ./findings { RuleFailed }
import ./spec/meaning
import ./indexes { Lookup }
import ./memory { Memory }
import ./node { Node, take_turn }
import ./radio { Delay, Direction, LinkState, Message, Radio, without_routes }
import ./rules { Program }

// A node, and the facts that it's going to be told other than by radio.
pub data Roof { node: Node, every_round: List<Arrival> = [], once: List<Arrival> = [] }

// Nothing that waits on a roof poses as a message, which would add a hop to its route.
spec fn Roof.has_no_mail(self) -> Bool {
  every arrival in @every_round + @once + @node.deferred { arrival.cause is not :received(_, _) }
}

pub type Village {
  pub readonly round: Round = 0,
  pub readonly roofs: List<Roof> = [],
  pub readonly radio: Radio = Radio.new(),
  lookups: List<Lookup>,  // These are for the memory of each node that joins.
}
  // The roofs are in the order of their names, so a message's address fits only one.
  claim every later in 0..@roofs.size {
    every earlier in 0..later { @roofs[earlier].node.name < @roofs[later].node.name }
  }

  // Each node counts lifetimes by the village's rounds, even if it joined late.
  claim every roof in @roofs { roof.node.memory.round == @round }

  claim every roof in @roofs { roof.has_no_mail() }

// A rule failed at a node, so the round has no result.
pub data Stopped { round: Round, node: Text, failure: RuleFailed }

pub fn Village.new(program: Program) -> Village { Village { lookups: program.lookups } }

pub fn Village.find(self, name: Str) -> Size? {
  claim if result is some(at) {
    at < @roofs.size and @roofs[at].node.name == name
  } else {
    every roof in @roofs { roof.node.name != name }
  }

  at = @roofs.partition_point(roof => roof.node.name < name)
  if @roofs.get(at) is some(roof) and roof.node.name == name { at } else { none }
}

// The roof with this name, or the empty one that it would get if it joined now.
spec fn Village.roof(self, name: Text) -> Roof {
  if @roofs.find_where(roof => roof.node.name == name) is some(at) { return @roofs[at] }
  Roof { node: Node { name, memory: Memory.new(@lookups, @round) } }
}

// Says that this is the village `before`, with just the roof of this name changed to `roof`.
spec fn Village.has_changed(self, before: Village, name: Text, roof: Roof) -> Bool {
  @round == before.round and every other: Text {
    identical(@roof(other), if other == name { roof } else { before.roof(other) })
  }
}

// Says that this village has the nodes of `before`, those that are `named`, and no others.
spec fn Village.has_nodes_of(self, before: Village, named: [Text]) -> Bool {
  every name: Text {
    (@find(name) is not none) == (before.find(name) is not none or named.has(name))
  }
}

spec fn Roof.keeping(self, arrival: Arrival) -> Roof {
  if @every_round.has(arrival) {
    self
  } else {
    Roof { ..self, every_round: @every_round + [arrival] }
  }
}

fn Village.find_or_add(edit self, name: Str) -> Size {
  claim @find(name) == result and @has_nodes_of(old self, [name])
  claim @round == old @round and identical(@radio, old @radio)
  claim every other: Text { identical(@roof(other), (old self).roof(other)) }

  if @find(name) is some(at) { return at }
  at = @roofs.partition_point(roof => roof.node.name < name)
  @roofs.insert(at, Roof { node: Node { name, memory: Memory.new(@lookups, @round) } })
  at
}

pub fn Village.add_node(edit self, name: Str) {
  claim @has_changed(old self, name, (old self).roof(name))
  claim @has_nodes_of(old self, [name]) and identical(@radio, old @radio)

  _ = @find_or_add(name)
}

// Adds one direction of a link, or cuts or restores it.
pub fn Village.set_link(edit self, direction: Direction, state: LinkState) {
  // The node is told who's at the other end, but never whether the link is working.
  spec link = Arrival {
    fact: Fact { kind: rules.neighbor, values: [Value.of_name(direction.to)] },
    cause: :link,
  }

  require not direction.to.is_empty()
  claim @has_changed(old self, direction.from, (old self).roof(direction.from).keeping(link))
  claim @has_nodes_of(old self, [direction.from, direction.to])
  claim @radio.has_set(old @radio, direction, state)

  @radio.set_link(direction, state)
  fact = Fact { kind: rules.neighbor, values: [Value.of_name(direction.to)] }
  @add_node(direction.to)
  at = @find_or_add(direction.from)
  _ = @roofs[at].every_round.push_unique(Arrival { fact, cause: :link })
}

// No node is told of a delay.
pub fn Village.set_delay(edit self, direction: Direction, delay: Delay) {
  claim @round == old @round and identical(@roofs, old @roofs)
  claim @radio.has_set_delay(old @radio, direction, delay)

  @radio.set_delay(direction, delay)
}

// Tells a node a fact in the next round.
pub fn Village.give(edit self, name: Str, fact: Fact) {
  spec was = (old self).roof(name)
  claim @has_changed(old self, name, Roof {
    ..was,
    once: was.once + [Arrival { fact, cause: :script }],
  })

  claim @has_nodes_of(old self, [name]) and identical(@radio, old @radio)

  at = @find_or_add(name)
  @roofs[at].once.push(Arrival { fact, cause: :script })
}

// Tells a node a fact in every round from the next one on.
pub fn Village.keep(edit self, name: Str, fact: Fact) {
  claim @has_changed(old self, name, (old self).roof(name)
    .keeping(Arrival { fact, cause: :script }))
  claim @has_nodes_of(old self, [name]) and identical(@radio, old @radio)

  at = @find_or_add(name)
  _ = @roofs[at].every_round.push_unique(Arrival { fact, cause: :script })
}

// Stops refreshing a fact. The node still holds it until its lifetime ends.
pub fn Village.stop(edit self, name: Str, fact: Fact) {
  spec was = (old self).roof(name)
  claim @has_changed(old self, name, Roof {
    ..was,
    every_round: was.every_round.filter(arrival => arrival.fact != fact),
  })

  claim @has_nodes_of(old self, [name]) and identical(@radio, old @radio)

  at = @find_or_add(name)
  @roofs[at].every_round.retain(arrival => arrival.fact != fact)
}

// Returns the village a round later. `order` says in which order the roofs take their turns.
// allow(slow-guard): checking `order` costs little beside the turns that it lists.
pub fn Village.after_round(take self, program: Program, order: [Int]) -> Village {
  require is_order_of(order, @roofs.size)
  spec before = old self
  claim if succeeds {
    result.round == before.round + 1 and result.roofs.size == before.roofs.size
  }

  claim if succeeds {
    any outcomes: List<Outcome> {
      before.has_outcomes(program, outcomes) and result.is_after(before, outcomes)
    }
  }

  // Each node's new state comes from its own roof, and from just those messages for it that were
  // in the air before this round began.
  claim if succeeds {
    every at, roof in before.roofs {
      roof.outcome(program, before.radio.inbox(roof.node.name)) is :done(next, _)
        and identical(result.roofs[at], next)
    }
  }

  // Unless it's refreshed, a belief goes in just the round that `show` gives for it.
  claim if succeeds {
    every at, roof in before.roofs {
      every fact: Fact {
        after = result.roofs[at].node.memory
        if roof.node.memory.beliefs.get(fact) is some(belief) and not after.is_fresh(fact) {
          after.beliefs.get(fact)?.expiry()
            == if result.round < belief.expiry() { some(belief.expiry()) } else { none }
        }
      }
    }
  }

  // Each hop of a route is a message that really crossed that link.
  claim if succeeds {
    every roof in result.roofs {
      causes.has_really_heard(roof.node, before.radio.inbox(roof.node.name))
    }
  }

  // Each message in the air was already on its way, or else a node has really just sent it.
  claim if succeeds {
    every rounds: Delay {
      every message in result.radio.due_in(rounds) {
        (any earlier in before.radio.due_in(rounds + 1) { identical(earlier, message) })
          or any roof in result.roofs { causes.is_really_from(message, roof.node) }
      }
    }
  }

  // Nothing takes off or stays in the air over a link that isn't working.
  claim if succeeds {
    every rounds: Delay {
      every message in result.radio.due_in(rounds) {
        before.radio.links.get(message.direction) == :working
      }
    }
  }

  mail = delivery(edit @radio)
  outcomes = take_turns(program, replace(edit @roofs, []), mail, order)
  spec sent = sent_in(outcomes)
  prove before.has_outcomes(program, outcomes)

  prove every outcome in outcomes {
    if outcome is :done(next, its_own) {
      causes.has_really_heard(next.node, before.radio.inbox(next.node.name))
        and every message in its_own { causes.is_really_from(message, next.node) }
    }
  }

  spec all = outcomes
  @round += 1
  @gather(outcomes)
  prove @is_after(before, all)
  prove every message in sent {
    any roof in @roofs { causes.is_really_from(message, roof.node) }
  }

  proof radio.adds_only_what_was_sent(before.radio, sent, @radio)
  self
}

// Puts the roofs back, and their messages in the air. This goes by name, so that not even the first
// failure depends on the order of the turns.
fn Village.gather(edit self, take outcomes: List<Outcome>) {
  proved require @roofs.is_empty(), can_be_gathered(outcomes, @round)
  claim @round == old @round
  claim if succeeds {
    are_done(old outcomes, @roofs) and @radio.has_sent(old @radio, sent_in(old outcomes))
  }

  for at, outcome in take outcomes {
    invariant are_done((old outcomes)[..at], @roofs)
    invariant @radio.has_sent(old @radio, sent_in((old outcomes)[..at]))

    match take outcome {
      :done(roof, sent) => {
        @roofs.push(roof)
        @radio.send_all(sent)
      }
      :failed(name, failure) => fail Stopped { round: @round, node: name, failure }
      :waiting(_) => panic("`order` has every roof")
    }
  }
}

spec fn can_be_gathered(outcomes: [Outcome], round: Int) -> Bool {
  every later, outcome in outcomes {
    if outcome is :done(roof, _) {
      roof.node.memory.round == round and roof.has_no_mail() and every earlier in 0..later {
        if outcomes[earlier] is :done(other, _) { other.node.name < roof.node.name }
      }
    }
  }
}

spec fn are_done(outcomes: [Outcome], roofs: [Roof]) -> Bool {
  outcomes.size == roofs.size
    and every at, roof in roofs { outcomes[at] is :done(next, _) and identical(roof, next) }
}

// Takes each node's messages out of the air.
fn delivery(edit radio: Radio) -> Map<Text, List<Message>> {
  claim radio.is_after(old radio, [])
  claim every name: Text { identical(result.get(name) else [], (old radio).inbox(name)) }

  radio.deliver().group_by(message => copy message.direction.to)
}

spec fn Village.has_outcomes(self, program: Program, outcomes: [Outcome]) -> Bool {
  outcomes.size == @roofs.size and every at, roof in @roofs {
    roof.has_outcome(program, @radio.inbox(roof.node.name), outcomes[at])
  }
}

spec fn Roof.has_outcome(self, program: Program, inbox: [Message], outcome: Outcome) -> Bool {
  @outcome(program, inbox) returns _ and identical(outcome, @outcome(program, inbox))
}

// Says that this is the village `before` a round later, if its nodes' turns had these outcomes.
spec fn Village.is_after(self, before: Village, outcomes: [Outcome]) -> Bool {
  @round == before.round + 1
    and @roofs.size == before.roofs.size == outcomes.size
    and (every at, roof in @roofs { roof.is_after(before.roofs[at], outcomes[at]) })
    and @radio.is_after(before.radio, sent_in(outcomes))
}

// What's kept stays, and what was given isn't told again.
spec fn Roof.is_after(self, before: Roof, outcome: Outcome) -> Bool {
  outcome is :done(next, _)
    and identical(self, next)
    and identical(@every_round, before.every_round)
    and @once.is_empty()
}

spec fn sent_in(outcomes: [Outcome]) -> [Message] {
  outcomes.flat_map(outcome => if outcome is :done(_, sent) { sent } else { [] })
}

type Ending = played(Village) | stopped(Stopped)

// In any two orders, a round ends with the same village or the same failure.
pub fn order_never_matters(
  village: Village,
  program: Program,
  one: [Int],
  another: [Int],
) -> ProofOnly<Bool> {
  require is_order_of(one, village.roofs.size), is_order_of(another, village.roofs.size)
  claim result

  first = Ending.played(village.after_round(program, one)) catch e { Ending.stopped(e) }
  second = Ending.played(village.after_round(program, another)) catch e { Ending.stopped(e) }
  proof_only(identical(first, second))
}

fn is_order_of(order: [Int], count: Size) -> Bool {
  order.sorted() == List.filled_by(count, at => at)
}

// What has become of a roof so far in a round.
type Outcome = waiting(Roof) | done(Roof, sent: List<Message>) | failed(name: Text, RuleFailed)

// Each node is moved into its turn, since a copy would take time for every fact that it holds.
fn take_turns(
  program: Program,
  take roofs: List<Roof>,
  mail: Map<Text, List<Message>>,
  order: [Int],
) -> List<Outcome> {
  require is_order_of(order, roofs.size)
  claim result.size == old roofs.size
  claim every at, roof in old roofs {
    roof.has_outcome(program, mail.get(roof.node.name) else [], result[at])
  }

  var outcomes = List<Outcome>()
  outcomes.reserve(roofs.size)
  for at, roof in take roofs {
    invariant outcomes.size == at
      and every done in 0..at { identical(outcomes[done], :waiting((old roofs)[done])) }

    outcomes.push(:waiting(roof))
  }

  for turn, at in order {
    invariant every done in order[..turn] { outcomes[done] is not :waiting(_) }
    invariant every place, each in old roofs {
      if outcomes[place] is :waiting(roof) {
        identical(roof, each)
      } else {
        each.has_outcome(program, mail.get(each.node.name) else [], outcomes[place])
      }
    }

    edit outcome = outcomes[at]
    outcome = outcome.after_turn(program, mail)
  }

  outcomes
}

fn Outcome.after_turn(take self, program: Program, mail: Map<Text, List<Message>>) -> Outcome {
  claim if old self is :waiting(roof) {
    roof.has_outcome(program, mail.get(roof.node.name) else [], result)
  } else {
    identical(result, old self)
  }

  match take self {
    :waiting(roof) => {
      inbox = mail.get(roof.node.name) else []
      (take roof).outcome(program, inbox)
    }
    finished => finished
  }
}

fn Roof.outcome(take self, program: Program, inbox: [Message]) -> Outcome {
  spec roof = old self
  claim result is not :waiting(_)
  claim if result is :done(next, _) {
    next.node.name == roof.node.name
      and next.node.memory.round == roof.node.memory.round + 1
      and next.is_after(roof, result)
      and (next.has_no_mail() or not roof.has_no_mail())
  }

  claim if take_turn(program, roof.node, roof.arrivals(inbox)) returns turn {
    identical(result, :done(Roof { node: turn.node, every_round: roof.every_round }, turn.sent))
  }

  claim if take_turn(program, roof.node, roof.arrivals(inbox)) fails failure {
    result == :failed(roof.node.name, failure)
  }

  claim if result is :done(next, _) and roof.has_no_mail() {
    causes.has_really_heard(next.node, inbox)
  }

  claim if result is :done(next, sent) {
    every message in sent { causes.is_really_from(message, next.node) }
  }

  // No route has any part in what the node believes, sends or leaves for the next round.
  claim if result is :done(next, sent) {
    next.node.is_meant(sent, program, roof.node, roof.handed(inbox))
  }

  proof meaning.learning_the_same(
    @node.memory.next_outlook(),
    facts_in(@arrivals(inbox) + @node.deferred),
    @handed(inbox),
  )
  arrivals = @arrivals(inbox)
  name = copy @node.name
  turn = take_turn(program, take @node, arrivals) catch e { return :failed(name, e) }
  :done(Roof { node: take turn.node, every_round: take @every_round }, take turn.sent)
}

// Returns all that the node is handed at the start of a round. A belief keeps its first cause, so
// the script comes first, and then the copy with the shortest route. Ties go by the sender's name,
// then by the order of the rules, and then to the copy that was sent last.
fn Roof.arrivals(self, inbox: [Message]) -> List<Arrival> {
  claim is_permutation(result, @every_round + @once + inbox.map(message => arrival_of(message)))

  claim every arrival in result {
    (@every_round + @once).has(arrival)
      or any message in inbox { identical(arrival, arrival_of(message)) }
  }

  var messages = inbox.reversed()
  messages.sort_by(message => (message.reason.hops(), message.direction.from[..], message.rule_at))
  spec in_order = messages
  var all = @every_round + @once
  all.reserve(messages.size)
  for at, message in take messages {
    invariant identical(all, @every_round + @once + in_order[..at].map(each => arrival_of(each)))

    Message { direction, fact, reason, .. } = take message
    all.push(Arrival { fact, cause: :received(direction.from, reason) })
  }

  all
}

// All the facts that the node learns as a round begins.
spec fn Roof.handed(self, inbox: [Message]) -> [Fact] {
  facts_in(@every_round + @once + @node.deferred) + inbox.map(message => message.fact)
}

spec fn arrival_of(message: Message) -> Arrival {
  Arrival { fact: message.fact, cause: :received(message.direction.from, message.reason) }
}
