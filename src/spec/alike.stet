// Proves that routes never matter. Two things are alike if they differ in nothing but their routes.
part of village

// Villages that are alike stay alike: in their beliefs, when those expire, and their traffic.
pub fn routes_never_matter(
  one: Village,
  other: Village,
  program: Program,
  order: [Int],
) -> ProofOnly<Bool> {
  require is_order_of(order, one.roofs.size), is_order_of(order, other.roofs.size)
  proved require one.is_like(other)
  claim if succeeds { result }

  first = one.after_round(program, order)
  second = other.after_round(program, order)
  prove every outcomes: List<Outcome> {
    every others: List<Outcome> {
      if one.has_outcomes(program, outcomes)
          and first.is_after(one, outcomes)
          and other.has_outcomes(program, others)
          and second.is_after(other, others) {
        first.is_like(second)
      }
    }
  } by {
    rounds_are_alike(program, one, outcomes, first, other, others, second)
  }

  proof_only(first.is_like(second))
}

pub spec fn Village.is_like(self, other: Village) -> Bool {
  @round == other.round
    and @radio.is_like(other.radio)
    and @roofs.size == other.roofs.size
    and every at, roof in @roofs { roof.is_like(other.roofs[at]) }
}

spec fn Roof.is_like(self, other: Roof) -> Bool {
  are_alike(@node, other.node) and @every_round == other.every_round and @once == other.once
}

spec fn are_alike(one: Node, other: Node) -> Bool {
  one.name == other.name
    and one.memory.is_like(other.memory)
    and facts_in(one.deferred) == facts_in(other.deferred)
}

spec fn Outcome.is_like(self, other: Outcome) -> Bool {
  self is :done(roof, sent)
    and other is :done(another, also_sent)
    and are_alike(roof.node, another.node)
    and without_routes(sent) == without_routes(also_sent)
}

proof fn rounds_are_alike(
  program: Program,
  one: Village,
  outcomes: [Outcome],
  first: Village,
  other: Village,
  others: [Outcome],
  second: Village,
) {
  require one.is_like(other)
  require one.has_outcomes(program, outcomes), first.is_after(one, outcomes)
  require other.has_outcomes(program, others), second.is_after(other, others)
  claim first.is_like(second)

  prove every at, roof in one.roofs { outcomes[at].is_like(others[at]) } by {
    radio.inboxes_are_alike(one.radio, other.radio, roof.node.name)
    turns_are_alike(
      program,
      roof,
      one.radio.inbox(roof.node.name),
      outcomes[at],
      other.roofs[at],
      other.radio.inbox(roof.node.name),
      others[at],
    )
  }

  sent_is_alike(outcomes, others)
  radio.stays_alike(
    one.radio,
    sent_in(outcomes),
    first.radio,
    other.radio,
    sent_in(others),
    second.radio,
  )
}

proof fn sent_is_alike(outcomes: [Outcome], others: [Outcome]) {
  require outcomes.size == others.size
  require every at, outcome in outcomes { outcome.is_like(others[at]) }

  claim without_routes(sent_in(outcomes)) == without_routes(sent_in(others))

  if outcomes.size > 0 {
    sent_is_alike(outcomes[..outcomes.size - 1], others[..others.size - 1])
  }
}

proof fn turns_are_alike(
  program: Program,
  one: Roof,
  inbox: [Message],
  outcome: Outcome,
  other: Roof,
  other_inbox: [Message],
  another: Outcome,
) {
  require one.is_like(other), without_routes(inbox) == without_routes(other_inbox)
  require outcome is :done(next, sent)
    and next.node.is_meant(sent, program, one.node, one.handed(inbox))
  require another is :done(next, sent)
    and next.node.is_meant(sent, program, other.node, other.handed(other_inbox))
  claim outcome.is_like(another)

  memory.next_outlooks_agree(one.node.memory, other.node.memory)
  prove one.handed(inbox) == other.handed(other_inbox)

  // The same facts were refreshed, and the rest have only aged.
  if outcome is :done(first, _) and another is :done(second, _) {
    memory.are_alike_again(
      one.node.memory, first.node.memory, other.node.memory, second.node.memory,
    )
  }
}
