// What it means for a node to reach a gateway, in terms of beliefs and links. It's only for proofs.
part of following

spec fn Pattern.is_held_as(self, fact: Fact, memory: Memory) -> Bool {
  memory.beliefs.has(fact) and fact.kind == @kind and @agrees_with(fact)
}

spec fn Pattern.agrees_with(self, fact: Fact) -> Bool {
  every at, wanted in @values { wanted is none or wanted == fact.values.get(at) }
}

spec fn Pattern.is_held(self, memory: Memory) -> Bool {
  any fact: Fact { @is_held_as(fact, memory) }
}

// Of several beliefs, the latest refreshed is followed, and then the one that sorts first.
spec fn Follow.follows(self, fact: Fact, memory: Memory) -> Bool {
  @route.is_held_as(fact, memory) and every other: Fact {
    if @route.is_held_as(other, memory)
        and memory.beliefs.get(fact) is some(chosen)
        and memory.beliefs.get(other) is some(rival) {
      rival.last_refresh.round < chosen.last_refresh.round
        or (rival.last_refresh.round == chosen.last_refresh.round and not other < fact)
    }
  }
}

// Says that one node's next hop is the other, and that the link is working in that direction.
spec fn Follow.crosses(self, village: Village, from: Node, to: Text) -> Bool {
  village.radio.links.get(Direction { from: from.name, to }) == :working and any fact: Fact {
    @follows(fact, from.memory) and fact.values.get(@hop_at)?.as_name() == to
  }
}

// Says that the next hops from the roof at this position lead to a gateway, within this many.
spec fn Follow.reaches(self, village: Village, at: Int, hops: Int) -> Bool {
  roof = village.roofs.get(at) else return false
  if @gateway.is_held(roof.node.memory) { return true }
  hops > 0 and any to in 0..village.roofs.size {
    @crosses(village, roof.node, village.roofs[to].node.name) and @reaches(village, to, hops - 1)
  }
}

spec fn Follow.is_online(self, village: Village, at: Int) -> Bool {
  any hops: Int { @reaches(village, at, hops) }
}

spec fn Follow.is_move_at(self, move: Move, node: Node, village: Village) -> Bool {
  if @gateway.is_held(node.memory) { return move is :end(:online, _) }
  move is not :end(:online, _) and every to, roof in village.roofs {
    @crosses(village, node, roof.node.name) == (move is :cross(next) and next == to)
  }
}

proof fn moves_arrive_just_if_it_reaches(
  follow: Follow,
  village: Village,
  moves: [Move],
  hops: Int,
) {
  require moves.size == village.roofs.size
  require every at, roof in village.roofs { follow.is_move_at(moves[at], roof.node, village) }
  claim every at in 0..moves.size {
    paths.arrives(moves, at, hops) == follow.reaches(village, at, hops)
  }

  if hops > 0 {
    moves_arrive_just_if_it_reaches(follow, village, moves, hops - 1)
  }
}
