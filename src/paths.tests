import random

// Walks the whole of one path.
fn walked(moves: [Move], start: Size) -> (State, List<Size>) {
  var nodes: List<Size> = [start]
  loop {
    match moves[nodes[nodes.size - 1]] {
      :end(state, _) => return (state, nodes)
      :cross(to) if nodes.has(to) => return (:in_loop, nodes + [to])
      :cross(to) => nodes.push(to)
    }
  }
}

fn compare(moves: [Move]) {
  for start, outline in outlines(moves) {
    (state, nodes) = walked(moves, start)
    expect outline == Outline { state, crossings: nodes.size - 1, near_end: nodes.last_items(5)[0] }
    expect nodes_from(moves, start, outline.crossings) == nodes
  }
}

test "an outline agrees with a walk along the whole path" (seed: u64) {
  var rng = random.new(seed)
  count = rng.below(40)
  compare(List.filled_by(count, _ => {
    if rng.chance(0.1) {
      Move.end(State.all[rng.below(4)], none)
    } else {
      Move.cross(rng.below(count))
    }
  }))
}

test "a tail of any length can lead into a ring of any size" {
  (tail, ring) = (each(0..8), each(1..8))
  compare(
    List.filled_by(tail + ring, at => Move.cross(if at + 1 < tail + ring { at + 1 } else { tail }))
  )
}
