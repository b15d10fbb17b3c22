// Where each node's next hops lead in one round. A node is known here by its position in a list.
import ./facts { Value }

pub table State | label: Str {
  online        | "online"
  no_route      | "no route"
  no_link       | "no link"
  cut           | "cut"
  in_loop       | "loop"
}

// What a path does when it comes to a node.
pub type Move =
  | end(State, failed_hop: Value?)
  | cross(to: Size)  // The link to the next hop is working.

// All of a round's paths, written out, can be as long as the square of the number of nodes. So each
// keeps just enough for its two ends to be read.
pub data Outline {
  state: State,
  crossings: Size,  // How many working links it crosses.
  near_end: Size,  // The node from which it makes its last `end_crossings`, or else its first node.
}

pub const end_crossings = 4

// Returns the outline of each node's path. No node is walked over twice.
pub fn outlines(moves: [Move]) -> List<Outline> {
  var known: List<Outline?> = List.filled_by(moves.size, at => {
    :end(state, _) = moves[at] else return none
    Outline { state, crossings: 0, near_end: at }
  })

  var is_walked = List.filled(moves.size, false)
  for start in 0..moves.size {
    var walk = List<Size>(), at: Size = start
    while known[at] is none and not is_walked[at] and moves[at] is :cross(to) {
      is_walked[at] = true
      walk.push(at)
      at = to
    }

    if known[at] is none {
      ring_start = walk.find(at) else panic("the nodes of earlier walks are all known")
      outline_ring(walk.split_off(ring_start), edit known)
    }

    var outline = known[at] else panic("a walk ends at a known node, or on a ring")
    for node in reverse walk {
      outline.crossings += 1
      if outline.crossings <= end_crossings { outline.near_end = node }
      known[node] = outline
    }
  }

  known.map(outline => outline else panic("a walk has started from each node"))
}

// From each node of a ring, the path goes round once and ends where it began.
fn outline_ring(ring: [Size], edit known: List<Outline?>) {
  for at, node in ring {
    near_end = ring[(at + max(ring.size - end_crossings, 0)) % ring.size]
    known[node] = Outline { state: :in_loop, crossings: ring.size, near_end }
  }
}

// Returns `start`, and the nodes that its path comes to in its first few crossings.
pub fn nodes_from(moves: [Move], start: Size, crossings: Size) -> List<Size> {
  var nodes: List<Size> = [start]
  for at in 0..crossings {
    :cross(to) = moves[nodes[at]] else panic("the path has that many crossings")
    nodes.push(to)
  }

  nodes
}
