// Where each node's next hops lead in one round. A node is known here by its position in a list.
import ./shortening { names_at_an_end }

pub table State | label: Str {
  online        | "online"
  no_route      | "no route"
  no_link       | "no link"
  cut           | "cut"
  in_loop       | "loop"
}

// What a path does when it comes to a node.
pub type Move =
  | end(State, failed_hop: Text?)
  | cross(to: Size)  // The link to the next hop is working.

// All of a round's paths, written out, can be as long as the square of the number of nodes. So each
// keeps just enough for its two ends to be read.
pub data Outline {
  state: State,
  crossings: Size,  // How many working links it crosses.
  near_end: Size,   // The first of its last `names_at_an_end` nodes, not counting a hop that fails.
}

// Says that a node's path ends as `online` within this many crossings.
pub spec fn arrives(moves: [Move], at: Int, crossings: Int) -> Bool {
  match moves.get(at) {
    none => false
    some(:end(state, _)) => state == :online
    some(:cross(to)) => crossings > 0 and arrives(moves, to, crossings - 1)
  }
}

pub spec fn Outline.is_true_of(self, moves: [Move], at: Int) -> Bool {
  if @state == :online {
    arrives(moves, at, @crossings)
  } else {
    every crossings: Int { not arrives(moves, at, crossings) }
  }
}

spec fn are_true(known: [Outline?], moves: [Move]) -> Bool {
  known.size == moves.size and every at, entry in known {
    if entry is some(outline) { outline.is_true_of(moves, at) }
  }
}

// Says that each node of a walk crosses to the next, and its last node to `end`.
spec fn leads_to(moves: [Move], walk: [Size], end: Size) -> Bool {
  every at, node in walk {
    moves.get(node) is some(:cross(to))
      and to == if at + 1 < walk.size { walk[at + 1] } else { end }
  }
}

// Returns the outline of each node's path. No node is walked over twice.
pub fn outlines(moves: [Move]) -> List<Outline> {
  claim result.size == moves.size
  claim every at, outline in result { outline.is_true_of(moves, at) }

  var known: List<Outline?> = List.filled_by(moves.size, at => {
    :end(state, _) = moves[at] else return none
    Outline { state, crossings: 0, near_end: at }
  })

  var is_walked = List.filled(moves.size, false)
  for start in 0..moves.size {
    var walk = List<Size>(), at: Size = start
    while known[at] is none and not is_walked[at] and moves[at] is :cross(to) {
      invariant leads_to(moves, walk, at)

      is_walked[at] = true
      walk.push(at)
      at = to
    }

    if known[at] is none {
      ring_start = walk.find(at) else panic("the nodes of earlier walks are all known")
      ring = walk.split_off(ring_start)
      prove every crossings: Int {
        every node in ring { not arrives(moves, node, crossings) }
      } by {
        never_leaves(moves, ring, crossings)
      }

      outline_ring(ring, edit known)
    }

    var outline = known[at] else panic("a walk ends at a known node, or on a ring")
    for left, node in reverse walk {
      invariant are_true(known, moves)
      invariant outline.is_true_of(moves, if left < walk.size { walk[left] } else { at })

      outline.crossings += 1
      if outline.crossings < names_at_an_end { outline.near_end = node }
      known[node] = outline
    }
  }

  known.map(outline => outline else panic("a walk has started from each node"))
}

// From each node of a ring, the path goes round once and ends where it began.
fn outline_ring(ring: [Size], edit known: List<Outline?>) {
  claim known.size == (old known).size
  claim every node, entry in known {
    entry == (old known)[node] or (ring.has(node) and entry?.state == :in_loop)
  }

  for at, node in ring {
    near_end = ring[(at + max(ring.size + 1 - names_at_an_end, 0)) % ring.size]
    known[node] = Outline { state: :in_loop, crossings: ring.size, near_end }
  }
}

proof fn never_leaves(moves: [Move], ring: [Size], crossings: Int) {
  require every node in ring { moves.get(node) is some(:cross(to)) and ring.has(to) }
  claim every node in ring { not arrives(moves, node, crossings) }

  if crossings > 0 { never_leaves(moves, ring, crossings - 1) }
}

// Returns `start`, and the nodes that its path comes to in its first few crossings.
pub fn nodes_from(moves: [Move], start: Size, crossings: Size) -> List<Size> {
  var nodes: List<Size> = [start]
  for at in 0..crossings {
    :cross(to) = moves[nodes[at]] else panic("the path has that many crossings")
    nodes.push(to)
  }

  nodes
}
