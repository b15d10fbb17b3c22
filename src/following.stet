// Checks, after each round, which nodes really reach a gateway. It only ever reads the village.
part spec/reaching

import ./beliefs { starting_with }
import ./facts { Fact, Kind, Round, Value }
import ./shortening { names_at_an_end }
import ./spec/meaning
import ./memory { Memory }
import ./node { Node }
import ./paths { Move, Outline, State }
import ./radio { Direction }
import ./trails { Step }
import ./village { Village }

// What `follow route(_, Via, _) to uplink` says. `hop_at` is the place of its variable.
pub data Follow { route: Pattern, hop_at: Size, gateway: Pattern }

// A value that's none matches anything.
pub data Pattern { kind: Kind, values: List<Value?> }

fn Pattern.has_values_of(self, fact: Fact) -> Bool {
  claim result == @agrees_with(fact)

  for at, wanted in @values {
    if wanted is some(value) and value != fact.values[at] { return false }
  }

  true
}

// Returns the last step of each belief that fits, in the order of their facts.
fn Pattern.matches(self, memory: Memory) -> List<Frozen<Step>> {
  claim every step in result { memory.has_step(step) and @is_held_as(step.fact, memory) }
  claim every fact: Fact {
    if @is_held_as(fact, memory) {
      any step in result { step.fact == fact }
    }
  }

  claim meaning.is_in_order(result.map(step => step.fact))

  of_kind = starting_with(memory.beliefs, Fact { kind: @kind })
  spec all = of_kind.remaining()
  var steps = List<Frozen<Step>>()
  prove meaning.is_in_order(all.map(step => step.fact))
  prove every fact: Fact {
    if @is_held_as(fact, memory) { all.map(step => step.fact).has(fact) }
  }

  for at, step in of_kind {
    invariant at <= all.size and identical(_rest.remaining(), all[at..])
    invariant identical(steps, all[..at].filter(each => @agrees_with(each.fact)))

    if @has_values_of(step.fact) { steps.push(step) }
  }

  prove identical(steps, all.filter(each => @agrees_with(each.fact)))
  steps
}

fn Follow.is_gateway(self, memory: Memory) -> Bool {
  claim result == @gateway.is_held(memory)

  starting_with(memory.beliefs, Fact { kind: @gateway.kind })
    .any(step => @gateway.has_values_of(step.fact))
}

// Of the beliefs that were refreshed last, this takes the one that sorts first.
fn Follow.next_hop(self, memory: Memory) -> Value? {
  claim (result is not none) == @route.is_held(memory)
  claim result is none or any fact: Fact { @follows(fact, memory) }
  claim every fact: Fact {
    if @follows(fact, memory) { result == fact.values.get(@hop_at) }
  }

  routes = @route.matches(memory)
  latest = try routes.find_max_by(step => step.round)
  prove @follows(routes[latest].fact, memory)
  routes[latest].fact.values[@hop_at]
}

fn Follow.move_at(self, node: Node, village: Village) -> Move {
  claim @is_move_at(result, node, village)

  if @is_gateway(node.memory) { return :end(:online, none) }
  hop = @next_hop(node.memory) else return :end(:no_route, none)
  name = hop.as_name() else return :end(:no_link, hop.text())
  match village.radio.links.get(Direction { from: node.name, to: name }) {
    none => :end(:no_link, hop.text())
    some(:cut) => :end(:cut, hop.text())
    some(:working) => :cross(village.find(name) else panic("both ends of a link are nodes"))
  }
}

// Each node's path in one round. The lists are in the order of the nodes' names.
pub type Reach {
  pub readonly round: Round,
  pub readonly names: List<Text> = [],
  moves: List<Move> = [],
  outlines: List<Outline> = [],
}

spec fn Reach.is_true_of(self, village: Village, follow: Follow) -> Bool {
  @round == village.round
    and @names.size == @outlines.size == village.roofs.size
    and every at, roof in village.roofs {
      @names[at] == roof.node.name
        and (@outlines[at].state == :online) == follow.is_online(village, at)
    }
}

fn Reach.new(follow: Follow, village: Village) -> Reach {
  claim result.is_true_of(village, follow)

  moves = village.roofs.map(roof => follow.move_at(roof.node, village))
  outlines = paths.outlines(moves)
  prove every hops: Int {
    every at in 0..moves.size {
      paths.arrives(moves, at, hops) == follow.reaches(village, at, hops)
    }
  } by {
    moves_arrive_just_if_it_reaches(follow, village, moves, hops)
  }

  Reach {
    round: village.round,
    names: village.roofs.map(roof => copy roof.node.name),
    moves,
    outlines,
  }
}

pub fn Reach.state(self, at: Size) -> State { @outlines[at].state }

// Returns the names on a node's path as far as this many crossings, and any hop that fails there.
fn Reach.path_from(self, start: Size, crossings: Size) -> List<Str> {
  nodes = paths.nodes_from(@moves, start, crossings)
  var path = nodes.map(at => @names[at][..])
  if @moves[nodes[crossings]] is :end(_, some(hop)) { path.push(hop) }
  path
}

// Returns at most the first `count` names on a node's path.
pub fn Reach.path_start(self, at: Size, count: Size) -> List<Str> {
  @path_from(at, min(count, @outlines[at].crossings)).first_items(count)
}

// Returns at most the last `names_at_an_end` names on a node's path.
pub fn Reach.path_end(self, at: Size) -> List<Str> {
  outline = @outlines[at]
  @path_from(outline.near_end, min(outline.crossings, names_at_an_end - 1))
    .last_items(names_at_an_end)
}

// How many names a node's path has. A hop that fails counts as one.
pub fn Reach.path_size(self, at: Size) -> Int {
  @outlines[at].crossings + if @state(at) is :no_link | :cut { 2 } else { 1 }
}

// Says whether a node is offline, though it holds a next hop itself.
fn Reach.is_misled(self, at: Size) -> Bool {
  @state(at) != :online and @moves[at] is not :end(:no_route, _)
}

// One node's rounds since the `follow`. An outage is an unbroken stretch of rounds offline.
pub data Uptime {
  online: Int = 0,
  offline: Int = 0,
  misled: Int = 0,
  outages: Int = 0,
  longest_outage: Int = 0,
  current_outage: Int = 0,
  state: State? = none,
  has_changed: Bool = false,  // The latest round was its first, or had a new state.
}

spec fn Uptime.has_one_more_round(self, before: Uptime?, is_online: Bool) -> Bool {
  was = before else Uptime {}
  if is_online {
    @online == was.online + 1 and @offline == was.offline
  } else {
    @online == was.online and @offline == was.offline + 1
  }
}

fn Uptime.count_round(edit self, state: State, is_misled: Bool) {
  @has_changed = replace(edit @state, state) != state
  if state == :online {
    @online += 1
    @current_outage = 0
    return
  }

  @offline += 1
  if is_misled { @misled += 1 }
  if @current_outage == 0 { @outages += 1 }
  @current_outage += 1
  @longest_outage = max(@longest_outage, @current_outage)
}

// What has been found since a `follow`. Of the rounds before the latest, it only keeps the counts.
pub type Follower {
  follow: Follow,
  pub readonly started_after: Round,
  pub readonly latest: Reach,
  pub readonly uptimes: Map<Text, Uptime> = Map(),
}

pub fn Follower.new(follow: Follow, started_after: Round) -> Follower {
  claim result.uptimes.is_empty()

  Follower { follow, started_after, latest: Reach { round: started_after } }
}

// Checks a village whose round has just ended.
pub fn Follower.check(edit self, village: Village) {
  claim @follow == old @follow and @latest.is_true_of(village, @follow)

  // The round counts once for each node, as online just if its next hops lead to a gateway.
  claim every at, roof in village.roofs {
    @uptimes.get(roof.node.name) is some(uptime)
      and uptime.has_one_more_round(
        (old @uptimes).get(roof.node.name),
        @follow.is_online(village, at),
      )
  }

  claim every name: Text {
    @latest.names.has(name) or @uptimes.get(name) == (old @uptimes).get(name)
  }

  reach = Reach.new(@follow, village)
  for at, name in reach.names {
    invariant every done in 0..at {
      @uptimes.get(reach.names[done]) is some(uptime)
        and uptime.has_one_more_round(
          (old @uptimes).get(reach.names[done]),
          reach.state(done) == :online,
        )
    }

    invariant every later in at..reach.names.size {
      @uptimes.get(reach.names[later]) == (old @uptimes).get(reach.names[later])
    }

    @uptimes.get_or_insert(name, Uptime {}).count_round(reach.state(at), reach.is_misled(at))
  }

  @latest = reach
}
