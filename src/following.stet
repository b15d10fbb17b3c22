// Checks, after each round, which nodes really reach a gateway. It only ever reads the village.
import ./facts { Fact, Kind, Round, Value }
import ./memory { Memory }
import ./node { Node }
import ./paths { Move, Outline, State }
import ./radio { Direction }
import ./village { Village }

// What `follow route(_, Via, _) to uplink` says. `hop_at` is the place of its variable.
pub data Follow { route: Pattern, hop_at: Size, gateway: Pattern }

// A value that's none matches anything.
pub data Pattern { kind: Kind, values: List<Value?> }

fn Pattern.has_values_of(self, fact: Fact) -> Bool {
  for at, wanted in @values {
    if wanted is some(value) and value != fact.values[at] { return false }
  }

  true
}

fn Follow.is_gateway(self, memory: Memory) -> Bool {
  memory.starting_with(Fact { kind: @gateway.kind }).any(step => @gateway.has_values_of(step.fact))
}

// Of the beliefs that were refreshed last, this takes the one that sorts first.
fn Follow.next_hop(self, memory: Memory) -> Value? {
  var routes = memory.starting_with(Fact { kind: @route.kind })
  routes.retain(step => @route.has_values_of(step.fact))
  latest = try routes.max_by(step => step.round)
  latest.fact.values[@hop_at]
}

fn Follow.move_at(self, node: Node, village: Village) -> Move {
  if @is_gateway(node.memory) { return :end(:online, none) }
  hop = @next_hop(node.memory) else return :end(:no_route, none)
  name = hop.as_name() else return :end(:no_link, hop)
  match village.radio.links.get(Direction { from: node.name, to: name }) {
    none => :end(:no_link, hop)
    some(:cut) => :end(:cut, hop)
    some(:working) => :cross(village.find(name) else panic("both ends of a link are nodes"))
  }
}

// Each node's path in one round. The lists are in the order of the nodes' names.
pub type Reach {
  pub readonly round: Round,
  pub readonly names: List<Text> = [],
  moves: List<Move> = [],
  outlines: List<Outline> = [],
}

fn Reach.new(follow: Follow, village: Village) -> Reach {
  moves = village.roofs.map(roof => follow.move_at(roof.node, village))
  outlines = paths.outlines(moves)
  Reach {
    round: village.round,
    names: village.roofs.map(roof => copy roof.node.name),
    moves,
    outlines,
  }
}

pub fn Reach.state(self, at: Size) -> State { @outlines[at].state }

// Returns the names on a node's path as far as this many crossings, and any hop that fails there.
fn Reach.path_from(self, start: Size, crossings: Size) -> List<Text> {
  nodes = paths.nodes_from(@moves, start, crossings)
  var path = nodes.map(at => copy @names[at])
  if @moves[nodes[crossings]] is :end(_, some(hop)) { path.push(hop.text()) }
  path
}

// Returns at most the first `count` names on a node's path.
pub fn Reach.path_start(self, at: Size, count: Size) -> List<Text> {
  @path_from(at, min(count, @outlines[at].crossings)).first_items(count)
}

// Returns at most the last five names on a node's path, and how many come before them.
pub fn Reach.path_end(self, at: Size) -> (List<Text>, Int) {
  outline = @outlines[at]
  crossings = min(outline.crossings, paths.end_crossings)
  rest = @path_from(outline.near_end, crossings)
  last = rest.last_items(paths.end_crossings + 1)
  (last, outline.crossings - crossings + rest.size - last.size)
}

// Says whether a node is offline, though it holds a next hop itself.
fn Reach.is_misled(self, at: Size) -> Bool {
  @state(at) != :online and @moves[at] is not :end(:no_route, _)
}

// One node's rounds since the `follow`. An outage is an unbroken stretch of rounds offline.
pub data Uptime {
  online: Int = 0,
  offline: Int = 0,
  misled: Int = 0,
  outages: Int = 0,
  longest_outage: Int = 0,
  current_outage: Int = 0,
  state: State? = none,
  has_changed: Bool = false,  // The latest round was its first, or had a new state.
}

fn Uptime.count_round(edit self, state: State, is_misled: Bool) {
  @has_changed = replace(edit @state, state) != state
  if state == :online {
    @online += 1
    @current_outage = 0
    return
  }

  @offline += 1
  if is_misled { @misled += 1 }
  if @current_outage == 0 { @outages += 1 }
  @current_outage += 1
  @longest_outage = max(@longest_outage, @current_outage)
}

// What has been found since a `follow`. Of the rounds before the latest, it only keeps the counts.
pub type Follower {
  follow: Follow,
  pub readonly started_after: Round,
  pub readonly latest: Reach,
  pub readonly uptimes: Map<Text, Uptime> = Map(),
}

pub fn Follower.new(follow: Follow, started_after: Round) -> Follower {
  Follower { follow, started_after, latest: Reach { round: started_after } }
}

// Checks a village whose round has just ended.
pub fn Follower.check(edit self, village: Village) {
  reach = Reach.new(@follow, village)
  for at, name in reach.names {
    @uptimes.get_or_insert(name, Uptime {}).count_round(reach.state(at), reach.is_misled(at))
  }

  @latest = reach
}
