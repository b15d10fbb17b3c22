import ./helpers { facts_of }
import ./rule_parser
import ./trails

const gossip = "fact news lasts 2  rule tell: if news, neighbor(N) send news to N"

fn Village.link(edit self, a: Str, b: Str, state: LinkState = :working) {
  @set_link(Direction { from: a, to: b }, state)
  @set_link(Direction { from: b, to: a }, state)
}

// Plays some rounds, and returns who holds the news after each.
fn Village.play(edit self, program: Program, rounds: Int) -> List<Text> {
  var holders = List<Text>()
  for _ in 0..rounds {
    self = @after_round(program, List.filled_by(@roofs.size, at => at))
    holding = @roofs.filter(roof => roof.node.memory.beliefs.has(news(program)))
    holders.push(holding.map(roof => copy roof.node.name).join(""))
  }

  holders
}

fn news(program: Program) -> Fact { Fact { kind: program.kinds["news"] } }

test "news crosses one link in each round, whichever way it goes, and waits at a cut" {
  program = rule_parser.parse(gossip)
  var village = Village.new(program)
  for (a, b) in [("d", "e"), ("a", "b"), ("b", "c"), ("c", "d")] { village.link(a, b) }
  village.link("e", "f", :cut)
  village.keep("c", news(program))
  expect village.play(program, 5) == ["c", "bcd", "abcde", "abcde", "abcde"]
  village.link("e", "f")
  expect village.play(program, 2) == ["abcde", "abcdef"]
}

test "a fact that the script no longer refreshes lives out its lifetime" {
  program = rule_parser.parse("fact news lasts 3")
  var village = Village.new(program)
  village.give("a", news(program))
  village.keep("b", news(program))
  expect village.play(program, 4) == ["ab", "ab", "ab", "b"]
  village.stop("b", news(program))
  expect village.play(program, 3) == ["b", "b", ""]
}

test "of two copies in one round, a belief keeps the one with the shorter route" {
  program = rule_parser.parse(gossip)
  var village = Village.new(program)
  for (a, b) in [("z", "a"), ("a", "m"), ("z", "m")] { village.link(a, b) }
  village.keep("z", news(program))
  _ = village.play(program, 5)
  belief = village.roofs[1].node.memory.beliefs.get(news(program)) else panic("m has heard")
  expect trails.route(belief.last_refresh, "m") == ["z", "m"]
}

test "a node that joins later knows what round it is" {
  program = rule_parser.parse("fact news lasts 1  rule late: if now = 4 then news")
  var village = Village.new(program)
  _ = village.play(program, 2)
  village.add_node("a")
  expect village.play(program, 3) == ["", "a", ""]
}

test "when several nodes fail, the same one is named in any order" {
  program = rule_parser.parse("fact n(n) lasts 1  rule bad: if n(N), 1 / N > 0 send n(N) to me")
  var village = Village.new(program)
  for name in ["a", "b"] { village.give(name, facts_of("n(0)", program)[0]) }
  expect village.after_round(program, each([0, 1], [1, 0])) fails Stopped {
    round: 1,
    node: "a",
    ..,
  }
}
