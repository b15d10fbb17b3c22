import ./facts { Value }
import ./rule_parser

const up = Kind { name: "up", value_count: 0, lifetime: 1 }
const load = Kind { name: "load", value_count: 1, lifetime: 2 }

// Reads a line that follows a chain of three nodes.
fn command(line: Str) -> Command {
  program = rule_parser.parse("fact up lasts 1  fact load(n) lasts 2  fact pair(a, b) lasts 1")
  commands = parse("# a chain\n\nlink a b c\n{line}", program.kinds)
  commands[commands.size - 1]
}

fn mistake(line: Str) -> Text {
  _ = command(line) catch e { return "{e.line}:{e.column}: {e.message}" }
  "none"
}

fn way(from: Str, to: Str) -> Direction { Direction { from, to } }

test "links are made in chains, and cut in one direction or both" {
  chain: List<Direction> = [way("a", "b"), way("b", "a"), way("b", "c"), way("c", "b")]
  expect command("") == :change(:set_links(chain, :working), "link a b c")
  expect command(" cut b > a # fog") == :change(:set_links([way("b", "a")], :cut), "cut b > a")
  expect command("restore a b")
    == :change(:set_links([way("a", "b"), way("b", "a")], :working), "restore a b")
}

test "a delay is for one direction of a link or both, and is from 1 to 1,000 rounds" {
  expect command("delay b > a 1 # near")
    == :change(:set_delays([way("b", "a")], 1), "delay b > a 1")
  expect command("delay a b 1000")
    == :change(:set_delays([way("a", "b"), way("b", "a")], 1000), "delay a b 1000")
  expect mistake("delay a b 1001") == "4:11: a delay can be at most 1000 rounds"
  expect mistake("delay a b 0") == "4:11: expected 1 round or more"
  expect mistake("delay a b -1") == "4:11: expected 1 round or more"
  expect mistake("delay a b 99999999999999999999") == "4:11: this number doesn't fit in 64 bits"
  expect mistake("delay a b") == "4:10: expected a whole number"
  expect mistake("delay a b c 2") == "4:11: expected a whole number"
  expect mistake("delay a b 2.5") == "4:12: expected the end of the line"
  expect mistake("delay a b 1,000") == "4:12: expected the end of the line"
  expect mistake("delay a c 2") == "4:7: there's no link between `a` and `c`"
  expect mistake("delay a d 2") == "4:9: no `link` or `node` above has named `d`"
}

test "facts, rounds and reports" {
  fact = Fact { kind: load, values: [Value.of_number(-4)] }
  expect command("give a load(-4)") == :change(:give("a", fact), "give a load(-4)")
  expect command("keep a load(-4)\nstop a load(-4)") == :change(:stop("a", fact), "stop a load(-4)")
  expect command("run 12") == :run(12)
  expect command("show") == :show(Selection {})
  expect command("show at a") == :show(Selection { nodes: ["a"] })
  expect command("show up, load at a, c")
    == :show(Selection { kinds: [up, load], nodes: ["a", "c"] })
}

test "mistakes say where they are" {
  expect mistake("climb a").starts_with("4:1: expected node, link, ")
  expect mistake("cut a c") == "4:5: there's no link between `a` and `c`"
  expect mistake("cut a d") == "4:7: no `link` or `node` above has named `d`"
  expect mistake("cut a b c") == "4:9: expected the end of the line"
  expect mistake("link d") == "4:7: expected a node"
  expect mistake("link d d") == "4:8: a node can't be linked to itself"
  expect mistake("link b a") == "4:8: `b` and `a` are already linked"
  expect mistake("give a load") == "4:8: `load` has 1 value, but here it has 0"
  expect mistake("give a neighbor(c)") == "4:8: only `link` can make a neighbor"
  expect mistake("keep b up\nstop a up") == "5:8: `up` isn't being kept at `a`"
  expect mistake("run 0") == "4:5: expected 1 round or more"
  expect mistake("show a") == "4:6: no fact named `a` has been declared"
}

test "`follow` has two patterns, and only the next hop is a variable" {
  expect command("follow load(Via) to load(-4)") == :follow(Follow {
    route: Pattern { kind: load, values: [none] },
    hop_at: 0,
    gateway: Pattern { kind: load, values: [Value.of_number(-4)] },
  })

  for route in ["up", "load(_)", "pair(a, 1)"] {
    expect mistake("follow {route} to up") == "4:8: this pattern needs a variable, for the next hop"
  }

  for route in ["pair(Via, Hops)", "pair(Via, Via)"] {
    expect mistake("follow {route} to up")
      == "4:8: only the next hop can be a variable, so use `_` for the rest"
  }

  expect mistake("follow load(Via) to load(Via)")
    == "4:26: a gateway's pattern can't have a variable, so use `_`"
  expect mistake("follow load(Via)") == "4:17: expected `to`"
  expect mistake("follow load(Via) to down") == "4:21: no fact named `down` has been declared"
  expect mistake("follow pair(Via) to up") == "4:8: `pair` has 2 values, but here it has 1"
  expect mistake("follow pair(Via, me) to up")
    == "4:18: expected a value, but `me` is a reserved word"
  expect mistake("follow load(Via + 1) to up").starts_with("4:17: expected ")
}

test "`reach` and `outages` need a `run` since the latest `follow`" {
  (word, follow) = (each("reach", "outages"), "follow load(Via) to up")
  no_run = "there's been no `run` since the last `follow`"
  expect mistake("run 1\n{word}") == "5:1: this needs a `follow` above it"
  expect mistake("run 1\n{follow}\n{word}") == "6:1: {no_run}"
  expect mistake("{follow}\nrun 1\n{follow}\n{word}") == "7:1: {no_run}"
  expect mistake("{follow}\nrun 1\n{word} a").ends_with(": expected `at`")
  expect mistake("{follow}\nrun 1\n{word} at d").ends_with("above has named `d`")
  expect mistake("{follow}\nrun 1\nnode d\n{word} at a, d") == "none"
}
