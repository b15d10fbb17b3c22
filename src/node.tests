import ./helpers { facts_of }
import ./rule_parser

// Runs the mill for a round for each entry, which lists the facts that arrive in that round.
fn turns(rules_text: Str, rounds: [Str]) -> List<Turn> {
  program = rule_parser.parse(rules_text)
  var node = Node { name: "mill", memory: Memory.new() }, all = List<Turn>()
  for arriving in rounds {
    turn = take_turn(program, node, facts_of(arriving, program)
      .map(fact => Arrival { fact, cause: :script }))
    node = turn.node
    all.push(turn)
  }

  all
}

fn beliefs(rules_text: Str, rounds: [Str]) -> List<Text> {
  turns(rules_text, rounds)
    .map(turn => turn.node.memory.beliefs.keys().map(fact => fact.text()).join(" "))
}

test "conclusions follow in the same round, whatever the order of the rules" {
  (first, second) = ("rule ab: if a then b\n", "rule bc: if b then c\n")
  both = each("{first}{second}", "{second}{first}")
  expect beliefs("fact a lasts 1 fact b lasts 1 fact c lasts 1 {both}", ["a", ""]) == ["a b c", ""]
}

test "a conclusion is refreshed while its premise is held, and then has its own lifetime" {
  expect beliefs("fact a lasts 2 fact b lasts 3 rule ab: if a then b", ["a", "", "", "", ""])
    == ["a b", "a b", "b", "b", ""]
}

test "a loop of rules runs until it finds nothing more, and starts afresh in the next round" {
  text = """
    fact edge(from, to) lasts 1
    fact reach(place) lasts 1
    rule onward: if reach(A), edge(A, B) then reach(B)
    rule start: then reach(me)
    """
  expect beliefs(text, [
    "edge(b, a), edge(c, b), edge(mill, c), edge(a, c)",
    "edge(a, b), edge(b, a)",
  ])
    == [
      "edge(a, c) edge(b, a) edge(c, b) edge(mill, c) reach(a) reach(b) reach(c) reach(mill)",
      "edge(a, b) edge(b, a) reach(mill)",
    ]
}

test "a conclusion that's sent isn't kept, and sees all of the round's reasoning" {
  text = "fact a lasts 1 fact b(n) lasts 9 rule tell: if a send b(1) to church rule start: then a"
  [message] = turns(text, [""])[0].sent else panic("expected one message")
  expect message.direction == Direction { from: "mill", to: "church" }
  expect message.fact.text() == "b(1)" and message.reason.rule == "tell"
  expect beliefs(text, [""]) == ["a"]
}

test "arithmetic with no answer names its rule" {
  expect turns("fact a(n) lasts 1 rule bad: then a(1 / 0)", [""]) fails RuleFailed {
    rule: "bad",
    ..,
  }
}

test "`not` and `pick` wait for all that they read, wherever its rules are written" {
  text = """
    fact cost(n) lasts 1  fact best(n) lasts 1  fact alone lasts 1
    rule worry: if not best(_) then alone
    rule choose: if cost(N) pick lowest N then best(N)
    rule cheap: then cost(2)
    """
  expect beliefs(text, ["cost(5)"]) == ["best(2) cost(2) cost(5)"]
}

test "`new` matches a fact only if it wasn't held in the round before" {
  text = "fact a lasts 1  fact b lasts 1  rule notice: if new a then b"
  expect beliefs(text, ["a", "a", "", "a", "a"]) == ["a b", "a", "", "a b", "a"]
}

test "`then next` concludes a round later, without a message" {
  text = "fact n(n) lasts 1  rule count: if n(N), N < 3 then next n(N + 1)"
  expect beliefs(text, ["n(1)", "", "", ""]) == ["n(1)", "n(2)", "n(3)", ""]
  expect turns(text, ["n(1)", ""]).all(turn => turn.sent.is_empty())
}
