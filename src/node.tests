import random { Rng }
import ./findings { RuleFailed }
import ./helpers { facts_of }
import ./made_up { one_of }
import ./rule_parser

// Runs the mill for a round for each entry, which lists the facts that arrive in that round.
fn turns(rules_text: Str, rounds: [Str]) -> List<Turn> {
  program = rule_parser.parse(rules_text)
  var node = Node { name: "mill", memory: Memory.new() }, all = List<Turn>()
  for arriving in rounds {
    turn = take_turn(program, node, facts_of(arriving, program)
      .map(fact => Arrival { fact, cause: :script }))
    node = turn.node
    all.push(turn)
  }

  all
}

fn beliefs(rules_text: Str, rounds: [Str]) -> List<Text> {
  turns(rules_text, rounds)
    .map(turn => turn.node.memory.beliefs.keys().map(fact => fact.text()).join(" "))
}

test "conclusions follow in the same round, whatever the order of the rules" {
  (first, second) = ("rule ab: if a then b\n", "rule bc: if b then c\n")
  both = each("{first}{second}", "{second}{first}")
  expect beliefs("fact a lasts 1 fact b lasts 1 fact c lasts 1 {both}", ["a", ""]) == ["a b c", ""]
}

test "a conclusion is refreshed while its premise is held, and then has its own lifetime" {
  expect beliefs("fact a lasts 2 fact b lasts 3 rule ab: if a then b", ["a", "", "", "", ""])
    == ["a b", "a b", "b", "b", ""]
}

test "a loop of rules runs until it finds nothing more, and starts afresh in the next round" {
  text = """
    fact edge(from, to) lasts 1
    fact reach(place) lasts 1
    rule onward: if reach(A), edge(A, B) then reach(B)
    rule start: then reach(me)
    """
  expect beliefs(text, [
    "edge(b, a), edge(c, b), edge(mill, c), edge(a, c)",
    "edge(a, b), edge(b, a)",
  ])
    == [
      "edge(a, c) edge(b, a) edge(c, b) edge(mill, c) reach(a) reach(b) reach(c) reach(mill)",
      "edge(a, b) edge(b, a) reach(mill)",
    ]
}

test "a conclusion that's sent isn't kept, and sees all of the round's reasoning" {
  text = "fact a lasts 1 fact b(n) lasts 9 rule tell: if a send b(1) to church rule start: then a"
  [message] = turns(text, [""])[0].sent else panic("expected one message")
  expect message.direction == Direction { from: "mill", to: "church" }
  expect message.fact.text() == "b(1)" and message.reason.rule == "tell"
  expect beliefs(text, [""]) == ["a"]
}

test "arithmetic with no answer names its rule" {
  expect turns("fact a(n) lasts 1 rule bad: then a(1 / 0)", [""]) fails RuleFailed {
    rule: "bad",
    ..,
  }
}

test "`not` and `pick` wait for all that they read, wherever its rules are written" {
  text = """
    fact cost(n) lasts 1  fact best(n) lasts 1  fact alone lasts 1
    rule worry: if not best(_) then alone
    rule choose: if cost(N) pick lowest N then best(N)
    rule cheap: then cost(2)
    """
  expect beliefs(text, ["cost(5)"]) == ["best(2) cost(2) cost(5)"]
}

test "`new` matches a fact only if it wasn't held in the round before" {
  text = "fact a lasts 1  fact b lasts 1  rule notice: if new a then b"
  expect beliefs(text, ["a", "a", "", "a", "a"]) == ["a b", "a", "", "a b", "a"]
}

test "`then next` concludes a round later, without a message" {
  text = "fact n(n) lasts 1  rule count: if n(N), N < 3 then next n(N + 1)"
  expect beliefs(text, ["n(1)", "", "", ""]) == ["n(1)", "n(2)", "n(3)", ""]
  expect turns(text, ["n(1)", ""]).all(turn => turn.sent.is_empty())
}

// Matches each rule afresh in each pass.
fn run_stage_plainly(stage: Stage, edit memory: Memory) {
  loop {
    size_before = memory.beliefs.size
    for rule in stage.rules { learn_all(conclusions(rule, "mill", memory), edit memory) }
    if memory.beliefs.size == size_before { return }
  }
}

const looping_rules: List<Text> = [
  "if on(A), edge(A, B) then on(B)",
  "if edge(B, A), on(A) then on(B)",
  "if edge(_, B), on(B - 1), not wall(B) then on(B)",
  "if new on(A), edge(A, B), on(_) then on(B)",
  "if on(A), on(B), A < B, wall(_) then edge(B, A)",
  "if wall(A), new edge(_, B), on(A) then on(B)",
  "if wall(A) pick lowest A then on(A)",
  "if edge(A, B), edge(B, C) then edge(A, C)",
  "if edge(A, B), on(A) then edge(B, A)",
  "if edge(A, A) then on(A)",
  "if edge(A, A + 1), on(B), edge(B, A) then edge(B, B)",
]

fn draw_fact(edit rng: Rng) -> Text {
  (a, b) = (rng.below(6), rng.below(6))
  one_of(edit rng, ["on({a})", "wall({a})", "edge({a}, {b})", "edge({b}, {a})"])
}

test "a loop gives each belief the cause that it would if each pass started afresh" (seed: u64) {
  var rng = random.new(seed), text = ""
  for kind in ["on(a)", "edge(a, b)", "wall(a)"] {
    text += "fact {kind} lasts {rng.between(1, 3)}\n"
  }

  for at in 0..rng.between(2, 6) {
    text += "rule r{at} every {one_of(edit rng, [1, 1, 2])}: {one_of(edit rng, looping_rules)}\n"
  }

  program = rule_parser.parse(text)
  var memory = Memory.new()
  memory.prepare(program.lookups)
  for _ in 0..5 {
    memory.begin_round()
    for _ in 0..rng.below(9) {
      memory.learn(facts_of(draw_fact(edit rng), program)[0], :script)
    }

    var expected = copy memory
    for stage in program.stages {
      run_stage(stage, "mill", edit memory)
      run_stage_plainly(stage, edit expected)
    }

    expect memory.beliefs.values() == expected.beliefs.values()
  }
}

test "a pattern's arithmetic can fail on a fact that a loop adds later" {
  text = "fact n(n) lasts 1  fact b(a, b) lasts 1  rule bad: if n(N), b(_, 6 / N) then b(N, N)"
  expect beliefs(text, ["n(0)"]) == ["n(0)"]
  expect turns("{text}  rule late: then b(1, 1)", ["n(0)"]) fails RuleFailed { rule: "bad", .. }
}
