import random { Rng }
import ./arrivals { conclusions }
import ./findings { RuleFailed }
import ./helpers { beliefs, facts_of, output, turns }
import ./made_up { one_of }
import ./node { run_stage }
import ./rule_parser

test "a loop of rules runs until it finds nothing more, and starts afresh in the next round" {
  text = """
    fact edge(from, to) lasts 1
    fact reach(place) lasts 1
    rule onward: if reach(A), edge(A, B) then reach(B)
    rule start: then reach(me)
    """
  expect beliefs(text, [
    "edge(b, a), edge(c, b), edge(mill, c), edge(a, c)",
    "edge(a, b), edge(b, a)",
  ])
    == [
      "edge(a, c) edge(b, a) edge(c, b) edge(mill, c) reach(a) reach(b) reach(c) reach(mill)",
      "edge(a, b) edge(b, a) reach(mill)",
    ]
}

test "each roof works out who it can reach from a shared map" {
  rules_text = """
    fact edge(a, b) lasts 1000
    fact reaches(roof) lasts 1
    rule own: if neighbor(N) then edge(me, N)
    rule flood: if new edge(A, B), neighbor(N) send edge(A, B) to N
    rule near: then reaches(me)
    rule far: if reaches(A), edge(A, B) then reaches(B)
    """
  script_text = """
    link n1 n2 n3 n4 n5 n6
    run 3
    show reaches at n1
    run 497
    show reaches at n1
    traffic
    """
  expect output(rules_text, script_text) == """
    Beliefs after round 3
      node  belief       gone in round  from  route
      n1    reaches(n1)              4  near  n1
            reaches(n2)              4  far   n1 > n2 > n1
            reaches(n3)              4  far   n2 > n1
            reaches(n4)              4  far   n3 > n2 > n1

    Beliefs after round 500
      node  belief       gone in round  from  route
      n1    reaches(n1)            501  near  n1
            reaches(n2)            501  far   n1
            reaches(n3)            501  far   n2 > n1
            reaches(n4)            501  far   n3 > n2 > n1
            reaches(n5)            501  far   n4 > n3 > n2 > n1
            reaches(n6)            501  far   n5 > n4 > n3 > n2 > n1

    Messages up to round 500
      rule   sent  arrived  lost  no link  in the air
      flood   100      100     0        0           0
      (all)   100      100     0        0           0

    """
}

test "facts that conclude each other stay alive" {
  rules_text = """
    fact edge(a, b) lasts 3
    fact note(a) lasts 3
    rule both: if edge(A, B) then edge(B, A)
    """
  script_text = """
    node mill
    give mill edge(barn, school)
    give mill note(barn)
    run 3
    show
    run 97
    show
    """
  expect output(rules_text, script_text) == """
    Beliefs after round 3
      node  belief              gone in round  from      route
      mill  edge(barn, school)              6  both      mill
            edge(school, barn)              6  both      mill
            note(barn)                      4  (script)  mill

    Beliefs after round 100
      node  belief              gone in round  from  route
      mill  edge(barn, school)            103  both  mill
            edge(school, barn)            103  both  mill

    """
}

test "in a loop, a rule that only reads a belief can change which cause is found first" {
  (reader, source) =
    each(("", "use   school > mill"), ("rule light: if route(_) then lamp", "guess  mill"))
  rules_text = """
    fact offer(via) lasts 1  fact fallback(via) lasts 1  fact known(via) lasts 1
    fact route(via) lasts 1  fact lamp lasts 1
    {reader}
    rule announce: if me = school send offer(me) to mill
    rule hear: if offer(V) then known(V)
    rule use: if known(V) then route(V)
    rule guess: if fallback(V) then route(V)
    rule recall: if route(V) then known(V)
    """
  script_text = "link school mill\nkeep mill fallback(school)\nrun 2\nshow route at mill"
  expect output(rules_text, script_text).ends_with("  {source}\n")
}

// Matches each rule afresh in each pass.
fn run_stage_plainly(stage: Stage, edit memory: Memory) {
  loop {
    size_before = memory.beliefs.size
    for rule in stage.rules { learn_all(conclusions(rule, "mill", memory), edit memory) }
    if memory.beliefs.size == size_before { return }
  }
}

const looping_rules: List<Text> = [
  "if on(A), edge(A, B) then on(B)",
  "if edge(B, A), on(A) then on(B)",
  "if edge(_, B), on(B - 1), not wall(B) then on(B)",
  "if new on(A), edge(A, B), on(_) then on(B)",
  "if on(A), on(B), A < B, wall(_) then edge(B, A)",
  "if wall(A), new edge(_, B), on(A) then on(B)",
  "if wall(A) pick lowest A then on(A)",
  "if edge(A, B), edge(B, C) then edge(A, C)",
  "if edge(A, B), on(A) then edge(B, A)",
  "if edge(A, A) then on(A)",
  "if edge(A, A + 1), on(B), edge(B, A) then edge(B, B)",
]

fn draw_fact(edit rng: Rng) -> Text {
  (a, b) = (rng.below(6), rng.below(6))
  one_of(edit rng, ["on({a})", "wall({a})", "edge({a}, {b})", "edge({b}, {a})"])
}

test "a loop gives each belief the cause that it would if each pass started afresh" (seed: u64) {
  var rng = random.new(seed), text = ""
  for kind in ["on(a)", "edge(a, b)", "wall(a)"] {
    text += "fact {kind} lasts {rng.between(1, 3)}\n"
  }

  for at in 0..rng.between(2, 6) {
    text += "rule r{at} every {one_of(edit rng, [1, 1, 2])}: {one_of(edit rng, looping_rules)}\n"
  }

  program = rule_parser.parse(text)
  var memory = Memory.new(program.lookups)
  for _ in 0..5 {
    memory.begin_round()
    for _ in 0..rng.below(9) {
      memory.learn(facts_of(draw_fact(edit rng), program)[0], :script)
    }

    var expected = copy memory
    for stage in program.stages {
      run_stage(stage, "mill", edit memory)
      run_stage_plainly(stage, edit expected)
    }

    expect memory.beliefs.values() == expected.beliefs.values()
  }
}

test "a pattern's arithmetic can fail on a fact that a loop adds later" {
  text = "fact n(n) lasts 1  fact b(a, b) lasts 1  rule bad: if n(N), b(_, 6 / N) then b(N, N)"
  expect beliefs(text, ["n(0)"]) == ["n(0)"]
  expect turns("{text}  rule late: then b(1, 1)", ["n(0)"]) fails RuleFailed { rule: "bad", .. }
}
