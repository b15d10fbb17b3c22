import ./facts { Value }

const declarations = "fact up lasts 1  fact route(via, hops) lasts 3\n"

fn mistake(text: Str) -> Text {
  _ = parse(declarations + text) catch e { return "{e.column}: {e.message}" }
  "none"
}

test "a rule is read with all its parts" {
  program = parse(declarations + "rule tell every 2: if route(Via, _), Via != mill send up to Via")
  route = Kind { name: "route", value_count: 2, lifetime: 3 }
  up = Kind { name: "up", value_count: 0, lifetime: 1 }
  conditions: List<Condition> = [
    :holds(Pattern { kind: route, slots: [:bind(0), :anything] }),
    :compare(:variable(0), :different, :constant(Value.of_name("mill"))),
  ]
  conclusion = Conclusion { kind: up, values: [], destination: :neighbor(:variable(0)) }
  expect program.rules == [Rule { name: "tell", period: 2, conditions, conclusion }]
}

test "mistakes in declarations" {
  expect mistake("fact up lasts 2") == "6: there's already a fact named `up`"
  expect mistake("fact neighbor(n) lasts 2") == "6: `neighbor` is built in"
  expect mistake("fact down") == "10: expected `lasts`"
  expect mistake("fact down lasts 0") == "17: expected 1 round or more"
  expect mistake("fact Down lasts 1")
    == "6: expected a fact's name, which starts with a lower-case letter"
  expect mistake("link a b") == "1: expected `fact` or `rule`"
}

test "mistakes in rules" {
  expect mistake("rule a: then up rule a: then up") == "22: there's already a rule named `a`"
  expect mistake("rule a every 0: then up") == "14: expected 1 round or more"
  expect mistake("rule a: if down then up") == "12: no fact named `down` has been declared"
  expect mistake("rule a: if route(X) then up") == "12: `route` has 2 values, but here it has 1"
  expect mistake("rule a: if up up") == "15: expected `then` or `send`"
  expect mistake("rule a: if route(_, H), H then up") == "27: expected one of = != < <= > >="
  expect mistake("rule a: send up") == "16: expected `to`"
  expect mistake("rule a: then neighbor(me)") == "14: only a script's `link` can make a neighbor"
  expect mistake("rule a: send neighbor(me) to b")
    == "14: only a script's `link` can make a neighbor"
}

test "a variable gets its value from a fact before it's used" {
  rule = each(
    "if X < 1, route(X, _) then up",
    "if route(X + 1, _) then up",
    "then route(X, 1)",
    "send up to X",
  )
  expect mistake("rule a: {rule}").contains("`X` has no value here")
}

test "a rule can't count for ever within a round" {
  expect mistake("rule a: if route(V, H) then route(V, H + 1)")
    == "6: rule `a` does arithmetic on `route`, which depends on this rule in the same round, so it could count for ever. `then next` would break the loop"
  through_another =
    "fact n(n) lasts 1 rule a: if n(H) then route(me, H * 2) rule b: if route(_, H) then n(H)"
  expect mistake(through_another).starts_with("24: rule `a` does arithmetic on `n`")

  // A message or `next` takes a round, so it breaks the loop.
  expect mistake("rule a: if route(V, H) send route(me, H + 1) to V") == "none"
  expect mistake("rule a: if route(V, H) then next route(V, H + 1)") == "none"
}

test "a rule can't contradict itself within a round" {
  expect mistake("rule a: if not up then route(me, 1) rule b: if route(_, _) then up")
    == "6: rule `a` tests `not up`, which depends on this rule in the same round, so it could undo its own reason. `then next` would break the loop"
  expect mistake("rule a: if route(_, H) pick lowest H then route(me, H)")
    == "6: rule `a` picks from `route`, which depends on this rule in the same round, so it could undo its own choice. `then next` would break the loop"
  expect mistake("rule a: if route(V, H), not up then route(H, V)") == "none"
}

test "mistakes in `not` and `pick`" {
  expect mistake("rule a: if not route(X, _) then up").starts_with("22: `X` has no value here")
  expect mistake("rule a: if route(_, H) pick H then up") == "29: expected `lowest` or `highest`"
}

table Operand | text: Str | is_fixed_name: Bool {
  variable    | "Hops"    | false
  number      | "-2"      | false
  me          | "me"      | false
  now         | "now"     | false
  label       | "hops"    | true
  like_me     | "meadow"  | true
  like_now    | "nowHere" | true
}

// What comes between one operand and the next.
type Joint = plus | times | next_key | per
data Piece { joint: Joint, opens_parenthesis: Bool, operand: Operand }
type Pieces = List<Piece> where 1 <= it.size <= 8

test "a `pick` is refused just if it has a fixed name, and at the first" (pieces: Pieces) {
  var text = "rule a: if route(mill, Hops), me != barn pick lowest "
  var closing = "", is_in_per = false, expected = "none"
  for at, piece in pieces {
    if at > 0 {
      if piece.joint is :next_key | :per { text += replace(edit closing, "") }
      text += match piece.joint {
        :plus => " + "
        :times => " * "
        :next_key | :per if is_in_per => ", "
        :next_key => ", highest "
        :per => " per "
      }

      if piece.joint == :per { is_in_per = true }
    }

    if piece.opens_parenthesis {
      text += "("
      closing += ")"
    }

    if piece.operand.is_fixed_name and expected == "none" {
      expected = "{text.size + 1}: `{piece.operand.text}` is a fixed name"
    }

    text += piece.operand.text
  }

  expect mistake("{text}{closing} send route(school, Hops) to church").cut(',').0 == expected
}
