import ./findings { RuleFailed }
import ./helpers { beliefs, turns }

test "conclusions follow in the same round, whatever the order of the rules" {
  (first, second) = ("rule ab: if a then b\n", "rule bc: if b then c\n")
  both = each("{first}{second}", "{second}{first}")
  expect beliefs("fact a lasts 1 fact b lasts 1 fact c lasts 1 {both}", ["a", ""]) == ["a b c", ""]
}

test "a conclusion is refreshed while its premise is held, and then has its own lifetime" {
  expect beliefs("fact a lasts 2 fact b lasts 3 rule ab: if a then b", ["a", "", "", "", ""])
    == ["a b", "a b", "b", "b", ""]
}

test "a conclusion that's sent isn't kept, and sees all of the round's reasoning" {
  text = "fact a lasts 1 fact b(n) lasts 9 rule tell: if a send b(1) to church rule start: then a"
  [message] = turns(text, [""])[0].sent else panic("expected one message")
  expect message.direction == Direction { from: "mill", to: "church" }
  expect message.fact.text() == "b(1)" and message.reason.rule == "tell"
  expect beliefs(text, [""]) == ["a"]
}

test "arithmetic with no answer names its rule" {
  expect turns("fact a(n) lasts 1 rule bad: then a(1 / 0)", [""]) fails RuleFailed {
    rule: "bad",
    ..,
  }
}

test "`not` and `pick` wait for all that they read, wherever its rules are written" {
  text = """
    fact cost(n) lasts 1  fact best(n) lasts 1  fact alone lasts 1
    rule worry: if not best(_) then alone
    rule choose: if cost(N) pick lowest N then best(N)
    rule cheap: then cost(2)
    """
  expect beliefs(text, ["cost(5)"]) == ["best(2) cost(2) cost(5)"]
}

test "`new` matches a fact only if it wasn't held in the round before" {
  text = "fact a lasts 1  fact b lasts 1  rule notice: if new a then b"
  expect beliefs(text, ["a", "a", "", "a", "a"]) == ["a b", "a", "", "a b", "a"]
}

test "`then next` concludes a round later, without a message" {
  text = "fact n(n) lasts 1  rule count: if n(N), N < 3 then next n(N + 1)"
  expect beliefs(text, ["n(1)", "", "", ""]) == ["n(1)", "n(2)", "n(3)", ""]
  expect turns(text, ["n(1)", ""]).all(turn => turn.sent.is_empty())
}
