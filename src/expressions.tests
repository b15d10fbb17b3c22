// Returns the value at the mill in round 7, where Hops is 3, or else the error's message.
fn answer(text: Str) -> Text {
  var input = syntax.scanner(text)
  expression = parse(edit input, ["Hops"]) catch e { return "{e.column}: {e.message}" }
  expect input.skip_to_token() is none
  scope = Scope { me: Value.of_name("mill"), now: 7, variables: [Value.of_number(3)] }
  expression.value(scope).text() catch e { e.message }
}

test "values and arithmetic" {
  expect answer("me") == "mill"
  expect answer("meadow") == "meadow"
  expect answer("now - Hops - 1") == "3"
  expect answer("1 + Hops * 2 # a comment") == "7"
  expect answer("(1 + Hops) * -2") == "-8"
  expect answer("-7 / 2") == "-3"
  expect answer("-9223372036854775808") == "-9223372036854775808"
}

test "arithmetic with no answer is reported, and never wraps" {
  expect answer("me + 1") == "mill + 1 does arithmetic on a name"
  expect answer("1 / (Hops - 3)") == "1 / 0 divides by zero"
  expect answer("9223372036854775807 + 1") == "9223372036854775807 + 1 doesn't fit in 64 bits"
  expect answer("-9223372036854775808 / -1") == "-9223372036854775808 / -1 doesn't fit in 64 bits"
}

test "mistakes say where they are" {
  expect answer("1 + Hop")
    == "5: `Hop` has no value here. An earlier condition has to match it in a fact"
  expect answer("1 +") == "4: expected a value"
  expect answer("3rd") == "1: expected a whole number"
  expect answer("9223372036854775808") == "1: this number doesn't fit in 64 bits"
  expect answer("then") == "1: expected a value, but `then` is a reserved word"
  expect answer("mühle") == "2: a name can only have the letters a to z, digits and `_`"
  expect answer("(".repeat(9999)).ends_with("these parentheses are nested too deeply")
}

test "a long sum doesn't nest" { expect answer("0" + "+1".repeat(100_000)) == "100000" }
