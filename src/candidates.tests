import ./helpers { found }

test "a pattern's arithmetic may fail with no fact to compare, unless a guard comes first" {
  expect found("if one(X), two(6 / X, _) then up", "one(0)") fails _

  pattern = each("two(6 / X, _)", "two(_, 6 / X)")
  expect found("if one(X), {pattern} then up", "one(0), two(3, 3)") fails _
  expect found("if one(X), X != 0, {pattern} then out(X)", "one(0), one(2), two(3, 3)") == "out(2)"
}

test "looking a fact up by a later value neither adds a failure nor hides one" {
  expect found("if one(X), two(_, 6 / X) then up", "one(0)") == ""
  expect found("if one(X), not three(_, 1, 6 / X) then up", "one(0), three(1, 2, 3)") == "up"
  expect found("if one(X), three(_, 6 / X, 1) then up", "one(0), three(1, 2, 3)") fails _
  expect found("if three(X, 6 / X, 1) then up", "three(0, 2, 3)") fails _
  expect found("if three(X, X, 1) then out(X)", "three(2, 2, 1), three(3, 4, 1), three(5, 5, 5)")
    == "out(2)"
}
