import ./helpers { findings_at_mill }

test "a conclusion is found once for each address" {
  held = "one(1), one(2), neighbor(a), neighbor(b)"
  expect helpers.found("if one(_), neighbor(N) send up to N", held) == "up to a up to b"
}

test "a rule with a period runs in round 1, and then once in each period" {
  round = each(1..9)
  expect findings_at_mill("rule r every 3: then up", "", round).size
    == if round is 1 | 4 | 7 { 1 } else { 0 }
}
