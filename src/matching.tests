import ./helpers { found, output }

test "patterns match constants, variables and anything" {
  held = "two(b, 2), two(a, 1), two(a, a), two(c, 1), two(mill, 9), one(c)"
  expect found("if two(a, X) then out(X)", held) == "out(1) out(a)"
  expect found("if two(X, 1) then out(X)", held) == "out(a) out(c)"
  expect found("if two(X, X) then out(X)", held) == "out(a)"
  expect found("if two(me, X) then out(X + now)", held) == "out(10)"
  expect found("if one(X), two(X, Y) then out(Y)", held) == "out(1)"
  expect found("if two(c, X), two(Y, X + 1) then out(Y)", held) == "out(b)"
  expect found("if up then out(1)", held) == ""
  expect found("then out(me)", "") == "out(mill)"
}

test "each comparison" {
  (symbol, expected) = each(
    ("<", "out(1)"),
    ("<=", "out(1) out(2)"),
    ("=", "out(2)"),
    ("!=", "out(1) out(10)"),
    (">=", "out(2) out(10)"),
    (">", "out(10)"),
  )
  expect found("if one(X), X {symbol} 2 then out(X)", "one(1), one(2), one(10)") == expected
}

test "`not` holds when no fact fits" {
  held = "one(1), one(2), two(1, a)"
  expect found("if one(X), not two(X, _) then out(X)", held) == "out(2)"
  expect found("if one(X), not one(X + 1) then out(X)", held) == "out(2)"
  expect found("if not two(_, a) then up", held) == ""
  expect found("if not up then out(0)", held) == "out(0)"
}

test "`not` holds from the round in which the last fact that fits is gone" {
  rules_text = """
    fact sensor lasts 1
    fact reading(date) lasts 1000
    fact heard(date) lasts 1000
    fact stranded(date) lasts 1
    rule measure: if sensor then reading(now)
    rule ping: if neighbor(N) send heard(now) to N
    rule worry: if reading(Date), not heard(_) then stranded(Date)
    """
  script_text = """
    link mill school
    run 2
    cut mill school
    run 998
    keep mill sensor
    run 1
    show stranded at mill
    run 1
    show stranded at mill
    """
  expect output(rules_text, script_text) == """
    before round 3: cut mill school
    before round 1001: keep mill sensor

    Beliefs after round 1001
      node  belief     gone in round  from  route
      mill  (nothing)

    Beliefs after round 1002
      node  belief          gone in round  from   route
      mill  stranded(1001)           1003  worry  mill
            stranded(1002)           1003  worry  mill

    """
}

test "`not` can have a reading sent again until it's acknowledged" {
  rules_text = """
    fact sensor lasts 1
    fact pending(id) lasts 1000
    fact reading(from, id) lasts 1
    fact ack(from, id) lasts 1000
    rule measure: if sensor then pending(now)
    rule report: if pending(Id), not ack(_, Id), neighbor(N) send reading(me, Id) to N
    rule confirm: if reading(From, Id) send ack(me, Id) to From
    """
  script_text = """
    link mill school barn
    link church school bakery
    keep mill sensor
    keep barn sensor
    keep church sensor
    keep bakery sensor
    run 600
    traffic
    """
  expect output(rules_text, script_text) == """
    Messages up to round 600
      rule     sent  arrived  lost  no link  in the air
      report   4796     4788     0        0           8
      confirm  4788     4780     0        0           8
      (all)    9584     9568     0        0          16

    """
}

test "`new` passes over a refreshed fact, even one that's found by a later value" {
  rules_text = """
    fact heard(from, channel) lasts 2
    fact tuned(channel) lasts 1
    fact greet(from) lasts 1
    rule notice: if tuned(C), new heard(From, C) then greet(From)
    """
  script_text = """
    node barn
    run 1
    node mill
    keep mill tuned(6)
    watch greet
    give mill heard(abbey, 6)
    run 1
    give mill heard(barn, 6)
    give mill heard(inn, 1)
    give mill heard(pump, 1)
    run 1
    give mill heard(abbey, 6)
    run 3
    give mill heard(abbey, 6)
    run 1
    """
  expect output(rules_text, script_text) == """
    before round 2: node mill
    before round 2: keep mill tuned(6)
    before round 2: give mill heard(abbey, 6)
    round 2: mill gains greet(abbey)
    before round 3: give mill heard(barn, 6)
    before round 3: give mill heard(inn, 1)
    before round 3: give mill heard(pump, 1)
    round 3: mill loses greet(abbey)
    round 3: mill gains greet(barn)
    before round 4: give mill heard(abbey, 6)
    round 4: mill loses greet(barn)
    before round 7: give mill heard(abbey, 6)
    round 7: mill gains greet(abbey)

    """
}
