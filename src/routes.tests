// Which of a rule's facts passes its route on to the conclusion.
import ./helpers { findings_at_mill, output }

test "a link's cost doesn't hide the route of an offer" {
  rules_text = """
    fact uplink lasts 1
    fact cost(via, cost) lasts 1
    fact offer(via, cost) lasts 3
    fact route(via, cost) lasts 1
    rule announce: if uplink, neighbor(N) send offer(me, 0) to N
    rule choose: if not uplink, cost(Via, C), offer(Via, D) pick lowest C + D then route(Via, C + D)
    rule relay: if route(Via, D), neighbor(N), N != Via send offer(me, D) to N
    """
  script_text = """
    link school church mill barn
    keep school uplink
    keep church cost(school, 2)
    keep mill cost(church, 3)
    keep barn cost(mill, 1)
    run 6
    show route
    why route at barn
    """
  expect output(rules_text, script_text) == """
    Beliefs after round 6
      node    belief            gone in round  from    route
      barn    route(mill, 6)                7  choose  school > church > mill > barn
      church  route(school, 2)              7  choose  school > church
      mill    route(church, 5)              7  choose  school > church > mill
      school  (nothing)

    Why barn believes route(mill, 6) after round 6
      round  node    belief            how
          3  school  uplink            from the script
          4  church  offer(school, 0)  from school, by announce with neighbor(church)
          4  church  route(school, 2)  by choose with cost(school, 2)
          5  mill    offer(church, 2)  from church, by relay with neighbor(mill)
          5  mill    route(church, 5)  by choose with cost(church, 3)
          6  barn    offer(mill, 5)    from mill, by relay with neighbor(barn)
          6  barn    route(mill, 6)    by choose with cost(mill, 1)

    """
}

test "`then next` follows an offer, though a local fact gives more values" {
  rules_text = """
    fact uplink lasts 1
    fact antenna(via, cost, channel) lasts 1
    fact offer(via, cost) lasts 3
    fact route(via, cost, channel) lasts 1
    rule announce: if uplink, neighbor(N) send offer(me, 0) to N
    rule choose: if antenna(Via, C, Ch), offer(Via, D) pick lowest C + D then next route(Via, C + D, Ch)
    rule relay: if route(Via, D, _), neighbor(N), N != Via send offer(me, D) to N
    """
  script_text = """
    link school church mill
    keep school uplink
    keep church antenna(school, 2, 11)
    keep mill antenna(church, 3, 6)
    watch route
    run 6
    """
  expect output(rules_text, script_text) == """
    round 3: church gains route(school, 2, 11) by school > church
    round 5: mill gains route(church, 5, 6) by school > church > mill

    """
}

test "`send` follows an offer, and its address isn't a value" {
  rules_text = """
    fact uplink lasts 1
    fact cost(to, cost) lasts 1
    fact offer(via, cost) lasts 1
    rule announce: if uplink, cost(N, C) send offer(me, C) to N
    rule relay: if cost(N, C), offer(Via, D), N != Via send offer(me, C + D) to N
    """
  script_text = """
    link school church mill barn
    keep school uplink
    keep school cost(church, 2)
    keep church cost(mill, 3)
    keep mill cost(barn, 1)
    watch offer
    run 4
    traffic
    """
  expect output(rules_text, script_text, 7) == """
    round 2: church gains offer(school, 2) by school > church
    round 3: mill gains offer(church, 5) by school > church > mill
    round 4: barn gains offer(mill, 6) by school > church > mill > barn

    Messages up to round 4
      rule      sent  arrived  lost  no link  in the air
      announce     4        3     0        0           1
      relay        5        3     0        0           2
      (all)        9        6     0        0           3

    """
}

test "of two facts that give as many values, the one from further away is followed" {
  rules_text = """
    fact uplink lasts 1
    fact hello(from) lasts 2
    fact offer(via) lasts 2
    fact route(via) lasts 1
    rule greet: if neighbor(N) send hello(me) to N
    rule announce: if uplink, hello(N) send offer(me) to N
    rule choose: if hello(Via), offer(Via) then route(Via)
    rule relay: if route(Via), neighbor(N), N != Via send offer(me) to N
    """
  script_text = """
    link school church mill barn
    keep school uplink
    watch route
    run 6
    """
  expect output(rules_text, script_text) == """
    round 3: church gains route(school) by school > church
    round 4: mill gains route(church) by school > church > mill
    round 5: barn gains route(mill) by school > church > mill > barn

    """
}

test "a fact that came by radio but gives no value doesn't come first" {
  rules_text = """
    fact speed(mbits) lasts 1
    fact hello(from) lasts 2
    fact offer(via, mbits) lasts 2
    rule greet: if neighbor(N) send hello(me) to N
    rule announce: if hello(N), speed(S) send offer(me, S) to N
    """
  script_text = """
    link school church
    keep school speed(20)
    watch offer
    run 4
    """
  expect output(rules_text, script_text)
    == "round 3: church gains offer(school, 20) by school > church\n"
}

test "a variable that's in a fact twice gives one value" {
  rules_text = """
    fact limit(low, high) lasts 1
    fact offer(via, mbits) lasts 1
    fact plan(via, mbits, limit) lasts 1
    rule pass: if limit(A, B), neighbor(N), N < me send limit(A, B) to N
    rule announce: if me = clinic send offer(me, 20) to barn
    rule choose: if limit(L, L), offer(Via, S) then plan(Via, S, L)
    """
  script_text = """
    link school mill barn clinic
    keep school limit(5, 5)
    watch plan
    run 4
    """
  expect output(rules_text, script_text)
    == "round 3: barn gains plan(clinic, 20, 5) by clinic > barn\n"
}

test "each match of a rule has its own choice of route" {
  rules_text = """
    fact load(n) lasts 1
    fact noise(n) lasts 1
    fact score(n) lasts 1
    rule busy: if me = school send load(1) to mill
    rule loud: if me = barn send noise(20) to mill
    rule sum: if load(A), noise(B) then score(A + B)
    """
  script_text = """
    link school mill barn
    keep mill load(2)
    watch score
    run 3
    """
  expect output(rules_text, script_text) == """
    round 2: mill gains score(21) by school > mill
    round 2: mill gains score(22) by barn > mill

    """
}

test "where no fact gives a value, the first is followed" {
  (conditions, way) = each(("alarm, awake", " by school > mill"), ("awake, alarm", ""))
  rules_text = """
    fact alarm lasts 1  fact awake lasts 1  fact ring lasts 1
    rule warn: if me = school send alarm to mill
    rule wake: if {conditions} then ring
    """
  expect output(rules_text, "link school mill\nkeep mill awake\nwatch ring\nrun 2")
    == "round 2: mill gains ring{way}\n"
}

test "of several matches with the same conclusion, the first gives the route" {
  (own, way) = each(("attic", ""), ("tower", " by school > mill"))
  rules_text = """
    fact offer(via, mbits) lasts 1  fact speed(mbits) lasts 1
    rule announce: if me = school send offer(me, 20) to mill
    rule note: if offer(_, S) then speed(S)
    """
  script_text = "link school mill\nrun 1\ngive mill offer({own}, 20)\nwatch speed\nrun 1"
  expect output(rules_text, script_text).ends_with("round 2: mill gains speed(20){way}\n")
}

test "of several `then` rules with the same conclusion, the first in the file gives the route" {
  (first, second, way) = each(("own", "offer", ""), ("offer", "own", " by school > mill"))
  rules_text = """
    fact own(mbits) lasts 1  fact offer(mbits) lasts 1  fact speed(mbits) lasts 1
    rule announce: if me = school send offer(20) to mill
    rule one: if {first}(S) then speed(S)
    rule two: if {second}(S) then speed(S)
    """
  script_text = "link school mill\nrun 1\ngive mill own(20)\nwatch speed\nrun 1"
  expect output(rules_text, script_text).ends_with("round 2: mill gains speed(20){way}\n")
}

test "a match that `pick` drops has no say in which of the winners gives the route" {
  rules_text = """
    fact heard(gateway, hops) lasts 1  fact offer(via, gateway, hops) lasts 1  fact online lasts 1
    rule tell: if heard(G, H) send offer(me, G, H) to mill
    rule note: if offer(_, G, H) pick lowest H per G then online
    """
  loser = each("", "give abbey heard(school, 5)")
  script_text = """
    link abbey mill barn
    link church mill
    {loser}
    give barn heard(clinic, 1)
    give church heard(school, 1)
    watch online
    run 2
    """
  expect output(rules_text, script_text) == "round 2: mill gains online by barn > mill\n"
}

test "of several causes in one round, the script comes first, then messages, `then next` and `then`" {
  rules_text = """
    fact news lasts 1  fact ready lasts 1  fact soon lasts 1  fact word lasts 1
    rule think: if ready then news
    rule remember: if soon then next news
    rule pass: if word, me = school send word to abbey
    rule tell: if word send news to mill
    """

  // Each cause has the round in which it's set off, so that they all reach the mill in round 3.
  ranked = [
    (3, "mill news", "(script)  mill"),
    (2, "barn word", "tell  barn > mill"),
    (2, "church word", "tell  church > mill"),
    (1, "school word", "tell  school > abbey > mill"),
    (2, "mill soon", "remember  mill"),
    (3, "mill ready", "think  mill"),
  ]

  best = each(0..6)
  var script_text = "link school abbey mill\nlink church mill barn\n"
  for round in 1..=3 {
    for (due, gift, _) in ranked[best..] {
      if due == round { script_text += "give {gift}\n" }
    }

    script_text += "run 1\n"
  }

  expect output(rules_text, "{script_text}show news at mill").ends_with("  {ranked[best].2}\n")
}

test "a loop that uses a fact and then refreshes it keeps the route that it used" {
  rules_text = """
    fact price(n) lasts 3  fact bill(n) lasts 1  fact quote(n) lasts 1  fact stock(n) lasts 1
    rule charge: if price(N) then bill(N)
    rule agree: if quote(N), bill(_) then price(N)
    rule tell: if stock(N) send quote(N) to mill
    """
  script_text = "link school mill\ngive mill price(1)\ngive school stock(1)\nrun 2\nshow at mill"
  expect output(rules_text, script_text) == """
    Beliefs after round 2
      node  belief    gone in round  from    route
      mill  bill(1)               3  charge  mill
            price(1)              5  agree   school > mill
            quote(1)              3  tell    school > mill

    """
}

test "of premises that never travelled, the trail follows the one that gives the most values" {
  (body, lead, other) = each(
    ("if one(A), two(A, B) send two(B + 1, A) to A", "two(a, 1)", "one(a)"),
    ("if one(A), two(A, _) then out(A)", "one(a)", "two(a, 1)"),
    ("if neighbor(N), up then out(N)", "up", "neighbor(a)"),
    ("if up, one(N) send out(me) to N", "up", "one(a)"),
  )
  reason = findings_at_mill("rule r: {body}", "up, one(a), two(a, 1), neighbor(a)")[0].reason
  expect reason.lead?.fact.text() == lead
  expect reason.others.map(fact => fact.text()) == [other]
}
