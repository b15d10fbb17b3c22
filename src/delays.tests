// Whole runs with slow links.
import ./helpers { offers, output }

const pings = """
  fact talk lasts 1
  fact ping(date) lasts 9
  rule call: if talk, neighbor(N) send ping(now) to N
  """

test "a slow link is one hop, and `why` gives the round in which its message arrived" {
  script_text = """
    link school church mill
    delay church mill 3
    keep school uplink
    follow route(Via, _) to uplink
    watch route at mill
    run 6
    why route at mill
    traffic
    """
  expect output(offers, script_text) == """
    round 1: mill is offline (no route): mill
    round 5: mill gains route(church, 2) by school > church > mill
    round 5: mill is online: mill > church > school

    Why mill believes route(church, 2) after round 6
      round  node    belief            how
          2  school  uplink            from the script
          3  church  offer(school, 1)  from school, by announce with neighbor(church)
          3  church  route(school, 1)  by choose
          6  mill    offer(church, 2)  from church, by relay with neighbor(mill)
          6  mill    route(church, 2)  by choose

    Messages up to round 6
      rule      sent  arrived  lost  no link  in the air
      announce     6        5     0        0           1
      relay        5        2     0        0           3
      (all)       11        7     0        0           4

    """
}

test "one direction can be slow, a lifetime starts on arrival, and `delay` can be a name" {
  script_text = """
    link a delay
    delay delay > a 4
    give a talk
    give delay talk
    run 5
    delay a delay 1000
    give a talk
    run 2
    """
  expect output(pings, script_text) == """
    before round 6: delay a delay 1000
    before round 6: give a talk

    Beliefs after round 7
      node   belief   gone in round  from  route
      a      ping(1)             14  call  delay > a
      delay  ping(1)             11  call  a > delay

    Messages up to round 7
      rule   sent  arrived  lost  no link  in the air
      call      3        2     0        0           1
      (all)     3        2     0        0           1

    """
}

test "a later message can overtake an earlier one" {
  script_text = """
    link a b
    delay a b 4
    watch ping
    give a talk
    run 1
    delay a b 1
    give a talk
    run 2
    traffic
    run 2
    traffic
    """
  expect output(pings, script_text) == """
    before round 2: delay a b 1
    before round 2: give a talk
    round 3: b gains ping(2) by a > b

    Messages up to round 3
      rule   sent  arrived  lost  no link  in the air
      call      2        1     0        0           1
      (all)     2        1     0        0           1

    round 5: b gains ping(1) by a > b

    Messages up to round 5
      rule   sent  arrived  lost  no link  in the air
      call      2        2     0        0           0
      (all)     2        2     0        0           0

    """
}

test "a fact can expire in the gap that a longer delay leaves" {
  script_text = """
    link school mill
    keep school uplink
    run 3
    watch route
    delay school > mill 5
    run 6
    show offer at mill
    """
  expect output(offers, script_text) == """
    before round 4: delay school > mill 5
    round 7: mill loses route(school, 1)
    round 9: mill gains route(school, 1) by school > mill

    Beliefs after round 9
      node  belief            gone in round  from      route
      mill  offer(school, 1)             12  announce  school > mill

    """
}

test "a delay doesn't restore a link, and stays when it's restored" {
  script_text = """
    link a b
    cut a b
    delay a b 3
    watch ping
    give a talk
    run 1
    traffic
    restore a b
    give a talk
    run 4
    traffic
    """
  expect output(pings, script_text) == """
    Messages up to round 1
      rule   sent  arrived  lost  no link  in the air
      call      1        0     1        0           0
      (all)     1        0     1        0           0

    before round 2: restore a b
    before round 2: give a talk
    round 5: b gains ping(2) by a > b

    Messages up to round 5
      rule   sent  arrived  lost  no link  in the air
      call      2        1     1        0           0
      (all)     2        1     1        0           0

    """
}

test "a message doesn't outlast a cut, even if the link is restored before it's due" {
  script_text = """
    link a b
    delay a b 4
    watch ping
    keep a talk
    run 2
    cut a b
    run 1
    traffic
    restore a b
    run 5
    """
  expect output(pings, script_text) == """
    before round 3: cut a b

    Messages up to round 3
      rule   sent  arrived  lost  no link  in the air
      call      3        0     3        0           0
      (all)     3        0     3        0           0

    before round 4: restore a b
    round 8: b gains ping(4) by a > b

    """
}

test "a cut in one direction loses only what's on its way in that direction" {
  script_text = """
    link a b
    delay a b 5
    give a talk
    give b talk
    watch ping
    run 2
    cut a > b
    run 1
    traffic
    restore a > b
    run 3
    traffic
    """
  expect output(pings, script_text) == """
    before round 3: cut a > b

    Messages up to round 3
      rule   sent  arrived  lost  no link  in the air
      call      2        0     1        0           1
      (all)     2        0     1        0           1

    before round 4: restore a > b
    round 6: a gains ping(1) by b > a

    Messages up to round 6
      rule   sent  arrived  lost  no link  in the air
      call      2        1     1        0           0
      (all)     2        1     1        0           0

    """
}

test "of two copies that tie in every other way, the one sent last gives the route" {
  rules_text = """
    fact smoke lasts 1
    fact alarm lasts 1
    fact news lasts 2
    rule raise: if smoke send alarm to c
    rule pass: if alarm send news to d
    """
  script_text = """
    link a c d
    link b c
    delay c d 2
    give a smoke
    run 1
    give b smoke
    run 1
    delay c d 1
    run 2
    show news at d
    traffic
    """
  expect output(rules_text, script_text) == """
    before round 2: give b smoke
    before round 3: delay c d 1

    Beliefs after round 4
      node  belief  gone in round  from  route
      d     news                6  pass  b > c > d

    Messages up to round 4
      rule   sent  arrived  lost  no link  in the air
      raise     2        2     0        0           0
      pass      2        2     0        0           0
      (all)     4        4     0        0           0

    """
}

// Returns the rule and the route that `show` gives for the news at m, if it's sent in round 1 and
// again in round 2.
fn source_of_news(first: Str, second: Str) -> Text {
  rules_text = """
    fact smoke lasts 1  fact flood lasts 1  fact spark lasts 1  fact news lasts 1
    rule warn: if smoke send news to m
    rule alert: if flood send news to m
    rule kindle: if spark send smoke to a
    """
  script_text = "link c a m b\n{first}\nrun 1\n{second}\nrun 2\nshow news at m"
  printed = output(rules_text, script_text).lines()
  printed[printed.size - 1].words().list()[3..].join(" ")
}

test "hops, the sender's name and the order of the rules all count before when it was sent" {
  expect source_of_news("delay b m 2\ngive b smoke\ngive c spark", "") == "warn b > m"
  expect source_of_news("delay a m 2\ngive a flood", "give b smoke") == "alert a > m"
  expect source_of_news("delay b m 2\ngive b smoke", "give a flood") == "alert a > m"
  expect source_of_news("delay a m 2\ngive a smoke", "delay a m 1\ngive a flood") == "warn a > m"
  expect source_of_news("delay a m 2\ngive a flood", "delay a m 1\ngive a smoke") == "warn a > m"
}
