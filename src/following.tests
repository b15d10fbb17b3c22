import ./helpers { offers, output }

// With these, the script sets the routes.
const by_hand = """
  fact modem lasts 1
  fact uplink lasts 1
  fact route(via) lasts 4
  rule dial: if modem then uplink
  """

test "a path ends in a loop, at a hop that isn't a neighbor, or at a cut that would close a loop" {
  script_text = """
    link school church mill barn farm inn pump
    keep school modem
    keep school route(church)
    keep church route(mill)
    keep mill route(barn)
    keep barn route(mill)
    keep farm route(school)
    keep inn route(inn)
    keep pump route(7)
    follow route(Via) to uplink
    run 1
    reach
    cut barn > mill
    run 1
    reach at church
    """
  expect output(by_hand, script_text) == """
    Reach after round 1
      node    state    path
      barn    loop     barn > mill > barn
      church  loop     church > mill > barn > mill
      farm    no link  farm > school
      inn     no link  inn > inn
      mill    loop     mill > barn > mill
      pump    no link  pump > 7
      school  online   school

    before round 2: cut barn > mill

    Reach after round 2
      node    state  path
      church  cut    church > mill > barn > mill

    """
}

test "either pattern can be `neighbor`" {
  expect output(by_hand, "link a b c\nfollow neighbor(N) to neighbor(a)\nrun 1\nreach") == """
    Reach after round 1
      node  state   path
      a     online  a > b
      b     online  b
      c     online  c > b

    """
}

test "`reach` and `outages` follow a link that's cut and restored" {
  script_text = """
    link school church mill
    keep school uplink
    follow route(Via, _) to uplink
    run 3
    reach
    cut school church
    run 1
    reach
    run 6
    restore school church
    run 4
    outages
    """
  expect output(offers, script_text) == """
    Reach after round 3
      node    state   path
      church  online  church > school
      mill    online  mill > church > school
      school  online  school

    before round 4: cut school church

    Reach after round 4
      node    state   path
      church  cut     church > school
      mill    cut     mill > church > school
      school  online  school

    before round 11: restore school church

    Outages in rounds 1 to 14
      node    online  offline  misled  outages  longest
      church       5        9       2        2        8
      mill         3       11       5        2        9
      school      14        0       0        0        0
      (all)       22       20       7        4        9

    """
}

test "`reach` ignores later changes, and a node is counted from its first round" {
  script_text = """
    link school church mill
    keep school uplink
    run 3
    follow route(Via, _) to uplink
    run 2
    cut church > school
    link mill barn
    reach
    run 5
    reach at mill, barn
    outages at mill, barn
    """
  expect output(offers, script_text) == """
    before round 6: cut church > school
    before round 6: link mill barn

    Reach after round 5
      node    state   path
      church  online  church > school
      mill    online  mill > church > school
      school  online  school

    Reach after round 10
      node  state  path
      barn  cut    barn > mill > church > school
      mill  cut    mill > church > school

    Outages in rounds 4 to 10
      node   online  offline  misled  outages  longest
      barn        0        5       4        1        5
      mill        2        5       5        1        5
      (all)       2       10       9        2        5

    """
}

test "of several routes, the latest refreshed is followed, and then the one that sorts first" {
  script_text = """
    link barn mill school
    keep school modem
    follow route(Via) to uplink
    give mill route(school)
    give mill route(barn)
    run 1
    reach at mill
    give mill route(school)
    run 1
    reach at mill
    run 5
    outages at mill
    """
  expect output(by_hand, script_text) == """
    Reach after round 1
      node  state     path
      mill  no route  mill > barn

    before round 2: give mill route(school)

    Reach after round 2
      node  state   path
      mill  online  mill > school

    Outages in rounds 1 to 7
      node   online  offline  misled  outages  longest
      mill        4        3       1        2        2
      (all)       4        3       1        2        2

    """
}

test "a new `follow` replaces the last, and restarts the counts" {
  rules_text = """
    fact modem lasts 1
    fact uplink(name) lasts 1
    fact route(gateway, via) lasts 1
    rule dial: if modem then uplink(me)
    """
  script_text = """
    link school mill clinic
    keep school modem
    keep clinic modem
    keep mill route(school, school)
    keep mill route(clinic, clinic)
    follow route(_, Via) to uplink(_)
    run 2
    reach
    follow route(school, Via) to uplink(school)
    run 3
    reach
    outages
    """
  expect output(rules_text, script_text) == """
    Reach after round 2
      node    state   path
      clinic  online  clinic
      mill    online  mill > clinic
      school  online  school

    Reach after round 5
      node    state     path
      clinic  no route  clinic
      mill    online    mill > school
      school  online    school

    Outages in rounds 3 to 5
      node    online  offline  misled  outages  longest
      clinic       0        3       0        1        3
      mill         3        0       0        0        0
      school       3        0       0        0        0
      (all)        6        3       0        1        3

    """
}

test "a node that has had no round isn't listed, even if it's asked for" {
  script_text = "node b\nfollow route(Via) to uplink\nrun 1\nnode a\nreach at a\noutages at a"
  expect output(by_hand, script_text) == """
    before round 2: node a

    Reach after round 1
      node  state  path

    Outages in rounds 1 to 1
      node   online  offline  misled  outages  longest
      (all)       0        0       0        0        0

    """
}

test "the commands' words can be names" {
  rules_text = "fact follow(via) lasts 1  fact reach lasts 1  rule outages: then follow(reach)"
  script_text = """
    link follow reach outages
    keep reach reach
    follow follow(Via) to reach
    run 1
    reach at outages, reach, follow, reach
    """
  expect output(rules_text, script_text) == """
    Reach after round 1
      node     state   path
      follow   online  follow > reach
      outages  online  outages > reach
      reach    online  reach

    """
}

test "`watch` reports a node's first check, and each change of its state" {
  script_text = """
    link school church mill
    keep school uplink
    watch route at mill
    follow route(Via, _) to uplink
    run 3
    cut school church
    run 7
    """
  expect output(offers, script_text, 5) == """
    round 1: mill is offline (no route): mill
    round 3: mill gains route(church, 2) by school > church > mill
    round 3: mill is online: mill > church > school
    before round 4: cut school church
    round 4: mill is offline (cut): mill > church > school
    round 6: mill is offline (no route): mill > church
    round 9: mill loses route(church, 2)

    """
}

test "`watch` gives states after gains and losses, and not for a new path or a new `watch`" {
  script_text = """
    link a b c
    keep a modem
    keep c modem
    give b route(a)
    follow route(Via) to uplink
    run 1
    watch route
    give b route(c)
    run 1
    follow route(Via) to uplink
    give c route(b)
    run 1
    """
  expect output(by_hand, script_text) == """
    before round 2: give b route(c)
    round 2: b gains route(c)
    before round 3: give c route(b)
    round 3: c gains route(b)
    round 3: a is online: a
    round 3: b is online: b > c
    round 3: c is online: c

    """
}
