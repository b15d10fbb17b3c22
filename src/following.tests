import ./helpers { output }

const offers = """
  fact uplink lasts 1
  fact offer(via, hops) lasts 3
  fact route(via, hops) lasts 1
  rule announce: if uplink, neighbor(N) send offer(me, 1) to N
  rule choose: if offer(Via, Hops) pick lowest Hops then route(Via, Hops)
  rule relay: if route(Via, Hops), neighbor(N), N != Via send offer(me, Hops + 1) to N
  """

// With these, the script sets the routes.
const by_hand = """
  fact modem lasts 1
  fact uplink lasts 1
  fact route(via) lasts 4
  rule dial: if modem then uplink
  """

test "a path ends in a loop, at a hop that isn't a neighbor, or at a cut that would close a loop" {
  script_text = """
    link school church mill barn farm inn pump
    keep school modem
    keep school route(church)
    keep church route(mill)
    keep mill route(barn)
    keep barn route(mill)
    keep farm route(school)
    keep inn route(inn)
    keep pump route(7)
    follow route(Via) to uplink
    run 1
    reach
    cut barn > mill
    run 1
    reach at church
    """
  expect output(by_hand, script_text) == """
    Reach after round 1
      node    state    path
      barn    loop     barn > mill > barn
      church  loop     church > mill > barn > mill
      farm    no link  farm > school
      inn     no link  inn > inn
      mill    loop     mill > barn > mill
      pump    no link  pump > 7
      school  online   school

    before round 2: cut barn > mill

    Reach after round 2
      node    state  path
      church  cut    church > mill > barn > mill

    """
}

test "either pattern can be `neighbor`" {
  expect output(by_hand, "link a b c\nfollow neighbor(N) to neighbor(a)\nrun 1\nreach") == """
    Reach after round 1
      node  state   path
      a     online  a > b
      b     online  b
      c     online  c > b

    """
}

test "a path of more than 12 nodes shows its ends, counting a hop that fails" {
  ending = each("keep a modem", "cut b > a")
  script_text =
    "link a b c d e f g h i j k l m\n{ending}\nfollow neighbor(N) to uplink\nrun 1\nreach"
  printed = output(by_hand, script_text)
  expect printed.contains("  l > k > j > i > h > g > f > e > d > c > b > a\n")
  expect printed.contains("  m > l > k > j > i > (3 more) > e > d > c > b > a\n")
}
