import ./helpers { found, output }

test "`pick` keeps one match in each group" {
  held = "two(c, 1), two(b, 1), two(b, 7), two(a, 3), two(a, 10)"
  expect found("if two(X, N) pick highest N then out(X)", held) == "out(a)"
  expect found("if two(X, N) pick lowest N then out(X)", held) == "out(b)"
  expect found("if two(X, N) pick lowest N, highest X then out(X)", held) == "out(c)"
  expect found("if two(X, N) pick highest N per X then out(N)", held) == "out(10) out(7) out(1)"
  expect found("if two(X, N) pick lowest N per X send out(N) to X", held)
    == "out(3) to a out(1) to b out(1) to c"
  expect found("if one(N) pick lowest N then up", held) == ""
}

test "a later preference settles a tie in `pick`, and then the order of the facts does" {
  rules_text = """
    fact offer(gateway, via, signal, hops) lasts 1
    fact route(gateway, via, score) lasts 1
    rule choose: if offer(Gateway, Via, Signal, Hops) pick highest Signal, lowest Hops per Gateway then route(Gateway, Via, (Hops - Signal) / 3)
    """
  script_text = """
    node mill
    give mill offer(clinic, barn, 7, 2)
    give mill offer(clinic, abbey, 7, 2)
    give mill offer(school, bakery, 9, 3)
    give mill offer(school, church, 9, 2)
    give mill offer(school, inn, 4, 1)
    run 1
    show route
    """
  expect output(rules_text, script_text) == """
    Beliefs after round 1
      node  belief                     gone in round  from    route
      mill  route(clinic, abbey, -1)               2  choose  mill
            route(school, church, -2)              2  choose  mill

    """
}
