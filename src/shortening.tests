import ./helpers { offers, output }

test "a route and a path are shortened alike" {
  script_text = """
    link a b c d e f g h i j k l m
    keep a uplink
    follow route(Via, _) to uplink
    run 13
    show route at l, m
    reach at l, m
    """
  expect output(offers, script_text) == """
    Beliefs after round 13
      node  belief        gone in round  from    route
      l     route(k, 11)             14  choose  a > b > c > d > e > f > g > h > i > j > k > l
      m     route(l, 12)             14  choose  a > b > c > d > e > (3 more) > i > j > k > l > m

    Reach after round 13
      node  state   path
      l     online  l > k > j > i > h > g > f > e > d > c > b > a
      m     online  m > l > k > j > i > (3 more) > e > d > c > b > a

    """
}

test "a long route shows its ends" {
  printed =
    output(offers, "link a b c d e f g h i j k l m\nkeep a uplink\nrun 13\nshow offer at l, m")
  expect printed.contains("  a > b > c > d > e > f > g > h > i > j > k > l\n")
  expect printed.contains("  a > b > c > d > e > (3 more) > i > j > k > l > m\n")
}

test "a path of more than 12 nodes shows its ends, counting a hop that fails" {
  ending = each("keep a modem", "cut b > a")
  script_text =
    "link a b c d e f g h i j k l m\n{ending}\nfollow neighbor(N) to uplink\nrun 1\nreach"
  printed =
    output("fact modem lasts 1  fact uplink lasts 1  rule dial: if modem then uplink", script_text)
  expect printed.contains("  l > k > j > i > h > g > f > e > d > c > b > a\n")
  expect printed.contains("  m > l > k > j > i > (3 more) > e > d > c > b > a\n")
}
