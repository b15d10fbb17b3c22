import ./helpers { output }

const relay = """
  fact uplink lasts 1
  fact offer(hops) lasts 2
  rule announce: if uplink, neighbor(N) send offer(1) to N
  rule relay: if offer(H), neighbor(N), N > me send offer(H + 1) to N
  rule stray every 4: if uplink send offer(0) to 7
  """

test "a script that asks for nothing gets the beliefs and the traffic" {
  expect output(relay, "link a b c\nnode d\nkeep a uplink\nrun 3\ncut a b\nrun 1") == """
    before round 4: cut a b

    Beliefs after round 4
      node  belief     gone in round  from      route
      a     uplink                 5  (script)  a
      b     offer(1)               5  announce  a > b
      c     offer(2)               6  relay     a > b > c
      d     (nothing)

    Messages up to round 4
      rule      sent  arrived  lost  no link  in the air
      announce     4        2     2        0           0
      relay        3        2     0        0           1
      stray        1        0     0        1           0
      (all)        8        4     2        1           1

    """
}

test "`unwatch` doesn't ask for anything" {
  script_text = "link a b\nkeep a uplink\n# watch offer\nrun 2\n"
  expect output(relay, "{script_text}unwatch") == output(relay, "{script_text}show\ntraffic")
}

table Line | text: Str       | asks: Bool {
  change   | "give a uplink" | false
  delay    | "delay a b 2"   | false
  run      | "run 1"         | false
  unwatch  | "unwatch"       | false
  show     | "show"          | true
  why      | "why"           | true
  watch    | "watch"         | true
  traffic  | "traffic"       | true
}

test "a script gets the closing report just if none of its lines asks for one" {
  lines = [each(Line.all), each(Line.all)]
  script_text = "link a b\n{lines.map(line => "{line.text}\n").join("")}"
  has_closing_report = output(relay, script_text) == output(relay, "{script_text}show\ntraffic")
  expect has_closing_report == lines.all(line => not line.asks)
}

test "the closing report ends with `reach` and `outages`, where they'd be allowed" {
  follow = "follow neighbor(N) to uplink\n"
  (lines, ending) = each(
    ("{follow}run 2\nnode c\n", "reach\noutages"),
    ("run 2\n{follow}", ""),
    ("{follow}run 2\n{follow}", ""),
    ("{follow}run 2\n{follow}run 1\n", "reach\noutages"),
  )
  script_text = "link a b\n{lines}"
  expect output(relay, script_text) == output(relay, "{script_text}show\ntraffic\n{ending}")
}

test "`reach` or `outages` replaces the closing report" {
  (command, heading) = each(("reach", "Reach "), ("outages", "Outages "))
  printed = output(relay, "link a b\nfollow neighbor(N) to uplink\nrun 1\n{command}")
  expect printed.starts_with(heading) and not printed.contains("\n\n")
}

test "`show` chooses facts and nodes, and a change waits for the next round" {
  expect output(relay, "link a b c\nrun 1\ngive b uplink\nshow neighbor, uplink at b\ncut a > b")
    == """
      before round 2: give b uplink

      Beliefs after round 1
        node  belief       gone in round  from    route
        b     neighbor(a)              2  (link)  b
              neighbor(c)              2  (link)  b

      before round 2: cut a > b

      """
}

test "`why` gives each step, with the round and the node where it happened" {
  near = "{relay}\nfact near(hops) lasts 1  rule notice: if offer(H) then near(H)"
  expect output(near, "link a b c\ngive a uplink\nrun 4\nwhy near at c\nwhy uplink") == """
    Why c believes near(2) after round 4
      round  node  belief    how
          1  a     uplink    from the script
          2  b     offer(1)  from a, by announce with neighbor(b)
          4  c     offer(2)  from b, by relay with neighbor(c)
          4  c     near(2)   by notice

    No such belief after round 4

    """
}

test "`watch` reports what comes and goes, and not what's only refreshed" {
  steps =
    "link a b c\nkeep a uplink\nwatch offer\nrun 4\ncut a b\nrun 5\nunwatch\nrestore a b\nrun 5"
  expect output(relay, steps) == """
    round 2: b gains offer(1) by a > b
    round 3: c gains offer(2) by a > b > c
    before round 5: cut a b
    round 6: b loses offer(1)
    round 8: c loses offer(2)
    before round 10: restore a b

    """
}

test "a bare `watch` leaves out `neighbor`, and sees a stopped fact live out its lifetime" {
  rules_text = """
    fact uplink lasts 2
    fact offer(via) lasts 2
    rule announce: if uplink, neighbor(N) send offer(me) to N
    rule stray every 3: if uplink send offer(me) to clinic
    """
  script_text = """
    link school mill
    node clinic
    keep school uplink
    watch
    run 2
    stop school uplink
    run 4
    unwatch
    give school uplink
    run 1
    show neighbor, uplink at school
    traffic
    """
  expect output(rules_text, script_text) == """
    round 1: school gains uplink
    round 2: mill gains offer(school) by school > mill
    before round 3: stop school uplink
    round 4: school loses uplink
    round 6: mill loses offer(school)
    before round 7: give school uplink

    Beliefs after round 7
      node    belief          gone in round  from      route
      school  neighbor(mill)              8  (link)    school
              uplink                      9  (script)  school

    Messages up to round 7
      rule      sent  arrived  lost  no link  in the air
      announce     4        3     0        0           1
      stray        2        0     0        2           0
      (all)        6        3     0        2           1

    """
}

test "a conclusion for the next round is explained, and isn't a hop" {
  echo = "fact a lasts 1  fact b lasts 1  rule echo: if a then next b"
  expect output(echo, "node m\ngive m a\nrun 2\nwhy b") == """
    Why m believes b after round 2
      round  node  belief  how
          1  m     a       from the script
          2  m     b       from the round before, by echo

    """
}
