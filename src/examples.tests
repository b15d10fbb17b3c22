// The files in examples/ do what their comments say.
import ./helpers { output }

const hops: Str = embed "../examples/hops.rules"
const beacons: Str = embed "../examples/beacons.rules"
const storm: Str = embed "../examples/storm.script"
const outages: Str = embed "../examples/outages.script"

test "after the storm, hop counts chase each other round the loop" {
  printed = output(hops, storm)
  expect printed.contains(
    "round 17: mill gains route(school, church, 5) by school > church > mill > bakery > church > mill\n"
  )
  expect printed.contains("round 31: mill loses route(school, church, 8)\n")
}

test "after the storm, beacons are forgotten until the clinic has an uplink" {
  expect output(beacons, storm).contains("""
    before round 9: cut school church
    round 12: mill loses route(school, church, 2)
    before round 29: keep clinic uplink
    round 31: mill gains route(clinic, barn, 2) by clinic > barn > mill
    """)
}

test "both protocols are offline for as long, but counting hops misleads for longer" {
  (rules_text, mill, all) = each(
    (hops, "loop    mill > church > bakery > mill", "143      121      91       10       23"),
    (beacons, "no route  mill", "143      121      17       10       23"),
  )
  printed = output(rules_text, outages)
  expect printed.contains("  mill    {mill}\n") and printed.ends_with("  (all)      {all}\n")
}

test "shuffling the nodes changes nothing" (seed: u64) {
  rules_text = each(hops, beacons)
  expect output(rules_text, storm, seed) == output(rules_text, storm)
}

fn age_limited() -> Text {
  beacons.replace("Gateway != me\n", "Gateway != me, now - Date <= 20\n")
}

test "a beacon can go round a ring of 21 for ever, unless its age is limited" {
  size = each(20, 21)
  ring = List.filled_by(size, at => "n{at}").join(" ")
  script_text = """
    link gate {ring} n0
    cut n0 > n1
    give gate uplink
    run 3
    restore n0 > n1
    run 60
    show route
    """
  expect output(beacons, script_text).contains("route(gate") == (size == 21)
  expect not output(age_limited(), script_text).contains("route(gate")
}

test "a beacon can go round a ring of three with a slow link for ever, unless its age is limited" {
  script_text = """
    link school church mill bakery church
    delay church mill 25
    keep school uplink
    run 40
    cut school church
    run 500
    show route
    """
  expect output(beacons, script_text).contains("route(school")
  expect not output(age_limited(), script_text).contains("route(school")
  expect not output(beacons.replace("lasts 20", "lasts 28"), script_text).contains("route(school")
}

test "a long lifetime for `seen` stops a beacon from going round a ring with a slow link" {
  script_text = """
    link school church mill bakery church
    delay church mill 25
    keep school uplink
    run 8
    cut school church
    run 1998
    show
    traffic
    """
  expect output(beacons.replace("lasts 20", "lasts 2000"), script_text) == """
    before round 9: cut school church

    Beliefs after round 2006
      node    belief           gone in round  from      route
      bakery  seen(school, 5)           2007  note      school > church > bakery
      church  seen(school, 1)           2029  note      school > church > bakery > mill > church
              seen(school, 5)           2033  note      school > church > bakery > mill > church
      mill    seen(school, 1)           2027  note      school > church > mill
              seen(school, 5)           2031  note      school > church > mill
      school  uplink                    2007  (script)  school

    Messages up to round 2006
      rule      sent  arrived  lost  no link  in the air
      announce   502        2   500        0           0
      relay        8        8     0        0           0
      (all)      510       10   500        0           0

    """
}
