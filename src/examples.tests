// The files in examples/ do what their comments say.
import ./helpers { output }

const hops: Str = embed "../examples/hops.rules"
const beacons: Str = embed "../examples/beacons.rules"
const storm: Str = embed "../examples/storm.script"
const outages: Str = embed "../examples/outages.script"

test "after the storm, hop counts chase each other round the loop" {
  printed = output(hops, storm)
  expect printed.contains(
    "round 17: mill gains route(school, church, 5) by school > church > mill > bakery > church > mill\n"
  )
  expect printed.contains("round 31: mill loses route(school, church, 8)\n")
}

test "after the storm, beacons are forgotten until the clinic has an uplink" {
  expect output(beacons, storm).contains("""
    before round 9: cut school church
    round 12: mill loses route(school, church, 2)
    before round 29: keep clinic uplink
    round 31: mill gains route(clinic, barn, 2) by clinic > barn > mill
    """)
}

test "both protocols are offline for as long, but counting hops misleads for longer" {
  (rules_text, mill, all) = each(
    (hops, "loop    mill > church > bakery > mill", "143      121      91       10       23"),
    (beacons, "no route  mill", "143      121      17       10       23"),
  )
  printed = output(rules_text, outages)
  expect printed.contains("  mill    {mill}\n") and printed.ends_with("  (all)      {all}\n")
}

test "shuffling the nodes changes nothing" (seed: u64) {
  rules_text = each(hops, beacons)
  expect output(rules_text, storm, seed) == output(rules_text, storm)
}

test "a beacon can go round a ring of 21 for ever, unless its age is limited" {
  size = each(20, 21)
  ring = List.filled_by(size, at => "n{at}").join(" ")
  script_text = """
    link gate {ring} n0
    cut n0 > n1
    give gate uplink
    run 3
    restore n0 > n1
    run 60
    show route
    """
  limited = beacons.replace("Gateway != me\n", "Gateway != me, now - Date <= 20\n")
  expect output(beacons, script_text).contains("route(gate") == (size == 21)
  expect not output(limited, script_text).contains("route(gate")
}
