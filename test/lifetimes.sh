#!/bin/sh
# Times the built program on facts that are held for a long time.
set -eu
. "$(dirname "$0")/helpers.sh"

# The beacon example, on a grid of 20 by 20 where each roof comes to remember 500 beacons.
cat > rules <<'END'
fact uplink lasts 1
fact beacon(gateway, date, via, hops) lasts 1
fact seen(gateway, date) lasts 2000
fact offer(gateway, via, hops) lasts 5
fact route(gateway, via, hops) lasts 1
rule announce every 4: if uplink, neighbor(N) send beacon(me, now, me, 1) to N
rule note: if beacon(Gateway, Date, _, _), Gateway != me then seen(Gateway, Date)
rule accept: if new seen(Gateway, Date), beacon(Gateway, Date, Via, Hops) then offer(Gateway, Via, Hops)
rule relay:
  if new seen(Gateway, Date), beacon(Gateway, Date, Via, Hops), neighbor(N), N != Via
  pick lowest Hops per Gateway, N
  send beacon(Gateway, Date, me, Hops + 1) to N
rule choose: if not uplink, offer(Gateway, Via, Hops) pick lowest Hops then route(Gateway, Via, Hops)
END
town_links > script
printf 'keep r1_1 uplink\nrun 2000\nshow route at r20_20\n' >> script
run_within 90
expect_line 'r20_20  route(r1_1, r19_20, 38)'

# A fact that's merely held costs no time. Here each roof logs one in each of 200,000 rounds, and holds
# up to 150,000. That takes about a second, and would take minutes if anything went over them all in
# each round. The arguments are the conditions for `noted`, and a line for the script.
with_a_long_log() {
  echo "with: $*"
  cat > rules <<END
fact log(roof, date) lasts 150000  fact noted(date) lasts 1
rule write: then log(me, now)
rule read: if $1 then noted(now)
END
  printf 'link mill barn\n%s\nrun 200000\nshow noted at mill\n' "${2-}" > script
  run_within 30 --shuffle 1
  expect_last_line 'mill  noted(200000)'
}

with_a_long_log 'neighbor(_)'
with_a_long_log 'new log(Roof, Date)'
with_a_long_log 'new log(me, Date)'
with_a_long_log 'log(me, now - 149999), not log(me, now - 150000)'
with_a_long_log 'neighbor(_)' 'follow neighbor(N) to noted(_)'
with_a_long_log 'neighbor(_)' 'watch log at mill'
expect_count ' gains ' 200000
expect_count ' loses ' 50000
