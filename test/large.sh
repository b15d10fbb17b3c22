#!/bin/sh
# Runs the built program on a town of 400 roofs, and on a belief that's 100,000 hops old.
set -eu
. "$(dirname "$0")/helpers.sh"

cat > rules <<'END'
fact uplink lasts 1
fact offer(via, hops) lasts 1
fact route(via, hops) lasts 1
rule announce: if uplink, neighbor(N) send offer(me, 1) to N
rule choose: if not uplink, offer(Via, Hops) pick lowest Hops then route(Via, Hops)
rule relay: if route(Via, Hops), neighbor(N), N != Via send offer(me, Hops + 1) to N
END

# In a grid of 20 by 20, the far corner is 38 hops away, so it first hears in round 39.
town_links > script
printf 'keep r1_1 uplink\nwatch route at r20_20\nrun 100\n' >> script
run_within 60
expect_count '^' 1
expect_line '^round 39: r20_20 gains route(r19_20, 38) by r1_1 > '
mv out unshuffled
run_within 60 --shuffle 7
cmp out unshuffled

# With no limit on hops, one announcement goes round a triangle for ever.
printf 'link gate a b c a\ngive gate uplink\nrun 100001\nshow route\nwhy route at a\n' > script
run_within 60
expect_line 'gate > a > c > b > a > (99991 more) > b > a > c > b > a'
expect_count ', by relay with ' 99999

# Watching that takes about a second, and would take minutes if each line went over the whole route.
printf 'link gate a b c a\ngive gate uplink\nwatch route at a\nrun 100001\n' > script
run_within 60
expect_last_line 'by gate > a > c > b > a > (99991 more) > b > a > c > b > a'

# The same goes for a belief that arrives once, and is then passed from each round to the next.
cat > rules <<'END'
fact age(rounds) lasts 1
rule start: if me = gate, now = 1 send age(0) to a
rule count: if age(N) then next age(N + 1)
END
{ echo 'link gate a'; yes "$(printf 'run 1\nshow at a')" | head -n 200000; } > script
run_within 60
expect_last_line 'age(99998)  *100001  count  gate > a$'

# On a chain of 2,000 roofs, every node changes its state in every round.
echo 'fact uplink lasts 1  fact route(via) lasts 1000' > rules
chain() {
  echo link $(seq -f 'n%06g' "$1")
  seq 2 "$1" | awk '{ printf "give n%06d route(n%06d)\n", $1, $1 - 1 }'
  printf 'keep n000001 uplink\nfollow route(Via) to uplink\nwatch uplink\n'
  for _ in $(seq "$2"); do printf 'cut n000001 n000002\nrun 1\nrestore n000001 n000002\nrun 1\n'; done
  printf 'reach\noutages\n'
}
chain 2000 100 > script
run_within 60
expect_line '^round 199: n002000 is offline (cut): n002000 > .* > (1990 more) > .* > n000001$'
expect_totals 200100 199900 199900 199900 1

# With 100,000 it takes seconds, and would take minutes if each check or line walked its whole path.
chain 100000 2 > script
run_within 60
expect_line '^  n100000  online  n100000 > .* > (99990 more) > .* > n000001$'

# With the longest delay, a chain of 101 roofs has 200,000 messages in the air. That takes seconds,
# and would take minutes if each round copied them.
echo 'fact hello lasts 1  rule greet: if neighbor(N) send hello to N' > rules
{
  echo link $(seq -f 'n%g' 101)
  seq 100 | awk '{ printf "delay n%d n%d 1000\n", $1, $1 + 1 }'
  printf 'run 3000\ncut n1 > n2\nrun 1\nrestore n1 > n2\nrun 1999\ntraffic\n'
} > script
run_within 60
expect_totals 1000000 798999 1001 0 200000
