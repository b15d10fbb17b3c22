#!/bin/sh
# Times the built program on conditions that the first fact to fit settles, such as `not heard(_)`.
set -eu
. "$(dirname "$0")/helpers.sh"

cat > rules <<'END'
fact sensor lasts 1
fact reading(date) lasts 1000
fact heard(date) lasts 1000
fact stranded(date) lasts 1
rule measure: if sensor then reading(now)
rule ping: if neighbor(N) send heard(now) to N
rule worry: if reading(Date), not heard(_) then stranded(Date)
END
printf 'link mill school barn\nkeep mill sensor\nkeep barn sensor\nrun 2000\nshow stranded\ntraffic\n' > script
run_within 20
cmp out - <<'END'
Beliefs after round 2000
  node    belief     gone in round  from  route
  barn    (nothing)
  mill    (nothing)
  school  (nothing)

Messages up to round 2000
  rule   sent  arrived  lost  no link  in the air
  ping   8000     7996     0        0           4
  (all)  8000     7996     0        0           4
END

# One fact that fits settles the question, however it's put. Here the mill hears one more in each of
# 100,000 rounds. That takes under a second, and would take minutes if anything listed all that fit.
# The arguments are the conditions for `answer`, a line for the script, and what has to be printed.
with_much_heard() {
  echo "with: $*"
  cat > rules <<END
fact heard(from, signal, date) lasts 100000  fact answer lasts 1
rule listen: then heard(barn, 3, now)
rule ask: if $1 then answer
END
  printf 'link mill barn\n%s\nrun 100000\nshow answer at mill\n' "$2" > script
  run_within 30
  expect_last_line "mill  $3"
}

with_much_heard 'not heard(_, _, _)' '' '(nothing)'
with_much_heard 'not heard(barn, _, _)' '' '(nothing)'
with_much_heard 'neighbor(N), not heard(N, 1 + 2, _)' '' '(nothing)'
with_much_heard 'not heard(_, 3, _)' '' '(nothing)'
with_much_heard 'not heard(abbey, _, _)' '' answer
with_much_heard 'me = mill' 'follow neighbor(N) to heard(barn, _, _)' answer
with_much_heard 'heard(_, _, _)' '' answer
with_much_heard 'neighbor(N), heard(N, 3, _), heard(_, 3, _)' '' answer
with_much_heard 'answer, heard(barn, _, _)' 'keep mill answer' answer
