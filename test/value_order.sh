#!/bin/sh
# Times the built program on rules that look for a fact by a value other than its first.
set -eu
. "$(dirname "$0")/helpers.sh"

cat > rules <<'END'
fact sensor lasts 1
fact pending(id) lasts 1000
fact reading(from, id) lasts 1
fact ack(from, id) lasts 1000
rule measure: if sensor then pending(now)
rule report: if pending(Id), not ack(_, Id), neighbor(N) send reading(me, Id) to N
rule confirm: if reading(From, Id) send ack(me, Id) to From
END
{
  printf 'link mill school barn\nlink church school bakery\n'
  printf 'keep %s sensor\n' mill barn church bakery
  printf 'run 3000\ntraffic\n'
} > script
run_within 45
expect_totals 47984 47968 0 0 16

# A fact is found as quickly by any of its values. Here the mill logs one in each of 100,000 rounds,
# and searches them in every way. Whatever order the values are declared in, that takes a second or
# two, and would take minutes if any search went over the facts that don't fit.
log() { echo "$*" | awk "{ print \"log(\" $order \")\" }"; }
printf 'node mill\nrun 100000\nshow found\n' > script
for places in 123 132 213 231 312 321; do
  echo "in the order $places"
  order=$(echo $places | sed 's/\(.\)\(.\)\(.\)/$\1 ", " $\2 ", " $\3/')
  cat > rules <<END
fact $(log roof signal date) lasts 80000  fact found(date) lasts 1
rule write: then $(log me 3 now)
rule read:
  if $(log Roof Signal now-70000), $(log Roof _ now-1), $(log _ Signal now-2),
    not $(log _ _ now-80000), not $(log Roof _ now+1), not $(log barn _ _), not $(log Roof 4 _),
    new $(log Roof _ Date), new $(log _ Signal _), new $(log _ _ Date)
  then found(Date)
END
  run_within 30
  expect_last_line 'mill  found(100000)'
done
