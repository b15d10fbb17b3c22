#!/bin/sh
# Times the built program on rules that look for a fact by a value other than its first.
set -eu

cat > rules <<'END'
fact sensor lasts 1
fact pending(id) lasts 1000
fact reading(from, id) lasts 1
fact ack(from, id) lasts 1000
rule measure: if sensor then pending(now)
rule report: if pending(Id), not ack(_, Id), neighbor(N) send reading(me, Id) to N
rule confirm: if reading(From, Id) send ack(me, Id) to From
END
{
  printf 'link mill school barn\nlink church school bakery\n'
  printf 'keep %s sensor\n' mill barn church bakery
  printf 'run 3000\ntraffic\n'
} > script
timeout 45 "$PROGRAM" rules script > out
[ "$(tail -n 1 out | tr -s ' ')" = ' (all) 47984 47968 0 0 16' ]
