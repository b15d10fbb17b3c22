#!/bin/sh
# Times the built program on rules that ask whether a node holds anything that fits.
set -eu

cat > rules <<'END'
fact sensor lasts 1
fact reading(date) lasts 1000
fact heard(date) lasts 1000
fact stranded(date) lasts 1
rule measure: if sensor then reading(now)
rule ping: if neighbor(N) send heard(now) to N
rule worry: if reading(Date), not heard(_) then stranded(Date)
END
printf 'link mill school barn\nkeep mill sensor\nkeep barn sensor\nrun 2000\nshow stranded\ntraffic\n' > script
timeout 20 "$PROGRAM" rules script > out
cmp out - <<'END'
Beliefs after round 2000
  node    belief     gone in round  from  route
  barn    (nothing)
  mill    (nothing)
  school  (nothing)

Messages up to round 2000
  rule   sent  arrived  lost  no link  in the air
  ping   8000     7996     0        0           4
  (all)  8000     7996     0        0           4
END
