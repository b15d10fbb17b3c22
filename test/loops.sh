#!/bin/sh
# Times the built program on loops of `then` rules that take many passes.
set -eu

# Each roof of a chain of 100 learns the map, and works out in every round who it can reach.
cat > rules <<'END'
fact edge(a, b) lasts 1000
fact reaches(roof) lasts 1
rule own: if neighbor(N) then edge(me, N)
rule flood: if new edge(A, B), neighbor(N) send edge(A, B) to N
rule near: then reaches(me)
rule far: if reaches(A), edge(A, B) then reaches(B)
END
{ echo link $(seq -f 'n%g' 100); printf 'run 500\nshow reaches at n1\n'; } > script
timeout 100 "$PROGRAM" rules script > out
[ "$(grep -c ' reaches(' out)" -eq 100 ]
grep -q 'reaches(n100)  *501  far   n99 > n98 > .* > n2 > n1$' out
