#!/bin/sh
# Times the built program on loops of `then` rules that take many passes.
set -eu
. "$(dirname "$0")/helpers.sh"

# Each roof of a chain of 100 learns the map, and works out in every round who it can reach.
cat > rules <<'END'
fact edge(a, b) lasts 1000
fact reaches(roof) lasts 1
rule own: if neighbor(N) then edge(me, N)
rule flood: if new edge(A, B), neighbor(N) send edge(A, B) to N
rule near: then reaches(me)
rule far: if reaches(A), edge(A, B) then reaches(B)
END
{ echo link $(seq -f 'n%g' 100); printf 'run 500\nshow reaches at n1\n'; } > script
run_within 100
expect_count ' reaches(' 100
expect_line 'reaches(n100)  *501  far   n99 > n98 > .* > n2 > n1$'

# A loop takes time for its matches, and not for its passes, however it's written. Here it follows a
# chain of 30,000 edges, with a pass for each. That takes under a second, and would take minutes if
# each pass went over what's been matched before, or over all the edges.
{
  echo node mill
  seq 30000 | awk '{ printf "give mill edge(%d, %d)\n", $1 - 1, $1 }'
  printf 'run 1\nshow reaches\n'
} > script
along_the_chain() {
  echo "with: $1"
  cat > rules <<END
fact edge(a, b) lasts 1  fact back(b, a) lasts 1  fact reaches(roof) lasts 1  fact sees(roof) lasts 1
rule turn: if edge(A, B) then back(B, A)
rule near: if edge(A, _) pick lowest A then reaches(A)
rule far: $1
END
  run_within 30
  expect_last_line 'reaches(30000)'
}

along_the_chain 'if reaches(A), edge(A, B) then reaches(B)'
along_the_chain 'if reaches(A), back(B, A) then reaches(B)'
along_the_chain 'if edge(A, B), reaches(A) then reaches(B)'
along_the_chain 'if edge(_, B), reaches(B - 1), not edge(B, 0) then reaches(B)'
along_the_chain 'if edge(B, C), edge(A, B), A < C, new reaches(A) then reaches(C)'
along_the_chain 'if reaches(0), reaches(A), edge(A, B), reaches(A / 2) then reaches(B)'
along_the_chain 'if sees(B) then reaches(B)  rule look: if reaches(A), edge(A, B) then sees(B)'
