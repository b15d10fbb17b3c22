# Reviews

## 2027-01-08, of e831af6, after `delay` was added
I found no wrong answer and no panic. Two kinds of rules take minutes where seconds would do.

### What I tried
- 4,535 random protocols and scripts against a model written for this review, with one-way delays, cuts,
  overtaking, ties, late nodes and `--shuffle`. Every report agreed. So did 1,922 more with loops of `then`
  rules, whose routes I didn't compare.
- About 3,400 runs without `delay` against the program from before it, and the 23 given cases. All agreed.
- Delays of 0, 1,000 and 1,001, malformed numbers, `delay` as a name, the largest lifetime, odd text and
  line endings, pipes, a linked file and a full disk, and 13,600 files that were cut short or garbled.
- A hub with 10,000 neighbors, 50,000 rules and a belief that's 3 million steps old, each within 3 seconds.

### Bugs
The times are from single runs of `stet build`'s program.

1. **A long lifetime makes the beacon example take five minutes.** In examples/beacons.rules, change `seen`
   from `lasts 20` to `lasts 2000`, as a volunteer would to allow for the longest delay. Run it on the
   README's town of 400, with the script that this prints:

       for i in $(seq 20); do
         echo link $(seq -f "r${i}_%g" 20)
         echo link $(seq -f "r%g_$i" 20)
       done
       printf 'keep r1_1 uplink\nrun 2000\nshow route\ntraffic\n'

   It should take seconds. With `lasts 20` it takes 8, and sends the same messages and prints the same
   output. The program took 295 seconds. README.md doesn't warn that a long lifetime costs time.

2. **A loop of `then` rules takes three minutes on 100 roofs.** Here each roof learns the map, and works
   out who it can reach:

       fact edge(a, b) lasts 1000
       fact reaches(roof) lasts 1
       rule own: if neighbor(N) then edge(me, N)
       rule flood: if new edge(A, B), neighbor(N) send edge(A, B) to N
       rule near: then reaches(me)
       rule far: if reaches(A), edge(A, B) then reaches(B)

   The script is `link n1 n2 … n100`, `run 500`, `show reaches at n1` and `traffic`. It should take half a
   minute at most. With `reaches` at `lasts 2`, which draws the same conclusions in each round, it takes
   27 seconds. The program took 186. The two facts share a variable, as README.md advises.

### For the owner to decide
Each of these is a gap that the project names, and that I tried.

- **Should a short cut lose a slow message?** After `delay a b 5`, a message that's sent in round 1 is lost
  if the link is cut in round 3 alone. So one round's cut can silence a link for up to 1,000 rounds. This is
  the open question in NOTES.md.
- **Should the beacon example allow for slow links?** Its comment warns of endless beacons only in a ring of
  more than 20 nodes, but now three are enough. Try `link school church mill bakery church`,
  `delay church mill 25`, `keep school uplink`, `run 40` and `cut school church`. All three roofs still trust
  the dead route 6,000 rounds later. The comment's cure, `now - Date <= 20`, stops that, but then no
  beacon crosses a link with a delay over 20. A longer `seen` stops it too, at the cost in bug 1.
- **Is a flickering link too costly beside long delays?** Give every link of the town of 400 a delay of
  1,000, and have each node greet its neighbors in each round. 2,000 rounds take 4 seconds, or 64 if one
  link is cut in every other round of the last 1,000. Either takes 1 GB.
- **Should memory be bounded?** `if age(N) then next age(N + 1)` at one node takes 750 MB after 3 million
  rounds, even with no `why` in the script. README.md's example of pairing 2,000 facts takes 775 MB, as it says.
