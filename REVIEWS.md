# Reviews

## 2027-01-08, of e831af6, after `delay` was added
I found no wrong answer and no panic. Two kinds of rules take minutes where seconds would do.

### What I tried
- 4,535 random protocols and scripts against a model written for this review, with one-way delays, cuts,
  overtaking, ties, late nodes and `--shuffle`. Every report agreed. So did 1,922 more with loops of `then`
  rules, whose routes I didn't compare.
- About 3,400 runs without `delay` against the program from before it, and the 23 given cases. All agreed.
- Delays of 0, 1,000 and 1,001, malformed numbers, `delay` as a name, the largest lifetime, odd text and
  line endings, pipes, a linked file and a full disk, and 13,600 files that were cut short or garbled.
- A hub with 10,000 neighbors, 50,000 rules and a belief that's 3 million steps old, each within 3 seconds.

### Bugs
The times are from single runs of `stet build`'s program.

1. **A long lifetime makes the beacon example take five minutes.** In examples/beacons.rules, change `seen`
   from `lasts 20` to `lasts 2000`, as a volunteer would to allow for the longest delay. Run it on the
   README's town of 400, with the script that this prints:

       for i in $(seq 20); do
         echo link $(seq -f "r${i}_%g" 20)
         echo link $(seq -f "r%g_$i" 20)
       done
       printf 'keep r1_1 uplink\nrun 2000\nshow route\ntraffic\n'

   It should take seconds. With `lasts 20` it takes 8, and sends the same messages and prints the same
   output. The program took 295 seconds. README.md doesn't warn that a long lifetime costs time.

2. **A loop of `then` rules takes three minutes on 100 roofs.** Here each roof learns the map, and works
   out who it can reach:

       fact edge(a, b) lasts 1000
       fact reaches(roof) lasts 1
       rule own: if neighbor(N) then edge(me, N)
       rule flood: if new edge(A, B), neighbor(N) send edge(A, B) to N
       rule near: then reaches(me)
       rule far: if reaches(A), edge(A, B) then reaches(B)

   The script is `link n1 n2 … n100`, `run 500`, `show reaches at n1` and `traffic`. It should take half a
   minute at most. With `reaches` at `lasts 2`, which draws the same conclusions in each round, it takes
   27 seconds. The program took 186. The two facts share a variable, as README.md advises.

### For the owner to decide
Each of these is a gap that the project names, and that I tried.

- **Should a short cut lose a slow message?** After `delay a b 5`, a message that's sent in round 1 is lost
  if the link is cut in round 3 alone. So one round's cut can silence a link for up to 1,000 rounds. This is
  the open question in NOTES.md.
- **Should the beacon example allow for slow links?** Its comment warns of endless beacons only in a ring of
  more than 20 nodes, but now three are enough. Try `link school church mill bakery church`,
  `delay church mill 25`, `keep school uplink`, `run 40` and `cut school church`. All three roofs still trust
  the dead route 6,000 rounds later. The comment's cure, `now - Date <= 20`, stops that, but then no
  beacon crosses a link with a delay over 20. A longer `seen` stops it too, at the cost in bug 1.
- **Is a flickering link too costly beside long delays?** Give every link of the town of 400 a delay of
  1,000, and have each node greet its neighbors in each round. 2,000 rounds take 4 seconds, or 64 if one
  link is cut in every other round of the last 1,000. Either takes 1 GB.
- **Should memory be bounded?** `if age(N) then next age(N + 1)` at one node takes 750 MB after 3 million
  rounds, even with no `why` in the script. README.md's example of pairing 2,000 facts takes 775 MB, as it says.

## 2027-01-08, of 9dc4413, looking where the review above didn't
The code hasn't changed, so bugs 1 and 2 still stand. I found no wrong answer and no panic. Two more kinds
of rules take minutes, on five roofs or fewer.

### What I tried
- Routes inside loops of `then` rules. Of 8,000 random protocols, a fresh model and the program refused the
  same 1,292, and 4,971 of the rest had a loop. `show`, `why`, `watch` and `traffic` agreed line for line, but
  119 runs only did so once the model ran a loop's rules out of the file's order. See the first question below.
  The names resembled keywords (`news`, `nowhere`, `link`), and half the rule files had comments inside rules.
- 1,500 runs of `follow`, `reach` and `outages` against a model, with 200,000 paths long enough to be
  shortened, half of them ending in a loop. All agreed.
- The edges of arithmetic, empty and swapped files, files overwritten during a run, Latin-1 and UTF-16,
  which are refused, and the program's output as its script.
- The README's outage totals, its `awake, alarm` and guard examples, and the beacon example's warning about
  a large ring, with its cure. All are as they say.
- 100,000 nodes named in reverse order (16 seconds, or 0.3 in order), 50,000 facts kept at one node (7),
  and `why` for the whole town of 400 (1).

### Bugs
The times are from single runs of `stet build`'s program.

3. **Resending readings until they're acknowledged takes three minutes on five roofs.**

       fact sensor lasts 1
       fact pending(id) lasts 1000
       fact reading(from, id) lasts 1
       fact ack(from, id) lasts 1000
       rule measure: if sensor then pending(now)
       rule report: if pending(Id), not ack(_, Id), neighbor(N) send reading(me, Id) to N
       rule confirm: if reading(From, Id) send ack(me, Id) to From

   The script is `link mill school barn`, `link church school bakery`, `keep mill sensor` and the same for
   barn, church and bakery, `run 3000` and `traffic`. It should take seconds. With the two values of `ack`
   swapped throughout, as in `not ack(Id, _)`, it takes 12 and prints the same output. The program took 178.
   The two facts share a variable, as README.md advises, and it doesn't say that the order of values matters.

4. **Asking whether anything has been heard takes over two minutes on three roofs.**

       fact sensor lasts 1
       fact reading(date) lasts 1000
       fact heard(date) lasts 1000
       fact stranded(date) lasts 1
       rule measure: if sensor then reading(now)
       rule ping: if neighbor(N) send heard(now) to N
       rule worry: if reading(Date), not heard(_) then stranded(Date)

   The script is `link mill school barn`, `keep mill sensor`, `keep barn sensor`, `run 2000`, `show stranded`
   and `traffic`. It should take about a second, as one `heard` settles the `not`. With the conditions of
   `worry` swapped, it takes 0.8 seconds and prints the same output. The program took 143.

### For the owner to decide
- **Should a rule that only reads a belief change that belief's route?** In a loop of `then` rules it can:

      fact offer(v) lasts 1  fact fallback(v) lasts 1  fact known(v) lasts 1
      fact route(v) lasts 1  fact lamp lasts 1
      rule announce: if me = school send offer(me) to mill
      rule hear: if offer(V) then known(V)
      rule use: if known(V) then route(V)
      rule guess: if fallback(V) then route(V)
      rule recall: if route(V) then known(V)

  `link school mill`, `keep mill fallback(school)`, `run 2` and `show route at mill` say that it came from
  `use`, by `school > mill`. Add `rule light: if route(_) then lamp` above the other rules, and it came from
  `guess`, and never travelled. Both routes are true, and NOTES.md allows "the first cause that's found". But
  nothing says which that is, and a reader would expect `use`, which is first in the file.
- **Should a user be warned of facts that keep each other alive?** With `fact edge(a, b) lasts 3` and
  `rule both: if edge(A, B) then edge(B, A)`, an edge that's given once is still held after 1,000 rounds.
  NOTES.md allows it, but README.md doesn't mention it. So `lasts 2` is no safe way round bug 2: with it, two
  roofs that are linked to each other stay in `reaches` after the only edge that led to them has expired.
- **Should `pick` by a fixed name be refused?** In examples/hops.rules, write `pick lowest hops`, with the
  small letter that the declaration has. That's a name, so every match ties, and there's no warning. After
  the first 8 rounds of examples/outages.script, with nothing cut, all five other roofs are in state `loop`,
  and only the school is online. A volunteer would blame the idea, and not the spelling.
