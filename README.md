# rooftops

`rooftops` is a command for volunteers who run a village mesh network. It lets you try an idea for
finding a gateway before anyone climbs onto a roof.

You write two small files. One has the **rules** that every radio node runs. The other is a **script**
that lays out the village, cuts and restores its links, and says what to print. Every fact lives at one
node and expires unless it's refreshed, and a conclusion that's addressed to a neighbor becomes a message.

The program runs the rules in rounds. It shows what each node believes, the route by which each belief
arrived, and the traffic that each rule caused. It can also show which roofs really reach a gateway.

## A first try
Build the program in this folder. You need Stet installed, and the first build can take a few minutes.

    stet build -o out/rooftops

Save these rules as `first.rules`. A node with an uplink offers its neighbors a way out. Each node takes
the offer with the fewest hops as its route, and passes it on.

    fact uplink lasts 1
    fact offer(via, hops) lasts 3
    fact route(via, hops) lasts 1

    rule announce:
      if uplink, neighbor(N)
      send offer(me, 1) to N

    rule choose:
      if offer(Via, Hops)
      pick lowest Hops
      then route(Via, Hops)

    rule relay:
      if route(Via, Hops), neighbor(N), N != Via
      send offer(me, Hops + 1) to N

Save this script as `first.script`. It links three roofs in a row, gives the school an uplink, and cuts
the school off after three rounds.

    link school church mill
    keep school uplink
    run 3
    show
    watch route
    cut school church
    run 7
    traffic

Then run them:

    out/rooftops first.rules first.script

The program prints this:

    Beliefs after round 3
      node    belief            gone in round  from      route
      church  offer(school, 1)              6  announce  school > church
              route(school, 1)              4  choose    school > church
      mill    offer(church, 2)              6  relay     school > church > mill
              route(church, 2)              4  choose    school > church > mill
      school  uplink                        4  (script)  school

    before round 4: cut school church
    round 6: church loses route(school, 1)
    round 9: mill loses route(church, 2)

    Messages up to round 10
      rule      sent  arrived  lost  no link  in the air
      announce    10        2     8        0           0
      relay        4        4     0        0           0
      (all)       14        6     8        0           0

By round 3, the mill has heard of the school through the church. After the cut, each roof goes on trusting
its route until its last offer expires, and eight of the school's messages are lost.

The folder examples/ puts two larger ideas through the same storm. Counting hops leaves the mill with a
dead route for over twenty rounds. With dated beacons it's gone in four, for a quarter of the messages.

    out/rooftops examples/hops.rules examples/storm.script
    out/rooftops examples/beacons.rules examples/storm.script

The exit code is 1 for a mistake in the rules or the script, 2 for a wrong option or a file that
can't be read, and 3 if output was lost. If its reader stops early, as `head` does, it ends quietly
with 141. `--shuffle SEED` evaluates the nodes in a random order, so that you can see that it changes
nothing.

## Rules
Every node runs the same rules. Names start with a small letter and variables with a capital, and `#`
starts a comment. A value is a name or a whole number.

`fact offer(via, hops) lasts 3` declares a kind of fact, above the rules that use it. An offer that's
learned in round 5 is held in rounds 5, 6 and 7. Learning it again, with the same values, restarts
its lifetime. One fact is built in: a node holds `neighbor(N)` for each of its links, even a cut one.
So a node isn't told of a cut, and only finds out when the facts from that neighbor expire.

A rule is `rule NAME:`, then `if` and `pick` if it needs them, and then one conclusion.

| Write | It means |
|-|-|
| `rule NAME every 4:` | Run only in rounds 1, 5, 9 and so on. Otherwise a rule runs in every round. |
| `if offer(Via, _), …` | This node holds such a fact. Conditions are read from left to right, and a variable gets its value from the first fact that it's in. `_` matches anything. |
| `if new offer(Via, _)` | It holds it, and didn't in the round before. |
| `if not offer(Via, _)` | It holds no such fact. |
| `if Hops + 1 < 8` | Compare with `=` `!=` `<` `<=` `>` `>=`, and work out with `+` `-` `*` `/` and parentheses. |
| `me`, `now` | This node's name, and the round's number. |
| `pick highest Signal, lowest Hops per Gateway` | Use only the best match, or with `per`, the best for each gateway. |
| `then route(Via, Hops)` | Hold this fact, from this round on. |
| `then next route(Via, Hops)` | Hold it from the next round on. |
| `send offer(me, 1) to N` | Send it to a neighbor, who gets it in the next round, or later if the link is slow. |

In each round, the script's changes take effect, old facts expire and messages arrive. Each node then
draws all of its `then` conclusions, and last of all sends. A rule is refused if it uses `not`,
`pick` or arithmetic to conclude something that it depends on within one round. Use `then next` there.

A conclusion doesn't go when the facts behind it do. It lives out its own lifetime, so an earlier `pick`
can be held beside a later one.

**Facts that conclude each other can stay alive for ever.** With `fact edge(a, b) lasts 3` and
`rule both: if edge(A, B) then edge(B, A)`, an edge that's given once never expires, because it and its
reverse refresh each other in every round. If it should expire, conclude a different kind of fact from it.

A fixed name anywhere after `lowest`, `highest` or `per` is a mistake, since `pick lowest hops` would make
every match tie. Numbers, `me` and `now` are allowed there.

Arithmetic that has no answer stops the run. In a pattern, it may do so even if there's no fact to
compare it with, so put a guard first, as in `if share(X), X != 0, cost(6 / X, _)`.

## Scripts
A script has one command on each line. A change takes effect in the next round that's run.

| Write | To |
|-|-|
| `link a b c` | Link a with b, and b with c. `node d` adds a node with no links. |
| `cut a b`, `restore a b` | Cut or restore a link. `cut a > b` and `restore a > b` are for one direction. |
| `delay a b 3` | Make a link take 3 rounds, or any number from 1 to 1,000. `delay a > b 3` is for one direction. |
| `give a FACT` | Tell a node a fact once. |
| `keep a FACT`, `stop a FACT` | Tell it in every round, or stop doing so and let it expire. |
| `run 5` | Run five rounds. |
| `show` | List beliefs, with the round in which each will be gone and its route. |
| `why` | List each step by which a belief arrived. |
| `watch`, `unwatch` | Report beliefs as they come and go, or stop. |
| `traffic` | Count each rule's messages so far. `lost` is on a cut link, and `no link` wasn't addressed to a neighbor. |
| `follow route(_, Via, _) to uplink` | Check where each node's next hops lead, at the end of every later round. |
| `reach` | List each node's state and path in the last round that was run. |
| `outages` | Count each node's rounds online and offline since the `follow`. |

`show`, `why` and `watch` can choose facts, nodes or both, as in `show route, offer at mill, barn`.
`reach` and `outages` can choose nodes, and need a `run` since the latest `follow`. A script with no
`show`, `why`, `watch`, `traffic`, `reach` or `outages` ends with `show` and `traffic`, and then with
`reach` and `outages` if they'd be allowed.

## Slow links
Every link starts with a delay of 1. After `delay church mill 3`, a message that's sent in round 5
arrives in round 8. Until then, `traffic` counts it as `in the air`. Its fact's lifetime starts when it
arrives, and `why` gives that round. A slow link is still one hop, and `follow` treats it like any other.

- A delay stays until another replaces it, also through `cut` and `restore`. It doesn't restore a link.
- A message keeps the delay that it set out with, so a later one can overtake it.
- A round in which a direction is cut loses every message that's on its way there, even if the link is
  restored before they're due.

## Which roofs really reach a gateway
A roof can believe in a route that leads nowhere. `follow` finds out, and changes nothing in the run.
Its two patterns each name a declared fact or `neighbor`, with values or `_`. The first also has a
variable in exactly one place, which is the next hop. A node that holds a fact that fits the second is
a gateway. A new `follow` replaces the last, and restarts the counts.

A node's path starts with itself. At each node on it, in this order:

1. At a gateway, it ends as `online`.
2. If no belief fits the first pattern, it ends as `no route`. Otherwise the next hop is added to the
   path. Of several beliefs, the latest refreshed is used, and then the one that sorts first.
3. If that hop isn't a neighbor, it ends as `no link`.
4. If the link is cut in the direction of travel in that round, it ends as `cut`.
5. If the hop was already on the path, it ends as `loop`.

In `outages`, a node is `offline` in any state but `online`, and `misled` if it's offline while it
holds a next hop itself. An outage is an unbroken stretch offline, including the first and an unfinished
one. `(all)` adds up the rows that are shown, but takes the greatest `longest`. A node is listed and
counted from its first round.

Any `watch` also reports each of its nodes when a `follow` first checks it, and whenever its state
changes, after that round's gains and losses. A new path alone isn't reported.

examples/outages.script compares the two example protocols in the same storm:

    out/rooftops examples/hops.rules examples/outages.script
    out/rooftops examples/beacons.rules examples/outages.script

| Protocol | The mill in round 18 | `(all)` online | offline | misled | outages | longest |
|-|-|-:|-:|-:|-:|-:|
| hops.rules | `loop`: mill > church > bakery > mill | 143 | 121 | 91 | 10 | 23 |
| beacons.rules | `no route`: mill | 143 | 121 | 17 | 10 | 23 |

Neither can help while the only gateway is cut off, and the clinic's uplink comes just as a beacon is
due, so they're offline for as long. But roofs that count hops spend three quarters of that time trusting
a dead route, and with beacons it's a seventh.

## Whose route a conclusion carries on
A matched fact gives the conclusion one value for each different variable that stands alone in it and
is used in the concluded fact. The address after `to` doesn't count. For each match, the conclusion
carries on the route of one fact, chosen in this order:

1. A fact that gives at least one value, and whose route has crossed a link, comes before any other.
2. Then the one that gives the most values.
3. Then, if they give at least one, the one whose route has the most hops.
4. Then the first in the rule.

`neighbor` is followed only if the rule matches nothing else, and `why` names the other facts after
"with". This goes for `then`, `then next` and `send`, and for `show`, `watch` and `why`. So
`if cost(Via, C), offer(Via, D) then route(Via, C + D)` follows an offer that came by radio, and not
a cost from the script.

No rule can always know which fact you meant. Where no fact gives a value, the first is followed, so
write that one first: `if alarm, awake then ring` follows the alarm, and `if awake, alarm then ring`
doesn't, however far the alarm has come.

A belief can have several causes in one round, and NOTES.md says which of them gives its route. That may
be a local one, even if another came by radio.
A conclusion keeps the route that its fact had when it was used, even if a loop of rules refreshes
that fact later in the round.

## What's proved, and what's tested
`stet prove` checks the proofs, and `stet test --scripts` runs the tests.

These things are proved for any rules and any village, of each round that ends without an error or a crash:
- **Reasoning.** A node believes just what it still held, what it's told or receives, what `then next`
  left for it, and what its `then` rules conclude from those. It sends, and leaves for the next round,
  just what follows from those beliefs. That covers `new`, `not`, comparisons, arithmetic, `every`,
  `pick`, `per` and loops, as src/spec/meaning.stet defines them. It's only tested that no `then` rule is left
  out, that each runs after those that it depends on, and that those in a loop are repeated.
- **Messages.** A node receives exactly the messages that are addressed to it, are due in this round
  and are on a working link. None arrives in the round in which it was sent.
- **Delays.** A message arrives if its direction works in every round from its sending until it's due,
  and otherwise never. It arrives once, after exactly the delay that its direction had when it was sent,
  even if that delay has changed since.
- **Traffic.** Each message is counted once as sent, against its rule. It's then counted as arrived, as
  lost if its link was cut, or as having no link if there was none, or else it's still in the air.
- **Expiry.** A fact that isn't refreshed stays as it is until its lifetime ends, and is then gone. That's
  the round that its row in `show` has under "gone in round".
- **The script's changes.** Telling, keeping or stopping a fact, adding, cutting or restoring a link, and
  setting a delay each change only that. A round leaves links, delays and kept facts alone, and a given
  fact is told once.
- **Order.** Whatever order the nodes are evaluated in, the round ends with the same village. If it stops,
  it stops with the same error.
- **Routes.** Each step that a round adds to a route is real. A hop is a message that has just arrived
  from that sender, and a conclusion or a message carries on the route of a fact that its rule matched
  at that node. Of the matches that `pick` keeps, the first that gives that conclusion is used. A route
  records the senders of its hops, in order. Printing a route, and shortening a long one, are only tested.
- **Values from the radio.** If the match that gives a conclusion its route takes a value from a fact
  that had come by radio when it was used, the conclusion's route crosses a link too.
- **Routes change nothing else.** What's believed and sent is defined without them, and two villages that
  differ only in their routes still have the same beliefs, expiry and traffic a round later.
- **Reach.** `follow` finds a node online exactly when its next hops lead to a gateway, over links that
  are working in that direction. That includes which beliefs fit the patterns, and which of several is
  followed. Its check can only read the village, which the compiler enforces.
- **Counts.** A `follow` starts with no counts. Each check adds one round for each node, to `online` if
  it's online and otherwise to `offline`.

The rest is only tested:
- Rules and scripts are read correctly, a script's commands reach the village, and `--shuffle` works.
- A `then` rule that depends on itself in a forbidden way is refused, and so is a fixed name in a `pick`.
- Large runs finish in reasonable time.
- The few one-line helpers that the claims share with the code are right, such as the one that tells a
  number from a name.
- Each round comes to an end. Arithmetic with no answer stops the run, and nothing else does.
- The right one of several true routes is shown. That covers which cause wins when a belief has several in
  one round, and which of a match's facts is followed, apart from "Values from the radio".
- Each round after a `follow` gets one check. An offline node has the right one of the four other states,
  a path has the right nodes, and the counts under `misled`, `outages` and `longest` are right.
- The reports are printed correctly. That covers the layout of the tables, which node a row is listed under,
  the text of facts and routes, and all of `why`, `watch`, `traffic`, `reach` and `outages`.

Those tests compare the program with four models that share none of its code:
- Made-up protocols that use the whole language are run while links are cut and slowed at random. They're
  compared for refusals, beliefs, expiry and traffic, and each step that `why` prints has to be in the
  model's log.
- Whole runs of examples/hops.rules are compared with a hand-written version, routes included.
- Made-up rules are compared with a model of whose route a conclusion carries on.
- Random routes, gateways, cuts and new nodes are compared with a model of `reach`, `outages` and the
  states in `watch`.

## Time and memory
Most runs are quick, and even a town of 400 nodes takes only seconds for a thousand rounds. A round takes
time for the facts that come, go or are matched in it. So you needn't avoid long lifetimes or `follow`, or
worry about the order of a fact's values. If a run is slow or large, look for these causes.

- **A belief keeps its whole history,** even if the script has no `why`. One that's concluded from its
  own last value grows for as long as the run goes on. A counter such as `if age(N) then next age(N + 1)`
  takes about 750 MB after 3 million rounds, and a message that goes round a ring grows in the same way.
  Where you can, keep the date on which something began and subtract it from `now`.
- **Pairing every fact with every other is costly,** because a rule's matches are all held at once. With
  2,000 facts of each kind at a node, `if a(X), b(Y), X = Y` takes about 800 MB. Write `if a(X), b(X)`
  instead, which looks up just the facts that fit.
- **A rule does its work again in every round,** even if nothing has changed. That adds up if each roof
  goes over many facts, as when it works out who it can reach from a map of the whole village. Use `new`
  to match only what has just come, or run the rule less often with `every`.
- **Naming a value that you don't need makes a match for every fact.** Write `heard(_)` and not
  `heard(Date)` if any one will do. It then stops at the first fact that fits, unless it's in a loop of
  `then` rules that concludes `heard`.
- **Long delays on busy links use memory,** since every message is kept until it arrives. A million of
  them take about 700 MB. The round after a `cut` goes over them all, so frequent cuts make such a run slow.
