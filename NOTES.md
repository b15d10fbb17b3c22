# Notes

## Open questions about the spec
None.

## Rules that must always hold
1. A node reasons only from the facts that it holds.
2. A message crosses only a working link, and reaches only the node that it's addressed to. One on a
   slow link is lost if its direction is cut for any round on its way, even if it's restored before the
   message is due. It counts as lost from the first round of the cut.
3. A message arrives in a later round than the one in which it was sent. One that arrives does so once,
   after exactly the delay that its direction had when it was sent.
4. A fact that isn't refreshed disappears exactly when its lifetime ends: never sooner, never later.
5. The order in which the nodes are evaluated within a round never matters.
6. Every message is counted once, against the rule that sent it.
7. The route that's shown for a belief is the way that it really came.
8. If the match that gives a belief its route takes a value from a fact that came by radio, the belief
   is never shown as having begun at the node that concluded it. A conclusion keeps the route that its
   fact had when it was used, even if that fact is refreshed later in the round.
9. Which fact's route is followed never changes what a node believes, when it expires, or the traffic.
10. A node is online in a round exactly when its next hops lead to a gateway, over links that are
    working in that direction in that round.
11. Each round in which a node is checked counts once, as online or offline.
12. `follow` never changes beliefs, their routes, expiry or traffic.
13. Rules with a fixed name in a `pick` are refused before any round is run.

## Other rules that a user would notice
- A message is on its way from the round in which it's sent to the one in which it arrives, including both.
- A delay is from 1 to 1,000 rounds, so `delay a b 0` is a mistake.
- The round of a fact's last refresh is the first round of its lifetime.
- A node isn't told of a cut. It only finds out when the facts from that neighbor expire.
- A rule sends the same fact to the same node at most once in a round, however many matches it has.
  Two rules that send the same fact send two messages.
- A lost message is never sent again by itself. One that a node addresses to itself has no link.
- A link that's cut and restored with no round in between loses nothing.
- A belief's route is that of its latest refresh. If it has several causes in one round, the script
  comes first, then the message with the fewest hops (by the sender's name if they tie), then a
  `then next` conclusion, then a `then` one. Any tie that's left goes to the rule that's first in the file,
  and then to the message that was sent last.
- If several matches of a rule lead to the same conclusion, its route comes from the match whose facts
  sort first, of those that `pick` keeps.
- In a loop of `then` rules, the first cause that's found is kept, even if a later pass finds one that
  those two orders would prefer.
- A conclusion doesn't go when its premises do. It lives out its own lifetime, so an earlier `pick`
  can be held beside a later one, and facts that conclude each other can keep each other alive.
- Numbers sort before names, and names sort by their ASCII codes. A tie in `pick` goes to the match
  whose facts sort first.
- Numbers have 64 bits, and `/` rounds toward zero. Overflow, dividing by zero and arithmetic on a name
  stop the run with exit code 1, and name the round, the rule and the first such node by name.
- A pattern after `new` needn't be compared with a fact that isn't new, so arithmetic that has no answer
  for that fact may not stop the run.
- A name has ASCII letters, digits and `_`, and can't be one of the rule language's words or `at`.
  A script's commands, such as `delay`, `follow`, `reach` and `outages`, can be names.
  Parentheses nest fewer than 200 deep.
- A line of either file can end with LF, CR LF or CR.
- The whole script is checked before it runs. Naming an unknown node or link, linking a pair twice and
  stopping a fact that isn't kept are mistakes.
- A node joins when the script first names it. Changes after the first round are echoed in the output.
- `neighbor` facts are only reported if they're asked for by name. A new `watch` replaces the last.
- `show` and `watch` give just the ends of a route of more than 12 nodes. `why` gives all of it.
  `reach` and `watch` shorten a path in the same way, and the hop at which it fails counts as a node.
- `follow` isn't echoed. A bad pattern in it is a mistake, and so is a `reach` or `outages` that comes too soon.
- `reach` and `outages` leave out a node that has had no round yet, even if `at` names it.
- A `watch` that begins after a node's first check says nothing of its state until that changes.
