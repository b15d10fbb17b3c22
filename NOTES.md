# Notes

## Rules that must always hold
1. A node reasons only from the facts that it holds.
2. A message crosses only a working link, and reaches only the node that it's addressed to. It's lost if
   its direction is cut in any round from the one in which it's sent to the one in which it's due,
   including both, and it counts as lost from the first such round. Restoring the link neither saves it
   nor sends it again, but a cut and a restore with no round in between lose nothing.
3. A message arrives in a later round than the one in which it was sent. One that arrives does so once,
   after exactly the delay that its direction had when it was sent.
4. A fact that isn't refreshed disappears exactly when its lifetime ends: never sooner, never later.
5. The order in which the nodes are evaluated within a round never matters.
6. Every message is counted once, against the rule that sent it.
7. The route that's shown for a belief is the way that it really came.
8. If the match that gives a belief its route takes a value from a fact that came by radio, the belief
   is never shown as having begun at the node that concluded it. A conclusion keeps the route that its
   fact had when it was used, even if that fact is refreshed later in the round.
9. Which fact's route is followed never changes what a node believes, when it expires, or the traffic.
10. A node is online in a round exactly when its next hops lead to a gateway, over links that are
    working in that direction in that round.
11. Each round in which a node is checked counts once, as online or offline.
12. `follow` never changes beliefs, their routes, expiry or traffic.
13. Rules with a fixed name in a `pick` are refused before any round is run.

## Other rules that a user would notice
- A belief's route is that of its latest refresh. If it has several causes in that round, the script
  comes first, then a message, then a `then next` conclusion, and then a `then` one.
  - Of several messages, the one with the fewest hops wins. Ties go by the sender's name, then to the
    rule that's first in the file, and then to the message that was sent last.
  - Of several `then next` rules, or several `then` rules, the first in the file wins.
  - Of one rule's matches that `pick` keeps, the one whose facts sort first wins.
  - But in a loop of `then` rules, the first cause that's found wins, even if a later pass finds one from
    an earlier rule or match. It needn't be the first in the file, since a pass runs the rules for one
    kind of fact at a time, and the order of the kinds depends on all the `then` rules. So adding a rule
    that only reads the belief can change its route.
- A rule sends the same fact to the same node at most once in a round, however many matches it has.
  Two rules that send the same fact send two messages.
- A message that a node addresses to itself has no link.
- Numbers sort before names, and names sort by their ASCII codes. A tie in `pick` goes to the match
  whose facts sort first.
- Numbers have 64 bits, and `/` rounds toward zero. Overflow, dividing by zero and arithmetic on a name
  stop the run with exit code 1, and name the round, the rule and the first such node by name.
- In a pattern, a bad sum that comes before any `_` or new variable stops the run even if there's no fact
  to compare it with. A later one does so only when a fact is compared with it, and a pattern after `new`
  needn't be compared with a fact that isn't new.
- A name has ASCII letters, digits and `_`, and can't be one of the rule language's words or `at`.
  A script's commands, such as `delay`, `follow`, `reach` and `outages`, can be names.
- Parentheses nest fewer than 200 deep.
- A line of either file can end with LF, CR LF or CR.
- The whole script is checked before it runs. Naming an unknown node or link, linking a pair twice,
  stopping a fact that isn't kept and a bad pattern in `follow` are mistakes.
- A node joins when the script first names it. Until it has had a round, `reach` and `outages` leave it
  out, even if `at` names it.
- Changes after the first round are echoed in the output, but `follow` isn't.
- `neighbor` facts are only reported if they're asked for by name.
- A new `watch` replaces the last. One that begins after a node's first check says nothing of its state
  until that changes.
- `show`, `watch` and `reach` give just the five names at each end of a route or a path of more than 12
  nodes. The hop at which a path fails counts as a node. `why` gives the whole route.
