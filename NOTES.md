# Notes

## Open questions about the spec
- **Two matches give the same belief in one round, and only one of them has a fact that came by radio.**
  The order in README.md chooses within a match, and not between matches. Here the belief takes its
  values and its route from the first match, so if that one is all local, it's shown as having begun at
  the node. Should rule 8 make the match that came by radio win?
- **A loop of `then` rules uses a fact, and later in that round refreshes it from one that came by radio.**
  The conclusion keeps the route that the fact had when it was used. So it can be shown as having begun
  at the node, beside a premise that's now shown as having travelled (the last test in src/routes.tests).
  That's the way it really came, as rule 7 asks. Should rule 8 give it the newer route?

## Rules that must always hold
1. A node reasons only from the facts that it holds.
2. A message crosses only a working link, and reaches only the node that it's addressed to.
3. A message arrives in a later round than the one in which it was sent.
4. A fact that isn't refreshed disappears exactly when its lifetime ends: never sooner, never later.
5. The order in which the nodes are evaluated within a round never matters.
6. Every message is counted once, against the rule that sent it.
7. The route that's shown for a belief is the way that it really came.
8. A belief that takes a value from a fact that came by radio is never shown as having begun at the
   node that concluded it.
9. Which fact's route is followed never changes what a node believes, when it expires, or the traffic.

## Other rules that a user would notice
- A message arrives in the round after it's sent, and its link has to work in both rounds.
- The round of a fact's last refresh is the first round of its lifetime.
- A node isn't told of a cut. It only finds out when the facts from that neighbor expire.
- A rule sends the same fact to the same node at most once in a round, however many matches it has.
  Two rules that send the same fact send two messages.
- A lost message is never sent again by itself. One that a node addresses to itself has no link.
- A link that's cut and restored with no round in between loses nothing.
- A belief's route is that of its latest refresh. If it has several causes in one round, the script
  comes first, then the message with the fewest hops (by the sender's name if they tie), then a
  `then next` conclusion, then a `then` one.
- If several matches of a rule lead to the same conclusion, its route comes from the match whose facts
  sort first.
- A conclusion doesn't go when its premises do. It lives out its own lifetime, so an earlier `pick`
  can be held beside a later one, and facts that conclude each other can keep each other alive.
- Numbers sort before names, and names sort by their ASCII codes. A tie in `pick` goes to the match
  whose facts sort first.
- Numbers have 64 bits, and `/` rounds toward zero. Overflow, dividing by zero and arithmetic on a name
  stop the run with exit code 1, and name the round, the rule and the first such node by name.
- A name has ASCII letters, digits and `_`, and can't be one of the rule language's words or `at`.
  Parentheses nest fewer than 200 deep.
- The whole script is checked before it runs. Naming an unknown node or link, linking a pair twice and
  stopping a fact that isn't kept are mistakes.
- A node joins when the script first names it. Changes after the first round are echoed in the output.
- `neighbor` facts are only reported if they're asked for by name. A new `watch` replaces the last.
- `show` and `watch` give just the ends of a route of more than 12 nodes. `why` gives all of it.
