# Notes

## Open questions about the spec
- **A link is cut while a message is on it.** The spec says only that messages cross working links.
  Here the link has to work both in the round of sending and in the round of arrival.
- **How much later is "a later round"?** Here it's always the next one.
- **When does a lifetime end?** Here the round of the last refresh counts as its first round, so a
  fact that lasts 3 and is refreshed in round 5 is held in rounds 5, 6 and 7.
- **Does a node know that a link is cut?** Here it doesn't. It knows who its neighbors are, but only
  finds out about a cut when the facts from that neighbor expire, as on a real roof.

## Rules that must always hold
1. A node reasons only from the facts that it holds.
2. A message crosses only a working link, and reaches only the node that it's addressed to.
3. A message arrives in a later round than the one in which it was sent.
4. A fact that isn't refreshed disappears exactly when its lifetime ends: never sooner, never later.
5. The order in which the nodes are evaluated within a round never matters.
6. Every message is counted once, against the rule that sent it.
7. The route that's shown for a belief is the way that it really came.
