# Each gateway floods a dated beacon, and each node passes on only the first copy that it hears.
# It remembers that beacon for 20 rounds, so a lost gateway is soon forgotten. But if a ring takes
# more than 20 rounds to go round, a beacon can circle it for ever. That can happen in a ring of more
# than 20 nodes after a brief cut, or in a ring of just three if one link has a delay of 25.
#
# To stop that, make `seen` last longer than the slowest ring takes. Or add `now - Date <= 20` to the
# conditions of `note`, but then no beacon reaches a node that's more than 20 rounds away.

fact uplink lasts 1
fact beacon(gateway, date, via, hops) lasts 1
fact seen(gateway, date) lasts 20
fact offer(gateway, via, hops) lasts 5
fact route(gateway, via, hops) lasts 1

rule announce every 4:
  if uplink, neighbor(N)
  send beacon(me, now, me, 1) to N

rule note:
  if beacon(Gateway, Date, _, _), Gateway != me
  then seen(Gateway, Date)

rule accept:
  if new seen(Gateway, Date), beacon(Gateway, Date, Via, Hops)
  then offer(Gateway, Via, Hops)

rule relay:
  if new seen(Gateway, Date), beacon(Gateway, Date, Via, Hops), neighbor(N), N != Via
  pick lowest Hops per Gateway, N
  send beacon(Gateway, Date, me, Hops + 1) to N

rule choose:
  if not uplink, offer(Gateway, Via, Hops)
  pick lowest Hops
  then route(Gateway, Via, Hops)
