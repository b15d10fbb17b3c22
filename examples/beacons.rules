# Each gateway floods a dated beacon, and each node passes on only the first copy that it hears.
# An old beacon is never passed on again, so a lost gateway is soon forgotten.

fact uplink lasts 1
fact beacon(gateway, date, via, hops) lasts 1
fact seen(gateway, date) lasts 20
fact offer(gateway, via, hops) lasts 5
fact route(gateway, via, hops) lasts 1

rule announce every 4:
  if uplink, neighbor(N)
  send beacon(me, now, me, 1) to N

rule note:
  if beacon(Gateway, Date, _, _), Gateway != me
  then seen(Gateway, Date)

rule accept:
  if new seen(Gateway, Date), beacon(Gateway, Date, Via, Hops)
  then offer(Gateway, Via, Hops)

rule relay:
  if new seen(Gateway, Date), beacon(Gateway, Date, Via, Hops), neighbor(N), N != Via
  pick lowest Hops per Gateway, N
  send beacon(Gateway, Date, me, Hops + 1) to N

rule choose:
  if not uplink, offer(Gateway, Via, Hops)
  pick lowest Hops
  then route(Gateway, Via, Hops)
