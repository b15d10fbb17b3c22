# Each gateway floods a dated beacon, and each node passes on only the first copy that it hears.
# It remembers that beacon for 20 rounds, so a lost gateway is soon forgotten. But in a ring of more
# than 20 nodes, a brief cut can leave a beacon going round for ever. To stop that, add
# `now - Date <= 20` to the conditions of `note`, which also limits a route to 20 hops.

fact uplink lasts 1
fact beacon(gateway, date, via, hops) lasts 1
fact seen(gateway, date) lasts 20
fact offer(gateway, via, hops) lasts 5
fact route(gateway, via, hops) lasts 1

rule announce every 4:
  if uplink, neighbor(N)
  send beacon(me, now, me, 1) to N

rule note:
  if beacon(Gateway, Date, _, _), Gateway != me
  then seen(Gateway, Date)

rule accept:
  if new seen(Gateway, Date), beacon(Gateway, Date, Via, Hops)
  then offer(Gateway, Via, Hops)

rule relay:
  if new seen(Gateway, Date), beacon(Gateway, Date, Via, Hops), neighbor(N), N != Via
  pick lowest Hops per Gateway, N
  send beacon(Gateway, Date, me, Hops + 1) to N

rule choose:
  if not uplink, offer(Gateway, Via, Hops)
  pick lowest Hops
  then route(Gateway, Via, Hops)
