# Each node takes the offer with the fewest hops, and passes it on.
# When no gateway is left, old offers chase each other round a loop until they reach 8 hops.

fact uplink lasts 1
fact offer(gateway, via, hops) lasts 3
fact route(gateway, via, hops) lasts 1

rule announce:
  if uplink, neighbor(N)
  send offer(me, me, 1) to N

rule choose:
  if not uplink, offer(Gateway, Via, Hops)
  pick lowest Hops
  then route(Gateway, Via, Hops)

rule relay:
  if route(Gateway, Via, Hops), Hops < 8, neighbor(N), N != Via
  send offer(Gateway, me, Hops + 1) to N
