# The storm of storm.script, checking in each round which roofs really reach a gateway.
link school church mill barn clinic
link church bakery mill
follow route(_, Via, _) to uplink
keep school uplink
run 8

# A storm cuts off the only gateway.
cut school church
run 10
reach
run 10

# The clinic gets an uplink, and then the school's link is mended.
keep clinic uplink
run 8
restore school church
run 8
outages
