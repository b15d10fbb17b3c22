# school --- church --- mill --- barn --- clinic
#               \       /
#                bakery
link school church mill barn clinic
link church bakery mill
keep school uplink
run 8
show route

# A storm cuts off the only gateway.
watch route at mill
cut school church
run 20

# The clinic gets an uplink, and then the school's link is mended.
keep clinic uplink
run 8
restore school church
run 8
why route at bakery
traffic
