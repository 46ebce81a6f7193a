# The only broker restarts, and then gets all of a dead session's messages again.
start brokers=1 gateways=1
record g1 b1
reading g1 level 7
wait 2s
ask

say g1 dies, and b1 notices.
crash g1
wait 7s
ask

say b1 restarts, and the network repeats g1's old messages.
restart b1
release g1 b1
trace on
wait 20ms
ask
