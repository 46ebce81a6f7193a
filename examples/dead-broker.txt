# b1 dies on a bad network, so it never announces the end of g1's and g4's sessions.
start brokers=3 gateways=4
reading g1 level 7
reading g4 door open
wait 2s
ask b2

say b1 dies, and so does g4. g1 has to find another broker.
network loss=20% late=20% repeat=20% delay=20s
crash b1
crash g4
wait 8s
settle

say b1 comes back, and catches up.
restart b1
ask b1
wait 2s
ask b1
