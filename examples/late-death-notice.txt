# A death notice for session 1 reaches b3 after session 2 has begun.
start brokers=3 gateways=1
reading g1 level 7
wait 2s

say b1 restarts, which ends g1's session. What b1 tells b3 is held up.
hold b1 b3
restart b1
reading g1 level 8
wait 3s
ask b3

say The death notice arrives at last, and changes nothing.
release b1 b3
trace on
wait 10ms
ask b3
