[2.000s] b1 says:
  g1 online, session 1 via b1, current: level=7
g1 dies, and b1 notices.
[9.000s] b1 says:
  g1 offline, session 1 via b1, stale from session 1: level=7
b1 restarts, and the network repeats g1's old messages.
[9.010s] g1 -> b1: connect, session 1 (sent 9.01s ago)
[9.010s] g1 -> b1: heartbeat 1, session 1 level=7 (sent 8.99s ago)
[9.010s] g1 -> b1: heartbeat 2, session 1 level=7 (sent 8.192s ago)
[9.010s] g1 -> b1: heartbeat 3, session 1 level=7 (sent 7.192s ago)
[9.020s] b1 -> g1: refusal, session 1
[9.020s] b1 -> g1: refusal, session 1
[9.020s] b1 -> g1: refusal, session 1
[9.020s] b1 -> g1: refusal, session 1
[9.020s] b1 says:
  g1 offline, session 1 via b1, stale from session 1: level=7
