b1 restarts, which ends g1's session. What b1 tells b3 is held up.
[5.000s] b3 says:
  g1 online, session 2 via b1, current: level=8
The death notice arrives at last, and changes nothing.
[5.010s] b1 -> b3: death notice, g1 session 1 (sent 3.01s ago)
[5.010s] b1 -> b3: gossip on 1 gateway (sent 2.738s ago)
[5.010s] b1 -> b3: gossip on 1 gateway (sent 1.738s ago)
[5.010s] b1 -> b3: gossip on 1 gateway (sent 738ms ago)
[5.010s] b3 says:
  g1 online, session 2 via b1, current: level=8
