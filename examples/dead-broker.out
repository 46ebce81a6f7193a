[2.000s] b2 says:
  g1 online, session 1 via b1, current: level=7
  g2 online, session 1 via b2, no readings
  g3 online, session 1 via b3, no readings
  g4 online, session 1 via b1, current: door=open
b1 dies, and so does g4. g1 has to find another broker.
[48.599s] settled, and the running brokers (b2 b3) agree:
  g1 online, session 2 via b2, current: level=7
  g2 online, session 1 via b2, no readings
  g3 online, session 1 via b3, no readings
  g4 offline, session 1 via b1, stale from session 1: door=open
b1 comes back, and catches up.
[48.599s] b1 says:
  g1 offline, session 1 via b1, stale from session 1: level=7
  g2 unconfirmed, session 1 via b2, no readings
  g3 unconfirmed, session 1 via b3, no readings
  g4 offline, session 1 via b1, stale from session 1: door=open
[50.599s] b1 says:
  g1 online, session 2 via b2, current: level=7
  g2 online, session 1 via b2, no readings
  g3 online, session 1 via b3, no readings
  g4 offline, session 1 via b1, stale from session 1: door=open
