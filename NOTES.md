# Notes

## Open questions
None.

## Rules that must always hold
1. A late death notice never marks a newer session offline.
2. Once a broker knows that a session has ended or been replaced, it never shows that session as
   online or its readings as current, whatever old messages arrive.
3. A broker that restarts has forgotten none of that.
4. A gateway never uses a session number for two connections, even across restarts.
5. When the network settles, every running broker shows exactly the running gateways as online, with
   their latest readings. That includes gateways whose broker died.
6. Once a broker has shown a value for a sensor, it always shows that value or a later one, whatever
   arrives late and whoever restarts.
7. A value is never shown as current unless it came from the session that's online, and a stale
   value bears the session that it came from.
8. When the network settles, all running brokers show the same value and session for every sensor.

## Other rules
- A broker can only go by what it has heard. One that missed a session's end may show it as online,
  until gossip tells it or the session times out.
- Repeated messages, and those of an older session, don't count as signs of life.
- A gateway holds the latest value of each sensor in memory, and reports them all again in a new
  session. A crash loses them, and a reading that's given to a gateway that's down is lost.
- An old session's late message can add a sensor, or update one that no newer session has reported.
- A value that only a broker that's down has heard isn't shown until that broker is back.
- Gateway N first tries broker N, counting around the brokers, and does so again after a restart.
- A message takes 10 ms. It leaves when time next moves, and meets the faults that are set then. One
  that has left isn't stopped by a later cut, or by its sender's crash.
- A link is in one state at a time, so `hold` or `record` undoes a `cut` in that direction. What a
  link has kept survives a `cut`.
- A trace shows a message to a node that's down as arriving. Only the network's losses are marked.
- `restart` of a running node crashes it first, and `crash` of one that's down does nothing.
- `network` puts any setting that it doesn't name back to its default.
- `settle` waits for the last late message, and then 15 s, plus 5 s for each broker that's down.
- If `start` repeats a setting, the last one counts. But a `brokers=` that's out of range, or a
  negative `gateways=`, is a mistake wherever it stands.
- A scenario stops at its first mistake, after playing the lines before it.
