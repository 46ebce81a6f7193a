# Notes

## Open questions
None.

## Rules that must always hold
1. A late death notice never marks a newer session offline.
2. Once a broker knows that a session has ended or been replaced, it never shows that session as
   online or its readings as current, whatever old messages arrive.
3. A broker that restarts has forgotten none of that.
4. A gateway never uses a session number for two connections, even across restarts.
5. When the network settles, every running broker shows exactly the running gateways as online, with
   their latest readings. That includes gateways whose broker died.
6. Once a broker has shown a value for a sensor, it always shows that value or a later one, whatever
   arrives late and whoever restarts.
7. A value is never shown as current unless it came from the session that's online, and a stale
   value bears the session that it came from.
8. When the network settles, all running brokers show the same value and session for every sensor.
9. A history shows only readings that were really taken, each once, in order, with its true time and
   session.
10. Once a broker has shown a reading, it shows it until it expires, whatever arrives late and
    whoever restarts.
11. When the network settles, all running brokers show the same histories, with every unexpired
    reading that's in a running gateway's buffer.
12. Any heartbeat that reaches a running broker, even a late or refused one, leaves it with all the
    unexpired readings that were in the buffer when it was sent.
13. Once buffers and histories are full, more readings from the same sensors don't make memory grow.
14. A test reading that's wiped before the gateway's link first works never shows in any history or
    answer, and leaves no gap.
15. Wiping one gateway leaves every other gateway's readings as they were.
16. An idle wait takes about as long whichever links are or were held, cut or one-way, however many
    readings and sensors the brokers have.
17. A broker warns of exactly the peers that are silent, which a peer is from the broker's sixth
    tick after its gossip last arrived, or after the broker started. Once the network settles, those
    are the brokers that are down.
18. A warning changes nothing else in an answer.

## Other rules
- A broker can only go by what it has heard. One that missed a session's end may show it as online,
  until gossip tells it or the session times out.
- Repeated messages, those of an older session, and old readings don't count as signs of life.
- A gateway holds the latest value of each sensor in memory, and reports them all again in a new
  session. A crash empties those values, but not its buffer.
- After a `wipe`, numbering goes on from the highest reading that any heartbeat has carried, or from
  1 if none has. A gateway's link first works when it first gets an ack, as it sends no reading
  until then.
- A `wipe` recalls nothing. Brokers keep what they have, and a heartbeat from before it still goes
  out, as it does after a `restart`, even if there has been no `wait` since.
- An old session's late message, or a reading that's delivered after its session, can add a sensor,
  or update one that no newer session has reported.
- A value or a reading that only a broker that's down has heard isn't shown until that broker is
  back.
- A history ends at the highest reading that the broker has, so later ones aren't called missing.
- `history` with an unknown gateway is a mistake even if the broker is down.
- Gateway N first tries broker N, counting around the brokers, and does so again after a restart.
- A message takes 10 ms. One that has left isn't stopped by a later cut, or by its sender's crash.
- A link is in one state at a time, so `hold` or `record` undoes a `cut` in that direction. What a
  link has kept survives a `cut`.
- A trace shows a message to a node that's down as arriving. Only the network's losses are marked.
- `restart` of a running node crashes it first, and `crash` of one that's down does nothing.
- `network` puts any setting that it doesn't name back to its default.
- `settle` waits for the last late message, and then 15 s, plus 5 s for each broker that's down.
- If `start` repeats a setting, the last one counts. But a `brokers=`, `buffer=` or `keep=` that's
  out of range, or a negative `gateways=`, is a mistake wherever it stands.
- A scenario stops at its first mistake, after playing the lines before it.
