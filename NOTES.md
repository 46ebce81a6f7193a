# Notes

## Open questions
None.

## Rules that must always hold
1. A late death notice never marks a newer session offline.
2. Once a broker knows that a session has ended or been replaced, it never shows that session as
   online or its values as current, whatever old messages arrive, and even after it restarts.
3. A gateway never uses a session number for two connections, even across restarts.
4. When the network settles, all running brokers agree, and they're right. They show exactly the
   running gateways as online, with their latest values, including gateways whose broker died. They
   show the same value and session for every sensor, and the same histories, with every unexpired
   reading that's in a running gateway's buffer. Each warns of just the brokers that are down.
5. What a broker has shown stays, whatever arrives late and whoever restarts. A sensor's value only
   gives way to a later one, and a reading is shown until it expires.
6. A value is never shown as current unless it came from the session that's online, and a stale
   value bears the session that it came from.
7. A history shows only readings that were really taken, each once, in order, with its true time and
   session.
8. Any heartbeat that reaches a running broker, even a late or refused one, leaves it with all the
   unexpired readings that were in the buffer when it was sent.
9. A test reading that's wiped before the gateway's link first works never shows in any history or
   answer, and leaves no gap. A wipe never touches another gateway's readings.
10. A broker warns of exactly the peers that are silent, which a peer is from the broker's sixth
    tick after its gossip last arrived, or after the broker started.
11. Once buffers and histories are full, more readings from the same sensors don't make memory grow.
12. An idle wait takes about as long whichever links are or were held, cut or one-way, however many
    readings and sensors the brokers have.

## Other rules
- A broker can only go by what it has heard. One that missed a session's end may show it as online,
  until gossip tells it or the session times out. What only a broker that's down has heard isn't
  shown until that broker is back.
- Repeated messages, those of an older session, and old readings don't count as signs of life.
- A gateway holds the latest value of each sensor in memory, and reports them all again in a new
  session. A crash empties those values.
- A heartbeat from before a `wipe` or a `restart` still goes out, even if there has been no `wait`
  since.
- `history` with an unknown gateway is a mistake even if the broker is down.
- Gateway N first tries broker N, counting around the brokers, and does so again after a restart.
- A message takes 10 ms. One that has left isn't stopped by a later cut, or by its sender's crash.
- A link is in one state at a time, so `hold` or `record` undoes a `cut` in that direction. What a
  link has kept survives a `cut`.
- A trace shows a message to a node that's down as arriving. Only the network's losses are marked.
- `restart` of a running node crashes it first, and `crash` of one that's down does nothing.
- `network` puts any setting that it doesn't name back to its default.
- `settle` waits for the last late message, and then 15 s, plus 5 s for each broker that's down.
- If `start` repeats a setting, the last one counts. But a `brokers=`, `buffer=` or `keep=` that's
  out of range, or a negative `gateways=`, is a mistake wherever it stands.
- A scenario stops at its first mistake, after playing the lines before it.
