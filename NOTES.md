# Notes

## Open questions
- **Is it right to end a session that only looks dead?** A broker that's cut off can't tell a dead
  gateway from a dead link. It ends the session either way, and an end is final. So when the link is
  mended, a healthy gateway is offline for a moment, until it has connected with a new session.
- **Does a network with a lasting split count as settled?** Brokers that can't hear each other can't
  agree, so "settled" is taken to mean that every link works, no late message is left, and nothing
  more crashes or restarts. Nodes that are down may stay down.

## Rules that must always hold
1. A late death notice never marks a newer session offline.
2. Once a broker knows that a session has ended or been replaced, it never shows that session as
   online or its readings as current, whatever old messages arrive.
3. A broker that restarts has forgotten none of that.
4. A gateway never uses a session number for two connections, even across restarts.
5. When the network settles, every running broker shows exactly the running gateways as online, with
   their latest readings. That includes gateways whose broker died.
