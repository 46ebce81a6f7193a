#!/bin/sh
# Checks the answers after weeks in which nothing happens, and brokers skip nearly all of their
# peers' gossip as a repeat. idle.sh times larger versions of both waits.
set -eu
. "$(dirname "$0")/helpers.sh"

# The links are held, so b1 and b2 each get the readings from g1, and not from the other.
{
  printf 'start brokers=2 gateways=1\nhold b1 b2\nhold b2 b1\n'
  seq 1000 | sed 's/.*/reading g1 level &\nwait 1s/'
  printf 'crash b1\nwait 10s\ncrash g1\nrestart b1\nwait 20s\nsettle\nwait 2w\nask\n'
} | timed_run "two weeks after a failover"
diff - out <<'END'
[1045.010s] settled, and the running brokers (b1 b2) agree:
  g1 offline, session 2 via b2, stale from session 2: level=1000
[1210645.010s] b1 says:
  g1 offline, session 2 via b2, stale from session 2: level=1000
[1210645.010s] b2 says:
  g1 offline, session 2 via b2, stale from session 2: level=1000
END

# b1's gossip stops reaching b2, which stays behind for good and says so.
{
  echo "start brokers=2 gateways=1"
  for value in 1 2; do
    readings 500 $value
    printf 'wait 3s\nrestart g1\nreading g1 door open\nwait 3s\nhold b1 b2\n'
  done
  printf 'wait 2w\nhistory b1 g1 door\nhistory b2 g1 door\n'
} | timed_run "two weeks on a one-way link"
diff - out <<'END'
[1209612.000s] b1 on g1:
  501 at 3.000s, session 2: door=open
  1002 at 9.000s, session 3: door=open
[1209612.000s] b2 on g1:
  warning: no recent news from b1
  501 at 3.000s, session 2: door=open
END
