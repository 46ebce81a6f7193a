#!/bin/sh
# Tests the output and exit codes of the built program, $PROGRAM. It runs in an empty folder.
set -eu

printf 'start gateways=1\nreading g1 level 7\nwait 2s\ncrash b1\nsettle\n' | "$PROGRAM" run > out
diff - out <<'END'
[22.000s] settled, and the running brokers (b2 b3) agree:
  g1 online, session 2 via b2, current: level=7
END

code=0
printf 'say \377\n' | "$PROGRAM" run 2> err || code=$?
[ "$code" = 2 ]
grep -qF "line 1: this isn't UTF-8" err

# Output that can't be written has an exit code of its own.
if [ -w /dev/full ]; then
  code=0
  echo "say lost" | "$PROGRAM" run > /dev/full 2> err || code=$?
  [ "$code" = 101 ]
fi

{
  printf 'start brokers=2 gateways=1\nhold b1 b2\nhold b2 b1\n'
  seq 1000 | sed 's/.*/reading g1 level &\nwait 1s/'
  printf 'crash b1\nwait 10s\ncrash g1\nrestart b1\nwait 20s\nsettle\nwait 2w\nask\n'
} | "$PROGRAM" run > out
diff - out <<'END'
[1045.010s] settled, and the running brokers (b1 b2) agree:
  g1 offline, session 2 via b2, stale from session 2: level=1000
[1210645.010s] b1 says:
  g1 offline, session 2 via b2, stale from session 2: level=1000
[1210645.010s] b2 says:
  g1 offline, session 2 via b2, stale from session 2: level=1000
END

{
  echo "start brokers=2 gateways=1"
  for value in 1 2; do
    seq 500 | sed "s/.*/reading g1 s& $value/"
    printf 'wait 3s\nrestart g1\nreading g1 door open\nwait 3s\nhold b1 b2\n'
  done
  printf 'wait 2w\nhistory b1 g1 door\nhistory b2 g1 door\n'
} | "$PROGRAM" run > out
diff - out <<'END'
[1209612.000s] b1 on g1:
  501 at 3.000s, session 2: door=open
  1002 at 9.000s, session 3: door=open
[1209612.000s] b2 on g1:
  warning: no recent news from b1
  501 at 3.000s, session 2: door=open
END
