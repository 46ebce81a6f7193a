#!/bin/sh
# Tests the output and exit codes of the built program, $PROGRAM. It runs in an empty folder.
set -eu

printf 'start gateways=1\nreading g1 level 7\nwait 2s\ncrash b1\nsettle\n' | "$PROGRAM" run > out
diff - out <<'END'
[22.000s] settled, and the running brokers (b2 b3) agree:
  g1 online, session 2 via b2, current: level=7
END

code=0
printf 'say \377\n' | "$PROGRAM" run 2> err || code=$?
[ "$code" = 2 ]
grep -qF "line 1: this isn't UTF-8" err

# Output that can't be written has an exit code of its own.
if [ -w /dev/full ]; then
  code=0
  echo "say lost" | "$PROGRAM" run > /dev/full 2> err || code=$?
  [ "$code" = 101 ]
fi
