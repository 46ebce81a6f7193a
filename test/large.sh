#!/bin/sh
# Plays scenarios with a command for each of 20,000 gateways. Each takes a few seconds, and would
# take minutes if a command's work grew with the number of other gateways.
set -eu
. "$(dirname "$0")/helpers.sh"

gateways=20000
seq $gateways | awk '{ print "g" $1, "b" (($1 - 1) % 3 + 1) }' > first_links

# Prints a command for each gateway, with GATEWAY and BROKER replaced by it and its first broker.
for_each_gateway() {
  replacement=$(printf '%s' "$1" | sed 's/GATEWAY/\\1/g; s/BROKER/\\2/g')
  sed "s/\(.*\) \(.*\)/$replacement/" first_links
}

{
  echo "start gateways=$gateways"
  for_each_gateway "record GATEWAY BROKER"
  echo "wait 40s"
  for_each_gateway "release GATEWAY BROKER"
  echo "settle"
} > scenario
timed_run "replaying every gateway's messages" scenario
[ "$(grep -c ' online, session 1 ' out)" = $gateways ]

# Every command that names a gateway, while the network has all the others' messages, either kept
# on their links or on their way.
for command in "reading GATEWAY level 7" "crash GATEWAY" "restart GATEWAY" \
  "cut GATEWAY BROKER" "mend GATEWAY BROKER" "hold GATEWAY BROKER" "record BROKER GATEWAY" \
  "release GATEWAY BROKER" "release BROKER GATEWAY"
do
  {
    echo "start gateways=$gateways"
    echo "network repeat=100% delay=24h"
    for_each_gateway "record GATEWAY BROKER\nrecord BROKER GATEWAY"
    echo "wait 10s"
    for_each_gateway "$command\nwait 0s"
  } > scenario
  timed_run "$command" scenario
done

# The largest simulation starts, and one with a gateway more doesn't.
cat > scenario <<'END'
start brokers=1000 gateways=1000
say started
start gateways=1001 brokers=1000
say started again
END
code=0
"$PROGRAM" run scenario > out 2> err || code=$?
[ "$code" = 2 ]
[ "$(cat out)" = started ]
grep -qw 1000000 err
