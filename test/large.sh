#!/bin/sh
# Plays scenarios with a command for each of 20,000 gateways. Each takes a few seconds, and would
# take minutes if a command's work grew with the number of other gateways.
set -eu

gateways=20000

# Prints a command for each gateway, with GATEWAY and BROKER replaced by it and its first broker.
for_each_gateway() {
  awk -v count=$gateways -v command="$1" 'BEGIN {
    for (n = 0; n < count; n++) {
      line = command
      gsub(/GATEWAY/, "g" (n + 1), line)
      gsub(/BROKER/, "b" (n % 3 + 1), line)
      print line
    }
  }'
}

play() {
  timeout 60 "$PROGRAM" run scenario > out || { echo "$1 failed, or took over a minute"; exit 1; }
}

{
  echo "start gateways=$gateways"
  for_each_gateway "record GATEWAY BROKER"
  echo "wait 40s"
  for_each_gateway "release GATEWAY BROKER"
  echo "settle"
} > scenario
play "replaying every gateway's messages"
[ "$(grep -c ' online, session 1 ' out)" = $gateways ]

# Every command that names a gateway, while the network has all the others' messages, either kept
# on their links or on their way.
for command in "reading GATEWAY level 7" "crash GATEWAY" "restart GATEWAY" \
  "cut GATEWAY BROKER" "mend GATEWAY BROKER" "hold GATEWAY BROKER" "record BROKER GATEWAY" \
  "release GATEWAY BROKER" "release BROKER GATEWAY"
do
  {
    echo "start gateways=$gateways"
    echo "network repeat=100% delay=24h"
    for_each_gateway "record GATEWAY BROKER\nrecord BROKER GATEWAY"
    echo "wait 10s"
    for_each_gateway "$command\nwait 0s"
  } > scenario
  play "$command"
done
