#!/bin/sh
# Plays scenarios with many readings. Each takes a few seconds at most, and would take minutes if a
# message's work grew with the buffer or the history.
set -eu
. "$(dirname "$0")/helpers.sh"

# Plays the scenario on standard input, and counts the readings in the histories that it prints.
play() {
  timed_run "$1"
  [ "$(grep -c '^  [0-9]* at ' out)" -eq "$2" ] || { echo "$1 has the wrong history"; exit 1; }
}

for buffer in 1 1000 1000000; do
  for keep in 1 10000 1000000; do
    start="start buffer=$buffer keep=$keep"
    {
      printf '%s\nwait 2s\nhold g1 b1\n' "$start"
      readings 20000 old
      printf 'wait 0s\nrestart g1\nwait 8s\nnetwork late=50%% repeat=50%% delay=1m\n'
      readings 20000 new
      printf 'settle\ncrash g1\nwait 1h\nhistory b3 g1\n'
    } | play "late bursts after $start" $((keep < 40000 ? keep : 40000))

    {
      printf '%s\nwait 2s\n' "$start"
      readings 20000 old
      seq 10000 | sed 's/.*/wait 1s\nrestart g1\nreading g1 s1 new/'
      printf 'settle\nhistory b3 g1\n'
    } | play "many restarts after $start" $((keep < 30000 ? keep : 30000))

    {
      printf '%s\n' "$start"
      readings 20000 test
      seq 10000 | sed 's/.*/wipe g1\nreading g1 s1 real\nwait 1s\nrestart g1\nreading g1 s2 test/'
      printf 'wipe g1\nsettle\nhistory b3 g1\n'
    } | play "many wipes after $start" $((keep < 10000 ? keep : 10000))
    if grep -q -e test -e missing out; then echo "wipes after $start left a mark"; exit 1; fi
  done
done

{
  echo "start gateways=100"
  seq 0 359999 | awk '{ print "reading g" $1 % 100 + 1, "level", $1 } $1 % 100 == 99 { print "wait 1s" }'
  printf 'settle\nhistory b1 g100\n'
} | play "100 gateways for an hour" 3600
