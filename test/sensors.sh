#!/bin/sh
# Plays scenarios with one gateway and thousands of sensors. Each takes about a second, and would
# take minutes if a broker went through every sensor for each message.
set -eu
. "$(dirname "$0")/helpers.sh"

# Plays the scenario on standard input, and counts how many sensors end up with this value.
play() {
  timed_run "$1"
  [ "$(grep -o "=$2" out | wc -l)" -eq "$3" ] || { echo "$1 lost some values"; exit 1; }
}

{
  printf 'wait 1s\nhold g1 b1\n'
  readings 40000 old
  printf 'restart g1\nwait 8s\n'
  readings 10000 new
  printf 'wait 2s\nrelease g1 b1\nwait 5h\nsettle\n'
} | play "an old session's heartbeats, all at once" old 30000

for node in g1 b1; do
  {
    echo "wait 1s"
    readings 20000 old
    seq 10000 | sed "s/.*/wait 3s\nrestart $node\nreading g1 s1 new/"
    echo "settle"
  } | play "restarting $node many times" old 19999
done

{
  seq 2000 | sed 's/.*/restart g1\nreading g1 s& last\nwait 2s/'
  echo "settle"
} | play "a session for each sensor" last 2000
