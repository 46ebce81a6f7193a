#!/bin/sh
# Ends scenarios with a long wait in which nothing happens. Each wait has to take about as long as
# it would have with no readings, and with every link open.
set -eu

# Gives g1 this value from each of this many sensors.
readings() { seq "$1" | sed "s/.*/reading g1 s& $2/"; }

# Plays the scenario on standard input, and prints the processor time that it took, in milliseconds.
# Other work on the machine changes that far less than the time on the clock.
cost() (
  timeout 60 "$PROGRAM" run > out || { echo "$1 failed, or took over a minute" >&2; exit 1; }
  times > spent
  awk -F '[ms ]+' 'NR == 2 { printf "%d\n", 60000 * ($1 + $3) + 1000 * ($2 + $4) }' spent
)

# Takes a name and the length of the wait, and the scenario on standard input.
check() {
  cat > scenario
  busy=$(cost "$1" < scenario)
  total=$({ cat scenario; echo "wait $2"; } | cost "$1")
  plain=$({ grep -Ev '^(reading|cut|hold) ' scenario; echo "wait $2"; } | cost "$1")
  if [ "$total" -gt $((2 * busy + 4 * plain + 300)) ]; then
    echo "$1 took $busy ms, and $total ms with the wait, against $plain ms for a plain one"
    exit 1
  fi
}

{
  printf 'start brokers=2 gateways=1 buffer=10000\nhold b1 b2\nhold b2 b1\n'
  seq 10000 | sed 's/.*/reading g1 level &\nwait 1s/'
  printf 'crash b1\nwait 10s\ncrash g1\nrestart b1\nwait 20s\nsettle\n'
} | check "a failover while the links were held" 1w

{
  echo "start brokers=2 gateways=1"
  for value in 1 2; do
    readings 20000 $value
    printf 'wait 3s\nrestart g1\nreading g1 door open\nwait 3s\nhold b1 b2\n'
  done
} | check "a link that works one way" 1d
