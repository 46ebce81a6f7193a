#!/bin/sh
# Ends scenarios with a long wait in which nothing happens. Each wait has to take about as long as
# it would have with no readings, and with every link open.
set -eu
. "$(dirname "$0")/helpers.sh"

# Plays the scenario on standard input, and prints the processor time that it took, in milliseconds.
# Other work on the machine changes that far less than the time on the clock.
cost() (
  timed_run "$1"
  times > spent
  awk -F '[ms ]+' 'NR == 2 { printf "%d\n", 60000 * ($1 + $3) + 1000 * ($2 + $4) }' spent
)

# Takes a name and the length of the wait, and the scenario on standard input.
check() {
  cat > scenario
  busy=$(cost "$1" < scenario)
  total=$({ cat scenario; echo "wait $2"; } | cost "$1")
  plain=$({ grep -Ev '^(reading|cut|hold) ' scenario; echo "wait $2"; } | cost "$1")
  if [ "$total" -gt $((2 * busy + 4 * plain + 300)) ]; then
    echo "$1 took $busy ms, and $total ms with the wait, against $plain ms for a plain one"
    exit 1
  fi
}

{
  printf 'start brokers=2 gateways=1 buffer=10000\nhold b1 b2\nhold b2 b1\n'
  seq 10000 | sed 's/.*/reading g1 level &\nwait 1s/'
  printf 'crash b1\nwait 10s\ncrash g1\nrestart b1\nwait 20s\nsettle\n'
} | check "a failover while the links were held" 1w

# On a bad network the gateway keeps losing its session, so the archives never stop changing.
for faults in "loss=0%" "loss=30%" "late=50% repeat=50% delay=1h"; do
  {
    echo "start brokers=2 gateways=1"
    for value in 1 2; do
      readings 20000 $value
      printf 'wait 3s\nrestart g1\nreading g1 door open\nwait 3s\nhold b1 b2\n'
    done
    echo "network $faults"
  } | check "a link that works one way, with $faults" 1d
done

{
  echo "start brokers=2 gateways=1 buffer=20000"
  for value in 1 2; do
    echo "restart g1"
    readings 20000 $value
    printf 'restart g1\nwait 3s\nhold b1 b2\n'
  done
} | check "a one-way link, and readings that came after their session" 1d

{
  echo "start brokers=1 gateways=1"
  seq 5000 | sed 's/.*/restart g1\nreading g1 s& last\nwait 2s/'
  echo "crash g1"
} | check "a session for each sensor" 6w

# Prints a scenario that leaves the brokers with thousands of readings. They may have different
# ones, or have come by the same ones apart, and any link may be left held, cut or one-way.
draw() {
  awk -v seed="$1" '
    function below(n) { seed = seed * 16807 % 2147483647; return int(seed / 2147483647 * n) }
    function one_of(words, list) { return list[1 + below(split(words, list))] }
    function broker() { return "b" (1 + below(brokers)) }

    function change_link(action, from, to) {
      if (action == "one-way") print "cut", from, to "\nrelease", to, from
      else print action, from, to
    }

    # A broker only falls behind if none of its peers can reach it.
    function change_links_to(to, action, is_mutual, at) {
      action = one_of("hold hold hold cut one-way mend")
      is_mutual = below(2)
      for (at = 1; at <= brokers; at++) {
        if ("b" at == to) continue
        change_link(action, "b" at, to)
        if (is_mutual) change_link(action, to, "b" at)
      }

      if (below(4) == 0) change_link(one_of("hold cut one-way mend"), to, "g1")
    }

    function take_readings(sensors, pause, at) {
      sensors = one_of("1 5000 5000 5000")
      pause = one_of("0s 2ms")
      for (at = 0; at < 5000; at++) print "reading g1 s" at % sensors, ++value "\nwait", pause
    }

    BEGIN {
      for (step = 0; step < 3; step++) below(1)
      brokers = one_of("2 2 3 4")
      print "start brokers=" brokers, "gateways=1 seed=" seed,
        "buffer=" one_of("1 1000 100000 100000"), "keep=" one_of("1 10000 100000 100000")
      for (round = 1 + below(3); round > 0; round--) {
        if (below(2)) change_links_to(broker())
        print "network loss=" one_of("0% 30% 100%")
        take_readings()
        print "network\nwait 6s"
        if (below(2)) change_links_to(broker())
        node = one_of("g1 b1 " broker())
        print "crash", node "\nwait", one_of("0s 12s 12s") "\nrestart", node
        if (below(2)) print "reading g1 door open"
        print "wait 3s"
      }

      if (below(3)) print "crash g1\nwait 20s"
      if (below(2)) print "settle"
      print "wait 1m"
      if (below(2)) print "network loss=30% late=30%"
    }'
}

for seed in $(seq 100); do draw "$seed" | check "the scenario from seed $seed" 3h; done
