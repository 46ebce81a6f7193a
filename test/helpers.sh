# What the scripts share. This has no #! line, so it isn't run as a test itself.

# Gives g1 this value from each of this many sensors.
readings() { seq "$1" | sed "s/.*/reading g1 s& $2/"; }

# Plays the scenario on standard input, and leaves what it prints in the file `out`. The first
# argument is its name, and a second one is a file to play instead.
timed_run() {
  scenario_name=$1
  shift
  timeout 60 "$PROGRAM" run "$@" > out ||
    { echo "$scenario_name failed, or took over a minute" >&2; exit 1; }
}
