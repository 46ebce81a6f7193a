// Which readings a `wipe` removes, and which numbers it gives back.
import server/scenarios
import ../main { expect_output }

test "test readings that are wiped before the link works never show, and leave no gap"
    with scenarios {
  scenario = """
    start brokers=1 gateways=1
    cut g1 b1
    reading g1 smoke alarm
    reading g1 door open
    wait 2s
    wipe g1
    mend g1 b1
    wait 1s
    reading g1 door shut
    wait 1s
    ask b1
    history b1 g1
    """
  printed = """
    [4.000s] b1 says:
      g1 online, session 2 via b1, current: door=shut
    [4.000s] b1 on g1:
      1 at 3.000s, session 2: door=shut
    """
  expect_output(scenario, printed)
}

test "a gateway that's down can be wiped, and no later restart sends its readings" with scenarios {
  scenario = """
    start brokers=2 gateways=1
    network loss=100%
    reading g1 smoke alarm
    wait 7s
    reading g1 door open
    crash g1
    wait 1s
    network
    wipe g1
    wait 2s
    restart g1
    settle
    history b2 g1
    """
  printed = """
    [25.010s] settled, and the running brokers (b1 b2) agree:
      g1 online, session 4 via b1, no readings
    [25.010s] b2 on g1:
      no readings
    """
  expect_output(scenario, printed)
}

test "a gateway can be wiped twice, and another's readings are left alone" with scenarios {
  scenario = """
    start brokers=2 gateways=2
    network loss=100%
    reading g1 smoke alarm
    reading g2 level 7
    wait 1s
    wipe g1
    reading g1 smoke alarm
    reading g2 level 8
    wait 1s
    wipe g1
    reading g1 smoke clear
    wait 1s
    restart g1
    settle
    history b2 g1
    history b1 g2
    """
  printed = """
    [18.000s] settled, and the running brokers (b1 b2) agree:
      g1 online, session 4 via b1, stale from session 3: smoke=clear
      g2 online, session 1 via b2, current: level=8
    [18.000s] b2 on g1:
      1 at 2.000s, session 3: smoke=clear
    [18.000s] b1 on g2:
      1 at 0.000s, session 1: level=7
      2 at 1.000s, session 1: level=8
    """
  expect_output(scenario, printed)
}

test "a wipe gives back the numbers that were pushed out of the buffer too" with scenarios {
  scenario = """
    start brokers=1 gateways=1 buffer=2 keep=3
    cut g1 b1
    reading g1 test 1
    reading g1 test 2
    reading g1 test 3
    reading g1 test 4
    reading g1 test 5
    wait 2s
    wipe g1
    reading g1 level 1
    reading g1 level 2
    reading g1 level 3
    mend g1 b1
    wait 2s
    history b1 g1
    ask b1
    """
  printed = """
    [4.000s] b1 on g1:
      1 missing
      2 at 2.000s, session 2: level=2
      3 at 2.000s, session 2: level=3
    [4.000s] b1 says:
      g1 online, session 2 via b1, current: level=3
    """
  expect_output(scenario, printed)
}

test "a wipe of an empty buffer has the trace of a restart" with scenarios {
  scenario = """
    start brokers=1 gateways=1
    wait 2s
    trace on
    wipe g1
    reading g1 level 7
    wait 40ms
    trace off
    history b1 g1
    """
  printed = """
    [2.010s] g1 -> b1: connect, session 2
    [2.020s] b1 -> g1: ack 0, session 2
    [2.030s] g1 -> b1: heartbeat 1, session 2 level=7
    [2.040s] b1 -> g1: ack 1, session 2
    [2.040s] b1 on g1:
      1 at 2.000s, session 2: level=7
    """
  expect_output(scenario, printed)
}

test "a wipe gives back only the numbers that were never sent" with scenarios {
  scenario = """
    start brokers=1 gateways=1
    reading g1 level 7
    wait 2s
    cut g1 b1
    restart g1
    reading g1 smoke alarm
    wait 1s
    {each("# g1 is running", "crash g1")}
    wipe g1
    wipe g1
    restart g1
    mend g1 b1
    reading g1 door shut
    wait 1s
    history b1 g1
    ask b1
    """
  printed = """
    [4.000s] b1 on g1:
      1 at 0.000s, session 1: level=7
      2 at 3.000s, session 5: door=shut
    [4.000s] b1 says:
      g1 online, session 5 via b1, current: door=shut; stale from session 1: level=7
    """
  expect_output(scenario, printed)
}

test "a wiped reading that was sent keeps its number, even with no ack" with scenarios {
  // The gateway can't tell these faults apart. `record` ends them, and leaves what's held for
  // later.
  alarm = "at 2.000s, session 1: smoke=alarm"
  (fault, at_first, at_last) = each(
    ("hold b1 g1", alarm, alarm),
    ("hold g1 b1", "missing", alarm),
    ("cut g1 b1", "missing", "missing"),
  )
  scenario = """
    start brokers=1 gateways=1
    wait 2s
    {fault}
    reading g1 smoke alarm
    wait 1s
    wipe g1
    record g1 b1
    record b1 g1
    reading g1 smoke clear
    wait 1s
    history b1 g1
    mend g1 b1
    wait 1s
    history b1 g1
    """
  printed = """
    [4.000s] b1 on g1:
      1 {at_first}
      2 at 3.000s, session 2: smoke=clear
    [5.000s] b1 on g1:
      1 {at_last}
      2 at 3.000s, session 2: smoke=clear
    """
  expect_output(scenario, printed)
}

test "a wipe after a crash gives back an unsent number, and not one that's held up" with scenarios {
  scenario = """
    start brokers=1 gateways=1
    wait 2s
    hold g1 b1
    reading g1 smoke alarm
    wait 6s
    reading g1 smoke test
    crash g1
    wipe g1
    record g1 b1
    reading g1 smoke clear
    wait 1s
    history b1 g1
    release g1 b1
    wait 1s
    history b1 g1
    ask b1
    """
  printed = """
    [9.000s] b1 on g1:
      1 missing
      2 at 8.000s, session 3: smoke=clear
    [10.000s] b1 on g1:
      1 at 2.000s, session 1: smoke=alarm
      2 at 8.000s, session 3: smoke=clear
    [10.000s] b1 says:
      g1 online, session 3 via b1, current: smoke=clear
    """
  expect_output(scenario, printed)
}
