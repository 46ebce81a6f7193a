// The numbered readings that `history` shows, and those that it calls missing or expired.
import server/scenarios { CommandResult, run_command }
import ../main { expect_output, with_tool }

test "a history has the readings that were taken during a failover" with scenarios {
  scenario = """
    start brokers=2 gateways=1
    wait 2s
    crash b1
    reading g1 door open
    wait 1500ms
    reading g1 door shut
    wait 8s
    reading g1 level 7
    settle
    history b2 g1
    history b2 g1 door
    history b2 g1 pump
    history b1 g1
    """
  printed = """
    [31.510s] settled, and the running brokers (b2) agree:
      g1 online, session 2 via b2, current: door=shut level=7
    [31.510s] b2 on g1:
      warning: no recent news from b1
      1 at 2.000s, session 1: door=open
      2 at 3.500s, session 1: door=shut
      3 at 11.500s, session 2: level=7
    [31.510s] b2 on g1:
      warning: no recent news from b1
      1 at 2.000s, session 1: door=open
      2 at 3.500s, session 1: door=shut
    [31.510s] b2 on g1:
      warning: no recent news from b1
      no readings
    [31.510s] b1 is down
    """
  expect_output(scenario, printed)
}

test "a late heartbeat fills a gap that the buffer had lost" with scenarios {
  scenario = """
    start brokers=2 gateways=1 buffer=2
    reading g1 level 1
    wait 2s
    hold g1 b1
    reading g1 door open
    reading g1 door shut
    reading g1 level 2
    reading g1 level 3
    wait 9s
    crash g1
    wait 12s
    history b2 g1
    history b2 g1 door
    release g1 b1
    wait 3s
    history b2 g1
    ask b2
    """
  printed = """
    [23.000s] b2 on g1:
      1 at 0.000s, session 1: level=1
      2 to 3 missing
      4 at 2.000s, session 1: level=2
      5 at 2.000s, session 1: level=3
    [23.000s] b2 on g1:
      2 to 3 missing
    [26.000s] b2 on g1:
      1 at 0.000s, session 1: level=1
      2 at 2.000s, session 1: door=open
      3 at 2.000s, session 1: door=shut
      4 at 2.000s, session 1: level=2
      5 at 2.000s, session 1: level=3
    [26.000s] b2 says:
      g1 offline, session 2 via b2, stale from session 2: door=shut level=3
    """
  expect_output(scenario, printed)
}

test "a reading that was unsent at a crash arrives later, as a stale value" with scenarios {
  scenario = """
    start brokers=2 gateways=1
    history b1 g1
    reading g1 door shut
    wait 2s
    cut g1 b1
    reading g1 door open
    wait 1s
    crash g1
    reading g1 level 6
    mend g1 b1
    wait 1s
    ask b1
    restart g1
    reading g1 level 7
    reading g1 level 7
    wait 3s
    ask b2
    history b2 g1
    """
  printed = """
    [0.000s] b1 on g1:
      no readings
    [4.000s] b1 says:
      g1 online, session 1 via b1, current: door=shut
    [7.000s] b2 says:
      g1 online, session 2 via b1, current: level=7; stale from session 1: door=open
    [7.000s] b2 on g1:
      1 at 0.000s, session 1: door=shut
      2 at 2.000s, session 1: door=open
      3 at 4.000s, session 2: level=7
      4 at 4.000s, session 2: level=7
    """
  expect_output(scenario, printed)
}

test "an expired reading still counts as a value, after a restart too" with scenarios {
  scenario = """
    start brokers=2 gateways=1 keep=2
    wait 2s
    cut g1 b1
    reading g1 door open
    wait 1s
    restart g1
    mend g1 b1
    reading g1 level 1
    reading g1 level 2
    wait 3s
    history b2 g1
    reading g1 level 3
    wait 3s
    crash b1
    restart b2
    history b2 g1
    history b2 g1 door
    ask b2
    """
  printed = """
    [6.000s] b2 on g1:
      1 expired
      2 at 3.000s, session 2: level=1
      3 at 3.000s, session 2: level=2
    [9.000s] b2 on g1:
      1 to 2 expired
      3 at 3.000s, session 2: level=2
      4 at 6.000s, session 2: level=3
    [9.000s] b2 on g1:
      1 to 2 expired
    [9.000s] b2 says:
      g1 unconfirmed, session 2 via b1, stale from session 2: level=3; stale from session 1: door=open
    """
  expect_output(scenario, printed)
}

test "readings that only a dead broker had come again from the buffer" with scenarios {
  scenario = """
    start brokers=3 gateways=1
    cut b1 b2
    cut b1 b3
    record g1 b1
    wait 2s
    reading g1 door open
    wait 1s
    reading g1 door shut
    wait 1s
    history b1 g1
    history b3 g1
    crash b1
    restart g1
    wait 9s
    history b3 g1
    ask b3
    restart b1
    settle
    history b1 g1
    """
  printed = """
    [4.000s] b1 on g1:
      1 at 2.000s, session 1: door=open
      2 at 3.000s, session 1: door=shut
    [4.000s] b3 on g1:
      no readings
    [13.000s] b3 on g1:
      warning: no recent news from b1
      1 at 2.000s, session 1: door=open
      2 at 3.000s, session 1: door=shut
    [13.000s] b3 says:
      warning: no recent news from b1
      g1 online, session 3 via b2, stale from session 1: door=shut
    [28.010s] settled, and the running brokers (b1 b2 b3) agree:
      g1 online, session 3 via b2, stale from session 1: door=shut
    [28.010s] b1 on g1:
      1 at 2.000s, session 1: door=open
      2 at 3.000s, session 1: door=shut
    """
  expect_output(scenario, printed)
}

test "a history accounts for every number, and an unknown gateway is a mistake" with scenarios {
  scenario = """
    start brokers=1 gateways=1 buffer=1 keep=3
    reading g1 a 1
    reading g1 b 2
    reading g1 a 3
    reading g1 b 4
    wait 1s
    history b1 g1
    {each("# b1 is running", "crash b1")}
    history b1 g2
    say not reached
    """
  stdout = """
    [1.000s] b1 on g1:
      1 expired
      2 to 3 missing
      4 at 0.000s, session 1: b=4

    """
  stderr = "presence: line 9: there's no g2 among 1 broker and 1 gateway\n"
  with_tool(() => {
    expect run_command("run", input: scenario) == CommandResult { exit_code: 2, stdout, stderr }
  })
}
