// Each sensor's last value, and whether it's shown as current or stale.
import server/scenarios
import ../main { expect_output }

test "a gateway's restart leaves its other sensors' values, as stale" with scenarios {
  scenario = """
    start brokers=2 gateways=1
    reading g1 level 7
    reading g1 door open
    wait 2s
    restart g1
    reading g1 level 8
    wait 3s
    ask b2
    reading g1 door shut
    wait 3s
    ask b2
    """
  printed = """
    [5.000s] b2 says:
      g1 online, session 2 via b1, current: level=8; stale from session 1: door=open
    [8.000s] b2 says:
      g1 online, session 2 via b1, current: door=shut level=8
    """
  expect_output(scenario, printed)
}

test "stale values are grouped by session, and outlast a broker's restart" with scenarios {
  scenario = """
    start brokers=2 gateways=1
    reading g1 temp 20
    reading g1 level 7
    reading g1 door open
    wait 2s
    restart g1
    reading g1 level 8
    wait 2s
    restart g1
    reading g1 pump on
    wait 3s
    crash b1
    restart b2
    ask b2
    crash g1
    wait 12s
    ask b2
    """
  printed = """
    [7.000s] b2 says:
      g1 unconfirmed, session 3 via b1, stale from session 3: pump=on; stale from session 2: level=8; stale from session 1: door=open temp=20
    [19.000s] b2 says:
      warning: no recent news from b1
      g1 offline, session 3 via b1, stale from session 3: pump=on; stale from session 2: level=8; stale from session 1: door=open temp=20
    """
  expect_output(scenario, printed)
}

test "a gateway that moves makes current only the values that it holds" with scenarios {
  scenario = """
    start brokers=2 gateways=1
    reading g1 door open
    wait 2s
    restart g1
    reading g1 level 8
    wait 3s
    crash b1
    wait 8s
    ask b2
    """
  printed = """
    [13.000s] b2 says:
      warning: no recent news from b1
      g1 online, session 3 via b2, current: level=8; stale from session 1: door=open
    """
  expect_output(scenario, printed)
}

test "an old session's late heartbeats add a sensor, and displace nothing" with scenarios {
  // A buffer of one has lost the door's reading by the time that g1 reaches b2.
  (setting, buffered) = each(("", "; stale from session 1: door=open"), ("buffer=1", ""))
  scenario = """
    start brokers=2 gateways=1 {setting}
    wait 2s
    hold g1 b1
    reading g1 level 7
    reading g1 door open
    wait 1s
    restart g1
    reading g1 level 8
    wait 8s
    ask b2
    release g1 b1
    wait 3s
    ask
    """
  printed = """
    [11.000s] b2 says:
      g1 online, session 3 via b2, current: level=8{buffered}
    [14.000s] b1 says:
      g1 online, session 3 via b2, current: level=8; stale from session 1: door=open
    [14.000s] b2 says:
      g1 online, session 3 via b2, current: level=8; stale from session 1: door=open
    """
  expect_output(scenario, printed)
}

test "brokers that heard different sessions share their values as they settle" with scenarios {
  // A buffer of one has lost the door's reading by the time that g1 reaches b2.
  (setting, buffered) = each(("", "; stale from session 1: door=open"), ("buffer=1", ""))
  scenario = """
    start brokers=2 gateways=1 {setting}
    cut b1 b2
    reading g1 door open
    reading g1 level 7
    wait 2s
    cut g1 b1
    restart g1
    reading g1 level 8
    wait 8s
    ask
    settle
    """
  printed = """
    [10.000s] b1 says:
      warning: no recent news from b2
      g1 offline, session 1 via b1, stale from session 1: door=open level=7
    [10.000s] b2 says:
      warning: no recent news from b1
      g1 online, session 3 via b2, current: level=8{buffered}
    [25.000s] settled, and the running brokers (b1 b2) agree:
      g1 online, session 3 via b2, current: level=8; stale from session 1: door=open
    """
  expect_output(scenario, printed)
}

test "readings that come after their session are grouped with its reported values" with scenarios {
  scenario = """
    start brokers=2 gateways=1
    reading g1 temp 20
    reading g1 door shut
    reading g1 pump off
    wait 2s
    cut g1 b1
    reading g1 door open
    wait 1s
    restart g1
    mend g1 b1
    reading g1 pump on
    reading g1 level 6
    wait 2s
    cut g1 b1
    reading g1 flow 3
    wait 1s
    restart g1
    mend g1 b1
    reading g1 level 7
    wait 3s
    ask b2
    crash g1
    settle
    """
  printed = """
    [9.000s] b2 says:
      g1 online, session 3 via b1, current: level=7; stale from session 2: flow=3 pump=on; stale from session 1: door=open temp=20
    [24.000s] settled, and the running brokers (b1 b2) agree:
      g1 offline, session 3 via b1, stale from session 3: level=7; stale from session 2: flow=3 pump=on; stale from session 1: door=open temp=20
    """
  expect_output(scenario, printed)
}
