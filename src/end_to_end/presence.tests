// Who is shown as online, as operators ask, nodes die and the network settles.
import server/scenarios
import ../main { expect_output }

test "an operator can ask any broker" with scenarios {
  scenario = """
    start brokers=2 gateways=3
    crash g3
    cut g3 b1
    reading g1 level 7
    reading g1 door open
    wait 2s
    crash b1
    ask
    """
  printed = """
    [2.000s] b1 is down
    [2.000s] b2 says:
      g1 online, session 1 via b1, current: door=open level=7
      g2 online, session 1 via b2, no readings
      g3 never heard of
    """
  expect_output(scenario, printed)
}

test "settling shows what the brokers agree on" with scenarios {
  scenario = """
    start gateways=2
    reading g2 level 7
    wait 2s
    crash b1
    crash g2
    settle
    say Now the rest.
    crash b2
    crash b3
    settle
    """
  printed = """
    [22.000s] settled, and the running brokers (b2 b3) agree:
      g1 online, session 2 via b2, no readings
      g2 offline, session 1 via b2, stale from session 1: level=7
    Now the rest.
    [52.000s] settled, but every broker is down
    """
  expect_output(scenario, printed)
}

test "each late message that's news shows a dead gateway as online for 11 more seconds"
    with scenarios {
  scenario = """
    start brokers=3 gateways=1
    hold b1 b3
    hold b2 b3
    wait 3s
    cut b1 b2
    wait 3s
    crash g1
    crash b1
    crash b2
    wait 60s
    ask b3
    release b2 b3
    wait 8s
    ask b3
    release b1 b3
    wait 9s
    ask b3
    wait 2100ms
    ask b3
    """
  printed = """
    [66.000s] b3 says:
      warning: no recent news from b1 b2
      g1 never heard of
    [74.000s] b3 says:
      warning: no recent news from b1 b2
      g1 online, session 1 via b1, no readings
    [83.000s] b3 says:
      warning: no recent news from b1 b2
      g1 online, session 1 via b1, no readings
    [85.100s] b3 says:
      warning: no recent news from b1 b2
      g1 offline, session 1 via b1, no readings
    """
  expect_output(scenario, printed)
}

test "a dead gateway is online for as long as late messages bring news of it" with scenarios {
  scenario = """
    start brokers=2 gateways=1
    network repeat=100% delay=60s
    crash b2
    wait 60s
    crash g1
    crash b1
    restart b2
    wait 2s
    ask b2
    wait 20s
    ask b2
    wait 2s
    ask b2
    """
  printed = """
    [62.000s] b2 says:
      g1 online, session 1 via b1, no readings
    [82.000s] b2 says:
      g1 online, session 1 via b1, no readings
    [84.000s] b2 says:
      g1 offline, session 1 via b1, no readings
    """
  expect_output(scenario, printed)
}
