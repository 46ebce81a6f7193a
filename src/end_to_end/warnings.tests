// When an answer warns that a peer is silent.
import server/scenarios
import ../main { expect_output }

test "a broker that's cut off warns of it, until the link is mended" with scenarios {
  scenario = """
    start brokers=2 gateways=1
    reading g1 smoke clear
    wait 3s
    cut b1 b2
    reading g1 smoke alarm
    wait 3s
    ask b2
    wait 5s
    ask b2
    wait 5s
    ask
    mend b1 b2
    wait 4s
    ask b2
    """
  printed = """
    [6.000s] b2 says:
      g1 online, session 1 via b1, current: smoke=clear
    [11.000s] b2 says:
      warning: no recent news from b1
      g1 online, session 1 via b1, current: smoke=clear
    [16.000s] b1 says:
      warning: no recent news from b2
      g1 online, session 1 via b1, current: smoke=alarm
    [16.000s] b2 says:
      warning: no recent news from b1
      g1 offline, session 1 via b1, stale from session 1: smoke=clear
    [20.000s] b2 says:
      g1 online, session 2 via b1, current: smoke=alarm
    """
  expect_output(scenario, printed)
}

test "a history that may lack a dead broker's readings has a warning" with scenarios {
  scenario = """
    start brokers=2 gateways=1
    reading g1 smoke clear
    wait 3s
    cut b1 b2
    reading g1 smoke alarm
    wait 2s
    crash b1
    crash g1
    settle
    history b2 g1
    history b2 g1 door
    ask
    restart b1
    wait 2s
    history b2 g1
    """
  printed = """
    [25.000s] settled, and the running brokers (b2) agree:
      g1 offline, session 1 via b1, stale from session 1: smoke=clear
    [25.000s] b2 on g1:
      warning: no recent news from b1
      1 at 0.000s, session 1: smoke=clear
    [25.000s] b2 on g1:
      warning: no recent news from b1
      no readings
    [25.000s] b1 is down
    [25.000s] b2 says:
      warning: no recent news from b1
      g1 offline, session 1 via b1, stale from session 1: smoke=clear
    [27.000s] b2 on g1:
      1 at 0.000s, session 1: smoke=clear
      2 at 3.000s, session 1: smoke=alarm
    """
  expect_output(scenario, printed)
}

test "a peer's late gossip ends its silence, and news that another relays doesn't" with scenarios {
  scenario = """
    start brokers=3 gateways=1
    wait 2s
    hold b1 b3
    wait 7s
    reading g1 level 7
    wait 3s
    ask
    crash b1
    wait 1s
    release b1 b3
    wait 10ms
    ask b3
    wait 4900ms
    ask b3
    wait 1200ms
    ask b3
    """
  printed = """
    [12.000s] b1 says:
      g1 online, session 1 via b1, current: level=7
    [12.000s] b2 says:
      g1 online, session 1 via b1, current: level=7
    [12.000s] b3 says:
      warning: no recent news from b1
      g1 online, session 1 via b1, current: level=7
    [13.010s] b3 says:
      g1 online, session 1 via b1, current: level=7
    [17.910s] b3 says:
      g1 online, session 2 via b2, current: level=7
    [19.110s] b3 says:
      warning: no recent news from b1
      g1 online, session 2 via b2, current: level=7
    """
  expect_output(scenario, printed)
}

test "silent peers are named in order of number, and a restart begins the count again"
    with scenarios {
  scenario = """
    start brokers=11 gateways=0
    crash b10
    crash b2
    crash b9
    wait 4900ms
    ask b1
    wait 1200ms
    ask b1
    restart b1
    ask b1
    wait 4900ms
    ask b1
    wait 1200ms
    ask b1
    restart b9
    wait 2s
    ask b1
    """
  printed = """
    [4.900s] b1 says:
    [6.100s] b1 says:
      warning: no recent news from b2 b9 b10
    [6.100s] b1 says:
    [11.000s] b1 says:
    [12.200s] b1 says:
      warning: no recent news from b2 b9 b10
    [14.200s] b1 says:
      warning: no recent news from b2 b10
    """
  expect_output(scenario, printed)
}

test "a death notice doesn't end its sender's silence" with scenarios {
  scenario = """
    start brokers=2 gateways=1
    wait 2s
    cut b1 b2
    wait 7s
    mend b1 b2
    restart b1
    wait 10ms
    ask b2
    """
  printed = """
    [9.010s] b2 says:
      warning: no recent news from b1
      g1 offline, session 1 via b1, no readings
    """
  expect_output(scenario, printed)
}

test "after a failover, each side of a split warns of the other until late gossip arrives"
    with scenarios {
  scenario = """
    start brokers=3 gateways=1
    reading g1 level 7
    wait 2s
    cut b1 b2
    cut b1 b3
    hold b1 b3
    cut g1 b1
    wait 8s
    reading g1 level 8
    wait 2s
    ask b1
    ask b3
    release b1 b3
    wait 10ms
    ask b3
    """
  printed = """
    [12.000s] b1 says:
      warning: no recent news from b2 b3
      g1 offline, session 1 via b1, stale from session 1: level=7
    [12.000s] b3 says:
      warning: no recent news from b1
      g1 online, session 2 via b2, current: level=8
    [12.010s] b3 says:
      g1 online, session 2 via b2, current: level=8
    """
  expect_output(scenario, printed)
}
