// The commands that cut, hold and trace the messages between nodes.
import server/scenarios
import ../main { expect_output }

test "a cut works both ways until it's mended" with scenarios {
  scenario = """
    start brokers=2 gateways=2
    cut b2 b1
    wait 2s
    ask
    mend b1 b2
    wait 2s
    ask
    """
  printed = """
    [2.000s] b1 says:
      g1 online, session 1 via b1, no readings
      g2 never heard of
    [2.000s] b2 says:
      g1 never heard of
      g2 online, session 1 via b2, no readings
    [4.000s] b1 says:
      g1 online, session 1 via b1, no readings
      g2 online, session 1 via b2, no readings
    [4.000s] b2 says:
      g1 online, session 1 via b1, no readings
      g2 online, session 1 via b2, no readings
    """
  expect_output(scenario, printed)
}

test "a held message arrives only when its link is opened" with scenarios {
  opening = each("release g1 b1", "mend g1 b1", "mend b1 g1")
  scenario = """
    start brokers=1 gateways=1
    hold g1 b1
    crash g1
    wait 1s
    ask
    {opening}
    wait 1s
    ask
    """
  printed = """
    [1.000s] b1 says:
      g1 never heard of
    [2.000s] b1 says:
      g1 unconfirmed, session 1 via b1, no readings
    """
  expect_output(scenario, printed)
}

test "a trace shows each message, and whether it was late or lost" with scenarios {
  scenario = """
    start brokers=2 gateways=1
    record g1 b1
    reading g1 level 7
    trace on
    wait 30ms
    cut b1 b2
    crash g1
    restart b1
    release g1 b1
    wait 20ms
    mend b1 b2
    wait 1s
    trace off
    wait 1s
    """
  printed = """
    [0.010s] g1 -> b1: connect, session 1
    [0.020s] b1 -> g1: ack 0, session 1
    [0.030s] g1 -> b1: heartbeat 1, session 1 level=7
    [0.030s] b1 -> b2: death notice, g1 session 1 (lost)
    [0.040s] b1 -> g1: ack 1, session 1
    [0.040s] g1 -> b1: connect, session 1 (sent 40ms ago)
    [0.040s] g1 -> b1: heartbeat 1, session 1 level=7 (sent 20ms ago)
    [0.050s] b1 -> g1: refusal, session 1
    [0.050s] b1 -> g1: refusal, session 1
    [0.282s] b1 -> b2: gossip on 1 gateway
    [0.828s] b2 -> b1: gossip on 1 gateway
    """
  expect_output(scenario, printed)
}

test "a released message arrives despite a later cut, which loses the reply" with scenarios {
  scenario = """
    start brokers=1 gateways=1
    record g1 b1
    reading g1 level 7
    wait 30ms
    crash g1
    wait 10s
    restart b1
    trace on
    release g1 b1
    cut g1 b1
    wait 20ms
    trace off
    ask b1
    """
  printed = """
    [10.040s] g1 -> b1: connect, session 1 (sent 10.04s ago)
    [10.040s] g1 -> b1: heartbeat 1, session 1 level=7 (sent 10.02s ago)
    [10.040s] b1 -> g1: refusal, session 1 (lost)
    [10.040s] b1 -> g1: refusal, session 1 (lost)
    [10.050s] b1 says:
      g1 offline, session 1 via b1, stale from session 1: level=7
    """
  expect_output(scenario, printed)
}
