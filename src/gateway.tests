const b1 = BrokerId(0)
const b2 = BrokerId(1)
const g1 = GatewayId(0)

fn session(number: SessionNumber, host: BrokerId) -> Connection {
  Connection { gateway: g1, session: number, host }
}

fn connects(number: SessionNumber, host: BrokerId) -> Effects {
  Effects { counter: number, packet: :to_broker(host, :connect(session(number, host))) }
}

fn beats(number: SessionNumber, beat: Beat, readings: [(Text, Text)]) -> Effects {
  listed = SensorValues(readings.map(((sensor, value)) => Reading { sensor, value }))
  Effects { packet: :to_broker(b1, :heartbeat(session(number, b1), beat, listed)) }
}

// Returns g1 in session 8, which b1 has accepted.
fn connected() -> Gateway {
  var gateway = start(g1, 2, 7).0
  _ = gateway.receive(:ack(8, 0))
  gateway
}

test "a gateway starts the session after its saved one, and repeats its request" {
  (started, effects) = start(g1, 2, 7)
  var gateway = started
  expect effects == connects(8, b1)
  expect gateway.tick() == Effects { ..connects(8, b1), counter: none }
  expect gateway.receive(:ack(8, 0)) == beats(8, 1, [])
  expect gateway.tick() == beats(8, 2, [])
}

test "gateways start at different brokers" {
  expect [0, 1, 2].map(id => start(GatewayId(id), 2, 0).0.connection.host) == [b1, b2, b1]
}

test "silent brokers are tried in turn, each with a new session" {
  var gateway = connected()
  for (number, host) in [(9, b2), (10, b1)] {
    for _ in 0..4 { expect gateway.tick().counter is none }
    expect gateway.tick() == connects(number, host)
  }
}

test "only a new ack of this session shows that the broker is alive" {
  var gateway = connected()
  late = each(ToGateway.ack(8, 0), :ack(7, 50), :refusal(7))
  for _ in 0..4 {
    _ = gateway.tick()
    expect gateway.receive(late) == Effects {}
  }

  expect gateway.tick() == connects(9, b2)
}

test "an overtaken ack doesn't show that the broker is alive" {
  var gateway = connected()
  _ = gateway.receive(:ack(8, 1))
  for _ in 0..3 { _ = gateway.tick() }
  expect gateway.receive(:ack(8, 0)) == Effects {}
  _ = gateway.tick()
  expect gateway.tick() == connects(9, b2)
}

test "a gateway stays with a broker that answers" {
  var gateway = connected()
  for beat in 2..30 {
    expect gateway.tick() == beats(8, beat, [])
    expect gateway.receive(:ack(8, beat)) == Effects {}
  }
}

test "heartbeats carry each sensor's latest reading, in the next session too" {
  var gateway = connected()
  expect gateway.relay(Reading { sensor: "level", value: "7" }, 0s).packet
    == beats(8, 2, [("level", "7")]).packet
  _ = gateway.relay(Reading { sensor: "door", value: "open" }, 0s)

  expect gateway.receive(:refusal(8)) == connects(9, b1)
  expect gateway.relay(Reading { sensor: "level", value: "8" }, 0s).packet is none
  expect gateway.receive(:ack(9, 0)) == beats(9, 1, [("door", "open"), ("level", "8")])
}
