import ./presence { SessionNumber }

const b1 = BrokerId(0)
const b2 = BrokerId(1)
const g1 = GatewayId(0)

fn session(number: SessionNumber, host: BrokerId) -> Connection {
  Connection { gateway: g1, session: number, host }
}

fn connects(number: SessionNumber, host: BrokerId) -> Effects {
  Effects {
    disk: Disk { counter: number },
    packet: :to_broker(host, :connect(session(number, host))),
  }
}

fn beats(
  number: SessionNumber,
  beat: Beat,
  values: [(Text, Text)],
  unacked: ReadingLog = ReadingLog(),
) -> Effects {
  listed = SensorValues(values.map(((sensor, value)) => SensorValue { sensor, value }))
  Effects { packet: :to_broker(b1, :heartbeat(session(number, b1), beat, listed, unacked)) }
}

// Returns g1 in session 8, which b1 has accepted.
fn connected() -> Gateway {
  var gateway = start(g1, 2, Disk { counter: 7 }).0
  _ = gateway.receive(:ack(8, 0, 0))
  gateway
}

test "a gateway starts the session after its saved one, and repeats its request" {
  (started, effects) = start(g1, 2, Disk { counter: 7 })
  var gateway = started
  expect effects == connects(8, b1)
  expect gateway.tick() == Effects { ..connects(8, b1), disk: none }
  expect gateway.receive(:ack(8, 0, 0)) == beats(8, 1, [])
  expect gateway.tick() == beats(8, 2, [])
}

test "gateways start at different brokers" {
  expect [0, 1, 2].map(id => start(GatewayId(id), 2, Disk {}).0.connection.host) == [b1, b2, b1]
}

test "silent brokers are tried in turn, each with a new session" {
  var gateway = connected()
  for (number, host) in [(9, b2), (10, b1)] {
    for _ in 0..4 { expect gateway.tick().disk is none }
    expect gateway.tick() == connects(number, host)
  }
}

test "only a new ack of this session shows that the broker is alive" {
  var gateway = connected()
  late = each(ToGateway.ack(8, 0, 0), :ack(7, 50, 0), :refusal(7))
  for _ in 0..4 {
    _ = gateway.tick()
    expect gateway.receive(late) == Effects {}
  }

  expect gateway.tick() == connects(9, b2)
}

test "an overtaken ack doesn't show that the broker is alive" {
  var gateway = connected()
  _ = gateway.receive(:ack(8, 1, 0))
  for _ in 0..3 { _ = gateway.tick() }
  expect gateway.receive(:ack(8, 0, 0)) == Effects {}
  _ = gateway.tick()
  expect gateway.tick() == connects(9, b2)
}

test "a gateway stays with a broker that answers" {
  var gateway = connected()
  for beat in 2..30 {
    expect gateway.tick() == beats(8, beat, [])
    expect gateway.receive(:ack(8, beat, 0)) == Effects {}
  }
}

fn saved(counter: Int, buffer: ReadingLog, sent_through: Int) -> Disk {
  Disk { counter, buffer, sent_through }
}

test "heartbeats carry each sensor's latest value, in the next session too" {
  var gateway = connected()
  effects = gateway.relay(SensorValue { sensor: "level", value: "7" }, 0s)
  first = beats(8, 2, [("level", "7")], gateway.buffer)
  expect effects == Effects { ..first, disk: saved(8, gateway.buffer, 1) }
  _ = gateway.relay(SensorValue { sensor: "door", value: "open" }, 0s)

  expect gateway.receive(:refusal(8))
    == Effects { ..connects(9, b1), disk: saved(9, gateway.buffer, 2) }
  waiting = gateway.relay(SensorValue { sensor: "level", value: "8" }, 0s)
  expect waiting == Effects { disk: saved(9, gateway.buffer, 2) }
  resumed = beats(9, 1, [("door", "open"), ("level", "8")], gateway.buffer)
  expect gateway.receive(:ack(9, 0, 0)) == Effects { ..resumed, disk: saved(9, gateway.buffer, 3) }
}

fn numbers_in(effects: Effects) -> List<Int> {
  some(:to_broker(_, :heartbeat(_, _, _, unacked))) = effects.packet else panic("no heartbeat")
  unacked.list().map(reading => Int(reading.number))
}

test "a heartbeat leaves out just the readings that were acknowledged in its session" {
  var gateway = connected()
  for _ in 0..3 {
    _ = gateway.relay(SensorValue { sensor: "level", value: "7" }, 0s)
  }

  _ = gateway.receive(:ack(7, 9, 3))
  expect numbers_in(gateway.tick()) == [1, 2, 3]
  _ = gateway.receive(:ack(8, 3, 2))
  expect numbers_in(gateway.tick()) == [3]
  _ = gateway.receive(:ack(8, 6, 3))
  expect numbers_in(gateway.tick()) == []

  // That heartbeat had no readings, and its ack takes none back.
  _ = gateway.receive(:ack(8, 7, 0))
  expect numbers_in(gateway.tick()) == []

  _ = gateway.receive(:refusal(8))
  expect numbers_in(gateway.receive(:ack(9, 0, 0))) == [1, 2, 3]
}
