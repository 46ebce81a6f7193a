import ./reading_log { taken }
import ./sensor_values { SensorValue, SensorValues }

const b1 = BrokerId(0)
const b2 = BrokerId(1)
const g1 = GatewayId(0)

fn session(number: SessionNumber, host: BrokerId = b1) -> Connection {
  Connection { gateway: g1, session: number, host }
}

fn level(value: Str) -> SensorValues { SensorValues([SensorValue { sensor: "level", value }]) }

fn heartbeat(from: Connection, beat: Beat, values: SensorValues) -> ToBroker {
  :heartbeat(from, beat, values, ReadingLog())
}

fn answer(status: Status, number: SessionNumber, take last_report: Group) -> Answer {
  Answer { status, session: number, host: b1, last_report }
}

// Returns b1 after it has received these messages.
fn broker_after(received: [ToBroker]) -> Broker {
  var broker = start(b1, [b2], Map()).0
  for message in received { _ = broker.receive(message) }
  broker
}

test "a gateway is online once it has connected and sent a heartbeat" {
  var broker = broker_after([])
  expect broker.ask(g1) is none

  expect broker.receive(:connect(session(1))).packets == [:to_gateway(g1, :ack(1, 0, 0))]
  expect broker.ask(g1) == answer(:unconfirmed, 1, :no_values)

  effects = broker.receive(heartbeat(session(1), 1, level("7")))
  expect effects.packets == [:to_gateway(g1, :ack(1, 1, 0))]
  expect effects.writes == broker.registry
  expect broker.ask(g1) == answer(:online, 1, :current(level("7")))
}

test "a late death notice leaves a newer session online" {
  var broker = broker_after([heartbeat(session(2), 1, level("7"))])
  expect broker.receive(:death_notice(session(1, b2))) == Effects {}
  expect broker.ask(g1) == answer(:online, 2, :current(level("7")))
}

test "a session that has ended is refused, and its values stay stale" {
  var broker = broker_after([heartbeat(session(1), 1, level("7")), :death_notice(session(1))])
  late = each(ToBroker.connect(session(1)), heartbeat(session(1), 2, level("7")))
  expect broker.receive(late).packets == [:to_gateway(g1, :refusal(1))]
  expect broker.ask(g1) == answer(:offline, 1, :stale(1, level("7")))
}

test "a death notice that overtakes its connection message still counts" {
  broker = broker_after([:death_notice(session(1)), :connect(session(1))])
  expect broker.ask(g1) == answer(:offline, 1, :no_values)
}

test "a replaced session's values aren't credited to the new one" {
  var broker = broker_after([heartbeat(session(2), 1, SensorValues())])
  late = heartbeat(session(1), 9, level("7"))
  expect broker.receive(late).packets == [:to_gateway(g1, :refusal(1))]
  expect broker.ask(g1) == answer(:online, 2, :stale(1, level("7")))
}

test "gossip passes on what another broker knows" {
  host = broker_after([heartbeat(session(1), 1, level("7"))])
  var peer = start(b2, [b1], Map()).0
  _ = peer.receive(:gossip(b1, Frozen.of(host.registry)))
  expect peer.ask(g1) == answer(:online, 1, :current(level("7")))
}

test "each tick sends the whole registry to every peer" {
  b3 = BrokerId(2)
  var broker = start(b1, [b2, b3], Map()).0
  _ = broker.receive(:connect(session(1)))
  gossip = ToBroker.gossip(b1, Frozen.of(broker.registry))
  expect broker.tick().packets == [:to_broker(b2, gossip), :to_broker(b3, gossip)]
}

test "a silent session is ended after 5 ticks by its host, and after 10 by another broker" {
  (host, timeout) = each((b1, 5), (b2, 10))
  var broker = broker_after([heartbeat(session(1, host), 1, level("7"))])
  for _ in 0..timeout { _ = broker.tick() }
  expect broker.ask(g1)?.status == :online

  effects = broker.tick()
  expect broker.ask(g1)?.status == :offline
  expect effects.writes == broker.registry
  expect effects.packets[0] == :to_broker(b2, :death_notice(session(1, host)))

  // From then on, gossip carries the news.
  expect broker.tick().packets == [:to_broker(b2, :gossip(b1, Frozen.of(broker.registry)))]
}

test "new heartbeats keep a session alive" {
  var broker = broker_after([])
  for beat in 1..30 {
    _ = broker.receive(heartbeat(session(1), beat, level("7")))
    _ = broker.tick()
  }

  expect broker.ask(g1)?.status == :online
}

test "repeats and an older session's heartbeats don't keep a session alive" {
  var broker = broker_after([])
  for beat in 1..=6 {
    _ = broker.receive(heartbeat(session(2), 1, SensorValues()))
    _ = broker.receive(:connect(session(2)))
    _ = broker.receive(heartbeat(session(1), beat, level("{beat}")))
    _ = broker.tick()
  }

  expect broker.ask(g1) == answer(:offline, 2, :stale(1, level("6")))
}

test "a restart ends the sessions that the broker hosted" {
  before = broker_after([heartbeat(session(1), 1, level("7"))])
  (broker, effects) = start(b1, [b2], before.registry)
  expect broker.ask(g1) == answer(:offline, 1, :stale(1, level("7")))
  expect effects.writes == broker.registry
  expect effects.packets == [:to_broker(b2, :death_notice(session(1)))]
}

test "after a restart, another broker's session is unconfirmed until there's a new heartbeat" {
  before = broker_after([heartbeat(session(1), 1, level("7"))])
  var peer = start(b2, [b1], before.registry).0
  _ = peer.receive(:gossip(b1, Frozen.of(before.registry)))
  expect peer.ask(g1) == answer(:unconfirmed, 1, :stale(1, level("7")))

  after = broker_after([heartbeat(session(1), 2, level("8"))])
  _ = peer.receive(:gossip(b1, Frozen.of(after.registry)))
  expect peer.ask(g1) == answer(:online, 1, :current(level("8")))
}

test "a saved session that's never confirmed times out" {
  before = broker_after([heartbeat(session(1), 1, level("7"))])
  var peer = start(b2, [b1], before.registry).0
  for _ in 0..=10 { _ = peer.tick() }
  expect peer.ask(g1) == answer(:offline, 1, :stale(1, level("7")))
}

test "a peer is silent from the sixth tick after its gossip, even if that's empty or a repeat" {
  var broker = broker_after([])
  for _ in 0..3 {
    for _ in 0..5 { _ = broker.tick() }
    expect broker.silent_peers().is_empty()
    _ = broker.tick()
    expect broker.silent_peers() == [b2]

    _ = broker.receive(:gossip(b2, Frozen.of(Map())))
    expect broker.silent_peers().is_empty()
  }
}

test "an ack covers its own heartbeat's readings, whatever else the broker has" {
  var broker = broker_after([:heartbeat(session(1), 2, level("7"), taken([5, 6]))])
  effects = broker.receive(:heartbeat(session(1), 1, level("7"), taken([1, 2])))
  expect effects.packets == [:to_gateway(g1, :ack(1, 1, 2))]
  expect effects.writes == broker.registry and broker.history(g1) == taken([1, 2, 5, 6])
  expect broker.receive(:connect(session(1))).packets == [:to_gateway(g1, :ack(1, 0, 0))]
}

test "a refused heartbeat's readings are kept and shared, and are no sign of life" {
  var broker = broker_after([:connect(session(2))]), peer = start(b2, [b1], Map()).0
  for beat in 1..=6 {
    late = ToBroker.heartbeat(session(1), beat, level("7"), taken([beat]))
    expect broker.receive(late).packets == [:to_gateway(g1, :refusal(1))]
    _ = broker.tick()
  }

  _ = peer.receive(:gossip(b1, Frozen.of(broker.registry)))
  expect broker.ask(g1)?.status == :offline
  expect peer.history(g1) == taken([1, 2, 3, 4, 5, 6])
}

test "a reading expires once there's one that's `keep` higher, and doesn't come back" {
  var broker = start(b1, [b2], Map(), keep: 3).0
  first = ToBroker.heartbeat(session(1), 1, level("7"), taken([1, 2, 3, 4]))
  _ = broker.receive(first)
  expect broker.history(g1) == taken([2, 3, 4])

  _ = broker.receive(:heartbeat(session(1), 2, level("7"), taken([6])))
  expect broker.receive(first).writes.is_empty()
  expect broker.history(g1) == taken([4, 6])
}
