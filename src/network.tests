import ./nodes { BrokerId, GatewayId }

const b1 = Node.broker(BrokerId(0))
const b2 = Node.broker(BrokerId(1))
const g1 = Node.gateway(GatewayId(0))
const on_time = Fate.arrives_after(latency)

fn to_g1(from: Node, sent_at: Duration = 0s) -> Envelope {
  Envelope { from, sent_at, packet: :to_gateway(GatewayId(0), :refusal(1)) }
}

// Sends 1,000 messages, and returns the fates of all their copies.
fn fates_under(faults: Faults) -> List<Fate> {
  var network = Network(random.new(1)), fates = List<Fate>()
  network.faults = faults
  for _ in 0..1000 { fates.append(network.send(to_g1(b1))) }
  fates
}

test "with no faults, each message arrives once and on time" {
  expect fates_under(Faults {}) == List.filled(1000, on_time)
}

test "messages are lost, delayed and repeated about as often as asked" {
  expect 250 < fates_under(Faults { loss: 30 }).count(fate => fate is :lost) < 350
  expect 250 < fates_under(Faults { late: 30 }).count(fate => fate != on_time) < 350
  expect 1250 < fates_under(Faults { repeat: 30 }).size < 1350
  expect fates_under(Faults { loss: 100 }) == List.filled(1000, Fate.lost)
}

test "no copy is held up for longer than the delay" {
  fates = fates_under(Faults { late: 100, repeat: 100, delay: 2s })
  expect fates.all(fate => fate is :arrives_after(wait) and latency <= wait <= latency + 2s)
}

test "a cut link loses its own messages only" {
  var network = Network(random.new(1))
  network.set_link(b1, g1, :cut)
  expect network.send(to_g1(b1)) == [:lost]
  expect network.send(to_g1(b2)) == [on_time]
}

test "held and recorded messages are released once, in order" {
  var network = Network(random.new(1))
  network.set_link(b1, g1, :held)
  network.set_link(b2, g1, :recorded)
  expect network.send(to_g1(b1, 1s)).is_empty() and network.send(to_g1(b1, 2s)).is_empty()
  expect network.send(to_g1(b2)) == [on_time]

  expect network.release(b1, g1) == [to_g1(b1, 1s), to_g1(b1, 2s)]
  expect network.send(to_g1(b1)) == [on_time]
  expect network.heal() == [to_g1(b2)]
  expect network.heal().is_empty()
}

test "releasing a link leaves the sender's other links held" {
  var network = Network(random.new(1))
  network.set_link(b1, g1, :held)
  _ = network.send(to_g1(b1))
  expect network.release(b1, b2).is_empty()
  expect network.heal() == [to_g1(b1)]
}

test "healing returns the messages of all the links in the order that they were sent" {
  var network = Network(random.new(1))
  for from in [b1, b2] { network.set_link(from, g1, :held) }
  sent = [to_g1(b2), to_g1(b1), to_g1(b2, 1s), to_g1(b1, 2s), to_g1(b2, 2s)]
  for envelope in sent { _ = network.send(envelope) }
  expect network.heal() == sent
}
