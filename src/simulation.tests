import sim
import ./answer { Status }
import ./audit { Violation }
import ./display
import ./messages { Connection }
import ./network { Percent }
import ./reading_log { Capacity, default_keep }

const b1 = Node.broker(BrokerId(0))
const b2 = Node.broker(BrokerId(1))
const b3 = Node.broker(BrokerId(2))
const g1 = Node.gateway(GatewayId(0))

fn Simulation.pass(edit self, length: Duration) {
  @wait(length, (_, _) => {})
}

fn Simulation.cut(edit self, a: Node, b: Node) {
  @set_link(a, b, :cut)
  @set_link(b, a, :cut)
}

// Whether every running broker shows g1 with this status and session.
fn Simulation.all_show(self, status: Status, session: Int) -> Bool {
  @running_brokers().all(id => {
    @ask(id, GatewayId(0)) is some(answer) and answer.status == status and answer.session == session
  })
}

// Returns three brokers, which all show g1 online in session 1, through b1.
fn running(seed: Int) -> Simulation {
  var simulation = Simulation(Setup { gateways: 1, seed })
  simulation.pass(2s)
  expect simulation.all_show(:online, 1)
  simulation
}

test "on a good network, a session lasts" {
  var simulation = running(each(1..5))
  simulation.pass(5m)
  expect simulation.all_show(:online, 1)
}

test "every broker learns that a gateway has died, and that it's back" {
  var simulation = running(each(1..5))
  simulation.crash(g1)
  simulation.pass(7s)
  expect simulation.all_show(:offline, 1)

  simulation.restart(g1)
  simulation.pass(2s)
  expect simulation.all_show(:online, 2)
}

test "restarting a running gateway crashes it first" {
  var simulation = running(each(1..5))
  simulation.relay(GatewayId(0), SensorValue { sensor: "level", value: "7" })
  simulation.restart(g1)
  simulation.pass(2s)

  // The new session has lost the reading, so it's still the old one's.
  expect simulation.all_show(:online, 2)
  expect simulation.all_answers().all(answer => answer?.last_report is some(:stale(1, _)))
}

test "restarting a running broker crashes it first" {
  var simulation = running(each(1..5))
  for broker in [b1, b2] { simulation.restart(broker) }
  statuses = simulation.all_answers().filter_map(answer => answer?.status)
  expect statuses == [:offline, :unconfirmed, :online]
}

test "crashing a node that's down does nothing" {
  node = each(b1, g1)
  var once = running(1), twice = running(1)
  once.crash(node)
  for _ in 0..2 { twice.crash(node) }
  expect not twice.is_running(node)

  once.restart(node)
  twice.restart(node)
  expect twice.is_running(node)
  once.pass(2s)
  twice.pass(2s)
  expect twice.all_answers() == once.all_answers() and twice.all_show(:online, 2)
}

test "a gateway whose broker dies moves to another" {
  var simulation = running(each(1..5))
  simulation.crash(b1)
  simulation.pass(7s)
  expect simulation.all_show(:online, 2)
}

test "a gateway that dies along with its broker goes offline" {
  var simulation = running(each(1..5))
  simulation.crash(b1)
  simulation.crash(g1)
  simulation.pass(12s)
  expect simulation.all_show(:offline, 1)
}

test "a death notice that's held up doesn't hurt the next session" {
  var simulation = running(each(1..5)), notices = 0

  // At first b1 hears nothing, or it might learn of session 2 before it gives up on session 1.
  for other in [g1, b2, b3] { simulation.cut(b1, other) }
  simulation.set_link(b1, b3, :held)
  simulation.pass(10s)
  simulation.release(b2, b1)
  simulation.pass(10s)
  simulation.release(b1, b3)
  for _ in 0..100 {
    simulation.wait(10ms, (_, event) => {
      if event is :arrival(sent) and sent.packet is :to_broker(_, :death_notice(_)) { notices += 1 }
    })

    expect simulation.all_show(:online, 2)
  }

  expect notices == 1
}

test "news goes around a broken link between two brokers" {
  var simulation = running(each(1..5))
  simulation.cut(b1, b2)
  simulation.pass(1m)
  expect simulation.all_show(:online, 1)
}

test "a session that a cut-off broker gave up on is replaced once the link is back" {
  var simulation = running(each(1..5))
  for other in [b1, b2] { simulation.cut(b3, other) }
  simulation.pass(15s)
  expect simulation.ask(BrokerId(0), GatewayId(0))?.status == :online
  expect simulation.ask(BrokerId(2), GatewayId(0))?.status == :offline

  simulation.release(b1, b3)
  simulation.release(b3, b1)
  simulation.pass(5s)
  expect simulation.all_show(:online, 2)
}

// Returns how long each copy of g1's first message took to arrive, under these faults.
fn delays_under(faults: Faults, seed: Int = 1) -> List<Duration> {
  var simulation = Simulation(Setup { gateways: 1, seed }), delays = List<Duration>()
  simulation.set_faults(faults)
  simulation.settle((now, event) => {
    if event is :arrival(sent) and sent.sent_at == 0s { delays.push(now) }
  })

  delays
}

test "a message meets the faults that are set as it leaves, even if settling comes next" {
  expect delays_under(Faults {}) == [latency]
  expect delays_under(Faults { loss: 100 }).is_empty()
  expect delays_under(Faults { late: 100 }) is [only] and only > latency
  expect delays_under(Faults { repeat: 100 }) is [first, again]
    and first == latency
    and again > latency
}

test "the seed decides the network's luck" {
  expect delays_under(Faults { late: 100 }, 1) != delays_under(Faults { late: 100 }, 2)
}

test "every broker gossips to every other" {
  var simulation = Simulation(Setup { brokers: 12, gateways: 0 }), links = Set<(Node, Node)>()
  simulation.wait(1s + latency, (_, event) => {
    if event is :arrival(sent) { _ = links.add((sent.from, sent.packet.destination())) }
  })

  expect links.size == 12 * 11 and links.all(((from, to)) => from != to)
}

// Settles, which checks the brokers' answers, and then sees that they stay right and don't change.
fn Simulation.settle_for_good(edit self) {
  @settle((_, _) => {})
  settled = @all_answers()
  down = @setup.broker_ids().filter(id => not @is_running(:broker(id)))
  for _ in 0..60 {
    @pass(250ms)
    expect @all_answers() == settled
    for broker in @running_brokers() { expect @silent_peers(broker) == down }
  }
}

fn Simulation.all_answers(self) -> List<Answer?> {
  @running_brokers().flat_map(broker => @setup.gateway_ids().map(id => @ask(broker, id)))
}

test "settling waits for a message that's minutes late" {
  var simulation = running(1)
  simulation.set_faults(Faults { late: 100, delay: 5m })
  simulation.pass(20s)
  simulation.crash(g1)
  simulation.settle_for_good()
  expect simulation.now > 4m
}

test "settling delivers what a link has held or recorded" {
  var simulation = running(1)
  simulation.set_link(b1, b3, each(Link.held, :recorded))
  simulation.set_link(g1, b1, :recorded)
  simulation.restart(b1)
  simulation.pass(3s)
  simulation.restart(g1)
  simulation.pass(3s)

  var late = List<Packet>()
  simulation.settle((now, event) => {
    if event is :arrival(sent) and now - sent.sent_at > 1s { late.push(sent.packet) }
  })

  first = Connection { gateway: GatewayId(0), session: 1, host: BrokerId(0) }
  notice = Packet.to_broker(BrokerId(2), :death_notice(first))
  connect = Packet.to_broker(BrokerId(0), :connect(Connection { ..first, session: 2 }))
  expect late.count(packet => packet == notice) == 1
  expect late.count(packet => packet == connect) == 1
  expect simulation.all_show(:online, 3)
}

test "settling takes in news that only a held message has" {
  // Only two connection messages show that g1 ever ran, and the second has yet to leave.
  var simulation = Simulation(Setup { gateways: 1 })
  simulation.set_link(g1, b1, :held)
  simulation.pass(0s)
  simulation.restart(g1)
  simulation.crash(g1)
  simulation.settle_for_good()
  expect simulation.all_show(:offline, 2)
}

test "a gateway finds the only broker that's left" {
  var simulation = Simulation(Setup { brokers: 9, gateways: 9, seed: each(1..4) })
  simulation.pass(3s)
  for id in 0..8 { simulation.crash(:broker(BrokerId(id))) }
  simulation.settle_for_good()
}

test "a gateway can relay a reading from each of 1,000 sensors at once, in a few megabytes" {
  var simulation = running(1)
  allocated = sim.bytes_allocated(() => {
    for at in 0..1000 {
      simulation.relay(GatewayId(0), SensorValue { sensor: "sensor{at}", value: "7" })
    }

    simulation.settle((_, _) => {})
  })

  expect allocated < 5_000_000
}

type SensorOrder = rising | falling | scattered

// Gives g1 two rounds of readings, and returns how many bytes it took to relay them and settle.
fn cost_of_readings(sensors: Int, order: SensorOrder, link: Link, pause: Duration) -> Int {
  var simulation = running(1)
  simulation.set_link(g1, b1, link)
  sim.bytes_allocated(() => {
    for round in 0..2 {
      for at in 0..sensors {
        number = match order {
          :rising => at
          :falling => sensors - at
          :scattered => at * 7919 % sensors
        }

        simulation.relay(GatewayId(0), SensorValue { sensor: number.zero_pad(5), value: "{round}" })
        if pause > 0s { simulation.pass(pause) }
      }
    }

    simulation.settle((_, _) => {})
  })
}

test "eight times as many sensors cost about eight times as much, however their readings come" {
  order = each(SensorOrder.all)
  link = each(Link.open, :held, :recorded)
  pause = each(0s, 1ms)
  few = cost_of_readings(100, order, link, pause)
  expect cost_of_readings(800, order, link, pause) < 16 * few
}

fn Simulation.relay_sensors(edit self, sensors: Int, value: Str) {
  for at in 0..sensors {
    @relay(GatewayId(0), SensorValue { sensor: "s{at * 7919 % sensors}", value })
  }
}

// The most values of g1's earlier sessions that any broker has.
fn Simulation.most_archived(self) -> Int {
  counts = @all_answers().map(answer => {
    (answer?.earlier.reports() else []).sum(report => report.values.list().size)
  })

  counts.max() else 0
}

test "however often a gateway reconnects, a broker archives each of its sensors just once" {
  var simulation = running(1)
  restarted = each(g1, b1)
  is_shrinking = each(false, true)
  simulation.set_link(g1, b1, :recorded)
  simulation.set_link(b1, b2, :recorded)
  for round in 0..30 {
    simulation.relay_sensors(if is_shrinking { 30 - round } else { 30 }, "{round}")
    simulation.pass(3s)
    expect simulation.most_archived() == if round == 0 { 0 } else { 30 }
    simulation.restart(restarted)
  }

  // Every old session's heartbeats and gossip arrive again.
  simulation.settle_for_good()
  expect simulation.most_archived() == 30
}

// Returns how many bytes it took for three sessions to report these sensors, with the first two
// sessions' heartbeats arriving again once the third is online.
fn cost_of_late_readings(sensors: Int, is_scrambled: Bool) -> Int {
  var simulation = running(1)
  if is_scrambled {
    simulation.set_faults(Faults { repeat: 100, delay: 20s })
  } else {
    simulation.set_link(g1, b1, :recorded)
  }

  sim.bytes_allocated(() => {
    for round in 0..3 {
      simulation.restart(g1)
      simulation.pass(100ms)
      simulation.relay_sensors(sensors, "{round}")
      simulation.pass(1s)
    }

    simulation.settle((_, _) => {})
  })
}

test "eight times as many sensors cost about eight times as much, when old sessions' come late" {
  is_scrambled = each(false, true)
  expect cost_of_late_readings(800, is_scrambled) < 16 * cost_of_late_readings(100, is_scrambled)
}

// Returns how many bytes it took to reconnect 20 times and then wait, after these sensors reported.
fn cost_of_reconnecting(sensors: Int, restarted: Node, keep: Capacity) -> Int {
  var simulation = Simulation(Setup { gateways: 1, keep })
  simulation.pass(2s)
  simulation.relay_sensors(sensors, "1")
  simulation.pass(2s)
  sim.bytes_allocated(() => {
    for round in 0..20 {
      simulation.restart(restarted)
      simulation.relay_sensors(1, "{round}")
      simulation.pass(3s)
    }

    simulation.pass(1m)
  })
}

test "sensors that say nothing new add little to the cost of reconnecting and waiting" {
  restarted = each(g1, b1)
  keep = each(1, default_keep)
  expect cost_of_reconnecting(2000, restarted, keep) < 2 * cost_of_reconnecting(20, restarted, keep)
}

test "however many readings are lost, late or recovered, a broker keeps only so many" {
  buffer = each(2, 20)
  var simulation = Simulation(Setup { gateways: 1, buffer, keep: 5 })
  simulation.set_faults(Faults { loss: 20, late: 20, repeat: 20 })
  for round in 0..60 {
    simulation.relay_sensors(3, "{round}")
    if round % 3 == 0 { simulation.restart(g1) }
    simulation.pass(2s)
    for broker in simulation.running_brokers() {
      expect simulation.history(broker, GatewayId(0)) is some(kept) and kept.list().size <= 5
    }
  }

  // Once it's trimmed, what's recovered is one reading for each sensor that the buffer had room
  // for.
  simulation.settle_for_good()
  for answer in simulation.all_answers() {
    expect answer?.recovered is some(late)
      and late.is_trimmed
      and late.list().size == min(buffer, 3)
  }
}

// No real broker breaks a rule, so the tests of the checks swap in a faulty machine. This one has
// an empty disk, and tells its peers nothing.
fn Simulation.replace_broker(edit self, id: BrokerId) {
  var machine = BrokerMachine(id, [])
  _ = machine.restart()
  @brokers[Int(id)] = machine
}

// Returns a simulation in which `broker` knew that `gateway`'s session 1 was over, and has
// forgotten. Every message is lost, so nothing reminds it.
fn after_forgetting(broker: BrokerId, gateway: GatewayId) -> Simulation {
  var simulation = Simulation(Setup { brokers: 2, gateways: 2 })
  simulation.pass(2s)
  simulation.crash(:gateway(gateway))
  simulation.pass(8s)
  simulation.set_faults(Faults { loss: 100 })
  simulation.pass(1s)
  simulation.replace_broker(broker)
  simulation
}

// These two stand in for `Simulation.new` in the command's tests. Seed 1 has no fault.
pub fn with_mute_broker(setup: Setup) -> Simulation {
  var simulation = Simulation(setup)
  if setup.seed != 1 { simulation.replace_broker(BrokerId(0)) }
  simulation
}

pub fn with_forgetful_broker(setup: Setup) -> Simulation {
  if setup.seed == 1 { Simulation(setup) } else { after_forgetting(BrokerId(1), GatewayId(0)) }
}

test "a broker that has forgotten a session's end is caught at its next tick or restart" {
  broker = BrokerId(each(0, 1))
  gateway = GatewayId(each(0, 1))
  revived = Violation { broker, gateway, breach: :revived }

  var ticking = after_forgetting(broker, gateway), restarting = after_forgetting(broker, gateway)
  expect ticking.pass(1s) fails revived
  expect restarting.restart(:broker(broker)) fails revived
}

test "a broker that takes an old connection message as new is caught as it arrives" {
  broker = BrokerId(each(0, 1))
  gateway = GatewayId(each(0, 1))
  var simulation = after_forgetting(broker, gateway)
  late = Packet.to_broker(broker, :connect(Connection { gateway, session: 1, host: broker }))
  simulation.schedule(0s, :arrival(Envelope { from: :gateway(gateway), sent_at: 0s, packet: late }))
  expect simulation.pass(0s) fails Violation { broker, gateway, breach: :revived }
}

test "a broker that drops a session on an older one's death notice is caught as it arrives" {
  var simulation = running(1)
  simulation.restart(g1)
  simulation.pass(2s)
  simulation.replace_broker(BrokerId(2))

  dead = Connection { gateway: GatewayId(0), session: 1, host: BrokerId(0) }
  late = Packet.to_broker(BrokerId(2), :death_notice(dead))
  simulation.schedule(0s, :arrival(Envelope { from: b1, sent_at: 0s, packet: late }))
  expect simulation.pass(0s) fails Violation { breach: :knocked_offline, .. }
}

test "settling catches a broker that has missed a running gateway" {
  // Each gateway connects to the broker with its own number, and this one tells nobody.
  (mute, other) = each((0, 1), (1, 0))
  var simulation = Simulation(Setup { brokers: 2, gateways: 2 })
  simulation.replace_broker(BrokerId(mute))
  missed = Violation { broker: BrokerId(other), gateway: GatewayId(mute), breach: :out_of_date }
  expect simulation.settle((_, _) => {}) fails missed
}

test "the check after settling covers every broker and every gateway" {
  var settled = Simulation(Setup { brokers: 6, gateways: 6 })
  settled.settle((_, _) => {})
  for broker in settled.setup.broker_ids() {
    var simulation = copy settled
    simulation.replace_broker(broker)
    missed = Violation { broker, gateway: GatewayId(0), breach: :out_of_date }
    expect simulation.check_agreement() fails missed
  }

  for gateway in settled.setup.gateway_ids() {
    var simulation = copy settled
    simulation.crash(:gateway(gateway))
    missed = Violation { broker: BrokerId(0), gateway, breach: :out_of_date }
    expect simulation.check_agreement() fails missed
  }
}

test "settling catches brokers that disagree about a gateway that's down" {
  var simulation = Simulation(Setup { gateways: 1 })
  simulation.replace_broker(BrokerId(0))
  simulation.pass(2s)
  simulation.crash(g1)
  expect simulation.settle((_, _) => {}) fails Violation { breach: :disagreed, .. }
}

// Returns a simulation in which `broker` keeps only each gateway's last reading.
fn with_short_history_at(setup: Setup, broker: BrokerId) -> Simulation {
  var simulation = Simulation(setup)
  peers = setup.broker_ids().filter(peer => peer != broker)
  simulation.brokers[Int(broker)] = BrokerMachine(broker, peers, keep: 1)
  simulation.restart(:broker(broker))
  simulation
}

// This stands in for `Simulation.new` in the command's tests.
pub fn with_short_history(setup: Setup) -> Simulation { with_short_history_at(setup, BrokerId(1)) }

test "settling checks every broker's history of every gateway" {
  broker = BrokerId(each(0..3))
  gateway = GatewayId(each(0..3))
  var simulation = with_short_history_at(Setup {}, broker)
  for _ in 0..2 {
    simulation.relay(gateway, SensorValue { sensor: "level", value: "7" })
  }

  // If it's the gateway's host, it passes on too little for any broker to have them all.
  lacking = if Int(broker) == Int(gateway) { BrokerId(0) } else { broker }
  expect simulation.settle((_, _) => {}) fails Violation {
    broker: lacking,
    gateway,
    breach: :lacked_reading,
  }
}

type Member = Int where 0 <= it < 5
type Tenths = Int where 0 <= it <= 150

type Step =
  | pass(Tenths)
  | crash(Member)
  | restart(Member)
  | wipe_g1
  | link(Member, Member, Link)
  | release(Member, Member)
  | faults(loss: Percent, late: Percent, repeat: Percent, delay: Tenths)
  | reading(Bool, u8)

fn Simulation.play(edit self, step: Step, watch: fn(Duration, Event)) {
  members = @setup.nodes()
  match step {
    :pass(tenths) => @wait(100ms * tenths, watch)
    :crash(member) => @crash(members[member])
    :restart(member) => @restart(members[member])
    :wipe_g1 => @wipe(GatewayId(0))
    :link(from, to, link) => @set_link(members[from], members[to], link)
    :release(from, to) => @release(members[from], members[to])
    :faults(loss, late, repeat, delay) =>
      @set_faults(Faults { loss, late, repeat, delay: 200ms * delay })
    :reading(is_first, value) => {
      measured = SensorValue { sensor: "level", value: "{value}" }
      @relay(GatewayId(if is_first { 0 } else { 1 }), measured)
    }
  }

  @wait(300ms, watch)
}

test "the rules hold whatever goes wrong" (seed: Int, steps: List<Step>) {
  var simulation = Simulation(Setup { brokers: 3, gateways: 2, seed })
  for step in steps {
    simulation.play(step, (_, _) => {})
  }

  simulation.settle_for_good()
}

// The model of warnings: a broker's ticks since a peer's gossip last arrived or it started, and
// when that was.
data Quiet { ticks: Int = 0, since: Duration }

test "a broker warns of exactly the silent peers, whatever goes wrong" (
  seed: Int,
  steps: List<Step>,
) {
  var simulation = Simulation(Setup { brokers: 3, gateways: 2, seed })
  brokers = simulation.setup.broker_ids()
  var quiet = List.filled(3, List.filled(3, Quiet { since: 0s }))
  for step in steps.flat_map(step => [step, :pass(7), :pass(7)]) {
    if step is :restart(at) and at < 3 {
      quiet[at] = List.filled(3, Quiet { since: simulation.now })
    }

    simulation.play(step, (now, event) => {
      if event is :tick(:broker(id)) {
        for edit peer in quiet[Int(id)] { peer.ticks += 1 }
      } else if event is :arrival(sent)
          and (sent.from, sent.packet) is (:broker(from), :to_broker(to, :gossip(_, _))) {
        quiet[Int(to)][Int(from)] = Quiet { since: now }
      }
    })

    for id in simulation.running_brokers() {
      peers = brokers.filter(peer => peer != id)
      silent = simulation.silent_peers(id)
      expect silent == peers.filter(peer => quiet[Int(id)][Int(peer)].ticks >= 6)

      // By the operator's clock, that's after 5 to 6 seconds.
      for peer in peers {
        age = simulation.now - quiet[Int(id)][Int(peer)].since
        expect if silent.has(peer) { age >= 5s } else { age < 6s }
      }
    }
  }
}

// Plays the step, and returns each message's time and words, and whether it arrived.
fn Simulation.trace_of(edit self, step: Step) -> List<(Duration, Text, Bool)> {
  var traced = List<(Duration, Text, Bool)>()
  @play(step, (now, event) => {
    :arrival(sent) | :loss(sent) = event else return
    traced.push((now, display.envelope(sent), event is :arrival(_)))
  })

  traced
}

test "a wipe has a restart's trace, and leaves the other gateway alone" (
  seed: Int,
  steps: List<Step>,
) {
  setup = Setup { brokers: 3, gateways: 2, seed }
  restart_g1 = Step.restart(3)
  other = GatewayId(1)
  var wiped = Simulation(setup), restarted = Simulation(setup)
  for step in steps + [Step.pass(150)] {
    expect wiped.trace_of(step)
      == restarted.trace_of(if step is :wipe_g1 { restart_g1 } else { step })
    for broker in setup.broker_ids() {
      expect wiped.ask(broker, other) == restarted.ask(broker, other)
      expect wiped.history(broker, other) == restarted.history(broker, other)
    }
  }
}

test "readings that are wiped before the link works both ways leave nothing behind" {
  var simulation = Simulation(Setup { gateways: 1, buffer: each(1, 1000) })
  link = each(Link.cut, :held)
  is_outward = each(false, true)
  for broker in [b1, b2, b3] {
    (from, to) = if is_outward { (g1, broker) } else { (broker, g1) }
    simulation.set_link(from, to, link)
  }

  for _ in 0..4 {
    simulation.relay_sensors(3, "test")
    simulation.pass(4s)
  }

  simulation.wipe(GatewayId(0))
  real = SensorValue { sensor: "door", value: "shut" }
  simulation.relay(GatewayId(0), real)
  simulation.settle_for_good()
  for broker in simulation.running_brokers() {
    expect simulation.history(broker, GatewayId(0))?.list() is some([only])
      and only.number == 1
      and only.measured == real
    expect display.answer(simulation.ask(broker, GatewayId(0))).ends_with(", current: door=shut")
  }
}
