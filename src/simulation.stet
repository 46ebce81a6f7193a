// Runs the machines on the network, in simulated time. The same seed always gives the same run.
//
// Every step of a broker is audited, and a call fails with a Violation if one breaks a rule.
import random
import ./agenda { Agenda }
import ./answer { Answer }
import ./audit { Audit, check_histories, check_settled }
import ./broker_machine { BrokerMachine }
import ./gateway_machine { GatewayMachine }
import ./messages { Packet }
import ./network { Envelope, Faults, Link, Network, latency }
import ./nodes { BrokerId, GatewayId, Node }
import ./reading_log { ReadingLog }
import ./sensor_values { SensorValue }
import ./setup { Setup }

const tick_interval = 1s

// How soon brokers have to agree, once the last late message has arrived. A session has to time out
// at a broker that isn't its host, and a gateway may have to try every broker that's down.
const settling_time = 15s
const settling_time_per_dead_broker = 5s

pub type Event = tick(Node) | arrival(Envelope) | loss(Envelope)

pub type Simulation {
  pub readonly setup: Setup,
  pub readonly now: Duration = 0s,
  brokers: List<BrokerMachine>,
  gateways: List<GatewayMachine>,
  network: Network,
  agenda: Agenda<Event>,
  last_arrival: Duration = 0s,  // No message that's on its way is due later than this.
  audit: Audit = Audit(),

  // Messages leave at the next wait, so faults that are set right after boot apply to them all.
  outbox: List<Envelope> = [],
}

// Boots every node.
pub fn Simulation.new(setup: Setup) -> Simulation {
  broker_ids = setup.broker_ids()
  var simulation = Simulation {
    setup,
    brokers: broker_ids.map(
      id => BrokerMachine(id, broker_ids.filter(peer => peer != id), setup.keep)
    ),
    gateways: setup.gateway_ids().map(id => GatewayMachine(id, setup.brokers, setup.buffer)),
    network: Network(random.stream(setup.seed, 0)),
    agenda: agenda.new<Event>(),
  }

  // The nodes' clocks aren't in step.
  var phases = random.stream(setup.seed, 1)
  for node in setup.nodes() {
    simulation.agenda.add(Duration.from_ms(phases.between(1, tick_interval.ms())), :tick(node))
    simulation.restart(node)
  }

  simulation
}

pub fn Simulation.is_running(self, node: Node) -> Bool {
  match node {
    :broker(id) => @brokers[Int(id)].is_running()
    :gateway(id) => @gateways[Int(id)].is_running()
  }
}

pub fn Simulation.running_brokers(self) -> List<BrokerId> {
  @setup.broker_ids().filter(id => @is_running(:broker(id)))
}

pub fn Simulation.ask(self, broker: BrokerId, gateway: GatewayId) -> Answer? {
  @brokers[Int(broker)].ask(gateway)
}

// Returns none if the broker is down.
pub fn Simulation.history(self, broker: BrokerId, gateway: GatewayId) -> ReadingLog? {
  @brokers[Int(broker)].history(gateway)
}

// Returns them in order of number.
pub fn Simulation.silent_peers(self, broker: BrokerId) -> List<BrokerId> {
  @brokers[Int(broker)].silent_peers()
}

pub fn Simulation.crash(edit self, node: Node) {
  match node {
    :broker(id) => @brokers[Int(id)].crash()
    :gateway(id) => @gateways[Int(id)].crash()
  }
}

// A node that's running loses its memory, as if it had just crashed.
pub fn Simulation.restart(edit self, node: Node) {
  match node {
    :broker(id) => @after_own_step(id, @brokers[Int(id)].restart())
    :gateway(id) => @after_gateway_step(id, @gateways[Int(id)].restart())
  }
}

pub fn Simulation.wipe(edit self, id: GatewayId) {
  @after_gateway_step(id, @gateways[Int(id)].wipe())
}

pub fn Simulation.relay(edit self, id: GatewayId, measured: SensorValue) {
  @after_gateway_step(id, @gateways[Int(id)].relay(measured, @now))
}

pub fn Simulation.set_faults(edit self, faults: Faults) { @network.faults = faults }

pub fn Simulation.set_link(edit self, from: Node, to: Node, link: Link) {
  @network.set_link(from, to, link)
}

// Opens the link, and delivers what it kept.
pub fn Simulation.release(edit self, from: Node, to: Node) {
  for envelope in @network.release(from, to) { @schedule(latency, :arrival(envelope)) }
}

// Lets time pass. `watch` sees each event and its time, just before it takes effect.
pub fn Simulation.wait(edit self, length: Duration, watch: fn(Duration, Event)) {
  require length >= 0s

  end = @now + length
  loop {
    @send_outbox()
    (due, event) = @agenda.take_next(end) else break
    @now = due
    watch(due, event)
    match event {
      :tick(node) => @tick(node)
      :arrival(envelope) => @deliver(envelope.packet)
      :loss(_) => {}
    }
  }

  @now = end
}

// Ends every fault, waits for the late messages and then for the brokers to catch up, and checks
// that they have. Nodes that are down stay down.
pub fn Simulation.settle(edit self, watch: fn(Duration, Event)) {
  @send_outbox()
  for envelope in @network.heal() { @schedule(latency, :arrival(envelope)) }
  @wait(max(@last_arrival, @now) - @now, watch)

  dead_brokers = @setup.brokers - @running_brokers().size
  @wait(settling_time + settling_time_per_dead_broker * dead_brokers, watch)
  @check_agreement()
}

fn Simulation.check_agreement(self) {
  running = @running_brokers()
  for id in @setup.gateway_ids() {
    truth = @gateways[Int(id)].process
    check_settled(id, truth, running.map(broker => (broker, @ask(broker, id))))
    histories = running.filter_map(broker => (broker, try @history(broker, id)))
    check_histories(id, truth, @setup.keep, histories)
  }
}

fn Simulation.tick(edit self, node: Node) {
  @schedule(tick_interval, :tick(node))
  match node {
    :broker(id) => if @is_running(node) { @after_own_step(id, @brokers[Int(id)].tick()) }
    :gateway(id) => @after_gateway_step(id, @gateways[Int(id)].tick())
  }
}

fn Simulation.deliver(edit self, packet: Packet) {
  match packet {
    :to_broker(id, message) => if @is_running(:broker(id)) {
      @post(:broker(id), @brokers[Int(id)].receive(message))
      @audit.check_receipt(id, message, gateway => @brokers[Int(id)].ask(gateway))
    }
    :to_gateway(id, message) => @after_gateway_step(id, @gateways[Int(id)].receive(message))
  }
}

fn Simulation.after_own_step(edit self, id: BrokerId, take packets: List<Packet>) {
  @post(:broker(id), packets)
  for gateway in @setup.gateway_ids() { @audit.check_own_step(id, gateway, @ask(id, gateway)) }
}

fn Simulation.after_gateway_step(edit self, id: GatewayId, take sent: Packet?) {
  if sent is some(packet) { @post(:gateway(id), [packet]) }
}

fn Simulation.post(edit self, from: Node, take packets: List<Packet>) {
  for packet in take packets { @outbox.push(Envelope { from, sent_at: @now, packet }) }
}

fn Simulation.send_outbox(edit self) {
  for envelope in replace(edit @outbox, []) {
    for fate in @network.send(envelope) {
      match fate {
        :lost => @schedule(0s, :loss(envelope))
        :arrives_after(delay) => @schedule(delay, :arrival(envelope))
      }
    }
  }
}

fn Simulation.schedule(edit self, delay: Duration, take event: Event) {
  if event is :arrival(_) { @last_arrival = max(@last_arrival, @now + delay) }
  @agenda.add(@now + delay, event)
}
