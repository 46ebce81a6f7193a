// Carries out a scenario's commands on a simulation, and prints what they show.
import printf
import ./audit { Violation }
import ./display
import ./history
import ./network { latency }
import ./nodes { BrokerId, GatewayId, Node }
import ./script { Command, LinkAction, Mistake }
import ./setup { Setup }
import ./simulation { Event, Simulation }

// Makes a simulation. Only tests pass anything but `Simulation.new`, to have a broker break a rule.
pub type Boot = fn(Setup) -> Simulation fails Violation

pub type Player { boot: Boot, simulation: Simulation, is_tracing: Bool = false }

// Until a `start` command says otherwise, the setup is the default one.
pub fn Player.new(take boot: Boot) -> Player { Player { boot, simulation: boot(Setup {}) } }

// Fails with a Mistake if the command names a node that doesn't exist, or with a Violation.
pub fn Player.play(edit self, command: Command) {
  match command {
    :start(setup) => @simulation = @boot(setup)
    :network(faults) => @simulation.set_faults(faults)
    :wait(length) =>
      @simulation.wait(length, (now, event) => if @is_tracing { print_event(now, event) })
    :reading(id, measured) => {
      @check_exists(:gateway(id))
      @simulation.relay(id, measured)
    }
    :crash(node) => {
      @check_exists(node)
      @simulation.crash(node)
    }
    :restart(node) => {
      @check_exists(node)
      @simulation.restart(node)
    }
    :wipe(id) => {
      @check_exists(:gateway(id))
      @simulation.wipe(id)
    }
    :link(action, from, to) => @change_link(action, from, to)
    :ask(some(id)) => @ask(id)
    :ask(none) => for id in @simulation.setup.broker_ids() { @ask(id) }
    :history(broker, gateway, sensor) => @print_history(broker, gateway, sensor)
    :settle => {
      @simulation.settle((now, event) => if @is_tracing { print_event(now, event) })
      @print_agreement()
    }
    :trace(is_on) => @is_tracing = is_on
    :say(text) => print(text)
  }
}

fn Player.check_exists(self, node: Node) {
  Setup { brokers, gateways, .. } = @simulation.setup
  exists = match node {
    :broker(id) => Int(id) < brokers
    :gateway(id) => Int(id) < gateways
  }

  if not exists {
    broker_count = brokers.with_noun("broker", "brokers")
    gateway_count = gateways.with_noun("gateway", "gateways")
    fail Mistake { message: "there's no {node} among {broker_count} and {gateway_count}" }
  }
}

fn Player.change_link(edit self, action: LinkAction, from: Node, to: Node) {
  @check_exists(from)
  @check_exists(to)
  if from == to or (from is :gateway(_) and to is :gateway(_)) {
    fail Mistake { message: "there's no link from {from} to {to}" }
  }

  match action {
    :cut => for (a, b) in [(from, to), (to, from)] { @simulation.set_link(a, b, :cut) }
    :mend => for (a, b) in [(from, to), (to, from)] { @simulation.release(a, b) }
    :hold => @simulation.set_link(from, to, :held)
    :record => @simulation.set_link(from, to, :recorded)
    :release => @simulation.release(from, to)
  }
}

fn Player.ask(self, broker: BrokerId) {
  node = Node.broker(broker)
  @check_exists(node)
  heading = "{display.clock(@simulation.now)} {node}"
  if not @simulation.is_running(node) { return print("{heading} is down") }

  print("{heading} says:")
  @print_warning(broker)
  @print_answers(broker)
}

fn Player.print_history(self, broker: BrokerId, gateway: GatewayId, sensor: Text?) {
  @check_exists(:broker(broker))
  @check_exists(:gateway(gateway))
  heading = "{display.clock(@simulation.now)} {Node.broker(broker)}"
  kept = @simulation.history(broker, gateway) else return print("{heading} is down")

  print("{heading} on {Node.gateway(gateway)}:")
  @print_warning(broker)
  var lines = history.lines(kept, @simulation.setup.keep)
  lines.retain(line => line.is_shown_for(sensor))
  if lines.is_empty() { print("  no readings") }
  for line in lines { print("  {display.history_line(line)}") }
}

fn Player.print_warning(self, broker: BrokerId) {
  silent = @simulation.silent_peers(broker)
  if not silent.is_empty() {
    print("  warning: no recent news from {display.brokers(silent)}")
  }
}

fn Player.print_agreement(self) {
  heading = "{display.clock(@simulation.now)} settled"
  running = @simulation.running_brokers()
  first = running.first() else return print("{heading}, but every broker is down")
  print("{heading}, and the running brokers ({display.brokers(running)}) agree:")
  @print_answers(first)
}

fn Player.print_answers(self, broker: BrokerId) {
  for id in @simulation.setup.gateway_ids() {
    print("  {Node.gateway(id)} {display.answer(@simulation.ask(broker, id))}")
  }
}

fn print_event(now: Duration, event: Event) {
  match event {
    :tick(_) => {}
    :arrival(envelope) => {
      age = now - envelope.sent_at
      note = if age > latency { " (sent {age} ago)" } else { "" }
      print("{display.clock(now)} {display.envelope(envelope)}{note}")
    }
    :loss(envelope) => print("{display.clock(now)} {display.envelope(envelope)} (lost)")
  }
}

// A line may hold text from the scenario.
fn print(line: Str) { Console.print(printf.replace_control_chars(line)) }
