// Makes up a scenario full of faults, which ends by letting the network settle.
import random
import ./network { Delay, Faults }
import ./nodes { BrokerId, GatewayId, Node }
import ./script { Command, LinkAction }
import ./sensor_values { SensorValue }
import ./setup { Setup }

const sensors: List<Text> = ["flow", "level"]

type Storm {
  setup: Setup,
  rng: random.Rng,
  down: List<Node> = [],
  troubled_links: List<(Node, Node)> = [],
}

// Passes the commands to `emit` one by one. Their waits add up to `length`.
pub fn generate<E>(setup: Setup, length: Delay, emit: fn(Command) fails E) {
  // The simulation has streams 0 and 1 of this seed.
  var storm = Storm { setup, rng: random.stream(setup.seed, 2) }
  emit(:start(setup))
  emit(:network(storm.faults()))

  var left: Duration = length
  while left > 0s {
    pause = min(left, 10ms * storm.rng.between(1, 200))
    emit(:wait(pause))
    left -= pause
    if storm.next_command() is some(command) { emit(command) }
  }

  // Some nodes stay down, but there has to be a broker left to ask.
  if storm.down.count(node => node is :broker(_)) == setup.brokers {
    emit(:restart(storm.any_broker()))
  }

  emit(:settle)
}

// Repairs are more likely than damage, so that a long storm doesn't end with everything broken.
fn Storm.next_command(edit self) -> Command? {
  match @rng.below(20) {
    0 => :network(@faults())
    1..=3 => @crash()
    4..=7 => :restart(try take_any(edit @down, edit @rng))
    8..=10 => @trouble_link()
    11..=14 => {
      (from, to) = try take_any(edit @troubled_links, edit @rng)
      :link(:mend, from, to)
    }
    else => @reading()
  }
}

fn Storm.faults(edit self) -> Faults {
  Faults {
    loss: @rng.between(0, 40),
    late: @rng.between(0, 40),
    repeat: @rng.between(0, 40),
    delay: 1s * @rng.between(1, 60),
  }
}

fn Storm.crash(edit self) -> Command {
  node = @any_node()
  @down.push_unique(node)
  :crash(node)
}

fn Storm.trouble_link(edit self) -> Command? {
  broker = @any_broker()
  other = @any_node()
  if broker == other { return none }

  (from, to) = if @rng.chance(0.5) { (broker, other) } else { (other, broker) }
  @troubled_links.push_unique((from, to))
  :link(try @rng.choice([LinkAction.cut, :hold, :record]), from, to)
}

fn Storm.reading(edit self) -> Command? {
  if @setup.gateways == 0 { return none }
  measured = SensorValue { sensor: try @rng.choice(sensors), value: "{@rng.below(1000)}" }
  :reading(GatewayId(@rng.below(@setup.gateways)), measured)
}

fn Storm.any_broker(edit self) -> Node { :broker(BrokerId(@rng.below(@setup.brokers))) }

fn Storm.any_node(edit self) -> Node {
  at = @rng.below(@setup.brokers + @setup.gateways)
  if at < @setup.brokers { :broker(BrokerId(at)) } else { :gateway(GatewayId(at - @setup.brokers)) }
}

fn take_any<T>(edit items: List<T>, edit rng: random.Rng) -> T? {
  if items.is_empty() { none } else { items.swap_remove(rng.below(items.size)) }
}
