// The simulated network, which decides whether each message arrives, when, and how many times.
import random
import ./messages { Packet }
import ./nodes { Node }

// How long a message takes when nothing goes wrong.
pub const latency = 10ms

pub type Percent = Int where 0 <= it <= 100
pub type Delay = Duration where it >= 0s

// The random faults, which strike every link alike.
pub data Faults {
  loss: Percent = 0,
  late: Percent = 0,
  repeat: Percent = 0,
  delay: Delay = 10s,  // The most that a late message or a repeat is held up.
}

// The state of the link from one node to another.
pub type Link =
  | open
  | cut       // Messages are lost.
  | held      // Messages are kept until they're released.
  | recorded  // Messages pass, and a copy of each is kept until it's released.

pub data Envelope { from: Node, sent_at: Duration, packet: Packet }

// A message that's held is neither lost nor delivered yet, so it has no fate.
pub type Fate = lost | arrives_after(Duration)

pub type Network {
  rng: random.Rng,
  pub faults: Faults = Faults {},
  links: Map<(Node, Node), Link> = Map(),
  kept: List<Envelope> = [],
}

pub fn Network.new(take rng: random.Rng) -> Network { Network { rng } }

pub fn Network.set_link(edit self, from: Node, to: Node, link: Link) { @links[(from, to)] = link }

// Returns the fate of each copy of the message.
pub fn Network.send(edit self, envelope: Envelope) -> List<Fate> {
  link = @links.get((envelope.from, envelope.packet.destination())) else Link.open
  if link is :held | :recorded { @kept.push(envelope) }
  match link {
    :cut => [:lost]
    :held => []
    :open | :recorded => @random_fates()
  }
}

// Opens the link, and returns the messages that it kept, oldest first.
pub fn Network.release(edit self, from: Node, to: Node) -> List<Envelope> {
  @set_link(from, to, :open)
  released = @kept.filter(envelope => envelope.is_between(from, to))
  @kept.retain(envelope => not envelope.is_between(from, to))
  released
}

// Ends every fault, and returns all the messages that were kept.
pub fn Network.heal(edit self) -> List<Envelope> {
  @faults = Faults {}
  @links.clear()
  replace(edit @kept, [])
}

fn Envelope.is_between(self, from: Node, to: Node) -> Bool {
  @from == from and @packet.destination() == to
}

fn Network.random_fates(edit self) -> List<Fate> {
  if @happens(@faults.loss) { return [:lost] }

  first = if @happens(@faults.late) { @late_arrival() } else { Fate.arrives_after(latency) }
  if @happens(@faults.repeat) { [first, @late_arrival()] } else { [first] }
}

fn Network.happens(edit self, chance: Percent) -> Bool { @rng.below(100) < chance }

fn Network.late_arrival(edit self) -> Fate {
  :arrives_after(latency + Duration.from_ms(@rng.between(0, @faults.delay.ms())))
}
