// The simulated network, which decides whether each message arrives, when, and how many times.
import random
import ./messages { Packet }
import ./nodes { Node }

// How long a message takes when nothing goes wrong.
pub const latency = 10ms

pub type Percent = Int where 0 <= it <= 100
pub type Delay = Duration where it >= 0s

// The random faults, which strike every link alike.
pub data Faults {
  loss: Percent = 0,
  late: Percent = 0,
  repeat: Percent = 0,
  delay: Delay = 10s,  // The most that a late message or a repeat is held up.
}

// The state of the link from one node to another.
pub type Link =
  | open
  | cut       // Messages are lost.
  | held      // Messages are kept until they're released.
  | recorded  // Messages pass, and a copy of each is kept until it's released.

pub data Envelope { from: Node, sent_at: Duration, packet: Packet }

// A message that's held is neither lost nor delivered yet, so it has no fate.
pub type Fate = lost | arrives_after(Duration)

// A message that a link has kept, and how many any link had kept before it.
type Kept { order: Int, envelope: Envelope }

pub type Network {
  rng: random.Rng,
  pub faults: Faults = Faults {},
  links: Map<(Node, Node), Link> = Map(),
  kept: Map<(Node, Node), List<Kept>> = Map(),
  kept_so_far: Int = 0,
}

pub fn Network.new(take rng: random.Rng) -> Network { Network { rng } }

pub fn Network.set_link(edit self, from: Node, to: Node, link: Link) { @links[(from, to)] = link }

// Returns the fate of each copy of the message.
pub fn Network.send(edit self, envelope: Envelope) -> List<Fate> {
  ends = (envelope.from, envelope.packet.destination())
  link = @links.get(ends) else Link.open
  if link is :held | :recorded {
    @kept.get_or_insert(ends, []).push(Kept { order: @kept_so_far, envelope })
    @kept_so_far += 1
  }

  match link {
    :cut => [:lost]
    :held => []
    :open | :recorded => @random_fates()
  }
}

// Opens the link, and returns the messages that it kept, oldest first.
pub fn Network.release(edit self, from: Node, to: Node) -> List<Envelope> {
  @set_link(from, to, :open)
  oldest_first(@kept.swap_remove((from, to)) else [])
}

// Ends every fault, and returns all the messages that were kept, oldest first.
pub fn Network.heal(edit self) -> List<Envelope> {
  @faults = Faults {}
  @links.clear()
  oldest_first(replace(edit @kept, Map()).into_list().flat_map(((_, kept)) => copy kept))
}

fn oldest_first(take messages: List<Kept>) -> List<Envelope> {
  messages.sort_by_int(kept => kept.order)
  messages.map(kept => kept.envelope)
}

fn Network.random_fates(edit self) -> List<Fate> {
  if @happens(@faults.loss) { return [:lost] }

  first = if @happens(@faults.late) { @late_arrival() } else { Fate.arrives_after(latency) }
  if @happens(@faults.repeat) { [first, @late_arrival()] } else { [first] }
}

fn Network.happens(edit self, chance: Percent) -> Bool { @rng.below(100) < chance }

fn Network.late_arrival(edit self) -> Fate {
  :arrives_after(latency + Duration.from_ms(@rng.between(0, @faults.delay.ms())))
}
