// A simulation's counts: their defaults, their limits, and the words for one that's out of range.
//
// `chaos` passes its counts straight to `Setup.new`, which names the first limit that's broken.
// `start` checks each as it's read, in the words of `Limit.read_setting`, and leaves `Setup.new`
// to refuse only too many gateways.
import ./nodes { BrokerCount, BrokerId, GatewayId, Node, max_brokers }
import ./reading_log { Capacity, default_buffer, default_keep, max_capacity }

const max_pairs = 1_000_000  // The most that brokers times gateways may be.
type GatewayCount = Int where 0 <= it <= max_pairs

// Every simulation is built from one of these, so none can be too large.
pub data Setup {
  brokers: BrokerCount = 3,
  gateways: GatewayCount = 3,
  seed: Int = 1,
  buffer: Capacity = default_buffer,
  keep: Capacity = default_keep,
} where brokers * gateways <= max_pairs

pub const defaults = Setup {}

pub table Limit | least: Int | most: Int    | unit: Str {
  brokers       | 1          | max_brokers  | "brokers"
  gateways      | 0          | max_pairs    | "gateways"
  buffer        | 1          | max_capacity | "readings"
  keep          | 1          | max_capacity | "readings"
}

fn Limit.allows(self, count: Int) -> Bool { @least <= count <= @most }

fn Limit.range(self) -> Text { "from {@least} to {@most}" }

// These are the words for a failure of `Setup.new`.
pub Limit is Shown {
  fn text(self) -> Text {
    match self {
      :brokers => "there must be {@range()} brokers"
      :gateways => "brokers times gateways must be {@range()}"
      :buffer | :keep => "{@name} must be {@range()}"
    }
  }
}

// Any whole number, however long, before it's checked against a limit.
pub data Count { number: Int }

pub Count is Shown {
  fn text(self) -> Text { "{@number}" }
}

pub Count is FromText {
  misfit = "has to be an integer"

  // One that's too long for an Int is read as the nearest Int, so that it's refused by the same
  // limit as any other that's too large.
  fn read(text: Str) -> Count? {
    number = text.parse_int() catch e {
      if e is :malformed { return none }
      if text.starts_with("-") { Int.min_value() } else { Int.max_value() }
    }

    Count { number }
  }
}

// What was expected in place of a setting's count.
pub data BadSetting { expected: Text }

// Reads one count of a `start` command. Too many gateways are left for `Setup.new` to refuse, since
// their limit depends on the brokers, which may be set later in the line.
pub fn Limit.read_setting(self, word: Str) -> Int {
  Count { number } = Count.read(word) else fail BadSetting { expected: "a whole number" }
  is_left_for_later = self is :gateways and number > @most
  if not @allows(number) and not is_left_for_later {
    fail BadSetting { expected: "{@range()} {@unit}" }
  }

  number
}

pub fn Setup.new(brokers: Int, gateways: Int, seed: Int, buffer: Int, keep: Int) -> Setup {
  claim succeeds
    == (1 <= brokers <= 1000
      and 0 <= brokers * gateways <= 1_000_000
      and 1 <= buffer <= 1_000_000
      and 1 <= keep <= 1_000_000)
  claim (fails :brokers) == not (1 <= brokers <= 1000)
  claim if succeeds {
    (result.brokers, result.gateways, result.seed) == (brokers, gateways, seed)
      and (result.buffer, result.keep) == (buffer, keep)
  }

  if not Limit.brokers.allows(brokers) { fail Limit.brokers }
  if not Limit.gateways.allows(gateways) or brokers * gateways > max_pairs { fail Limit.gateways }
  if not Limit.buffer.allows(buffer) { fail Limit.buffer }
  if not Limit.keep.allows(keep) { fail Limit.keep }
  Setup { brokers, gateways, seed, buffer, keep }
}

pub fn Setup.broker_ids(self) -> List<BrokerId> { List.filled_by(@brokers, at => BrokerId(at)) }

pub fn Setup.gateway_ids(self) -> List<GatewayId> { List.filled_by(@gateways, at => GatewayId(at)) }

pub fn Setup.nodes(self) -> List<Node> {
  @broker_ids().map(id => Node.broker(id)) + @gateway_ids().map(id => Node.gateway(id))
}
