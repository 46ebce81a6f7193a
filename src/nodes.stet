// The names of the nodes. Brokers are b1, b2 and so on, and gateways are g1, g2 and so on.

// Both kinds of id count from 0, so b1 is BrokerId(0).
pub type BrokerId = distinct Int
pub type GatewayId = distinct Int

// Memory runs out long before this many nodes exist.
pub const max_count = 1 << 32
pub type BrokerCount = Int where 1 <= it <= max_count
pub type GatewayCount = Int where 0 <= it <= max_count

pub type Node = broker(BrokerId) | gateway(GatewayId)

pub Node is Shown {
  fn text(self) -> Text {
    match self {
      :broker(id) => "b{Int(id) + 1}"
      :gateway(id) => "g{Int(id) + 1}"
    }
  }
}

pub fn Node.parse(name: Str) -> Node? {
  if name.strip_prefix("b") is some(digits) { return :broker(BrokerId(try parse_index(digits))) }
  :gateway(GatewayId(try parse_index(try name.strip_prefix("g"))))
}

fn parse_index(digits: Str) -> Int? {
  number = try digits.parse_digits(10)
  if 1 <= number <= max_count { Int(number) - 1 } else { none }
}

expect "{Node.broker(BrokerId(0))} {Node.gateway(GatewayId(11))}" == "b1 g12"
expect Node.parse("g12") == :gateway(GatewayId(11))

test "what isn't a node's name" {
  expect Node.parse(each("", "b", "b0", "b+1", "x1", "g1x")) is none
}
