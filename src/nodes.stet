// The names of the nodes. Brokers are b1, b2 and so on, and gateways are g1, g2 and so on.

// Both kinds of id count from 0, so b1 is BrokerId(0).
pub type BrokerId = distinct Int
pub type GatewayId = distinct Int

pub const max_brokers = 1000
pub type BrokerCount = Int where 1 <= it <= max_brokers

// A name may be far past the last node, and still be told that there's no such node.
const max_name = 1 << 32

pub type Node = broker(BrokerId) | gateway(GatewayId)

pub Node is Shown {
  fn text(self) -> Text {
    match self {
      :broker(id) => "b{Int(id) + 1}"
      :gateway(id) => "g{Int(id) + 1}"
    }
  }
}

pub fn Node.parse(name: Str) -> Node? {
  if name.strip_prefix("b") is some(digits) { return :broker(BrokerId(try parse_index(digits))) }
  :gateway(GatewayId(try parse_index(try name.strip_prefix("g"))))
}

fn parse_index(digits: Str) -> Int? {
  number = try digits.parse_digits(10)
  if 1 <= number <= max_name { Int(number) - 1 } else { none }
}

expect "{Node.broker(BrokerId(0))} {Node.gateway(GatewayId(11))}" == "b1 g12"
expect Node.parse("g12") == :gateway(GatewayId(11))

test "what isn't a node's name" {
  expect Node.parse(each("", "b", "b0", "b+1", "x1", "g1x")) is none
}
