// The names of the nodes. Brokers are b1, b2 and so on, and gateways are g1, g2 and so on.

// Both kinds of id count from 0, so b1 is BrokerId(0).
pub type BrokerId = distinct Int
pub type GatewayId = distinct Int

pub type BrokerCount = Int where it >= 1

pub type Node = broker(BrokerId) | gateway(GatewayId)

pub Node is Shown {
  fn text(self) -> Text {
    match self {
      :broker(id) => "b{Int(id) + 1}"
      :gateway(id) => "g{Int(id) + 1}"
    }
  }
}

expect "{Node.broker(BrokerId(0))} {Node.gateway(GatewayId(11))}" == "b1 g12"
