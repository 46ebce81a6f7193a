// The names of the nodes. Brokers are b1, b2 and so on, and gateways are g1, g2 and so on.

// Both kinds of id count from 0, so b1 is BrokerId(0).
pub type BrokerId = distinct Int
pub type GatewayId = distinct Int
