// Everything that the nodes say to each other. Any message may be lost, delayed or repeated.
part specs/messages

import ./nodes { BrokerId, GatewayId, Node }
import ./presence { Beat, SessionNumber }
import ./reading_log { ReadingLog }
import ./registry { Registry }
import ./sensor_values { SensorValues }

// A gateway's messages each name their session, so that a late one can't pass for a new one.
pub data Connection { gateway: GatewayId, session: SessionNumber, host: BrokerId }

pub type ToBroker =
  | connect(Connection)
  | heartbeat(Connection, Beat, SensorValues, unacked: ReadingLog)
  | death_notice(Connection)
  | gossip(from: BrokerId, Frozen<Registry>)  // All that another broker knows.

pub type ToGateway =
  // `through` is the highest reading that the heartbeat carried, or 0 if it had none.
  | ack(SessionNumber, Beat, through: Int)
  | refusal(SessionNumber)  // That session is over, so the gateway needs a new one.

pub type Packet = to_broker(BrokerId, ToBroker) | to_gateway(GatewayId, ToGateway)

pub fn Packet.destination(self) -> Node {
  match self {
    :to_broker(id, _) => :broker(id)
    :to_gateway(id, _) => :gateway(id)
  }
}
