// Words for the brokers' answers and the nodes' messages.
import ./broker { Answer }
import ./messages { Packet }
import ./network { Envelope }
import ./nodes { Node }
import ./sensor_values { SensorValues }

pub fn clock(now: Duration) -> Text { "[{now.ms() / 1000}.{(now.ms() % 1000).zero_pad(3)}s]" }

pub fn answer(shown: Answer?) -> Text {
  Answer { status, session, host, readings } = shown else return "never heard of"
  summary = "{status.name}, session {session} via {Node.broker(host)}"
  match readings {
    :no_readings => "{summary}, no readings"
    :current(values) => "{summary}, current: {listed(values)}"
    :stale(source, values) => "{summary}, stale from session {source}: {listed(values)}"
  }
}

pub fn envelope(sent: Envelope) -> Text {
  "{sent.from} -> {sent.packet.destination()}: {contents(sent.packet)}"
}

fn contents(packet: Packet) -> Text {
  match packet {
    :to_broker(_, :connect(from)) => "connect, session {from.session}"
    :to_broker(_, :heartbeat(from, beat, readings)) =>
      "heartbeat {beat}, session {from.session} {listed(readings)}".trim_end()
    :to_broker(_, :death_notice(dead)) =>
      "death notice, {Node.gateway(dead.gateway)} session {dead.session}"
    :to_broker(_, :gossip(registry)) => "gossip on {registry.size.with_noun("gateway", "gateways")}"
    :to_gateway(_, :ack(session, beat)) => "ack {beat}, session {session}"
    :to_gateway(_, :refusal(session)) => "refusal, session {session}"
  }
}

fn listed(readings: SensorValues) -> Text {
  readings.list().map(reading => "{reading.sensor}={reading.value}").join(" ")
}

expect clock(61_005ms) == "[61.005s]"
