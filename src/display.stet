// Words for the brokers' answers and the nodes' messages.
import ./answer { Answer, Group }
import ./history { Line }
import ./messages { Packet }
import ./network { Envelope }
import ./nodes { BrokerId, Node }
import ./reading_log { Reading }
import ./sensor_values { SensorValues }

pub fn clock(now: Duration) -> Text { "[{seconds(now)}]" }

fn seconds(time: Duration) -> Text { "{time.ms() / 1000}.{(time.ms() % 1000).zero_pad(3)}s" }

pub fn brokers(ids: [BrokerId]) -> Text { ids.map(id => "{Node.broker(id)}").join(" ") }

pub fn answer(shown: Answer?) -> Text {
  known = shown else return "never heard of"
  groups = known.groups().map(group).join("; ")
  "{known.status.name}, session {known.session} via {Node.broker(known.host)}, {groups}"
}

fn group(shown: Group) -> Text {
  match shown {
    :no_values => "no readings"
    :current(values) => "current: {listed(values)}"
    :stale(source, values) => "stale from session {source}: {listed(values)}"
  }
}

pub fn history_line(line: Line) -> Text {
  match line {
    :expired(through) => "{span(1, through)} expired"
    :missing(first, last) => "{span(first, last)} missing"
    :taken(Reading { number, time, session, measured }) =>
      "{number} at {seconds(time)}, session {session}: {measured.sensor}={measured.value}"
  }
}

fn span(first: Int, last: Int) -> Text {
  if first == last { "{first}" } else { "{first} to {last}" }
}

pub fn envelope(sent: Envelope) -> Text {
  "{sent.from} -> {sent.packet.destination()}: {contents(sent.packet)}"
}

fn contents(packet: Packet) -> Text {
  match packet {
    :to_broker(_, :connect(from)) => "connect, session {from.session}"
    :to_broker(_, :heartbeat(from, beat, values, _)) =>
      "heartbeat {beat}, session {from.session} {listed(values)}".trim_end()
    :to_broker(_, :death_notice(dead)) =>
      "death notice, {Node.gateway(dead.gateway)} session {dead.session}"
    :to_broker(_, :gossip(_, registry)) =>
      "gossip on {registry.size.with_noun("gateway", "gateways")}"
    :to_gateway(_, :ack(session, beat, _)) => "ack {beat}, session {session}"
    :to_gateway(_, :refusal(session)) => "refusal, session {session}"
  }
}

fn listed(values: SensorValues) -> Text {
  values.list().map(pair => "{pair.sensor}={pair.value}").join(" ")
}

expect clock(61_005ms) == "[61.005s]"
