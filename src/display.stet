// Words for what the brokers say.
import ./broker { Answer }
import ./nodes { Node }
import ./presence { Reading }

pub fn clock(now: Duration) -> Text { "[{now.ms() / 1000}.{(now.ms() % 1000).zero_pad(3)}s]" }

pub fn answer(shown: Answer?) -> Text {
  Answer { status, session, host, readings } = shown else return "never heard of"
  summary = "{status.name}, session {session} via {Node.broker(host)}"
  match readings {
    :no_readings => "{summary}, no readings"
    :current(values) => "{summary}, current: {listed(values.value)}"
    :stale(source, values) => "{summary}, stale from session {source}: {listed(values.value)}"
  }
}

fn listed(readings: [Reading]) -> Text {
  readings.map(reading => "{reading.sensor}={reading.value}").join(" ")
}

expect clock(61_005ms) == "[61.005s]"
