import ./reading_log { log_of }
import ./sensor_values { SensorValue }

type Sensor = door | flow | level
type Number = Int where 1 <= it <= 12

// A gateway takes three readings in each session.
fn taken(sensors: [Sensor]) -> List<Reading> {
  List.filled_by(sensors.size, at => {
    measured = SensorValue { sensor: sensors[at].name, value: "{at}" }
    Reading { number: at + 1, time: 0s, session: at / 3 + 1, measured }
  })
}

fn last_of_each(readings: [Reading]) -> List<Reading> {
  readings.filter(reading => {
    readings.all(
      other => other.measured.sensor != reading.measured.sensor or other.number <= reading.number
    )
  })
}

test "a heartbeat adds its earlier sessions' readings, less only first ones that came before" (
  sensors: [Sensor; 12],
  heartbeats: List<(Number, Number, Number)>,
) {
  all = taken(sensors)
  var recovered = Recovered(), heard = List<Reading>()
  for (one_end, other_end, session) in heartbeats {
    sent = all[min(one_end, other_end) - 1..max(one_end, other_end)]
    earlier = sent.filter(reading => reading.session < session)
    news = recovered.news_in(session, log_of(sent))
    skipped = earlier.size - news.log.list().size
    expect news.log.list() == earlier[skipped..]
    expect earlier[..skipped].all(reading => heard.has(reading))

    recovered = recovered.union(news)
    heard.extend(sent)
  }
}

test "each sensor's last reading is kept, however merging and trimming alternate" (
  sensors: [Sensor; 12],
  steps: List<(List<Number>, Bool, Bool)>,
) {
  all = taken(sensors)
  var recovered = Recovered(), heard = List<Number>()
  for (numbers, is_gossip, is_tick) in steps {
    news = Recovered().news_in(9, log_of(numbers.map(number => all[number - 1])))
    recovered = recovered.union(if is_gossip { news.trimmed() } else { news })
    if is_tick { recovered = recovered.trimmed() }

    heard.extend(numbers)
    last = last_of_each(all.filter(reading => heard.any(number => number == reading.number)))
    expect recovered.list() == last
    if is_tick { expect recovered.is_trimmed and recovered.log.list() == last }
  }
}
