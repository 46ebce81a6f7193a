import ./sensor_values { Reading }

type Sensor = door | flow | level
type Number = Int where 1 <= it <= 12

// A gateway takes three readings in each session.
fn taken(sensors: [Sensor]) -> List<Entry> {
  List.filled_by(sensors.size, at => {
    reading = Reading { sensor: sensors[at].name, value: "{at}" }
    Entry { number: at + 1, time: 0s, session: at / 3 + 1, reading }
  })
}

fn last_of_each(entries: [Entry]) -> List<Entry> {
  entries.filter(entry => {
    entries.all(
      other => other.reading.sensor != entry.reading.sensor or other.number <= entry.number
    )
  })
}

test "earlier sessions' readings are recovered, from the first that's new" (
  sensors: List<Sensor>,
  had: List<Number>,
) {
  sent = taken(sensors)
  history = ReadingLog(sent.filter(entry => had.any(number => number == entry.number)))
  for session in 1..=5 {
    earlier = sent.filter(entry => entry.session < session)
    first_new = earlier.find_where(entry => not history.list().has(entry)) else earlier.size
    recovered = from_heartbeat(session, ReadingLog(sent), history)
    expect recovered.log.list() == earlier[first_new..]
    expect recovered.list() == last_of_each(earlier[first_new..])
  }
}

test "each sensor's last reading is kept, however merging and trimming alternate" (
  sensors: [Sensor; 12],
  steps: List<(List<Number>, Bool, Bool)>,
) {
  all = taken(sensors)
  var recovered = Recovered(), heard = List<Number>()
  for (numbers, is_gossip, is_tick) in steps {
    news = from_heartbeat(9, ReadingLog(numbers.map(number => all[number - 1])), ReadingLog())
    recovered = recovered.union(if is_gossip { news.trimmed() } else { news })
    if is_tick { recovered = recovered.trimmed() }

    heard.extend(numbers)
    last = last_of_each(all.filter(entry => heard.any(number => number == entry.number)))
    expect recovered.list() == last
    if is_tick { expect recovered.is_trimmed and recovered.log.list() == last }
  }
}
