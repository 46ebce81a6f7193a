// There are few enough of these that values often share one.
type Sensor = Int where 0 <= it < 40

fn named(given: [(Sensor, u8)]) -> List<SensorValue> {
  given.map(((sensor, value)) => SensorValue { sensor: "s{sensor}", value: "{value}" })
}

// The model: the last value of each sensor, sorted by sensor.
fn latest(pairs: [SensorValue]) -> List<SensorValue> {
  Map.of(pairs, pair => (copy pair.sensor, copy pair)).values().sorted_by(r => r.sensor[..])
}

test "every version keeps the values that were the latest then" (given: List<(Sensor, u8)>) {
  pairs = named(given)
  var values = SensorValues(), versions: List<SensorValues> = [values]
  for pair in pairs {
    values.put(pair)
    versions.push(values)
  }

  for count, version in versions {
    expect version.list() == latest(pairs[..count])
    expect version.is_empty() == (count == 0)
  }
}

test "values are equal exactly if they have the same values" (given: List<(Sensor, u8)>) {
  pairs = named(given)
  values = SensorValues(pairs)
  expect values == SensorValues(latest(pairs))
  expect values == SensorValues(latest(pairs).reversed())
  for count in 0..pairs.size {
    earlier = pairs[..count]
    expect (SensorValues(earlier) == values) == (latest(earlier) == latest(pairs))
  }
}

test "a thousand sensors each keep their latest value" {
  pairs = List.filled_by(2500, at => SensorValue { sensor: "s{at * 7919 % 1000}", value: "{at}" })
  expect SensorValues(pairs).list() == latest(pairs)
}

test "taking out some sensors leaves just the others" (
  given: List<(Sensor, u8)>,
  other: List<(Sensor, u8)>,
) {
  pairs = named(given)
  for count in 0..=pairs.size {
    taken = named(other) + pairs[..count]
    left = latest(pairs).filter(pair => taken.all(out => out.sensor != pair.sensor))
    expect SensorValues(pairs).without(SensorValues(taken)) == SensorValues(left)
  }
}
