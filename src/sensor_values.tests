// There are few enough of these that readings often share one.
type Sensor = Int where 0 <= it < 40

fn named(given: [(Sensor, u8)]) -> List<Reading> {
  given.map(((sensor, value)) => Reading { sensor: "s{sensor}", value: "{value}" })
}

// The model: the last reading of each sensor, sorted by sensor.
fn latest(readings: [Reading]) -> List<Reading> {
  Map
    .of(readings, reading => (copy reading.sensor, copy reading))
    .values()
    .sorted_by(r => r.sensor[..])
}

test "every version keeps the readings that were the latest then" (given: List<(Sensor, u8)>) {
  readings = named(given)
  var values = SensorValues(), versions: List<SensorValues> = [values]
  for reading in readings {
    values.put(reading)
    versions.push(values)
  }

  for count, version in versions {
    expect version.list() == latest(readings[..count])
    expect version.is_empty() == (count == 0)
  }
}

test "values are equal exactly if they have the same readings" (given: List<(Sensor, u8)>) {
  readings = named(given)
  values = SensorValues(readings)
  expect values == SensorValues(latest(readings))
  expect values == SensorValues(latest(readings).reversed())
  for count in 0..readings.size {
    earlier = readings[..count]
    expect (SensorValues(earlier) == values) == (latest(earlier) == latest(readings))
  }
}

test "a thousand sensors each keep their latest reading" {
  readings = List.filled_by(2500, at => Reading { sensor: "s{at * 7919 % 1000}", value: "{at}" })
  expect SensorValues(readings).list() == latest(readings)
}

test "taking out some sensors leaves just the others" (
  given: List<(Sensor, u8)>,
  other: List<(Sensor, u8)>,
) {
  readings = named(given)
  for count in 0..=readings.size {
    taken = named(other) + readings[..count]
    left = latest(readings).filter(reading => taken.all(out => out.sensor != reading.sensor))
    expect SensorValues(readings).without(SensorValues(taken)) == SensorValues(left)
  }
}
