// There are few enough of these that two logs often share one.
type Number = Int where 1 <= it <= 40

// If several readings have one number, the first counts.
pub fn log_of(given: [Reading]) -> ReadingLog {
  var log = ReadingLog()
  for reading in given { log.add(reading) }
  log
}

// Readings of one sensor in session 1. Number N is taken N seconds after `since`.
fn numbered(numbers: [Int], value: Str = "7", since: Duration = 0s) -> List<Reading> {
  measured = SensorValue { sensor: "level", value }
  numbers.map(number => Reading { number, time: since + 1s * number, session: 1, measured })
}

pub fn taken(numbers: [Int], since: Duration = 0s) -> ReadingLog {
  log_of(numbered(numbers, since: since))
}

// The model: the first reading with each number, in order of number.
fn in_order(given: [Reading]) -> List<Reading> {
  var sorted = given.sorted_by(reading => reading.number)
  sorted.dedup_by(reading => reading.number)
  sorted
}

test "a log has each number's first reading, in order" (
  numbers: List<Number>,
  again: List<Number>,
) {
  given = numbered(numbers.map(n => Int(n)), "first") + numbered(again.map(n => Int(n)), "again")
  log = log_of(given)
  expect log.list() == in_order(given)
  expect log.lowest() == ((numbers + again).min() else 0)
  expect log.highest() == ((numbers + again).max() else 0)
  expect log.is_empty() == given.is_empty()

  // The order in which they came doesn't show.
  expect log == log_of(in_order(given).reversed())
}

test "a union has the readings of both" (mine: List<Number>, theirs: List<Number>) {
  a = numbered(mine.map(n => Int(n)))
  b = numbered(theirs.map(n => Int(n)), each("7", "8"))
  expect log_of(a).union(log_of(b)) == log_of(in_order(a + b))
}

test "a log can be cut at any number" (numbers: List<Number>) {
  given = numbered(numbers.map(n => Int(n)))
  log = log_of(given)
  for at in 0..=41 {
    expect log.after(at) == log_of(given.filter(reading => reading.number > at))
    unexpired = given.filter(reading => given.all(other => other.number < reading.number + at))
    expect log.latest(at) == log_of(unexpired)
  }
}
