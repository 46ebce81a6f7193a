// There are few enough of these that two logs often share one.
type Number = Int where 1 <= it <= 40

// If several entries have one number, the first counts.
pub fn log_of(given: [Entry]) -> ReadingLog {
  var log = ReadingLog()
  for entry in given { log.add(entry) }
  log
}

fn entries(numbers: [Int], value: Str = "7") -> List<Entry> {
  numbers.map(number => {
    Entry {
      number,
      time: 1s * number,
      session: 1,
      measured: SensorValue { sensor: "level", value },
    }
  })
}

// The model: the first entry with each number, in order of number.
fn in_order(given: [Entry]) -> List<Entry> {
  var sorted = given.sorted_by(entry => entry.number)
  sorted.dedup_by(entry => entry.number)
  sorted
}

test "a log has each number's first entry, in order" (numbers: List<Number>, again: List<Number>) {
  given = entries(numbers.map(n => Int(n)), "first") + entries(again.map(n => Int(n)), "again")
  log = log_of(given)
  expect log.list() == in_order(given)
  expect log.lowest() == ((numbers + again).min() else 0)
  expect log.highest() == ((numbers + again).max() else 0)
  expect log.is_empty() == given.is_empty()

  // The order in which they came doesn't show.
  expect log == log_of(in_order(given).reversed())
}

test "a union has the entries of both" (mine: List<Number>, theirs: List<Number>) {
  a = entries(mine.map(n => Int(n)))
  b = entries(theirs.map(n => Int(n)), each("7", "8"))
  expect log_of(a).union(log_of(b)) == log_of(in_order(a + b))
}

test "a log can be cut at any number" (numbers: List<Number>) {
  given = entries(numbers.map(n => Int(n)))
  log = log_of(given)
  for at in 0..=41 {
    expect log.after(at) == log_of(given.filter(entry => entry.number > at))
    unexpired = given.filter(entry => given.all(other => other.number < entry.number + at))
    expect log.latest(at) == log_of(unexpired)
  }
}
