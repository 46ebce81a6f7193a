// Some of a gateway's readings, by number. There may be gaps.
//
// A gateway's buffer, its heartbeats and the brokers' histories are all versions of one of these.
// They share a tree, so the work on two of them grows with how they differ, and not with their
// size.
import xxh
import ./presence { SessionNumber }
import ./sensor_values { SensorValue }

// A gateway numbers its readings from 1, across sessions and restarts.
pub type ReadingNumber = Int where it >= 1

// How many readings a gateway buffers, or a broker keeps of each gateway.
pub const max_capacity = 1_000_000
pub type Capacity = Int where 1 <= it <= max_capacity
pub const default_buffer = 1000
pub const default_keep = 10_000

// What a sensor measured, with its number, when it was taken and the gateway's session then.
pub data Reading {
  number: ReadingNumber,
  time: Duration,
  session: SessionNumber,
  measured: SensorValue,
}

pub type ReadingLog { root: Tree = :empty }

// The tree is a treap: it's sorted by number, and each reading outranks all those below it. So its
// shape depends only on which numbers it has, and `==` means that two have the same readings.
type Tree = empty | fork(Frozen<Fork>)

// The size comes first, so that `==` can tell most trees apart without a look inside.
type Fork { size: Int, before: Tree, reading: Frozen<Reading>, after: Tree }
  claim @before.is_below(@reading.number) and @after.is_above(@reading.number)

pub spec fn ReadingLog.get(self, number: Int) -> Reading? {
  claim if result is some(reading) { reading.number == number }

  @root.get(number)
}

pub spec fn ReadingLog.has(self, number: Int) -> Bool { @get(number) is not none }

// The sensor's reading with the highest number.
pub spec fn ReadingLog.last_of(self, sensor: Text) -> Reading? {
  opaque

  claim if result is some(last) { @get(last.number) == last and last.measured.sensor == sensor }
  claim every number: Int {
    if @get(number)?.measured.sensor == sensor { result is some(last) and last.number >= number }
  }

  @root.last_of(sensor)
}

spec fn Tree.get(self, number: Int) -> Reading? {
  claim if result is some(reading) { reading.number == number }

  :fork(top) = self else return none
  if number == top.reading.number { return top.reading.value }
  if number < top.reading.number { top.before.get(number) } else { top.after.get(number) }
}

spec fn Tree.last_of(self, sensor: Text) -> Reading? {
  claim if result is some(last) { @get(last.number) == last and last.measured.sensor == sensor }
  claim every number: Int {
    if @get(number)?.measured.sensor == sensor { result is some(last) and last.number >= number }
  }

  :fork(top) = self else return none
  if top.after.last_of(sensor) is some(last) { return last }
  if top.reading.measured.sensor == sensor { top.reading.value } else { top.before.last_of(sensor) }
}

spec fn Tree.is_below(self, limit: Int) -> Bool {
  every number: Int {
    if @get(number) is not none { number < limit }
  }
}

spec fn Tree.is_above(self, limit: Int) -> Bool {
  every number: Int {
    if @get(number) is not none { number > limit }
  }
}

pub fn ReadingLog.new() -> ReadingLog { ReadingLog {} }

// Does nothing if there's already a reading with that number.
pub fn ReadingLog.add(edit self, take reading: Reading) {
  claim every number: Int {
    @get(number)
      == ((old self).get(number)
        else if number == (old reading).number { old reading } else { none })
  }

  @root = @root.union(fork(:empty, Frozen.of(reading), :empty))
}

pub fn ReadingLog.is_empty(self) -> Bool {
  claim result == every number: Int { not @has(number) }

  prove if @root is :fork(top) { @has(top.reading.number) }
  @root is :empty
}

// These two return 0 if there's no reading.
pub fn ReadingLog.lowest(self) -> Int { @root.lowest() }

pub fn ReadingLog.highest(self) -> Int {
  claim result == 0 or @has(result)
  claim every number: Int {
    if @has(number) { number <= result }
  }

  @root.highest()
}

// Returns the readings whose numbers are higher than this one.
pub fn ReadingLog.after(self, number: Int) -> ReadingLog {
  claim every other: Int {
    result.get(other) == if other > number { @get(other) } else { none }
  }

  if number < @lowest() { self } else { ReadingLog { root: @root.after(number) } }
}

// Drops each reading whose number is at least `count` below the highest.
pub fn ReadingLog.latest(self, count: Size) -> ReadingLog {
  claim every number: Int {
    result.get(number) == if number + count > @highest() { @get(number) } else { none }
  }

  claim if count > 0 { result.highest() == @highest() }

  @after(@highest() - count)
}

// Returns the readings of both. If both have a number, `self`'s reading counts.
pub fn ReadingLog.union(self, other: ReadingLog) -> ReadingLog {
  claim every number: Int { result.get(number) == (@get(number) else other.get(number)) }
  claim result.highest() == max(@highest(), other.highest())
  claim if other.is_empty() { result == self }

  ReadingLog { root: @root.union(other.root) }
}

// Returns the readings that were taken before this session. A gateway's sessions rise with its
// numbers, so they're the first ones.
pub fn ReadingLog.before_session(self, session: Int) -> ReadingLog {
  claim every number: Int {
    if result.get(number) is some(reading) { @get(number) == reading }
  }

  ReadingLog { root: @root.before_session(session) }
}

pub spec fn ReadingLog.has_each_sensor_once(self) -> Bool {
  every number: Int {
    if @get(number) is some(reading) { @last_of(reading.measured.sensor) == reading }
  }
}

pub fn ReadingLog.last_of_each_sensor(self) -> ReadingLog {
  claim every sensor: Text { result.last_of(sensor) == @last_of(sensor) }
  claim result.has_each_sensor_once()

  var seen = Set<Text>()
  ReadingLog { root: @root.last_of_each(edit seen) }
}

// Returns the readings, in order of number.
pub fn ReadingLog.list(self) -> List<Reading> {
  claim is_rising(result)
  claim every reading in result { @get(reading.number) == reading }
  claim every number: Int {
    if @get(number) is some(reading) { result.has(reading) }
  }

  var readings = List<Reading>()
  @root.add_to(edit readings)
  readings
}

pub spec fn is_rising(readings: [Reading]) -> Bool {
  every j in 0..readings.size {
    every i in 0..j { readings[i].number < readings[j].number }
  }
}

// Whether `after` has each unexpired reading that's in `before` or `news`, and no other.
pub spec fn adds_readings(
  before: ReadingLog,
  news: ReadingLog,
  after: ReadingLog,
  keep: Int,
) -> Bool {
  if news.is_empty() { return after == before }
  after.highest() == max(before.highest(), news.highest()) and every number: Int {
    has_expired = after.highest() >= number + keep
    after.get(number) == if has_expired { none } else { before.get(number) else news.get(number) }
  }
}

// A hash keeps the tree shallow, whichever numbers it has.
fn rank(number: ReadingNumber) -> (u64, Int) { (xxh.xxh64(u64(number).le_bytes()), number) }

fn Tree.size(self) -> Int {
  if self is :fork(top) { top.size } else { 0 }
}

fn fork(take before: Tree, take reading: Frozen<Reading>, take after: Tree) -> Tree {
  proved require before.is_below(reading.number) and after.is_above(reading.number)

  :fork(Frozen.of(Fork { size: before.size() + 1 + after.size(), before, reading, after }))
}

// Like `fork`, but returns `self` if that has the same parts, so that it stays shared.
fn Tree.refork(self, take before: Tree, reading: Frozen<Reading>, take after: Tree) -> Tree {
  proved require before.is_below(reading.number) and after.is_above(reading.number)
  claim result is :fork(top)
    and top.before == old before
    and top.reading == reading
    and top.after == old after

  if self is :fork(top) and top.before == before and top.after == after and top.reading == reading {
    return self
  }

  fork(before, reading, after)
}

fn Tree.find(self, number: Int) -> Frozen<Reading>? {
  claim result?.value == @get(number)

  :fork(top) = self else return none
  if number == top.reading.number { return top.reading }
  if number < top.reading.number { top.before.find(number) } else { top.after.find(number) }
}

fn Tree.lowest(self) -> Int {
  claim if self is :empty { result == 0 } else { @get(result) is not none }
  claim @is_above(result - 1)

  :fork(top) = self else return 0
  if top.before is :empty { top.reading.number } else { top.before.lowest() }
}

fn Tree.highest(self) -> Int {
  claim if self is :empty { result == 0 } else { @get(result) is not none }
  claim @is_below(result + 1)

  :fork(top) = self else return 0
  if top.after is :empty { top.reading.number } else { top.after.highest() }
}

fn Tree.before(self, number: Int) -> Tree {
  claim every other: Int {
    result.get(other) == if other < number { @get(other) } else { none }
  }

  :fork(top) = self else return :empty
  if number == top.reading.number { return top.before }
  if number < top.reading.number { return top.before.before(number) }
  @refork(top.before, top.reading, top.after.before(number))
}

fn Tree.after(self, number: Int) -> Tree {
  claim every other: Int {
    result.get(other) == if other > number { @get(other) } else { none }
  }

  :fork(top) = self else return :empty
  if number == top.reading.number { return top.after }
  if number > top.reading.number { return top.after.after(number) }
  @refork(top.before.after(number), top.reading, top.after)
}

// Where the two are equal, the result shares `other`'s parts. `==` doesn't look inside a part
// that's shared, so that makes it quick to take in `other`'s next version.
fn Tree.union(self, other: Tree) -> Tree {
  claim every number: Int { result.get(number) == (@get(number) else other.get(number)) }
  claim if other is :empty { result == self }

  :fork(mine) = self else return other
  :fork(theirs) = other else return self
  if self == other { return other }

  (at, other_at) = (mine.reading.number, theirs.reading.number)
  if at != other_at and rank(at) > rank(other_at) {
    return fork(
      mine.before.union(other.before(at)),
      mine.reading,
      mine.after.union(other.after(at)),
    )
  }

  before = @before(other_at).union(theirs.before)
  after = @after(other_at).union(theirs.after)
  other.refork(before, @find(other_at) else theirs.reading, after)
}

fn Tree.before_session(self, session: Int) -> Tree {
  claim every number: Int {
    if result.get(number) is some(reading) { @get(number) == reading }
  }

  :fork(top) = self else return :empty
  if top.reading.session >= session { return top.before.before_session(session) }
  @refork(top.before, top.reading, top.after.before_session(session))
}

// Keeps the last reading of each sensor that isn't in `seen`, and adds the sensor to it.
fn Tree.last_of_each(self, edit seen: Set<Text>) -> Tree {
  claim every sensor: Text {
    seen.has(sensor) == ((old seen).has(sensor) or @last_of(sensor) is not none)
  }

  claim every number: Int {
    is_kept = @get(number) is some(reading)
      and not (old seen).has(reading.measured.sensor)
      and @last_of(reading.measured.sensor) == reading
    result.get(number) == if is_kept { @get(number) } else { none }
  }

  :fork(top) = self else return :empty
  after = top.after.last_of_each(edit seen)
  is_last = seen.add(top.reading.measured.sensor)
  before = top.before.last_of_each(edit seen)
  if is_last { @refork(before, top.reading, after) } else { before.union(after) }
}

spec fn Tree.readings(self) -> [Reading] {
  claim is_rising(result)
  claim every reading in result { @get(reading.number) == reading }
  claim every number: Int {
    if @get(number) is some(reading) { result.has(reading) }
  }

  :fork(top) = self else return []
  top.before.readings() + [top.reading.value] + top.after.readings()
}

fn Tree.add_to(self, edit readings: List<Reading>) {
  claim readings == old readings + @readings()

  :fork(top) = self else return
  top.before.add_to(edit readings)
  readings.push(top.reading.into_owned())
  top.after.add_to(edit readings)
}
