// The latest reading of each of a gateway's sensors.
//
// Each reading makes a new version of these, and messages and disks hold on to the old ones. So the
// versions share a tree, in which a reading replaces only the path to its own sensor.
import xxh

pub data Reading { sensor: Text, value: Text }

pub type SensorValues { root: Tree = :empty }

// The tree is a treap: it's sorted by sensor, and each reading outranks all those below it. So its
// shape depends only on which sensors it has, and `==` means that two have the same readings.
type Tree = empty | fork(Frozen<Fork>)

type Fork { before: Tree, reading: Frozen<Reading>, after: Tree }
  claim @before.is_below(@reading.sensor) and @after.is_above(@reading.sensor)

pub spec fn SensorValues.get(self, sensor: Text) -> Text? { @root.get(sensor) }

pub spec fn SensorValues.has(self, sensor: Text) -> Bool { @get(sensor) is not none }

spec fn Tree.get(self, sensor: Text) -> Text? {
  :fork(top) = self else return none
  if sensor == top.reading.sensor { return value_of(top.reading) }
  if sensor < top.reading.sensor { top.before.get(sensor) } else { top.after.get(sensor) }
}

spec fn value_of(reading: Reading) -> Text { reading.value }

spec fn Tree.is_below(self, limit: Text) -> Bool {
  every sensor: Text {
    if @get(sensor) is not none { sensor < limit }
  }
}

spec fn Tree.is_above(self, limit: Text) -> Bool {
  every sensor: Text {
    if @get(sensor) is not none { sensor > limit }
  }
}

// If a sensor has several readings, the last one counts.
pub fn SensorValues.new(readings: [Reading] = []) -> SensorValues {
  var values = SensorValues {}
  for reading in readings { values.put(reading) }
  values
}

pub fn SensorValues.put(edit self, take reading: Reading) {
  claim not @is_empty()  // A broker ignores empty ones, so this keeps it from ignoring them all.
  claim every sensor: Text {
    @get(sensor)
      == if sensor == (old reading).sensor { (old reading).value } else { (old self).get(sensor) }
  }

  @root = @root.put(Frozen.of(reading))
}

pub fn SensorValues.is_empty(self) -> Bool { @root is :empty }

// Returns the readings of the sensors that `other` doesn't have. It's quick if either is small, or
// if the two share most of their tree.
pub fn SensorValues.without(self, other: SensorValues) -> SensorValues {
  claim every sensor: Text {
    result.get(sensor) == if other.has(sensor) { none } else { @get(sensor) }
  }

  SensorValues { root: @root.without(other.root) }
}

// Returns the readings, sorted by sensor.
pub fn SensorValues.list(self) -> List<Reading> {
  claim every reading in result { @get(reading.sensor) == reading.value }
  claim every sensor: Text {
    if @has(sensor) {
      any reading in result { reading.sensor == sensor }
    }
  }

  var readings = List<Reading>()
  @root.add_to(edit readings)
  readings
}

// A hash keeps the tree shallow, even if the sensors come in order.
fn rank(sensor: Str) -> (u64, Str) { (xxh.xxh64(sensor), sensor) }

fn fork(take before: Tree, take reading: Frozen<Reading>, take after: Tree) -> Tree {
  proved require before.is_below(reading.sensor) and after.is_above(reading.sensor)

  :fork(Frozen.of(Fork { before, reading, after }))
}

fn Tree.put(self, reading: Frozen<Reading>) -> Tree {
  claim result is :fork(_)
  claim every sensor: Text {
    result.get(sensor) == if sensor == reading.sensor { value_of(reading) } else { @get(sensor) }
  }

  :fork(top) = self else return fork(:empty, reading, :empty)
  if reading.sensor == top.reading.sensor { return fork(top.before, reading, top.after) }

  if rank(reading.sensor) > rank(top.reading.sensor) {
    (before, after) = @split(reading.sensor)
    fork(before, reading, after)
  } else if reading.sensor < top.reading.sensor {
    fork(top.before.put(reading), top.reading, top.after)
  } else {
    fork(top.before, top.reading, top.after.put(reading))
  }
}

// Returns the readings that sort before a sensor, and those that sort after it.
fn Tree.split(self, sensor: Str) -> (Tree, Tree) {
  claim every other: Text {
    result.0.get(other) == if other < sensor { @get(other) } else { none }
  }

  claim every other: Text {
    result.1.get(other) == if other > sensor { @get(other) } else { none }
  }

  :fork(top) = self else return (:empty, :empty)
  if sensor == top.reading.sensor { return (top.before, top.after) }

  if sensor < top.reading.sensor {
    (before, after) = top.before.split(sensor)
    (before, fork(after, top.reading, top.after))
  } else {
    (before, after) = top.after.split(sensor)
    (fork(top.before, top.reading, before), after)
  }
}

fn Tree.has(self, sensor: Str) -> Bool {
  claim result == (@get(sensor) is not none)

  :fork(top) = self else return false
  if sensor == top.reading.sensor { return true }
  if sensor < top.reading.sensor { top.before.has(sensor) } else { top.after.has(sensor) }
}

fn join(before: Tree, after: Tree) -> Tree {
  proved require every sensor: Text {
    if after.get(sensor) is not none { before.is_below(sensor) }
  }

  claim every sensor: Text {
    result.get(sensor) == (before.get(sensor) else after.get(sensor))
  }

  :fork(left) = before else return after
  :fork(right) = after else return before
  prove before.get(left.reading.sensor) is not none and after.get(right.reading.sensor) is not none

  if rank(left.reading.sensor) > rank(right.reading.sensor) {
    fork(left.before, left.reading, join(left.after, after))
  } else {
    fork(join(before, right.before), right.reading, right.after)
  }
}

fn Tree.without(self, other: Tree) -> Tree {
  claim every sensor: Text {
    result.get(sensor) == if other.get(sensor) is none { @get(sensor) } else { none }
  }

  if other is :empty { return self }
  :fork(top) = self else return :empty
  if self == other { return :empty }  // This doesn't look inside a part that the two share.

  is_taken = other.has(top.reading.sensor)
  if not is_taken and top.before is :empty and top.after is :empty { return self }

  (other_before, other_after) = other.split(top.reading.sensor)
  before = top.before.without(other_before)
  after = top.after.without(other_after)
  if is_taken { join(before, after) } else { fork(before, top.reading, after) }
}

spec fn Tree.readings(self) -> [Reading] {
  claim every reading in result { @get(reading.sensor) == reading.value }
  claim every sensor: Text {
    if @get(sensor) is not none {
      any reading in result { reading.sensor == sensor }
    }
  }

  :fork(top) = self else return []
  top.before.readings() + [top.reading.into_owned()] + top.after.readings()
}

fn Tree.add_to(self, edit readings: List<Reading>) {
  claim readings == old readings + @readings()

  :fork(top) = self else return
  top.before.add_to(edit readings)
  readings.push(top.reading.into_owned())
  top.after.add_to(edit readings)
}
