// The latest value of each of a gateway's sensors.
//
// Each reading makes a new version of these, and messages and disks hold on to the old ones. So the
// versions share a tree, in which a new value replaces only the path to its own sensor.
import xxh

// A sensor and what it measured. A gateway makes a reading of it by adding a number and a time.
pub data SensorValue { sensor: Text, value: Text }

pub type SensorValues { root: Tree = :empty }

// The tree is a treap: it's sorted by sensor, and each pair outranks all those below it. So its
// shape depends only on which sensors it has, and `==` means that two have the same values.
type Tree = empty | fork(Frozen<Fork>)

type Fork { before: Tree, pair: Frozen<SensorValue>, after: Tree }
  claim @before.is_below(@pair.sensor) and @after.is_above(@pair.sensor)

pub spec fn SensorValues.get(self, sensor: Text) -> Text? { @root.get(sensor) }

pub spec fn SensorValues.has(self, sensor: Text) -> Bool { @get(sensor) is not none }

spec fn Tree.get(self, sensor: Text) -> Text? {
  :fork(top) = self else return none
  if sensor == top.pair.sensor { return value_of(top.pair) }
  if sensor < top.pair.sensor { top.before.get(sensor) } else { top.after.get(sensor) }
}

spec fn value_of(pair: SensorValue) -> Text { pair.value }

spec fn Tree.is_below(self, limit: Text) -> Bool {
  every sensor: Text {
    if @get(sensor) is not none { sensor < limit }
  }
}

spec fn Tree.is_above(self, limit: Text) -> Bool {
  every sensor: Text {
    if @get(sensor) is not none { sensor > limit }
  }
}

// If a sensor has several values, the last one counts.
pub fn SensorValues.new(pairs: [SensorValue] = []) -> SensorValues {
  var values = SensorValues {}
  for pair in pairs { values.put(pair) }
  values
}

pub fn SensorValues.put(edit self, take pair: SensorValue) {
  claim not @is_empty()  // A broker ignores empty ones, so this keeps it from ignoring them all.
  claim every sensor: Text {
    @get(sensor)
      == if sensor == (old pair).sensor { (old pair).value } else { (old self).get(sensor) }
  }

  @root = @root.put(Frozen.of(pair))
}

pub fn SensorValues.is_empty(self) -> Bool { @root is :empty }

// Returns the values of the sensors that `other` doesn't have. It's quick if either is small, or
// if the two share most of their tree.
pub fn SensorValues.without(self, other: SensorValues) -> SensorValues {
  claim every sensor: Text {
    result.get(sensor) == if other.has(sensor) { none } else { @get(sensor) }
  }

  SensorValues { root: @root.without(other.root) }
}

// Returns the values, sorted by sensor.
pub fn SensorValues.list(self) -> List<SensorValue> {
  claim every pair in result { @get(pair.sensor) == pair.value }
  claim every sensor: Text {
    if @has(sensor) {
      any pair in result { pair.sensor == sensor }
    }
  }

  var pairs = List<SensorValue>()
  @root.add_to(edit pairs)
  pairs
}

// A hash keeps the tree shallow, even if the sensors come in order.
fn rank(sensor: Str) -> (u64, Str) { (xxh.xxh64(sensor), sensor) }

fn fork(take before: Tree, take pair: Frozen<SensorValue>, take after: Tree) -> Tree {
  proved require before.is_below(pair.sensor) and after.is_above(pair.sensor)

  :fork(Frozen.of(Fork { before, pair, after }))
}

fn Tree.put(self, pair: Frozen<SensorValue>) -> Tree {
  claim result is :fork(_)
  claim every sensor: Text {
    result.get(sensor) == if sensor == pair.sensor { value_of(pair) } else { @get(sensor) }
  }

  :fork(top) = self else return fork(:empty, pair, :empty)
  if pair.sensor == top.pair.sensor { return fork(top.before, pair, top.after) }

  if rank(pair.sensor) > rank(top.pair.sensor) {
    (before, after) = @split(pair.sensor)
    fork(before, pair, after)
  } else if pair.sensor < top.pair.sensor {
    fork(top.before.put(pair), top.pair, top.after)
  } else {
    fork(top.before, top.pair, top.after.put(pair))
  }
}

// Returns the values that sort before a sensor, and those that sort after it.
fn Tree.split(self, sensor: Str) -> (Tree, Tree) {
  claim every other: Text {
    result.0.get(other) == if other < sensor { @get(other) } else { none }
  }

  claim every other: Text {
    result.1.get(other) == if other > sensor { @get(other) } else { none }
  }

  :fork(top) = self else return (:empty, :empty)
  if sensor == top.pair.sensor { return (top.before, top.after) }

  if sensor < top.pair.sensor {
    (before, after) = top.before.split(sensor)
    (before, fork(after, top.pair, top.after))
  } else {
    (before, after) = top.after.split(sensor)
    (fork(top.before, top.pair, before), after)
  }
}

fn Tree.has(self, sensor: Str) -> Bool {
  claim result == (@get(sensor) is not none)

  :fork(top) = self else return false
  if sensor == top.pair.sensor { return true }
  if sensor < top.pair.sensor { top.before.has(sensor) } else { top.after.has(sensor) }
}

fn join(before: Tree, after: Tree) -> Tree {
  proved require every sensor: Text {
    if after.get(sensor) is not none { before.is_below(sensor) }
  }

  claim every sensor: Text {
    result.get(sensor) == (before.get(sensor) else after.get(sensor))
  }

  :fork(left) = before else return after
  :fork(right) = after else return before
  prove before.get(left.pair.sensor) is not none and after.get(right.pair.sensor) is not none

  if rank(left.pair.sensor) > rank(right.pair.sensor) {
    fork(left.before, left.pair, join(left.after, after))
  } else {
    fork(join(before, right.before), right.pair, right.after)
  }
}

fn Tree.without(self, other: Tree) -> Tree {
  claim every sensor: Text {
    result.get(sensor) == if other.get(sensor) is none { @get(sensor) } else { none }
  }

  if other is :empty { return self }
  :fork(top) = self else return :empty
  if self == other { return :empty }  // This doesn't look inside a part that the two share.

  is_taken = other.has(top.pair.sensor)
  if not is_taken and top.before is :empty and top.after is :empty { return self }

  (other_before, other_after) = other.split(top.pair.sensor)
  before = top.before.without(other_before)
  after = top.after.without(other_after)
  if is_taken { join(before, after) } else { fork(before, top.pair, after) }
}

spec fn Tree.pairs(self) -> [SensorValue] {
  claim every pair in result { @get(pair.sensor) == pair.value }
  claim every sensor: Text {
    if @get(sensor) is not none {
      any pair in result { pair.sensor == sensor }
    }
  }

  :fork(top) = self else return []
  top.before.pairs() + [top.pair.into_owned()] + top.after.pairs()
}

fn Tree.add_to(self, edit pairs: List<SensorValue>) {
  claim pairs == old pairs + @pairs()

  :fork(top) = self else return
  top.before.add_to(edit pairs)
  pairs.push(top.pair.into_owned())
  top.after.add_to(edit pairs)
}
