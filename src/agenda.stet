// Events that wait for their time. Those due together come out in the order they went in.

type Entry<T> { due: Duration, order: Int, event: T }

pub type Agenda<T> { entries: Heap<Entry<T>>, added: Int = 0 }

pub fn new<T>() -> Agenda<T> { Agenda { entries: Heap<Entry<T>>() } }

pub fn Agenda.add(edit self, due: Duration, take event: T) {
  @entries.push(Entry { due, order: @added, event }, (a, b) => a.is_before(b))
  @added += 1
}

// Removes the earliest event, unless it's due after `end`.
pub fn Agenda.take_next(edit self, end: Duration) -> (Duration, T)? {
  if (try @entries.peek()).due > end { return none }
  Entry { due, event, .. } = try @entries.pop((a, b) => a.is_before(b))
  (due, event)
}

fn Entry.is_before(self, other: Entry<T>) -> Bool { (@due, @order) < (other.due, other.order) }

test "events come out by time, and then in the order they went in" {
  var agenda = new<Int>(), taken = List<Int>()
  for index, due in [3s, 1s, 2s, 1s, 1s] { agenda.add(due, index) }
  while agenda.take_next(2s) is some((_, index)) { taken.push(index) }
  expect taken == [1, 3, 4, 2]
}
