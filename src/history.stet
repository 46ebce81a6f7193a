// Accounts for every number up to the highest that a broker has of a gateway.
import ./reading_log { Capacity, Reading, ReadingLog }

pub type Line =
  | expired(through: Int)  // All the numbers from 1, whether or not the broker ever had them.
  | missing(first: Int, last: Int)
  | taken(Reading)

// Returns the lines in order of number.
pub fn lines(history: ReadingLog, keep: Capacity) -> List<Line> {
  // Each line begins where the last one ended, from 1 up to the highest number.
  claim are_consecutive(result) and (result.last()?.last() else 0) == history.highest()
  claim every line in result { line.is_true_of(history, keep) }

  var shown = List<Line>(), done = max(history.highest() - keep, 0)
  if done > 0 { shown.push(:expired(done)) }
  readings = history.after(done).list()
  for at, reading in readings {
    invariant are_consecutive(shown) and (shown.last()?.last() else 0) == done
    invariant done
      == if at == 0 { max(history.highest() - keep, 0) } else { readings[at - 1].number }

    if reading.number > done + 1 { shown.push(:missing(done + 1, reading.number - 1)) }
    shown.push(:taken(reading))
    done = reading.number
  }

  shown
}

spec fn Line.first(self) -> Int {
  match self {
    :expired(_) => 1
    :missing(first, _) => first
    :taken(reading) => reading.number
  }
}

spec fn Line.last(self) -> Int {
  match self {
    :expired(last) | :missing(_, last) => last
    :taken(reading) => reading.number
  }
}

spec fn are_consecutive(shown: [Line]) -> Bool {
  every at, line in shown {
    line.first() <= line.last()
      and line.first() == if at == 0 { 1 } else { shown[at - 1].last() + 1 }
  }
}

spec fn Line.is_true_of(self, history: ReadingLog, keep: Int) -> Bool {
  is_unexpired = history.highest() < @first() + keep
  match self {
    :expired(through) => history.highest() >= through + keep
    :missing(first, last) => is_unexpired
      and every number in first..=last { not history.has(number) }
    :taken(reading) => is_unexpired and history.get(reading.number) == reading
  }
}

// Naming a sensor hides only the other sensors' readings.
pub fn Line.is_shown_for(self, sensor: Text?) -> Bool {
  (:taken(reading), some(name)) = (self, sensor) else return true
  reading.measured.sensor == name
}
