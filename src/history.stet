// Accounts for every number up to the highest that a broker has of a gateway.
import ./reading_log { Capacity, Entry, ReadingLog }

pub type Line =
  | expired(through: Int)  // All the numbers from 1, whether or not the broker ever had them.
  | missing(first: Int, last: Int)
  | taken(Entry)

// Returns the lines in order of number.
pub fn lines(history: ReadingLog, keep: Capacity) -> List<Line> {
  var shown = List<Line>(), done = max(history.highest() - keep, 0)
  if done > 0 { shown.push(:expired(done)) }
  for entry in history.after(done).list() {
    if entry.number > done + 1 { shown.push(:missing(done + 1, entry.number - 1)) }
    shown.push(:taken(entry))
    done = entry.number
  }

  shown
}

// Naming a sensor hides only the other sensors' readings.
pub fn Line.is_shown_for(self, sensor: Text?) -> Bool {
  (:taken(entry), some(name)) = (self, sensor) else return true
  entry.reading.sensor == name
}
