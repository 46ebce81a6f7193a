// The readings that reached a broker only after the session in which they were taken. No report
// from that session may have them, and after a crash no later one does either.
//
// A heartbeat that carries a reading carries all the later ones too, and an earlier session takes
// no more. So a sensor's last reading here is its last of that session, and outranks the session's
// reports.
import ./presence { SessionNumber }
import ./reading_log { Reading, ReadingLog }

// Each new session sends the whole buffer again, so `counted` has a run of numbers that needn't be
// looked at. The history can't tell that, as it may keep fewer readings than the buffer does.
pub type Recovered {
  log: ReadingLog = ReadingLog(),
  pub readonly is_trimmed: Bool = true,
  counted: Run = Run {},
}
  claim if @is_trimmed { @log.has_each_sensor_once() }

type Bound = Int where it >= 0
data Run { first: Bound = 0, last: Bound = 0 }

pub fn Recovered.new() -> Recovered { Recovered {} }

pub spec fn Recovered.last(self, sensor: Text) -> Reading? { @log.last_of(sensor) }

// Whether a sensor's last reading has neither vanished nor gone back to an earlier one.
pub spec fn follows(now: Reading?, before: Reading?) -> Bool {
  was = before else return true
  now is some(last) and (last == was or last.number > was.number)
}

// Returns what a heartbeat of this session adds. The session's own readings are in its report.
pub fn Recovered.news_in(self, session: SessionNumber, unacked: ReadingLog) -> Recovered {
  carried = Run { first: unacked.lowest(), last: unacked.highest() }

  // Only the first ones may be skipped, or a sensor's very last might be left out.
  uncounted = if @counted.first <= carried.first { unacked.after(@counted.last) } else { unacked }
  log = uncounted.before_session(session)
  Recovered { log, is_trimmed: log.is_empty(), counted: carried }
}

pub fn Recovered.is_empty(self) -> Bool { @log.is_empty() }

pub fn Recovered.union(self, other: Recovered) -> Recovered {
  claim every sensor: Text { follows(result.last(sensor), @last(sensor)) }

  if other == Recovered() { return self }

  log = @log.union(other.log)
  is_trimmed = (other.is_trimmed and log == other.log) or (@is_trimmed and log == @log)
  Recovered { log, is_trimmed, counted: @counted.join(other.counted) }
}

// If there's a gap between the two, this keeps the higher, which the next buffer will overlap.
fn Run.join(self, other: Run) -> Run {
  if other.first - 1 > @last { return other }
  if @first - 1 > other.last { return self }
  Run { first: min(@first, other.first), last: max(@last, other.last) }
}

// Leaves only each sensor's last reading.
pub fn Recovered.trimmed(self) -> Recovered {
  claim result.is_trimmed and every sensor: Text { result.last(sensor) == @last(sensor) }

  if @is_trimmed {
    self
  } else {
    Recovered { log: @log.last_of_each_sensor(), counted: @counted }
  }
}

// Returns each sensor's last reading, in order of number.
pub fn Recovered.list(self) -> List<Reading> {
  claim every reading in result { @last(reading.measured.sensor) == reading }
  claim every sensor: Text {
    if @last(sensor) is some(reading) { result.has(reading) }
  }

  @trimmed().log.list()
}
