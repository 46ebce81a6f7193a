// The readings that reached a broker only after the session in which they were taken. No report
// from that session may have them, and after a crash no later one does either.
//
// A heartbeat that carries a reading carries all the later ones too, and an earlier session takes
// no more. So a sensor's last reading here is its last of that session, and outranks the session's
// reports.
import ./presence { SessionNumber }
import ./reading_log { Entry, ReadingLog }

pub type Recovered { log: ReadingLog = ReadingLog(), pub readonly is_trimmed: Bool = true }

pub fn Recovered.new() -> Recovered { Recovered {} }

// Returns what's recovered from a heartbeat of this session, by a broker that has this history.
// The session's own readings are in its report, and those in the history have been counted already.
pub fn from_heartbeat(
  session: SessionNumber,
  unacked: ReadingLog,
  history: ReadingLog,
) -> Recovered {
  earlier = unacked.before_session(session)
  first_new = earlier.first_not_in(history) else return Recovered()

  // This takes even the later ones that aren't new, so that it has each sensor's very last.
  Recovered { log: earlier.after(first_new - 1), is_trimmed: false }
}

pub fn Recovered.is_empty(self) -> Bool { @log.is_empty() }

pub fn Recovered.union(self, other: Recovered) -> Recovered {
  if other.is_empty() { return self }

  log = @log.union(other.log)
  is_trimmed = (other.is_trimmed and log == other.log) or (@is_trimmed and log == @log)
  Recovered { log, is_trimmed }
}

// Leaves only each sensor's last reading.
pub fn Recovered.trimmed(self) -> Recovered {
  if @is_trimmed { self } else { Recovered { log: @log.last_of_each_sensor() } }
}

// Returns each sensor's last reading, in order of number.
pub fn Recovered.list(self) -> List<Entry> { @trimmed().log.list() }
