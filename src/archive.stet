// The last report from each of a gateway's earlier sessions.
//
// A gateway never drops a sensor within a session, so a session's later report stands in for its
// earlier ones. That lets a report be filed without a look at its readings, however many there are.
// Trimming takes out, later, those that a newer session has reported again.
import ./presence { Report }
import ./sensor_values { SensorValues }

// It's none until there's a report. Copies share the list, as most gateways' seldom changes.
pub type Archive { shared_entries: Frozen<List<Entry>>? = none }

// No two entries that are trimmed have a sensor in common.
type Entry { report: Report, is_trimmed: Bool = false }

pub fn Archive.new() -> Archive { Archive {} }

// The newest session is first.
fn Archive.entries(self) -> [Entry] {
  if @shared_entries is some(entries) { entries.value } else { [] }
}

// Returns the reports, newest session first.
pub fn Archive.reports(self) -> List<Report> { @entries().map(entry => entry.report) }

// Whether every report is from before this one's session. With no report, there may be none here.
pub fn Archive.is_before(self, report: Report?) -> Bool {
  newest = @entries().first() else return true
  report is some(later) and newest.report.session < later.session
}

// Keeps the report, unless there's one from the same heartbeat of its session, or a later one.
pub fn Archive.file(edit self, report: Report) {
  at = @entries().partition_point(entry => entry.report.session > report.session)
  if @covers_at(at, report) { return }

  is_new_session = @entries().get(at)?.report.session != report.session
  var entries = @shared_entries.take() else Frozen.of(List<Entry>())
  entries.edit_value(list => {
    if is_new_session { list.insert(at, Entry { report }) } else { list[at] = Entry { report } }
  })

  @shared_entries = entries
}

pub fn Archive.file_all(edit self, other: Archive) {
  // Most gossip has just the reports that are here, in the same places, and needs no search.
  for at, entry in other.entries() {
    if not @covers_at(at, entry.report) { @file(entry.report) }
  }
}

fn Archive.covers_at(self, at: Int, report: Report) -> Bool {
  entry = @entries().get(at) else return false
  entry.report.session == report.session and entry.report.beat >= report.beat
}

pub fn Archive.is_trimmed(self) -> Bool { @entries().all(entry => entry.is_trimmed) }

// Leaves each sensor only in the newest report that has it, and drops the reports that are left
// with none.
pub fn Archive.trimmed(self) -> Archive {
  if @is_trimmed() { return self }

  // Two reports that were both trimmed before needn't be compared again.
  var kept = List<Entry>(), recent = List<Entry>()
  for entry in @entries() {
    readings = without_any(entry.report.readings, if entry.is_trimmed { recent } else { kept })
    if readings.is_empty() { continue }

    trimmed = Entry { report: Report { ..entry.report, readings }, is_trimmed: true }
    kept.push(trimmed)
    if not entry.is_trimmed { recent.push(trimmed) }
  }

  Archive { shared_entries: Frozen.of(kept) }
}

fn without_any(readings: SensorValues, newer: [Entry]) -> SensorValues {
  var left = readings
  for entry in newer { left = left.without(entry.report.readings) }
  left
}
