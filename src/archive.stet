// The last report from each of a gateway's earlier sessions.
//
// A gateway never drops a sensor within a session, so a session's later report stands in for its
// earlier ones. That lets a report be filed without a look at its values, however many there are.
// Trimming takes out, later, those that a newer session has reported again.
import ./presence { Report, Value, is_latest }
import ./sensor_values { SensorValues }

pub type Archive {
  // It's none until there's a report. Copies share the list, as most gateways' seldom changes.
  shared_entries: Frozen<List<ArchiveEntry>>? = none,
  pub readonly is_trimmed: Bool = true,  // Every tick asks, so this saves a look at each entry.
}
  claim is_newest_first(@entries())
  claim @is_trimmed == every entry in @entries() { entry.is_trimmed }

  // No two entries that are trimmed have a sensor in common, and none is empty.
  claim are_trimmed_apart(@entries())

type ArchiveEntry { report: Report, is_trimmed: Bool = false }

pub fn Archive.new() -> Archive { Archive {} }

spec fn is_newest_first(entries: [ArchiveEntry]) -> Bool {
  every j in 0..entries.size {
    every i in 0..j { entries[i].report.session > entries[j].report.session }
  }
}

spec fn are_trimmed_apart(entries: [ArchiveEntry]) -> Bool {
  every j, entry in entries {
    if entry.is_trimmed {
      not entry.report.values.is_empty() and every i in 0..j {
        if entries[i].is_trimmed { are_apart(entries[i].report, entry.report) }
      }
    }
  }
}

spec fn are_apart(a: Report, b: Report) -> Bool {
  every sensor: Text { not (a.values.has(sensor) and b.values.has(sensor)) }
}

// The report from this session.
pub spec fn Archive.get(self, session: Int) -> Report? {
  opaque

  claim if result is some(report) {
    report.session == session and any entry in @entries() { entry.report == report }
  }

  claim every entry in @entries() {
    if entry.report.session == session { result == entry.report }
  }

  at = try @entries().find_where(entry => entry.report.session == session)
  @entries()[at].report
}

// The sensor's value in the newest report that has one.
pub spec fn Archive.last(self, sensor: Text) -> Value? {
  claim if result is some(value) {
    @get(value.session) is some(report) and report.value(sensor) == value
  }

  claim every session: Int {
    if @get(session) is some(report) and report.values.has(sensor) {
      result is some(value) and value.session >= session
    }
  }

  first_value(@entries(), sensor)
}

spec fn first_value(entries: [ArchiveEntry], sensor: Text) -> Value? {
  claim if result is none {
    every entry in entries { not entry.report.values.has(sensor) }
  }

  claim if result is some(value) {
    any j, entry in entries {
      entry.report.value(sensor) == value
        and every i in 0..j { not entries[i].report.values.has(sensor) }
    }
  }

  entry = try entries.last()
  first_value(entries[..entries.size - 1], sensor) else entry.report.value(sensor)
}

fn Archive.entries(self) -> [ArchiveEntry] {
  if @shared_entries is some(entries) { entries.value } else { [] }
}

// Returns the reports, newest session first.
pub fn Archive.reports(self) -> List<Report> {
  // Once it's trimmed, they have each sensor's last value and no other.
  claim if @is_trimmed {
    every sensor: Text {
      (every report in result {
        if report.values.has(sensor) { report.value(sensor) == @last(sensor) }
      })
        and (if @last(sensor) is not none {
          any report in result { report.values.has(sensor) }
        })
    }
  }

  @entries().map(entry => entry.report)
}

pub fn Archive.is_empty(self) -> Bool {
  claim result == every session: Int { @get(session) is none }

  prove if @entries().first() is some(newest) { @get(newest.report.session) is not none }
  @entries().is_empty()
}

// Whether every report is from before this one's session. With no report, there may be none here.
pub fn Archive.is_before(self, report: Report?) -> Bool {
  claim result == every session: Int {
    if @get(session) is not none { report is some(later) and session < later.session }
  }

  newest = @entries().first() else return true
  prove @get(newest.report.session) is not none
  report is some(later) and newest.report.session < later.session
}

// Keeps the report, unless there's one from the same heartbeat of its session, or a later one.
pub fn Archive.file(edit self, report: Report) {
  claim is_latest(@get(report.session), (old self).get(report.session), report)
  claim every other: Int {
    if other != report.session { @get(other) == (old self).get(other) }
  }

  at = @entries().partition_point(entry => entry.report.session > report.session)
  if @covers_at(at, report) { return }

  is_new_session = @entries().get(at)?.report.session != report.session
  var entries = @shared_entries.take() else Frozen.of(List<ArchiveEntry>())
  entries.edit_value(list => {
    if is_new_session {
      list.insert(at, ArchiveEntry { report })
    } else {
      list[at] = ArchiveEntry { report }
    }
  })

  @shared_entries = entries
  @is_trimmed = false
}

pub fn Archive.file_all(edit self, other: Archive) {
  claim if other.is_empty() { self == old self }
  claim every session: Int {
    is_latest(@get(session), (old self).get(session), other.get(session))
  }

  // Most gossip has just the reports that are here, in the same places, and needs no search.
  for at, entry in other.entries() {
    invariant every session: Int {
      is_done = any done in other.entries()[..at] { done.report.session == session }
      is_latest(
        @get(session),
        (old self).get(session),
        if is_done { other.get(session) } else { none },
      )
    }

    if not @covers_at(at, entry.report) { @file(entry.report) }
  }
}

// Leaves out the oldest reports, for as long as they're the same as the oldest in `before`. What's
// left is still whole, since a report is only ever trimmed of what a newer one has.
pub fn Archive.since(self, before: Archive) -> Archive {
  claim if self == before { result.is_empty() }
  claim every session: Int {
    result.get(session) == @get(session)
      or (result.get(session) is none and before.get(session) == @get(session))
  }

  claim every session: Int {
    every newer: Int {
      if result.get(session) is not none and newer > session { result.get(newer) == @get(newer) }
    }
  }

  if self == before { return Archive() }

  (ours, theirs) = (@entries(), before.entries())
  var same = 0
  while same < min(ours.size, theirs.size)
      and ours[ours.size - 1 - same] == theirs[theirs.size - 1 - same] {
    same += 1
  }

  changed = copy ours[..ours.size - same]
  Archive { is_trimmed: changed.all(entry => entry.is_trimmed), shared_entries: Frozen.of(changed) }
}

fn Archive.covers_at(self, at: Int, report: Report) -> Bool {
  entry = @entries().get(at) else return false
  entry.report.session == report.session and entry.report.beat >= report.beat
}

// Leaves each sensor only in the newest report that has it, and drops the reports that are left
// with none.
pub fn Archive.trimmed(self) -> Archive {
  claim result.is_trimmed
  claim every sensor: Text { result.last(sensor) == @last(sensor) }
  claim every session: Int {
    if result.get(session) is some(report) { @get(session)?.beat == report.beat }
  }

  if @is_trimmed { return self }

  // Two reports that were both trimmed before needn't be compared again.
  var kept = List<ArchiveEntry>(), recent = List<ArchiveEntry>()
  for at, entry in @entries() {
    invariant is_newest_first(kept) and are_trimmed_apart(kept)
    invariant every done in kept {
      done.is_trimmed and any was in @entries()[..at] {
        (was.report.session, was.report.beat) == (done.report.session, done.report.beat)
      }
    }

    invariant every sensor: Text {
      first_value(kept, sensor) == first_value(@entries()[..at], sensor)
    }

    invariant every sensor: Text {
      if first_value(recent, sensor) is not none { first_value(kept, sensor) is not none }
    }

    invariant every sensor: Text {
      if first_value(kept, sensor) is not none and first_value(recent, sensor) is none {
        any was in @entries()[..at] { was.is_trimmed and was.report.values.has(sensor) }
      }
    }

    values = without_any(entry.report.values, if entry.is_trimmed { recent } else { kept })
    if values.is_empty() { continue }

    trimmed = ArchiveEntry { report: Report { ..entry.report, values }, is_trimmed: true }
    kept.push(trimmed)
    if not entry.is_trimmed { recent.push(trimmed) }
  }

  Archive { shared_entries: Frozen.of(kept) }
}

fn without_any(values: SensorValues, newer: [ArchiveEntry]) -> SensorValues {
  claim every sensor: Text {
    result.get(sensor) == if first_value(newer, sensor) is none { values.get(sensor) } else { none }
  }

  var left = values
  for entry in newer { left = left.without(entry.report.values) }

  left
}
