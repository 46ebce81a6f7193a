// What a broker knows about one gateway, and how two pieces of such knowledge combine.
//
// Knowledge only moves forward: a higher session number replaces a lower one, and a session that
// has ended stays ended. So it doesn't matter how late, how often or in what order news arrives.
part proofs/presence

import ./archive { Archive }
import ./nodes { BrokerId }
import ./reading_log { ReadingLog }
import ./recovered { Recovered, follows }
import ./sensor_values { SensorValues }

// A gateway's counter numbers its sessions from 1.
pub type SessionNumber = Int where it >= 1

// A gateway numbers the heartbeats of each session from 1. The connection message counts as 0.
pub type Beat = Int where it >= 0

pub data Session {
  number: SessionNumber,
  host: BrokerId,  // The broker that the gateway connected to.
  beat: Beat = 0,  // The latest heartbeat that's known.
  has_ended: Bool = false,
}

// The values that one heartbeat carried.
pub data Report { session: SessionNumber, beat: Beat, values: SensorValues }

// What one sensor read, and the heartbeat that carried it.
pub spec data Value { session: SessionNumber, beat: Beat, text: Text }

pub spec fn Report.value(self, sensor: Text) -> Value? {
  Value { session: @session, beat: @beat, text: try @values.get(sensor) }
}

// The report may be from an earlier session than `session`, if that one has reported nothing yet.
// The sessions before the report's may have had sensors that it lacks, so theirs are kept too.
pub data Presence {
  session: Session,
  report: Report? = none,
  earlier: Archive = Archive(),
  history: ReadingLog = ReadingLog(),
  recovered: Recovered = Recovered(),  // These count as values even once they've expired.
} where earlier.is_before(report)

pub spec fn Presence.report_from(self, session: Int) -> Report? {
  if @report?.session == session { @report } else { @earlier.get(session) }
}

// The sensor's value from the highest session that has one.
pub spec fn Presence.last(self, sensor: Text) -> Value? {
  opaque

  claim if result is some(value) {
    @report_from(value.session) is some(report) and report.value(sensor) == value
  }

  claim every session: Int {
    if @report_from(session) is some(report) and report.values.has(sensor) {
      result is some(value) and value.session >= session
    }
  }

  @report?.value(sensor) else @earlier.last(sensor)
}

// The value from the higher session, or else from the later heartbeat. On a tie it's `known`.
pub spec fn later_value(known: Value?, news: Value?) -> Value? {
  is_newer = news is some(new)
    and (if known is some(had) { (new.session, new.beat) > (had.session, had.beat) })
  if is_newer { news } else { known }
}

// Whether, where both have a report from one session, neither's later report has lost a sensor of
// the other's. It may have left one to a newer session. All real news is like this, as
// proofs/presence.stet shows.
pub spec fn are_compatible(a: Presence?, b: Presence?) -> Bool {
  (some(x), some(y)) = (a, b) else return true
  covers(x, y) and covers(y, x)
}

spec fn covers(a: Presence, b: Presence) -> Bool {
  every session: Int {
    if a.report_from(session) is some(later)
        and b.report_from(session) is some(other)
        and later.beat >= other.beat {
      every sensor: Text {
        if other.values.has(sensor) { a.last(sensor) is some(value) and value.session >= session }
      }
    }
  }
}

// Whether this shows that session `number` has ended or been replaced.
pub spec fn Presence.is_over(self, number: Int) -> Bool {
  number < @session.number or (number == @session.number and @session.has_ended)
}

// Whether `self` is later news than `other`. A session's end comes after all of its heartbeats.
pub fn Session.is_after(self, other: Session) -> Bool {
  if @number != other.number { return @number > other.number }
  if @has_ended != other.has_ended { return @has_ended }
  @beat > other.beat
}

fn Report.is_after(self, other: Report) -> Bool {
  if @session != other.session { @session > other.session } else { @beat > other.beat }
}

fn later_report(known: Report?, news: Report?) -> Report? {
  known_report = known else return news
  if news is some(report) and report.is_after(known_report) { news } else { known }
}

// Whether `kept` is the report from the higher session, or else from the later heartbeat, with its
// labels and values untouched. On a tie it's `known`.
pub spec fn is_latest(kept: Report?, known: Report?, news: Report?) -> Bool {
  is_newer = news is some(new)
    and (if known is some(had) { (new.session, new.beat) > (had.session, had.beat) })
  kept == if is_newer { news } else { known }
}

// Whether each sensor is left with the later of its values in `before` and in `news`.
pub spec fn takes_later_values(before: Presence?, news: Presence?, after: Presence?) -> Bool {
  every sensor: Text {
    after?.last(sensor) == later_value(before?.last(sensor), news?.last(sensor))
  }
}

// Whether each sensor still has its value from `before`, unless a later one has taken its place.
pub spec fn no_value_goes_back(before: Presence?, after: Presence?) -> Bool {
  every sensor: Text {
    later_value(before?.last(sensor), after?.last(sensor)) == after?.last(sensor)
  }
}

// Whether no sensor has a later value in `news` than in `known`.
pub spec fn brings_nothing_later(news: Presence?, known: Presence?) -> Bool {
  every sensor: Text {
    later_value(known?.last(sensor), news?.last(sensor)) == known?.last(sensor)
  }
}

pub fn merge(known: Presence, news: Presence) -> Presence {
  // No session comes back, and none is over unless one of the two says so.
  claim every number: Int {
    result.is_over(number) == (known.is_over(number) or news.is_over(number))
  }

  // News of an older session, such as a late death notice, leaves the newer one alone.
  claim if news.session.number < known.session.number { result.session == known.session }

  // The later report is kept, whichever of the two has the later session.
  claim is_latest(result.report, known.report, news.report)
  claim if news.report is none { result.earlier == known.earlier }

  // So is the later report from each session, and with them each sensor's last value.
  claim every session: Int {
    is_latest(result.report_from(session), known.report_from(session), news.report_from(session))
  }

  claim if are_compatible(known, news) { takes_later_values(known, news, result) }

  // No reading is lost or changed, and nor is any sensor's last recovered one.
  claim every number: Int {
    result.history.get(number) == (known.history.get(number) else news.history.get(number))
  }

  claim result.history.highest() == max(known.history.highest(), news.history.highest())
  claim if news.history.is_empty() { result.history == known.history }
  claim every sensor: Text {
    follows(result.recovered.last(sensor), known.recovered.last(sensor))
  }

  report = later_report(known.report, news.report)
  var earlier = known.earlier
  if known.report is some(had) and had.session != report?.session { earlier.file(had) }
  if news.report is some(told) and told.session != report?.session { earlier.file(told) }
  earlier.file_all(news.earlier)

  Presence {
    session: if news.session.is_after(known.session) { news.session } else { known.session },
    report,
    earlier,
    history: known.history.union(news.history),
    recovered: known.recovered.union(news.recovered),
  }
}

// Returns this news less the large parts that are just as they were in `before`. Comparing them is
// quick if both came from one broker, since its versions share whatever hasn't changed.
pub fn Presence.since(self, before: Presence) -> Presence {
  earlier = @earlier.since(before.earlier)

  // An archive holds only what's earlier than its Presence's report, so it can't go without one.
  // If any of it is left, the report has to stay too, even if that hasn't changed.
  can_skip_report = earlier.is_empty() and @report == before.report
  Presence {
    session: @session,
    report: if can_skip_report { none } else { @report },
    earlier,
    history: if @history == before.history { ReadingLog() } else { @history },
    recovered: if @recovered == before.recovered { Recovered() } else { @recovered },
  }
}

pub fn Presence.is_trimmed(self) -> Bool { @earlier.is_trimmed and @recovered.is_trimmed }

// Drops the archived values or recovered readings that newer ones of the same kind have replaced.
pub fn Presence.trimmed(self) -> Presence {
  claim result.session == @session and result.report == @report and result.is_trimmed()
  claim result.history == @history
  claim every sensor: Text { result.recovered.last(sensor) == @recovered.last(sensor) }
  claim every sensor: Text { result.last(sensor) == @last(sensor) }

  Presence { ..self, earlier: @earlier.trimmed(), recovered: @recovered.trimmed() }
}

// Whether two brokers with this knowledge agree on the newest session, and on whether it has ended.
spec fn agree(a: Presence, b: Presence) -> Bool {
  a.session.number == b.session.number and a.session.has_ended == b.session.has_ended
}

// Whether they're the same in all but what's left to trim.
spec fn are_alike(a: Presence, b: Presence) -> Bool {
  (a.session, a.report) == (b.session, b.report)
    and every session: Int { a.report_from(session) == b.report_from(session) }
}

// Whether the two could be news of one gateway, which gives each session one host, and each
// heartbeat one list of values.
spec fn is_consistent(a: Presence, b: Presence) -> Bool {
  if a.session.number == b.session.number and a.session.host != b.session.host { return false }
  (some(x), some(y)) = (a.report, b.report) else return true
  x.session != y.session or x.beat != y.beat or x.values == y.values
}

// Brokers that have heard the same news agree, however it was ordered, relayed or repeated.
pub proof fn delivery_order_is_irrelevant(a: Presence, b: Presence, c: Presence) {
  claim agree(merge(a, b), merge(b, a))
  claim are_alike(merge(merge(a, b), c), merge(a, merge(b, c)))
  claim are_alike(merge(merge(a, b), b), merge(a, b))

  // If it's all from one gateway, they agree on the host and the last report too.
  claim if is_consistent(a, b) {
    merge(a, b).session == merge(b, a).session and merge(a, b).report == merge(b, a).report
  }

  claim if is_consistent(a, c) and is_consistent(b, c) { is_consistent(merge(a, b), c) }
}
