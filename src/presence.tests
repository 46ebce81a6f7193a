import ./sensor_values { SensorValue }

fn live(number: SessionNumber, beat: Beat = 0) -> Presence {
  Presence { session: Session { number, host: BrokerId(0), beat } }
}

fn ended(number: SessionNumber) -> Presence {
  Presence { session: Session { number, host: BrokerId(0), has_ended: true } }
}

fn reported(number: SessionNumber, beat: Beat, value: Str) -> Presence {
  values = SensorValues([SensorValue { sensor: "level", value }])
  report = Report { session: number, beat, values }
  Presence { ..live(number, beat), report }
}

test "a death notice ends its own session, and no newer one" {
  expect merge(live(2, 7), ended(2)) == ended(2)
  expect merge(live(2, 7), ended(1)) == live(2, 7)
}

test "neither a connection message nor a heartbeat revives a session" {
  expect merge(ended(2), live(2, each(0, 99))) == ended(2)
  expect merge(live(3), live(2, each(0, 99))) == live(3)
}

test "a new session replaces one that has ended" { expect merge(ended(2), live(3)) == live(3) }

test "a late report doesn't replace a later one" {
  latest = reported(2, 5, "new")
  late = reported(2, 4, "old")
  expect merge(latest, late) == latest
  expect merge(late, latest) == latest
}

test "an earlier session's last report is kept behind the later one's" {
  latest = reported(2, 5, "new")
  late = reported(1, 9, "old")
  for merged in [merge(latest, late), merge(late, latest)] {
    expect merged.session == latest.session and merged.report == latest.report
    expect merged.earlier.reports() is [only] and only == late.report
    expect merge(merged, reported(1, 8, "older")) == merged
  }
}

test "the last report outlives its session" {
  earlier = reported(1, 4, "old")
  later = each(ended(1), live(2))
  expect merge(earlier, later) == Presence { ..later, report: earlier.report }
  expect merge(later, earlier) == Presence { ..later, report: earlier.report }
}
