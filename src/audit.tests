// No real broker breaks a rule, so these tests make up its answers.
import ./answer { Status }
import ./archive { Archive }
import ./gateway { Disk }
import ./messages { Connection }
import ./presence { Report, SessionNumber }
import ./reading_log { taken }
import ./sensor_values { SensorValue }

const b1 = BrokerId(0)
const g1 = GatewayId(0)

fn death(session: SessionNumber) -> ToBroker {
  :death_notice(Connection { gateway: g1, session, host: b1 })
}

fn shows(status: Status, session: SessionNumber) -> Answer {
  Answer { status, session, host: b1, last_report: :no_values }
}

test "a death notice may take only its own session offline" {
  var audit = Audit()
  audit.check_own_step(b1, g1, shows(:online, 2))
  audit.check_receipt(b1, death(1), _ => shows(:online, 2))
  expect audit.check_receipt(b1, death(1), _ => shows(:offline, 2)) fails Violation {
    breach: :knocked_offline,
    ..,
  }

  audit.check_receipt(b1, death(2), _ => shows(:offline, 2))
}

test "an online session may not give way to another on news that didn't end it" {
  var audit = Audit()
  audit.check_own_step(b1, g1, shows(:online, 2))
  other = each(shows(:online, 3), shows(:unconfirmed, 2))
  expect audit.check_receipt(b1, death(1), _ => other) fails Violation {
    breach: :knocked_offline,
    ..,
  }
}

test "a broker may not ignore a death notice" {
  var audit = Audit()
  expect audit.check_receipt(b1, death(1), _ => shows(:online, 1)) fails Violation {
    breach: :revived,
    ..,
  }
}

test "a broker may give up on a session, but may not take that back" {
  var audit = Audit()
  audit.check_own_step(b1, g1, shows(:online, 2))
  audit.check_own_step(b1, g1, shows(:offline, 2))

  current = Answer { ..shows(:offline, 2), last_report: :current(SensorValues()) }
  answers: List<Answer?> = [none, shows(:unconfirmed, 2), shows(:offline, 1), current]
  for answer in answers {
    expect audit.check_own_step(b1, g1, answer) fails Violation { breach: :revived, .. }
  }
}

test "after settling, an answer has to match the gateway" {
  var running = gateway.start(g1, 1, Disk { counter: 1 }).0
  check_settled(g1, running, [(b1, shows(:online, 2))])
  check_settled(g1, none, [(b1, shows(:offline, 2))])

  elsewhere = Answer { ..shows(:online, 2), host: BrokerId(1) }
  wrong: List<Answer?> = [
    none,
    shows(:online, 1),
    shows(:unconfirmed, 2),
    shows(:offline, 2),
    elsewhere,
  ]
  for answer in wrong {
    expect check_settled(g1, running, [(b1, answer)]) fails Violation { breach: :out_of_date, .. }
  }

  online: List<(BrokerId, Answer?)> = [(b1, shows(:online, 2))]
  expect check_settled(g1, none, online) fails Violation { breach: :out_of_date, .. }
  expect check_settled(g1, none, [(b1, shows(:unconfirmed, 2))]) fails Violation {
    breach: :out_of_date,
    ..,
  }

  _ = running.relay(SensorValue { sensor: "level", value: "7" }, 0s)
  expect check_settled(g1, running, online) fails Violation { breach: :out_of_date, .. }
}

test "after settling, brokers have to agree about a gateway that's down" {
  other = each(
    shows(:offline, 3),
    Answer { ..shows(:offline, 2), host: BrokerId(1) },
    Answer { ..shows(:offline, 2), last_report: :stale(1, SensorValues()) },
  )
  expect check_settled(g1, none, [(b1, shows(:offline, 2)), (BrokerId(1), other)]) fails Violation {
    breach: :disagreed,
    ..,
  }
}

// Session 3 has reported the level, and an earlier one has reported this.
fn shows_earlier(session: SessionNumber, sensor: Str, value: Str) -> Answer {
  var earlier = Archive()
  earlier.file(Report { session, beat: 1, values: SensorValues([SensorValue { sensor, value }]) })
  level = SensorValues([SensorValue { sensor: "level", value: "7" }])
  Answer { ..shows(:offline, 3), last_report: :stale(3, level), earlier }
}

test "after settling, brokers have to agree on each stale value and its session" {
  open = shows_earlier(1, "door", "open")
  other = each(
    Answer { ..open, earlier: Archive() },
    shows_earlier(1, "door", "shut"),
    shows_earlier(2, "door", "open"),
  )
  expect check_settled(g1, none, [(b1, open), (BrokerId(1), other)]) fails Violation {
    breach: :disagreed,
    ..,
  }
}

test "after settling, brokers may differ in values that neither shows" {
  (one, other) = (shows_earlier(1, "level", "5"), shows_earlier(2, "level", "6"))
  check_settled(g1, none, [(b1, one), (BrokerId(1), other)])
}

test "after settling, a history has to have each unexpired reading that's in the buffer" {
  running = gateway.start(g1, 1, Disk { counter: 1, buffer: taken([3, 4, 5]) }).0
  check_histories(g1, running, 9, [(b1, taken([1, 3, 4, 5]))])
  check_histories(g1, running, 2, [(b1, taken([4, 5]))])
  check_histories(g1, none, 9, [(b1, ReadingLog())])

  wrong =
    each(ReadingLog(), taken([4, 5]), taken([3, 5]), taken([3, 4]), taken([3, 4, 5], since: 1s))
  expect check_histories(g1, running, 3, [(b1, wrong)]) fails Violation {
    breach: :lacked_reading,
    ..,
  }
}

test "after settling, brokers have to have the same history, even of a gateway that's down" {
  other = each(ReadingLog(), taken([3]), taken([1, 2, 3]), taken([1, 3], since: 1s))
  histories = [(b1, taken([1, 3])), (BrokerId(1), other)]
  expect check_histories(g1, none, 9, histories) fails Violation { breach: :other_history, .. }
}
