// No real broker breaks a rule, so these tests make up its answers.
import ./broker { Status }
import ./messages { Connection }
import ./presence { Reading, SessionNumber }

const b1 = BrokerId(0)
const g1 = GatewayId(0)

fn death(session: SessionNumber) -> ToBroker {
  :death_notice(Connection { gateway: g1, session, host: b1 })
}

fn shows(status: Status, session: SessionNumber) -> Answer {
  Answer { status, session, host: b1, readings: :no_readings }
}

test "a death notice may take only its own session offline" {
  var audit = Audit()
  audit.check_own_step(b1, g1, shows(:online, 2))
  audit.check_receipt(b1, death(1), _ => shows(:online, 2))
  expect audit.check_receipt(b1, death(1), _ => shows(:offline, 2)) fails Violation {
    breach: :knocked_offline,
    ..,
  }

  audit.check_receipt(b1, death(2), _ => shows(:offline, 2))
}

test "a broker may not ignore a death notice" {
  var audit = Audit()
  expect audit.check_receipt(b1, death(1), _ => shows(:online, 1)) fails Violation {
    breach: :revived,
    ..,
  }
}

test "a broker may give up on a session, but may not take that back" {
  var audit = Audit()
  audit.check_own_step(b1, g1, shows(:online, 2))
  audit.check_own_step(b1, g1, shows(:offline, 2))

  current = Answer { ..shows(:offline, 2), readings: :current(Frozen.of(List<Reading>())) }
  answers: List<Answer?> = [none, shows(:unconfirmed, 2), shows(:offline, 1), current]
  for answer in answers {
    expect audit.check_own_step(b1, g1, answer) fails Violation { breach: :revived, .. }
  }
}
