import ./messages { Connection }
import ./presence { Reading, SessionNumber }

const b1 = BrokerId(0)
const b2 = BrokerId(1)
const g1 = GatewayId(0)

// The sessions are b2's, so that b1's restart doesn't end them by itself.
fn session(number: SessionNumber) -> Connection {
  Connection { gateway: g1, session: number, host: b2 }
}

fn heartbeat(number: SessionNumber, beat: Int) -> ToBroker {
  readings: List<Reading> = [Reading { sensor: "level", value: "{beat}" }]
  :heartbeat(session(number), beat, Frozen.of(readings))
}

test "a session that's over is still over after a crash" {
  var machine = BrokerMachine.new(b1, [b2])
  _ = machine.restart()
  _ = machine.receive(heartbeat(1, 1))
  _ = machine.receive(each(ToBroker.death_notice(session(1)), :connect(session(2))))
  machine.crash()
  _ = machine.restart()

  expect machine.receive(:connect(session(1))) == [:to_gateway(g1, :refusal(1))]
  expect machine.receive(heartbeat(1, 2)) == [:to_gateway(g1, :refusal(1))]
  expect machine.ask(g1)?.readings is some(:stale(1, _))
}

test "a machine that's down hears and says nothing" {
  var machine = BrokerMachine.new(b1, [b2])
  expect not machine.is_running()
  expect machine.receive(heartbeat(1, 1)).is_empty() and machine.tick().is_empty()

  _ = machine.restart()
  expect machine.is_running() and machine.ask(g1) is none
}
