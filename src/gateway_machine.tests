fn session_of(packet: Packet?) -> Int? {
  if packet is some(:to_broker(_, :connect(connection))) { connection.session } else { none }
}

test "session numbers keep rising across reconnections and crashes" {
  var machine = GatewayMachine.new(GatewayId(0), 2)
  expect session_of(machine.restart()) == 1
  expect session_of(machine.receive(:refusal(1))) == 2
  machine.crash()
  expect session_of(machine.restart()) == 3

  for _ in 0..4 { expect session_of(machine.tick()) == 3 }
  expect session_of(machine.tick()) == 4
  machine.crash()
  expect session_of(machine.restart()) == 5
}

test "a crash empties the current values, and a machine that's down sends nothing" {
  var machine = GatewayMachine.new(GatewayId(0), 2)
  measured = SensorValue { sensor: "level", value: "7" }
  _ = machine.restart()
  _ = machine.relay(measured, 0s)
  machine.crash()
  expect machine.tick() is none and machine.relay(measured, 0s) is none
  expect machine.receive(:refusal(1)) is none

  _ = machine.restart()
  expect machine.process is some(running) and running.values.is_empty()
}

test "readings are numbered across sessions and crashes, and the latest are kept on disk" {
  capacity = each(1, 2, 3, 4)
  var machine = GatewayMachine.new(GatewayId(0), 2, capacity)
  measured = SensorValue { sensor: "level", value: "7" }
  _ = machine.restart()
  _ = machine.relay(measured, 1s)
  _ = machine.receive(:refusal(1))
  _ = machine.relay(measured, 2s)
  machine.crash()
  _ = machine.relay(measured, 3s)
  _ = machine.restart()
  _ = machine.relay(measured, 4s)

  taken = machine.disk.buffer.list()
    .map(reading => (Int(reading.number), reading.time, Int(reading.session)))
  expect taken == [(1, 1s, 1), (2, 2s, 2), (3, 4s, 3)].last_items(capacity)
}

test "the highest reading that was sent is kept on disk, whether or not it was acknowledged" {
  var machine = GatewayMachine.new(GatewayId(0), 2)
  measured = SensorValue { sensor: "level", value: "7" }
  _ = machine.restart()
  _ = machine.relay(measured, 1s)
  _ = machine.tick()
  expect machine.disk.sent_through == 0

  _ = machine.receive(:ack(1, 0, 0))
  expect machine.disk.sent_through == 1
  _ = machine.relay(measured, 2s)
  expect machine.disk.sent_through == 2

  _ = machine.receive(:refusal(1))
  _ = machine.relay(measured, 3s)
  machine.crash()
  _ = machine.restart()
  expect machine.process?.sent_through == 2
}
