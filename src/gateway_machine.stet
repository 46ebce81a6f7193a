// The computer that a gateway runs on. A crash loses everything but the session counter, the
// buffer and the number of the highest reading that was sent.
import ./gateway { Effects, Gateway }
import ./messages { Packet, ToGateway }
import ./nodes { BrokerCount, GatewayId }
import ./reading_log { Capacity, ReadingLog, default_buffer }
import ./sensor_values { SensorValue }

pub type GatewayMachine {
  id: GatewayId,
  broker_count: BrokerCount,
  capacity: Capacity,
  counter: Int = 0,                   // This is on the disk.
  buffer: ReadingLog = ReadingLog(),  // So is this.
  sent_through: Int = 0,              // And this.
  pub readonly process: Gateway? = none,
}
  // The session that's in use is the one on the disk.
  claim if @process is some(running) { running.connection.session == @counter }

  // So is the buffer.
  claim if @process is some(running) { running.buffer == @buffer and running.capacity == @capacity }

  // And the highest reading that was sent.
  claim if @process is some(running) { running.sent_through == @sent_through }

  // A number that was sent never goes to another reading, and once it's wiped it doesn't come back.
  claim every method {
    @sent_through >= old @sent_through and every number in 1..=old @sent_through {
      if @buffer.has(number) { @buffer.get(number) == (old @buffer).get(number) }
    }
  }

  // It never speaks for another gateway.
  claim if @process is some(running) { running.connection.gateway == @id }

  // Every new connection has a higher number than all those before it.
  claim every method {
    @counter > old @counter
      or (@counter == old @counter
        and (@process is none or @process?.connection == (old @process)?.connection))
  }

  // Within a session, heartbeat numbers never go back.
  claim every method {
    if @counter == old @counter and @process is not none { @beat() >= (old self).beat() }
  }

  // Nor is a sensor dropped, so brokers can keep just the last heartbeat of each session.
  claim every method {
    if @counter == old @counter and @process is some(now) and (old @process) is some(was) {
      every sensor: Text {
        if was.values.has(sensor) { now.values.has(sensor) }
      }
    }
  }

// The machine is down until `restart` is called.
pub fn GatewayMachine.new(
  id: GatewayId,
  broker_count: BrokerCount,
  capacity: Capacity = default_buffer,
) -> GatewayMachine {
  claim result.sent_through == 0 and result.process is none

  GatewayMachine { id, broker_count, capacity }
}

pub fn GatewayMachine.is_running(self) -> Bool { @process is not none }

pub fn GatewayMachine.crash(edit self) {
  claim @buffer == old @buffer and @sent_through == old @sent_through

  @process = none
}

pub fn GatewayMachine.restart(edit self) -> Packet? {
  claim @counter > old @counter  // Even if it was running.
  claim @is_sender_of(result) and @is_fresh(result, old self)
  claim @buffer == old @buffer and @acked_through() == 0
  claim @sent_through == old @sent_through and not @is_accepted()

  (started, effects) =
    gateway.start(@id, @broker_count, @counter, @buffer, @capacity, @sent_through)
  @process = started
  commit(edit @counter, edit @buffer, edit @sent_through, effects)
}

// Restarts with an empty buffer. The rest of the disk is kept.
pub fn GatewayMachine.wipe(edit self) -> Packet? {
  claim @counter == old @counter + 1
  claim result is some(:to_broker(_, :connect(_))) and @is_sender_of(result)
  claim @buffer.is_empty() and @acked_through() == 0
  claim @process is some(running) and running.values.is_empty()
  claim @sent_through == old @sent_through and not @is_accepted()

  @crash()
  @buffer = ReadingLog()
  @restart()
}

pub fn GatewayMachine.tick(edit self) -> Packet? {
  claim @is_sender_of(result) and @is_fresh(result, old self)
  claim @buffer == old @buffer
  claim @acked_through() == if @counter == old @counter { (old self).acked_through() } else { 0 }
  claim @counts_as_sent(result, old self)
  claim if @is_accepted() { (old self).is_accepted() }

  edit running = try @process
  commit(edit @counter, edit @buffer, edit @sent_through, running.tick())
}

pub fn GatewayMachine.receive(edit self, message: ToGateway) -> Packet? {
  claim @is_sender_of(result) and @is_fresh(result, old self)
  claim @buffer == old @buffer
  claim @counts_as_sent(result, old self)
  claim if @is_accepted() and not (old self).is_accepted() {
    message is :ack(session, _, _) and session == @counter
  }

  // A reading only counts as acknowledged on the word of this session's ack.
  claim if @counter > old @counter {
    @acked_through() == 0
  } else {
    @acked_through() == (old self).acked_through()
      or (message is :ack(session, _, through)
        and session == @counter
        and through == @acked_through())
  }

  edit running = try @process
  commit(edit @counter, edit @buffer, edit @sent_through, running.receive(message))
}

// A reading is lost if the machine is down.
pub fn GatewayMachine.relay(edit self, measured: SensorValue, time: Duration) -> Packet? {
  claim @is_sender_of(result) and @is_fresh(result, old self)
  claim @acked_through() == (old self).acked_through()
  claim @counts_as_sent(result, old self) and @is_accepted() == (old self).is_accepted()
  claim if @process is none { @buffer == old @buffer }

  // It gets the next number, and pushes out only what's too old for the buffer.
  claim if @process is not none {
    next = max((old @buffer).highest(), old @sent_through) + 1
    @buffer.highest() == next
      and @buffer.get(next) is some(reading)
      and (reading.time, reading.session, reading.measured) == (time, @counter, measured)
      and every number in 1..next {
        @buffer.get(number)
          == if number + @capacity > next { (old @buffer).get(number) } else { none }
      }
  }

  edit running = try @process
  commit(edit @counter, edit @buffer, edit @sent_through, running.relay(measured, time))
}

// Whether the packet, if there is one, is labeled with the present connection and goes to its host.
spec fn GatewayMachine.is_sender_of(self, packet: Packet?) -> Bool {
  sent = packet else return true
  @process is some(running)
    and sent is :to_broker(to, :connect(from) | :heartbeat(from, _, _, _))
    and from == running.connection
    and to == from.host
}

// Whether the packet, if it's a heartbeat, has the present values and a number that's new to its
// session. Brokers rely on that to tell which values are the latest. It also has all of the
// buffer that's unacknowledged.
spec fn GatewayMachine.is_fresh(self, packet: Packet?, before: GatewayMachine) -> Bool {
  some(:to_broker(_, :heartbeat(_, beat, values, unacked))) = packet else return true
  values == @process?.values and beat == @beat() and beat > before.beat() and every number: Int {
    unacked.get(number) == if number > @acked_through() { @buffer.get(number) } else { none }
  }
}

// Whether the disk's highest sent reading has risen by just what the packet carries, and only an
// accepted session has sent a heartbeat.
spec fn GatewayMachine.counts_as_sent(self, packet: Packet?, before: GatewayMachine) -> Bool {
  if packet is some(:to_broker(_, :heartbeat(_, _, _, unacked))) {
    @is_accepted() and @sent_through == max(before.sent_through, unacked.highest())
  } else {
    @sent_through == before.sent_through
  }
}

spec fn GatewayMachine.is_accepted(self) -> Bool { @process?.acked is not none }

spec fn GatewayMachine.beat(self) -> Int { @process?.beat else 0 }

spec fn GatewayMachine.acked_through(self) -> Int { @process?.acked_through else 0 }

// Saves what a step has changed, and returns the packet that may now be sent.
fn commit(
  edit counter: Int,
  edit buffer: ReadingLog,
  edit sent_through: Int,
  take effects: Effects,
) -> Packet? {
  if effects.counter is some(next) { counter = next }
  if effects.buffer is some(next) { buffer = next }
  if effects.sent_through is some(next) { sent_through = next }
  effects.packet
}
