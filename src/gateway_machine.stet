// The computer that a gateway runs on. A crash loses the gateway's memory, and keeps the disk.
import ./gateway { Disk, Effects, Gateway }
import ./messages { Packet, ToGateway }
import ./nodes { BrokerCount, GatewayId }
import ./reading_log { Capacity, ReadingLog, default_buffer }
import ./sensor_values { SensorValue }

pub type GatewayMachine {
  id: GatewayId,
  broker_count: BrokerCount,
  capacity: Capacity,
  disk: Disk = Disk {},
  pub readonly process: Gateway? = none,
}
  // A running gateway's session, its buffer and its highest sent reading are those on the disk.
  claim if @process is some(running) {
    running.connection.session == @disk.counter
      and (running.buffer, running.sent_through) == (@disk.buffer, @disk.sent_through)
      and running.capacity == @capacity
  }

  // A number that was sent never goes to another reading, and once it's wiped it doesn't come back.
  claim every method {
    @disk.sent_through >= old @disk.sent_through and every number in 1..=old @disk.sent_through {
      if @disk.buffer.has(number) { @disk.buffer.get(number) == (old @disk.buffer).get(number) }
    }
  }

  // It never speaks for another gateway.
  claim if @process is some(running) { running.connection.gateway == @id }

  // Every new connection has a higher number than all those before it.
  claim every method {
    @disk.counter > old @disk.counter
      or (@disk.counter == old @disk.counter
        and (@process is none or @process?.connection == (old @process)?.connection))
  }

  // Within a session, heartbeat numbers never go back.
  claim every method {
    if @disk.counter == old @disk.counter and @process is not none { @beat() >= (old self).beat() }
  }

  // Nor is a sensor dropped, so brokers can keep just the last heartbeat of each session.
  claim every method {
    if @disk.counter == old @disk.counter
        and @process is some(now)
        and (old @process) is some(was) {
      every sensor: Text {
        if was.values.has(sensor) { now.values.has(sensor) }
      }
    }
  }

// The machine is down until `restart` is called.
pub fn GatewayMachine.new(
  id: GatewayId,
  broker_count: BrokerCount,
  capacity: Capacity = default_buffer,
) -> GatewayMachine {
  claim result.disk.sent_through == 0 and result.process is none

  GatewayMachine { id, broker_count, capacity }
}

pub fn GatewayMachine.is_running(self) -> Bool { @process is not none }

pub fn GatewayMachine.crash(edit self) {
  claim @disk == old @disk

  @process = none
}

pub fn GatewayMachine.restart(edit self) -> Packet? {
  claim @disk.counter > old @disk.counter  // Even if it was running.
  claim @is_sender_of(result) and @is_fresh(result, old self)
  claim @disk.buffer == old @disk.buffer and @acked_through() == 0
  claim @disk.sent_through == old @disk.sent_through and not @is_accepted()

  (started, effects) = gateway.start(@id, @broker_count, @disk, @capacity)
  @process = started
  commit(edit @disk, effects)
}

// Restarts with an empty buffer. The rest of the disk is kept.
pub fn GatewayMachine.wipe(edit self) -> Packet? {
  claim @disk.counter == old @disk.counter + 1
  claim result is some(:to_broker(_, :connect(_))) and @is_sender_of(result)
  claim @disk.buffer.is_empty() and @acked_through() == 0
  claim @process is some(running) and running.values.is_empty()
  claim @disk.sent_through == old @disk.sent_through and not @is_accepted()

  @crash()
  @disk.buffer = ReadingLog()
  @restart()
}

pub fn GatewayMachine.tick(edit self) -> Packet? {
  claim @is_sender_of(result) and @is_fresh(result, old self)
  claim @disk.buffer == old @disk.buffer
  claim @acked_through()
    == if @disk.counter == old @disk.counter { (old self).acked_through() } else { 0 }
  claim @counts_as_sent(result, old self)
  claim if @is_accepted() { (old self).is_accepted() }

  edit running = try @process
  commit(edit @disk, running.tick())
}

pub fn GatewayMachine.receive(edit self, message: ToGateway) -> Packet? {
  claim @is_sender_of(result) and @is_fresh(result, old self)
  claim @disk.buffer == old @disk.buffer
  claim @counts_as_sent(result, old self)
  claim if @is_accepted() and not (old self).is_accepted() {
    message is :ack(session, _, _) and session == @disk.counter
  }

  // A reading only counts as acknowledged on the word of this session's ack.
  claim if @disk.counter > old @disk.counter {
    @acked_through() == 0
  } else {
    @acked_through() == (old self).acked_through()
      or (message is :ack(session, _, through)
        and session == @disk.counter
        and through == @acked_through())
  }

  edit running = try @process
  commit(edit @disk, running.receive(message))
}

// A reading is lost if the machine is down.
pub fn GatewayMachine.relay(edit self, measured: SensorValue, time: Duration) -> Packet? {
  claim @is_sender_of(result) and @is_fresh(result, old self)
  claim @acked_through() == (old self).acked_through()
  claim @counts_as_sent(result, old self) and @is_accepted() == (old self).is_accepted()
  claim if @process is none { @disk.buffer == old @disk.buffer }

  // It gets the next number, and pushes out only what's too old for the buffer.
  claim if @process is not none {
    next = max((old @disk.buffer).highest(), old @disk.sent_through) + 1
    @disk.buffer.highest() == next
      and @disk.buffer.get(next) is some(reading)
      and (reading.time, reading.session, reading.measured) == (time, @disk.counter, measured)
      and every number in 1..next {
        @disk.buffer.get(number)
          == if number + @capacity > next { (old @disk.buffer).get(number) } else { none }
      }
  }

  edit running = try @process
  commit(edit @disk, running.relay(measured, time))
}

// Whether the packet, if there is one, is labeled with the present connection and goes to its host.
spec fn GatewayMachine.is_sender_of(self, packet: Packet?) -> Bool {
  sent = packet else return true
  @process is some(running)
    and sent is :to_broker(to, :connect(from) | :heartbeat(from, _, _, _))
    and from == running.connection
    and to == from.host
}

// Whether the packet, if it's a heartbeat, has the present values and a number that's new to its
// session. Brokers rely on that to tell which values are the latest. It also has all of the
// buffer that's unacknowledged.
spec fn GatewayMachine.is_fresh(self, packet: Packet?, before: GatewayMachine) -> Bool {
  some(:to_broker(_, :heartbeat(_, beat, values, unacked))) = packet else return true
  values == @process?.values and beat == @beat() and beat > before.beat() and every number: Int {
    unacked.get(number) == if number > @acked_through() { @disk.buffer.get(number) } else { none }
  }
}

// Whether the disk's highest sent reading has risen by just what the packet carries, and only an
// accepted session has sent a heartbeat.
spec fn GatewayMachine.counts_as_sent(self, packet: Packet?, before: GatewayMachine) -> Bool {
  if packet is some(:to_broker(_, :heartbeat(_, _, _, unacked))) {
    @is_accepted() and @disk.sent_through == max(before.disk.sent_through, unacked.highest())
  } else {
    @disk.sent_through == before.disk.sent_through
  }
}

spec fn GatewayMachine.is_accepted(self) -> Bool { @process?.acked is not none }

spec fn GatewayMachine.beat(self) -> Int { @process?.beat else 0 }

spec fn GatewayMachine.acked_through(self) -> Int { @process?.acked_through else 0 }

// Saves what a step has changed, and returns the packet that may now be sent.
fn commit(edit disk: Disk, take effects: Effects) -> Packet? {
  if effects.disk is some(next) { disk = next }
  effects.packet
}
