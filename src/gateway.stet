// The rules that a gateway follows. They do no input or output: each step returns its effects.
import ./messages { Connection, Packet, ToGateway }
import ./nodes { BrokerCount, BrokerId, GatewayId }
import ./presence { Beat }
import ./reading_log { Capacity, Reading, ReadingLog, default_buffer }
import ./sensor_values { SensorValue, SensorValues }

// How many ticks a gateway waits for a new ack before it tries the next broker.
const patience = 4

pub type Gateway {
  pub readonly connection: Connection,
  broker_count: BrokerCount,
  pub readonly beat: Beat = 0,       // The last heartbeat that was sent in this session.
  pub readonly acked: Beat? = none,  // This is none until the broker has accepted the connection.
  // The highest reading that was acknowledged in this session.
  pub readonly acked_through: Int = 0,
  silence: Size = 0,  // Ticks since the last new ack.
  pub readonly values: SensorValues,
  pub readonly buffer: ReadingLog,  // The latest readings, whether or not they were delivered.
  pub readonly capacity: Capacity,
  // The highest reading that any session's heartbeat has carried. A broker may have it, ack or not.
  pub readonly sent_through: Int,
}

// All that a gateway keeps through a crash.
pub data Disk {
  counter: Int = 0,  // The last session that it started, or 0 if it has never run.
  buffer: ReadingLog = ReadingLog(),
  sent_through: Int = 0,
}

// If a step has changed `disk`, the caller has to save it before it sends the packet. Otherwise a
// crash could make the gateway use that session number, or a reading's number, again.
pub data Effects { disk: Disk? = none, packet: Packet? = none }

// Starts a gateway from what it has saved.
pub fn start(
  id: GatewayId,
  broker_count: BrokerCount,
  saved: Disk,
  capacity: Capacity = default_buffer,
) -> (Gateway, Effects) {
  // This spreads the gateways over the brokers.
  host = BrokerId(Int(id).floor_mod(broker_count))
  gateway = Gateway {
    connection: Connection { gateway: id, session: saved.counter + 1, host },
    broker_count,
    values: SensorValues(),
    buffer: saved.buffer,
    capacity,
    sent_through: saved.sent_through,
  }

  effects = gateway.opening()
  (gateway, effects)
}

// Returns what has to be on its disk.
fn Gateway.disk(self) -> Disk {
  Disk { counter: @connection.session, buffer: @buffer, sent_through: @sent_through }
}

// Call this once a second.
pub fn Gateway.tick(edit self) -> Effects {
  @silence += 1
  if @silence > patience {
    return @reconnect(BrokerId((Int(@connection.host) + 1) % @broker_count))
  }

  if @acked is none { Effects { packet: connect_packet(@connection) } } else { @heartbeat() }
}

pub fn Gateway.receive(edit self, message: ToGateway) -> Effects {
  match message {
    :ack(session, beat, through) if session == @connection.session => @hear_ack(beat, through)

    // That broker has just answered, so there's no need to look for another.
    :refusal(session) if session == @connection.session => @reconnect(@connection.host)
    :ack(_, _, _) | :refusal(_) => Effects {}
  }
}

// Takes a reading from a sensor. Every later heartbeat repeats it, until that sensor has a new one.
pub fn Gateway.relay(edit self, measured: SensorValue, time: Duration) -> Effects {
  @values.put(measured)

  // The buffer has the last reading, unless it was wiped. Then only the numbers that were never
  // sent are free again, since a broker would take a second reading with one number for a repeat.
  number = max(@buffer.highest(), @sent_through) + 1
  @buffer.add(Reading { number, time, session: @connection.session, measured })
  @buffer = @buffer.latest(@capacity)

  sending = if @acked is none { Effects {} } else { @heartbeat() }
  Effects { ..sending, disk: @disk() }
}

fn Gateway.hear_ack(edit self, beat: Beat, through: Int) -> Effects {
  // A repeated or overtaken ack doesn't show that the broker is still there.
  if @acked is some(latest) and beat <= latest { return Effects {} }

  was_connecting = @acked is none
  @acked = beat
  @acked_through = max(@acked_through, through)
  @silence = 0
  if was_connecting { @heartbeat() } else { Effects {} }
}

fn Gateway.heartbeat(edit self) -> Effects {
  @beat += 1

  // A session has one host, which saves what it acknowledges. So it has the rest of the buffer.
  unacked = @buffer.after(@acked_through)
  has_unsent = unacked.highest() > @sent_through
  if has_unsent { @sent_through = unacked.highest() }
  Effects {
    disk: if has_unsent { @disk() } else { none },
    packet: :to_broker(@connection.host, :heartbeat(@connection, @beat, @values, unacked)),
  }
}

fn Gateway.reconnect(edit self, host: BrokerId) -> Effects {
  connection = Connection { ..@connection, session: @connection.session + 1, host }
  Gateway { broker_count, values, buffer, capacity, sent_through, .. } = self
  self = Gateway { connection, broker_count, values, buffer, capacity, sent_through }
  @opening()
}

fn Gateway.opening(self) -> Effects {
  Effects { disk: @disk(), packet: connect_packet(@connection) }
}

fn connect_packet(connection: Connection) -> Packet {
  :to_broker(connection.host, :connect(connection))
}
