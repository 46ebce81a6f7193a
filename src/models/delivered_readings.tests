// A gateway and two brokers, whose messages arrive in any order and any number of times, are
// compared with a model of the histories, values and wipes that README.md describes.
import ../broker_machine { BrokerMachine }
import ../display
import ../gateway_machine { GatewayMachine }
import ../history
import ../messages { Packet }
import ../nodes { BrokerId, GatewayId }
import ../reading_log { Capacity }
import ../sensor_values { SensorValue }

const g1 = GatewayId(0)

type Sensor = door | flow | level

// In the model, a reading's value is its number.
data Taken { time: Duration, session: Int, sensor: Sensor }

// What a broker should know, or should learn from a message.
data Knowledge {
  numbers: Set<Int> = Set(),
  values: Set<(Int, Int)> = Set(),  // Each is a session, and a reading that's a value from it.
}

type World {
  buffer: Capacity,
  keep: Capacity,
  gateway: GatewayMachine,
  brokers: List<BrokerMachine>,
  sent: List<(Packet, Knowledge)> = [],
  taken: List<Taken> = [],
  taken_before_boot: Int = 0,
  taken_before_wipe: Int = 0,
  taken_before_heartbeat: Int = 0,
  known: List<Knowledge>,
}

fn World.session(self) -> Int? { @gateway.process?.connection.session }

// A heartbeat tells of the whole buffer, whatever it leaves out, and of the current values.
fn World.send_from_gateway(edit self, take sent: Packet?) {
  packet = sent else return
  var told = Knowledge {}
  if packet is :to_broker(_, :heartbeat(from, _, _, _)) {
    @taken_before_heartbeat = @taken.size
    for at, reading in @taken {
      if at >= @taken_before_boot { told.values.add((from.session, at + 1)) }
      if at >= @taken_before_wipe and at >= @taken.size - @buffer {
        told.numbers.add(at + 1)
        told.values.add((reading.session, at + 1))
      }
    }
  }

  @sent.push((packet, told))
}

fn World.send_from_broker(edit self, at: Int, take packets: List<Packet>) {
  for packet in take packets {
    told = if packet is :to_broker(_, :gossip(_, _)) { copy @known[at] } else { Knowledge {} }
    @sent.push((packet, told))
  }
}

// Delivers the message that was sent this many before the last.
fn World.deliver(edit self, age: Int) {
  (packet, told) = copy @sent[@sent.size - 1 - age % @sent.size]
  match packet {
    :to_gateway(_, message) => @send_from_gateway(@gateway.receive(message))
    :to_broker(id, message) => {
      @known[Int(id)].numbers.add_all(told.numbers)
      @known[Int(id)].values.add_all(told.values)
      @send_from_broker(Int(id), @brokers[Int(id)].receive(message))
    }
  }
}

fn World.read(edit self, sensor: Sensor, time: Duration) {
  measured = SensorValue { sensor: sensor.name, value: "{@taken.size + 1}" }
  if @session() is some(session) { @taken.push(Taken { time, session, sensor }) }
  @send_from_gateway(@gateway.relay(measured, time))
}

fn World.boot(edit self) {
  @taken_before_boot = @taken.size
  @send_from_gateway(@gateway.restart())
}

// It's as if the readings since the last heartbeat had never been taken.
fn World.wipe(edit self) {
  @taken.truncate(@taken_before_heartbeat)
  @taken_before_wipe = @taken.size
  @taken_before_boot = @taken.size
  @send_from_gateway(@gateway.wipe())
}

fn World.expected_history(self, numbers: Set<Int>, sensor: Sensor?) -> List<Text> {
  highest = numbers.keys().max() else 0
  kinds = List.filled_by(highest, at => {
    number = at + 1
    if highest >= number + @keep { return "expired" }
    if not numbers.has(number) { return "missing" }
    Taken { time, session, sensor: source } = @taken[at]
    if sensor is not none and sensor != source { return "" }
    "at {time.seconds()}.000s, session {session}: {source.name}={number}"
  })

  var expected = List<Text>(), first = 0
  for at, kind in kinds {
    if kinds.get(at + 1) == kind { continue }
    span: Text = if first == at { "{at + 1}" } else { "{first + 1} to {at + 1}" }
    if kind != "" { expected.push("{span} {kind}") }
    first = at + 1
  }

  expected
}

// `online` is the session that the broker shows as online, if there is one.
fn World.expected_values(self, values: Set<(Int, Int)>, online: Int?) -> Text {
  last = Sensor.all.filter_map(sensor => {
    values.keys().filter(((_, number)) => @taken[number - 1].sensor == sensor).max()
  })

  groups = Set.of(last.map(value => value.0)).keys().sorted().reversed().map(source => {
    label: Text = if online == source { "current" } else { "stale from session {source}" }
    numbers = last.filter(value => value.0 == source).map(value => value.1)
    "{label}: {numbers.map(number => "{@taken[number - 1].sensor.name}={number}").join(" ")}"
  })

  if groups.is_empty() { "no readings" } else { groups.join("; ") }
}

fn World.check(self) {
  for at, broker in @brokers {
    kept = broker.history(g1) else panic("the brokers are running")
    for sensor in [some(Sensor.door), none] {
      shown = history.lines(kept, @keep).filter(line => line.is_shown_for(sensor?.name))
      expect shown.map(display.history_line) == @expected_history(@known[at].numbers, sensor)
    }

    answer = broker.ask(g1) else continue
    online: Int? = if answer.status is :online { answer.session } else { none }
    values = @expected_values(@known[at].values, online)
    expect display.answer(answer).ends_with(", {values}")
  }
}

type Few = Int where 1 <= it <= 5
type BrokerIndex = Int where 0 <= it < 2

type Step =
  | read(Sensor)
  | read_two(Sensor, Sensor)
  | converse  // Delivers the newest message three times, which is enough to open a session.
  | deliver(age: u8)
  | gateway_tick
  | fail_over
  | crash
  | boot
  | wipe
  | broker_tick(BrokerIndex)
  | broker_restart(BrokerIndex)

fn World.play(edit self, step: Step, time: Duration) {
  match step {
    :read(sensor) => @read(sensor, time)
    :read_two(first, second) => for sensor in [first, second] { @read(sensor, time) }
    :converse => for _ in 0..3 { @deliver(0) }
    :deliver(age) => @deliver(age)
    :gateway_tick => @send_from_gateway(@gateway.tick())
    :fail_over => for _ in 0..5 { @send_from_gateway(@gateway.tick()) }
    :crash => @gateway.crash()
    :boot => @boot()
    :wipe => @wipe()
    :broker_tick(at) => @send_from_broker(at, @brokers[at].tick())
    :broker_restart(at) => @send_from_broker(at, @brokers[at].restart())
  }
}

test "histories and values match the model, whatever arrives when and whoever restarts" (
  buffer: Few,
  keep: Few,
  steps: List<(Step, Bool)>,
) {
  var world = World {
    buffer,
    keep,
    gateway: GatewayMachine(g1, 2, buffer),
    brokers: List.filled_by(2, at => BrokerMachine(BrokerId(at), [BrokerId(1 - at)], keep)),
    known: List.filled(2, Knowledge {}),
  }

  for edit broker in world.brokers { _ = broker.restart() }
  world.boot()
  for at, (step, is_heard) in steps {
    world.play(step, 1s * at)
    if is_heard { world.play(:converse, 1s * at) }
    world.check()
  }

  // Every message arrives once more, newest first.
  total = world.sent.size
  for done in 0..total {
    world.deliver(world.sent.size - total + done)
    world.check()
  }
}
