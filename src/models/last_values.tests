// Compares whole brokers with a model of each sensor's last value. The tests draw what happens to a
// gateway's sensors, and judge the words that an operator reads.
import ../answer { Answer }
import ../broker_machine { BrokerMachine }
import ../display
import ../messages { Connection, ToBroker }
import ../network { Faults, Link }
import ../nodes { BrokerId, GatewayId, Node }
import ../reading_log { Capacity, ReadingLog }
import ../sensor_values { SensorValue, SensorValues }
import ../setup { Setup }
import ../simulation { Event, Simulation }

const g1 = GatewayId(0)

type Sensor = door | flow | level | temp

// The model: for each sensor, the highest (session, value) that has been heard. A later reading has
// a higher value.
type LastValues = Map<Text, (Int, Int)>

fn note(edit last: LastValues, message: ToBroker) {
  :heartbeat(from, _, values, unacked) = message else return
  reported = values.list().map(pair => (from.session, copy pair))
  delivered = unacked.list().map(reading => (reading.session, copy reading.measured))
  for (session, SensorValue { sensor, value }) in reported + delivered {
    heard = (Int(session), value.to_int() else panic("the values are numbers"))
    if not last.has(sensor) or heard > last[sensor] { last[sensor] = heard }
  }
}

// The line that README.md describes, given the status and session that the broker shows.
fn expected_line(shown: Answer?, last: LastValues) -> Text {
  Answer { status, session, host, .. } = shown else {
    return if last.is_empty() { "never heard of" } else { "some values" }
  }

  sources = Set.of(last.map((_, heard) => heard.0)).keys().sorted().reversed()
  groups = sources.map(source => {
    sensors = last.keys().sorted().filter(sensor => last[sensor].0 == source)
    is_current = status is :online and source == session
    label: Text = if is_current { "current" } else { "stale from session {source}" }
    "{label}: {sensors.map(sensor => "{sensor}={last[sensor].1}").join(" ")}"
  })

  values: Text = if groups.is_empty() { "no readings" } else { groups.join("; ") }
  "{status.name}, session {session} via {Node.broker(host)}, {values}"
}

type SessionNumber = Int where 1 <= it <= 5
type BrokerIndex = Int where 0 <= it < 3

// The heartbeats of a gateway that's given these readings. Each has all of its session's so far.
fn heartbeats_for(given: [(SessionNumber, Sensor)]) -> List<ToBroker> {
  var held = Map<Int, SensorValues>(), heartbeats = List<ToBroker>()
  for at, (session, sensor) in given {
    edit values = held.get_or_insert(session, SensorValues())
    values.put(SensorValue { sensor: sensor.name, value: "{at}" })
    from = Connection { gateway: g1, session, host: BrokerId(0) }
    heartbeats.push(:heartbeat(from, at + 1, values, ReadingLog()))
  }

  heartbeats
}

type BrokerStep = heartbeat(u8) | tick | from_peer(u8) | restart

test "a broker shows each sensor's last value, whatever it hears and in any order" (
  given: List<(SessionNumber, Sensor)>,
  steps: List<(BrokerIndex, BrokerStep)>,
) {
  heartbeats = heartbeats_for(given + [(1, :door), (2, :flow), (3, :door), (4, :level)])
  var machines = List.filled_by(3, at => BrokerMachine(BrokerId(at), [BrokerId((at + 1) % 3)]))
  for edit machine in machines { _ = machine.restart() }

  // Each message between brokers is kept with the heartbeats that it tells of.
  var heard = List.filled(3, Set<Int>()), sent = List<(ToBroker, Set<Int>)>()
  for (at, step) in steps {
    match step {
      :heartbeat(choice) => {
        _ = machines[at].receive(heartbeats[choice % heartbeats.size])
        heard[at].add(choice % heartbeats.size)
      }
      :tick => for packet in machines[at].tick() {
        :to_broker(_, message) = packet else continue
        sent.push((message, if message is :gossip(_, _) { heard[at] } else { Set() }))
      }
      :from_peer(choice) => if not sent.is_empty() {
        (message, told) = sent[choice % sent.size]
        _ = machines[at].receive(message)
        heard[at].add_all(told)
      }
      :restart => _ = machines[at].restart()
    }

    var last: LastValues = Map()
    for index in heard[at] { note(edit last, heartbeats[index]) }
    shown = machines[at].ask(g1)
    expect display.answer(shown) == expected_line(shown, last)
  }
}

// Reads a line back, as each sensor's (session, value).
fn values_in(shown: Answer) -> Map<Text, (Int, Int)> {
  var values = Map<Text, (Int, Int)>()
  line = display.answer(shown)
  for group in (line.split_text(", ").last() else "").split_text("; ") {
    (label, some(pairs)) = group.cut(':') else continue
    expect label != "current" or shown.status is :online
    session = label.strip_prefix("stale from session ")?.to_int() else shown.session
    for pair in pairs.words() {
      (sensor, some(value)) = pair.cut('=') else panic("a value has no sensor")
      expect not values.has(sensor)
      values[sensor] = (session, value.to_int() else panic("the values are numbers"))
    }
  }

  values
}

type Member = Int where 0 <= it < 4
type Seconds = Int where 0 <= it <= 8

type Step =
  | reading(Sensor)
  | restart_with(Sensor)
  | pass(Seconds)
  | crash(Member)
  | restart(Member)
  | link(Member, BrokerIndex, Link)
  | release(Member, BrokerIndex)
  | faults(are_on: Bool)

table Room | size: Capacity {
  one      | 1
  three    | 3
  ample    | 1000
}

fn note_arrival(edit last: LastValues, event: Event, running: [BrokerId]) {
  if event is :arrival(sent) and sent.packet is :to_broker(to, message) and running.has(to) {
    note(edit last, message)
  }
}

test "no value goes back or is dropped, and all agree on the last ones in the end" (
  seed: Int,
  buffer: Room,
  keep: Room,
  steps: List<Step>,
) {
  var simulation = Simulation(Setup { gateways: 1, seed, buffer: buffer.size, keep: keep.size })
  members = simulation.setup.nodes()
  var last: LastValues = Map(), shown_before = List.filled(3, Map<Text, (Int, Int)>())

  // Each reading's value is its step's number, so a later one is higher.
  for at, step in steps {
    match step {
      :reading(sensor) | :restart_with(sensor) => {
        if step is :restart_with(_) { simulation.restart(:gateway(g1)) }
        simulation.relay(g1, SensorValue { sensor: sensor.name, value: "{at}" })
      }
      :pass(_) => {}
      :crash(member) => simulation.crash(members[member])
      :restart(member) => simulation.restart(members[member])
      :link(from, to, link) => simulation.set_link(members[from], members[to], link)
      :release(from, to) => simulation.release(members[from], members[to])
      :faults(are_on) => {
        chance = if are_on { 25 } else { 0 }
        simulation.set_faults(Faults { loss: chance, late: chance, repeat: chance })
      }
    }

    running = simulation.running_brokers()
    for _ in 0..(if step is :pass(seconds) { 4 * seconds } else { 1 }) {
      simulation.wait(250ms, (_, event) => note_arrival(edit last, event, running))
      for id in running {
        shown = if simulation.ask(id, g1) is some(known) { values_in(known) } else { Map() }
        for sensor, was in shown_before[Int(id)] {
          expect shown.get(sensor) is some(now) and now >= was
        }

        shown_before[Int(id)] = shown
      }
    }
  }

  // A broker that's down may have the only copy of a value.
  brokers = simulation.setup.broker_ids()
  for id in brokers {
    if not simulation.is_running(:broker(id)) { simulation.restart(:broker(id)) }
  }

  simulation.settle((_, event) => note_arrival(edit last, event, brokers))
  for id in brokers {
    shown = simulation.ask(id, g1)
    expect display.answer(shown) == expected_line(shown, last)
  }
}
