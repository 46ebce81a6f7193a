import ./answer { Status }
import ./archive { Archive }
import ./messages { Connection }
import ./presence { SessionNumber }
import ./sensor_values { SensorValue, SensorValues }

const b1 = BrokerId(0)
const b2 = BrokerId(1)
const g1 = GatewayId(0)

// The sessions are b2's, so that b1's restart doesn't end them by itself.
fn session(number: SessionNumber) -> Connection {
  Connection { gateway: g1, session: number, host: b2 }
}

fn heartbeat(number: SessionNumber, beat: Int) -> ToBroker {
  values = SensorValues([SensorValue { sensor: "level", value: "{beat}" }])
  :heartbeat(session(number), beat, values, ReadingLog())
}

test "a session that's over is still over after a crash" {
  var machine = BrokerMachine.new(b1, [b2])
  _ = machine.restart()
  _ = machine.receive(heartbeat(1, 1))
  _ = machine.receive(each(ToBroker.death_notice(session(1)), :connect(session(2))))
  machine.crash()
  _ = machine.restart()

  expect machine.receive(:connect(session(1))) == [:to_gateway(g1, :refusal(1))]
  expect machine.receive(heartbeat(1, 2)) == [:to_gateway(g1, :refusal(1))]
  expect machine.ask(g1)?.last_report is some(:stale(1, _))
}

test "a machine that's down hears and says nothing" {
  var machine = BrokerMachine.new(b1, [b2])
  expect not machine.is_running()
  expect machine.receive(heartbeat(1, 1)).is_empty() and machine.tick().is_empty()

  _ = machine.restart()
  expect machine.is_running() and machine.ask(g1) is none
}

// The model below is a plain list of what the broker was told, read by the words of the spec.
type Number = Int where 1 <= it <= 3
type News = connects(Number) | reports(Number, beat: Number) | dies(Number)
type Step = hear(News) | hear_by_gossip(News) | restart

fn News.number(self) -> Number {
  match self {
    :connects(number) | :reports(number, _) | :dies(number) => number
  }
}

fn News.message(self) -> ToBroker {
  match self {
    :connects(number) => :connect(session(number))
    :reports(number, beat) => heartbeat(number, beat)
    :dies(number) => :death_notice(session(number))
  }
}

// Returns the gossip of a peer that has heard only this.
fn News.gossip(self) -> ToBroker {
  var peer = broker.start(b2, [b1], Map()).0
  _ = peer.receive(@message())
  :gossip(b2, Frozen.of(peer.registry))
}

// The last `since_restart` items of `heard` came after the latest restart.
fn model_answer(heard: [News], since_restart: Size) -> Answer? {
  newest = try heard.map(news => news.number()).max()
  reports = heard.filter_map(news => if news is :reports(n, beat) { (n, beat) } else { none })
  status_without_heartbeat: Status = if heard.has(:dies(newest)) { :offline } else { :unconfirmed }
  quiet = Answer {
    status: status_without_heartbeat,
    session: newest,
    host: b2,
    last_report: :no_values,
  }

  (source, beat) = reports.max() else return quiet

  values = SensorValues([SensorValue { sensor: "level", value: "{beat}" }])
  is_fresh = not heard[..heard.size - since_restart].has(:reports(source, beat))
  if source == newest and is_fresh and not heard.has(:dies(newest)) {
    Answer { ..quiet, status: :online, last_report: :current(values) }
  } else {
    Answer { ..quiet, last_report: :stale(source, values) }
  }
}

test "a broker's answer matches the model, in any order of news and restarts" (steps: List<Step>) {
  var machine = BrokerMachine.new(b1, [b2]), heard = List<News>(), since_restart = 0
  _ = machine.restart()
  for step in steps {
    match step {
      :hear(news) | :hear_by_gossip(news) => {
        _ = machine.receive(if step is :hear(_) { news.message() } else { news.gossip() })
        heard.push(news)
        since_restart += 1
      }
      :restart => {
        machine.crash()
        _ = machine.restart()
        since_restart = 0
      }
    }

    // There's only one sensor, so the earlier reports add nothing to what's shown.
    shown = machine.ask(g1)
    expect shown.map(answer => Answer { ..answer, earlier: Archive() })
      == model_answer(heard, since_restart)
    if shown is some(answer) { expect answer.groups() == [answer.last_report] }
  }
}
