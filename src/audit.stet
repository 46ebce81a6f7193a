// Watches a simulation for broken rules. It judges a broker only by the messages that it was given
// and the answers that it gives, and it has a memory that no crash erases.
import ./answer { Answer }
import ./gateway { Gateway }
import ./messages { ToBroker }
import ./nodes { BrokerId, GatewayId, Node }
import ./reading_log { Capacity, ReadingLog }
import ./sensor_values { SensorValues }

pub table Breach  | description: Str {
  knocked_offline | "dropped an online session on news that didn't end it"
  revived         | "went back to a session that it knew was over"
  out_of_date     | "didn't show its true state after the network had settled"
  disagreed       | "disagreed with another broker after the network had settled"
  lacked_reading  | "didn't have its buffered readings after the network had settled"
  other_history   | "had a different history from another broker after the network had settled"
}

pub data Violation { broker: BrokerId, gateway: GatewayId, breach: Breach }

pub Violation is Shown {
  fn text(self) -> Text {
    "{Node.broker(@broker)}, asked about {Node.gateway(@gateway)}, {@breach.description}"
  }
}

// What one broker has heard and said about one gateway.
data Record {
  over_through: Int = 0,  // This session is over, and so are all before it.
  online: Int? = none,    // The session that it last showed as online, if it still should.
}

pub type Audit { records: Map<(BrokerId, GatewayId), Record> = Map() }

pub fn Audit.new() -> Audit { Audit {} }

// Checks a broker's answers just after it has received a message.
pub fn Audit.check_receipt(
  edit self,
  broker: BrokerId,
  message: ToBroker,
  ask: fn(GatewayId) -> Answer?,
) {
  for (gateway, over_through) in sessions_ended_by(message) {
    edit record = @records.get_or_insert((broker, gateway), Record {})
    record.over_through = max(record.over_through, over_through)
    if record.judge(ask(gateway)) is some(breach) { fail Violation { broker, gateway, breach } }
  }
}

// Checks a broker's answer just after a tick or a restart, when it may give up on a session.
pub fn Audit.check_own_step(edit self, broker: BrokerId, gateway: GatewayId, answer: Answer?) {
  edit record = @records.get_or_insert((broker, gateway), Record {})
  record.online = none
  if record.judge(answer) is some(breach) { fail Violation { broker, gateway, breach } }
}

// Checks the running brokers' answers once the network has settled. `truth` is the gateway itself,
// or none if it's down.
pub fn check_settled(gateway: GatewayId, truth: Gateway?, answers: [(BrokerId, Answer?)]) {
  for (broker, answer) in answers {
    if not is_true(answer, truth) { fail Violation { broker, gateway, breach: :out_of_date } }
    if not agree(answer, answers[0].1) { fail Violation { broker, gateway, breach: :disagreed } }
  }
}

// Checks the running brokers' histories once the network has settled.
pub fn check_histories(
  gateway: GatewayId,
  truth: Gateway?,
  keep: Capacity,
  histories: [(BrokerId, ReadingLog)],
) {
  owed = truth?.buffer.latest(keep) else ReadingLog()
  for (broker, history) in histories {
    // Adding them changes nothing only if it has them all, exactly as they were taken.
    if owed.union(history) != history {
      fail Violation { broker, gateway, breach: :lacked_reading }
    }

    if history != histories[0].1 { fail Violation { broker, gateway, breach: :other_history } }
  }
}

// Whether an operator is shown the same by both, stale values included.
fn agree(a: Answer?, b: Answer?) -> Bool {
  (some(x), some(y)) = (a, b) else return a == b
  (x.status, x.session, x.host) == (y.status, y.session, y.host) and x.groups() == y.groups()
}

fn is_true(shown: Answer?, truth: Gateway?) -> Bool {
  answer = shown else return truth is none
  running = truth else return answer.status is :offline
  current = if answer.last_report is :current(values) { values } else { SensorValues() }
  answer.status is :online
    and answer.session == running.connection.session
    and answer.host == running.connection.host
    and current == running.values
}

// For each gateway that the message is about, the last session that it shows to be over.
fn sessions_ended_by(message: ToBroker) -> List<(GatewayId, Int)> {
  match message {
    :connect(from) | :heartbeat(from, _, _, _) => [(from.gateway, from.session - 1)]
    :death_notice(dead) => [(dead.gateway, dead.session)]
    :gossip(_, registry) => registry.value.map((gateway, known) => {
      (gateway, known.session.number - if known.session.has_ended { 0 } else { 1 })
    })
  }
}

fn Record.judge(edit self, shown: Answer?) -> Breach? {
  online = if shown is some(answer) and answer.status is :online { answer.session } else { none }
  if @online is some(session) and session > @over_through and online != session {
    return :knocked_offline
  }

  @online = online
  answer = shown else return if @over_through > 0 { :revived } else { none }
  is_shown_over = answer.status is :offline and answer.last_report is not :current(_)
  shown_over_through = if is_shown_over { answer.session } else { answer.session - 1 }
  if shown_over_through < @over_through { return :revived }

  @over_through = shown_over_through
  none
}
