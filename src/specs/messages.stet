// The terms that claims use for messages. None of this runs.
part of messages

import ../presence { Presence, Report, Session, is_latest }
import ../reading_log { adds_readings }
import ../registry { history_in, is_same, report_in, shows_over }

// What a message tells a broker.

pub spec fn ToBroker.is_gossip_from(self, peer: BrokerId) -> Bool {
  self is :gossip(from, _) and from == peer
}

// What the message says about this gateway's session.
pub spec fn ToBroker.session_of(self, gateway: GatewayId) -> Session? {
  match self {
    :connect(from) if from.gateway == gateway => Session { number: from.session, host: from.host }
    :heartbeat(from, beat, _, _) if from.gateway == gateway => Session {
      number: from.session,
      host: from.host,
      beat,
    }
    :death_notice(dead) if dead.gateway == gateway => Session {
      number: dead.session,
      host: dead.host,
      has_ended: true,
    }
    :gossip(_, registry) => registry.value.get(gateway)?.session
    :connect(_) | :heartbeat(_, _, _, _) | :death_notice(_) => none
  }
}

// The values of this gateway that the message carries, labeled with where they came from.
pub spec fn ToBroker.report_on(self, gateway: GatewayId) -> Report? {
  match self {
    :heartbeat(from, beat, values, _)
      if from.gateway == gateway and not values.is_empty() => Report {
        session: from.session,
        beat,
        values,
      }
    :gossip(_, registry) => report_in(registry.value, gateway)
    :connect(_) | :heartbeat(_, _, _, _) | :death_notice(_) => none
  }
}

// What the message says about this gateway's session and values.
pub spec fn ToBroker.news_of(self, gateway: GatewayId) -> Presence? {
  if self is :gossip(_, registry) { return registry.value.get(gateway) }
  Presence { session: try @session_of(gateway), report: @report_on(gateway) }
}

// The readings of this gateway that the message carries.
pub spec fn ToBroker.readings_of(self, gateway: GatewayId) -> ReadingLog {
  match self {
    :heartbeat(from, _, _, unacked) if from.gateway == gateway => unacked
    :gossip(_, registry) => history_in(registry.value, gateway)
    :connect(_) | :heartbeat(_, _, _, _) | :death_notice(_) => ReadingLog()
  }
}

// Whether the message shows that this session has ended or been replaced.
pub spec fn ToBroker.shows_over(self, gateway: GatewayId, number: Int) -> Bool {
  match self {
    :connect(from) | :heartbeat(from, _, _, _) => from.gateway == gateway and number < from.session
    :death_notice(dead) => dead.gateway == gateway and number <= dead.session
    :gossip(_, registry) => shows_over(registry.value, gateway, number)
  }
}

// Whether the message tells of a later session than the registry's, or of that session's end or a
// later heartbeat of it. A repeat doesn't, and nor does anything about an older session.
pub spec fn ToBroker.moves_forward(self, gateway: GatewayId, registry: Registry) -> Bool {
  told = @session_of(gateway) else return false
  known = registry.get(gateway)?.session else return true
  (told.number, told.has_ended, told.beat) > (known.number, known.has_ended, known.beat)
}

// What a message leaves in the broker's registry.

// Whether each gateway's report in `after` is the later of the one in `before` and the message's.
pub spec fn files_reports(before: Registry, message: ToBroker, after: Registry) -> Bool {
  every gateway: GatewayId {
    is_latest(report_in(after, gateway), report_in(before, gateway), message.report_on(gateway))
  }
}

pub spec fn files_histories(
  before: Registry,
  message: ToBroker,
  after: Registry,
  keep: Int,
) -> Bool {
  every gateway: GatewayId {
    adds_readings(
      history_in(before, gateway),
      message.readings_of(gateway),
      history_in(after, gateway),
      keep,
    )
  }
}

// What a broker sends.

// Whether the registry backs up all that these packets say about sessions that are over.
pub spec fn is_backed_by(packets: [Packet], registry: Registry) -> Bool {
  every packet in packets {
    match packet {
      :to_broker(_, :death_notice(dead)) => shows_over(registry, dead.gateway, dead.session)
      :to_broker(_, :gossip(_, told)) => is_same(told.value, registry)
      :to_broker(_, :connect(_) | :heartbeat(_, _, _, _)) => false
      :to_gateway(gateway, :refusal(number)) => shows_over(registry, gateway, number)
      :to_gateway(gateway, :ack(number, _, _)) => not shows_over(registry, gateway, number)
    }
  }
}

// Whether each of the peers is sent gossip, and all of it names its true sender.
pub spec fn gossips_to(packets: [Packet], sender: BrokerId, peers: [BrokerId]) -> Bool {
  (every packet in packets {
    if packet is :to_broker(_, :gossip(from, _)) { from == sender }
  })
    and every peer in peers {
      any packet in packets { packet is :to_broker(to, :gossip(_, _)) and to == peer }
    }
}

// Whether each peer is sent a death notice for each session that has ended since `before`.
pub spec fn announces_ends(
  packets: [Packet],
  peers: [BrokerId],
  before: Registry,
  after: Registry,
) -> Bool {
  every gateway, was in before {
    if not was.session.has_ended and shows_over(after, gateway, was.session.number) {
      announces(packets, peers, gateway, was.session)
    }
  }
}

pub spec fn announces(
  packets: [Packet],
  peers: [BrokerId],
  gateway: GatewayId,
  session: Session,
) -> Bool {
  dead = Connection { gateway, session: session.number, host: session.host }
  every peer in peers { packets.has(:to_broker(peer, :death_notice(dead))) }
}
