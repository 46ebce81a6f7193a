// Claims about a whole run of a broker's steps. Nothing calls this code: it's here to be proved.
part of broker

pub type Input = tick | message(ToBroker)

// A dead gateway sends nothing new, so all that can arrive about it is repeats and older sessions'
// messages. However many of those there are, it's shown as offline within 11 ticks.
pub fn answer_about_dead_gateway(
  take broker: Broker,
  gateway: GatewayId,
  inputs: [Input],
) -> Answer? {
  proved require broker.registry.has(gateway)
  proved require every input in inputs {
    if input is :message(message) { not message.moves_forward(gateway, broker.registry) }
  }

  claim if inputs.count(input => input is :tick) >= 11 { result?.status == :offline }

  for at, input in inputs {
    invariant broker.registry.get(gateway) is some(now)
      and now.session.number == (old broker).registry[gateway].session.number
      and (now.session.has_ended
        or (now.session == (old broker).registry[gateway].session
          and inputs[..at].count(done => done is :tick) <= min(broker.silence(gateway), 10)))

    _ = match input {
      :tick => broker.tick()
      :message(message) => broker.receive(message)
    }
  }

  broker.ask(gateway)
}

// An operator is never left unwarned of a peer whose gossip has stopped for 6 ticks, whatever else
// arrives meanwhile. Nor is there a warning before then.
pub fn silent_peers_after_gossip(
  take broker: Broker,
  peer: BrokerId,
  gossip: Frozen<Registry>,
  inputs: [Input],
) -> List<BrokerId> {
  proved require broker.peers.has(peer)
  proved require every input in inputs {
    if input is :message(message) { not message.is_gossip_from(peer) }
  }

  claim result.has(peer) == (inputs.count(input => input is :tick) >= 6)

  _ = broker.receive(:gossip(peer, gossip))
  for at, input in inputs {
    invariant broker.peer_silence(peer) == inputs[..at].count(done => done is :tick)

    _ = match input {
      :tick => broker.tick()
      :message(message) => broker.receive(message)
    }
  }

  broker.silent_peers()
}

// A sensor's reported value or its recovered reading, whichever has the higher session. Within a
// session, a recovered reading is the last.
spec fn last_value(registry: Registry, gateway: GatewayId, sensor: Text) -> (SessionNumber, Text)? {
  reported = value_in(registry, gateway, sensor)
  if recovered_in(registry, gateway, sensor) is some(late)
      and late.session >= (reported?.session else 0) {
    return (late.session, late.measured.value)
  }

  value = try reported
  (value.session, value.text)
}

// An operator is shown each sensor's last value and no other. It's current only if it came from the
// session that's online, and otherwise it bears the session that it came from.
pub fn groups_shown(broker: Broker, gateway: GatewayId) -> List<Group> {
  claim every sensor: Text {
    if last_value(broker.registry, gateway, sensor) is not none {
      any group in result { group.get(sensor) is not none }
    }
  }

  claim every group in result {
    every sensor: Text {
      if group.get(sensor) is some(text) {
        last_value(broker.registry, gateway, sensor) is some((session, last))
          and last == text
          and match group {
            :current(_) => broker.ask(gateway) is some(shown)
              and shown.status is :online
              and shown.session == session
            :stale(source, _) => source == session
            :no_values => false
          }
      }
    }
  }

  answer = broker.ask(gateway) else return []
  answer.groups()
}

proof fn repeats_stay_safe_to_skip(
  before: Broker,
  message: ToBroker,
  after: Broker,
  gateway: GatewayId,
) {
  spec had = before.registry.get(gateway)
  claim if before.can_skip_repeats(gateway)
      and after.keeps_gossip(before, message)
      and takes_later_values(had, message.news_of(gateway), after.registry.get(gateway)) {
    after.can_skip_repeats(gateway)
  }
}
