// The computer that a broker runs on. A crash loses the broker's memory, and keeps the disk.
//
// Each step's writes reach the disk together, before its packets leave. So a crash in the middle of
// a step looks like one just before or just after it, with some lost messages.
part proofs/broker_machine

import ./answer { Answer }
import ./broker { Broker, Effects }
import ./messages {
  Packet, ToBroker, announces_ends, files_histories, files_reports, gossips_to, is_backed_by,
}
import ./nodes { BrokerId, GatewayId }
import ./presence { are_compatible, takes_later_values }
import ./reading_log { Capacity, ReadingLog, default_keep }
import ./registry {
  Registry, history_in, keeps_histories, keeps_reports, keeps_values, loses_no_recovered, remembers,
  report_in, shows_over, value_in,
}

pub type BrokerMachine {
  id: BrokerId,
  peers: List<BrokerId>,
  keep: Capacity,
  disk: Registry = Map(),
  process: Broker? = none,
}
  // A running broker knows nothing that isn't on its disk.
  claim if @process is some(running) {
    every gateway: GatewayId { running.registry.get(gateway) == @disk.get(gateway) }
  }

  // It goes by its own name, which tells it the sessions that it hosts.
  claim if @process is some(running) { running.id == @id and running.peers == @peers }
  claim if @process is some(running) { running.keep == @keep }

  // No message, tick, crash or restart makes it forget that a session is over.
  claim every method { remembers(old @disk, @disk) }

  // Nor does any change a reading, or take it away before it has expired.
  claim every method {
    every gateway: GatewayId {
      every number: Int {
        now = history_in(@disk, gateway)
        if history_in(old @disk, gateway).get(number) is some(had) {
          now.get(number) == had or (not now.has(number) and now.highest() >= number + @keep)
        }
      }
    }
  }

// The machine is down until `restart` is called.
pub fn BrokerMachine.new(
  id: BrokerId,
  take peers: List<BrokerId>,
  keep: Capacity = default_keep,
) -> BrokerMachine {
  BrokerMachine { id, peers, keep }
}

pub fn BrokerMachine.is_running(self) -> Bool { @process is not none }

pub fn BrokerMachine.crash(edit self) {
  claim identical(@disk, old @disk)

  @process = none
}

pub fn BrokerMachine.restart(edit self) -> List<Packet> {
  claim keeps_reports(old @disk, @disk)
  claim keeps_values(old @disk, @disk)
  claim keeps_histories(old @disk, @disk)
  claim is_backed_by(result, @disk)
  claim announces_ends(result, @peers, old @disk, @disk)

  (started, effects) = broker.start(@id, @peers, @disk, @keep)
  @process = started
  commit(edit @disk, effects)
}

pub fn BrokerMachine.tick(edit self) -> List<Packet> {
  claim keeps_reports(old @disk, @disk)
  claim keeps_values(old @disk, @disk)
  claim keeps_histories(old @disk, @disk)
  claim is_backed_by(result, @disk)
  claim announces_ends(result, @peers, old @disk, @disk)

  // Every peer is sent all that's on the disk.
  claim if @process is not none { gossips_to(result, @id, @peers) }

  edit running = @process else return []
  commit(edit @disk, running.tick())
}

pub fn BrokerMachine.receive(edit self, message: ToBroker) -> List<Packet> {
  claim is_backed_by(result, @disk)

  // A session that's shown as online still is, unless the message shows that this very one is over.
  claim every gateway: GatewayId {
    if (old self).ask(gateway) is some(was)
        and was.status is :online
        and not message.shows_over(gateway, was.session) {
      @ask(gateway) is some(now) and now.status is :online and now.session == was.session
    }
  }

  // A late death notice changes nothing that an operator can see.
  claim if message is :death_notice(dead)
      and (old self).ask(dead.gateway) is some(was)
      and dead.session < was.session {
    every gateway: GatewayId { @ask(gateway) == (old self).ask(gateway) }
  }

  // What a message shows to be over is on the disk by the time that the broker replies.
  claim if @process is not none {
    every gateway: GatewayId {
      every number: Int {
        if message.shows_over(gateway, number) { shows_over(@disk, gateway, number) }
      }
    }
  }

  // So are its values, under the session that they came from, unless later ones are there.
  claim if @process is not none { files_reports(old @disk, message, @disk) }

  // Each sensor is left with its later value. proofs/broker_machine.stet claims that of gossip too.
  claim if @process is not none and message is not :gossip(_, _) {
    every gateway: GatewayId {
      (before, news) = ((old @disk).get(gateway), message.news_of(gateway))
      if are_compatible(before, news) { takes_later_values(before, news, @disk.get(gateway)) }
    }
  }

  claim if @process is not none { files_histories(old @disk, message, @disk, @keep) }
  claim loses_no_recovered(old @disk, @disk)
  claim if @process is none { identical(@disk, old @disk) }

  // However late the message is, no sensor vanishes or goes back to an older value.
  claim every gateway: GatewayId {
    every sensor: Text {
      if are_compatible((old @disk).get(gateway), message.news_of(gateway))
          and value_in(old @disk, gateway, sensor) is some(was) {
        value_in(@disk, gateway, sensor) is some(now)
          and (now == was or (now.session, now.beat) > (was.session, was.beat))
      }
    }
  }

  edit running = @process else return []
  commit(edit @disk, running.receive(message))
}

// Returns none if the machine is down, or has never heard of the gateway.
pub fn BrokerMachine.ask(self, gateway: GatewayId) -> Answer? {
  claim (result is not none) == (@process is not none and @disk.has(gateway))

  // A session that's over is shown as offline, and its values are never current.
  claim if result is some(answer) and shows_over(@disk, gateway, answer.session) {
    answer.status is :offline and answer.last_report is not :current(_)
  }

  // The session that's shown is never one that has been replaced.
  claim if result is some(answer) { answer.session == @disk.get(gateway)?.session.number }

  // Current values are those that are filed under the session that's shown.
  claim if result is some(answer) and answer.last_report is :current(values) {
    report_in(@disk, gateway) is some(report)
      and report.session == answer.session
      and report.values == values
  }

  // Nothing is held back or changed, so all that's proved of the broker's answer holds of this one.
  claim if @process is some(running) { result == running.ask(gateway) }

  running = try @process
  running.ask(gateway)
}

// Returns none if the machine is down.
pub fn BrokerMachine.history(self, gateway: GatewayId) -> ReadingLog? {
  claim result == if @process is none { none } else { history_in(@disk, gateway) }

  running = try @process
  running.history(gateway)
}

// Returns no peers if the machine is down.
pub fn BrokerMachine.silent_peers(self) -> List<BrokerId> { @process?.silent_peers() else [] }

// Saves a step's writes, and returns the packets that may now be sent.
fn commit(edit disk: Registry, take effects: Effects) -> List<Packet> {
  claim every gateway: GatewayId {
    disk.get(gateway) == ((old effects).writes.get(gateway) else (old disk).get(gateway))
  }

  for gateway, presence in effects.writes { disk[gateway] = presence }
  effects.packets
}
