// The rules that a broker follows. They do no input or output: each step returns its effects.
part proofs/broker

import ./answer { Answer, Group, Status }
import ./archive { Archive }
import ./messages {
  Connection, Packet, ToBroker, announces, announces_ends, files_histories, files_reports,
  gossips_to, is_backed_by,
}
import ./nodes { BrokerId, GatewayId }
import ./presence {
  Beat, Presence, Report, Session, SessionNumber, are_compatible, brings_nothing_later, is_latest,
  merge, no_value_goes_back, skipping_misses_no_value, takes_later_values,
}
import ./reading_log { Capacity, ReadingLog, adds_readings, default_keep }
import ./recovered { Recovered }
import ./registry {
  Registry, history_in, is_saved, keeps_histories, keeps_reports, keeps_values, loses_no_recovered,
  recovered_in, remembers, report_in, shows_over, value_in,
}

// How many ticks a session may go without a new heartbeat before a broker ends it. Normally its
// host does that. The others wait longer, and step in if the host has died or can't be heard.
const host_timeout = 5
const peer_timeout = 10

// How many ticks a peer may go without gossip before operators are warned that it's silent.
const gossip_timeout = 5

pub type Broker {
  pub readonly id: BrokerId,
  pub readonly peers: List<BrokerId>,
  pub readonly keep: Capacity,  // A reading expires once there's one that's this much higher.
  pub readonly registry: Registry = Map(),
  ticks: Size = 0,                             // Brokers share no clock. Each counts its own ticks.
  heard_at: Map<GatewayId, Size> = Map(),      // The tick at which each session last moved forward.
  last_gossip: Map<BrokerId, Gossip> = Map(),  // What last arrived from each peer.
}
  claim every _, at in @heard_at { at <= @ticks }
  claim every _, gossip in @last_gossip { has_taken_in(@registry, gossip.registry.value, @keep) }
  claim every _, gossip in @last_gossip { gossip.heard_at <= @ticks }

type Gossip { registry: Frozen<Registry>, heard_at: Size }

// Whether hearing `theirs` again would add no gateway, no report and no reading.
spec fn has_taken_in(ours: Registry, theirs: Registry, keep: Int) -> Bool {
  every gateway: GatewayId {
    (report, history) = (report_in(ours, gateway), history_in(ours, gateway))
    (if theirs.has(gateway) { ours.has(gateway) })
      and is_latest(report, report, report_in(theirs, gateway))
      and adds_readings(history, history_in(theirs, gateway), history, keep)
  }
}

// Whether it has this gateway's values from each peer's last gossip, or later ones, so that it
// misses none by skipping a repeat. This is only for the proof of the claim in
// proofs/broker_machine.stet.
pub spec fn Broker.can_skip_repeats(self, gateway: GatewayId) -> Bool {
  opaque

  every _, gossip in @last_gossip {
    brings_nothing_later(gossip.registry.value.get(gateway), @registry.get(gateway))
  }
}

// Whether each peer's last gossip is as it was, unless the message is its next.
spec fn Broker.keeps_gossip(self, before: Broker, message: ToBroker) -> Bool {
  every peer: BrokerId {
    if message is :gossip(from, registry) and from == peer {
      @last_gossip.get(peer) is some(last)
        and identical(last.registry.value, registry.value)
        and last.heard_at == @ticks
    } else {
      identical(@last_gossip.get(peer), before.last_gossip.get(peer))
    }
  }
}

// The caller has to save `writes` before it sends a packet or answers an operator. Otherwise a
// crash could make the broker forget something that it has already said.
pub data Effects { writes: Registry = Map(), packets: List<Packet> = [] }

// Starts a broker from what it has saved. Its connections didn't survive, so it ends their
// sessions.
pub fn start(
  id: BrokerId,
  take peers: List<BrokerId>,
  saved: Registry,
  keep: Capacity = default_keep,
) -> (Broker, Effects) {
  claim result.0.id == id and result.0.keep == keep
  claim is_saved(saved, result.1.writes, result.0.registry)
  claim remembers(saved, result.0.registry)
  claim keeps_reports(saved, result.0.registry)
  claim keeps_values(saved, result.0.registry)
  claim keeps_histories(saved, result.0.registry)
  claim every gateway: GatewayId { result.0.silence(gateway) == 0 }
  claim every peer: BrokerId { result.0.peer_silence(peer) == 0 }
  claim every gateway: GatewayId { result.0.can_skip_repeats(gateway) }
  claim is_backed_by(result.1.packets, result.0.registry)
  claim announces_ends(result.1.packets, result.0.peers, saved, result.0.registry)

  var broker = Broker { id, peers, keep, registry: saved }, effects = Effects {}
  hosted = saved.filter((_, known) => known.session.host == id and not known.session.has_ended)
  broker.end_sessions(hosted, edit effects)
  (broker, effects)
}

// Returns none for a gateway that this broker has never heard of.
pub fn Broker.ask(self, gateway: GatewayId) -> Answer? {
  claim (result is not none) == @registry.has(gateway)
  claim if result is some(answer) { answer.session == @registry[gateway].session.number }
  claim if result is some(answer) { answer.earlier == @registry[gateway].earlier }
  claim if result is some(answer) { answer.recovered == @registry[gateway].recovered }

  // A session is shown as offline exactly if it's known to be over.
  claim if result is some(answer) {
    (answer.status is :offline) == shows_over(@registry, gateway, answer.session)
  }

  // Values are shown as current only if they came from the session that's shown as online.
  claim if result is some(answer) and answer.last_report is :current(values) {
    answer.status is :online
      and @registry[gateway].report is some(report)
      and report.session == answer.session
      and report.values == values
  }

  // Nor are they held back: if the online session has reported, that's what is shown.
  claim if result is some(answer) and @registry[gateway].report is some(report) {
    if answer.status is :online and report.session == answer.session {
      answer.last_report is :current(_)
    }
  }

  // Any other report is shown as stale, under the session that it came from.
  claim if result is some(answer) and @registry[gateway].report is some(report) {
    answer.last_report is :current(_) or answer.last_report == :stale(report.session, report.values)
  }

  Presence { session, report, earlier, recovered, .. } = try @registry.get(gateway)
  status = @status(gateway, session)
  last_report: Group = match report {
    none => :no_values
    some(last) if status is :online and last.session == session.number => :current(last.values)
    some(last) => :stale(last.session, last.values)
  }

  Answer { status, session: session.number, host: session.host, last_report, earlier, recovered }
}

// Returns the unexpired readings that this broker has of a gateway.
pub fn Broker.history(self, gateway: GatewayId) -> ReadingLog {
  @registry.get(gateway)?.history else ReadingLog()
}

// Returns the peers whose news this broker may be missing, in the order of `peers`.
pub fn Broker.silent_peers(self) -> List<BrokerId> {
  claim every peer: BrokerId {
    result.has(peer) == (@peers.has(peer) and @peer_silence(peer) >= 6)
  }

  @peers.filter(peer => @peer_silence(peer) > gossip_timeout)
}

// The ticks since a peer's gossip last arrived, or else since this broker started.
fn Broker.peer_silence(self, peer: BrokerId) -> Int {
  @ticks - (@last_gossip.get(peer)?.heard_at else 0)
}

fn Broker.status(self, gateway: GatewayId, session: Session) -> Status {
  if session.has_ended { return :offline }

  // It takes a heartbeat since this broker started. What's on its disk may be hours old, and so may
  // a connection message, while a heartbeat shows that the gateway got the reply.
  if session.beat > 0 and @heard_at.has(gateway) { :online } else { :unconfirmed }
}

pub fn Broker.receive(edit self, message: ToBroker) -> Effects {
  claim is_saved(old @registry, result.writes, @registry)
  claim is_backed_by(result.packets, @registry)

  // A gateway is always answered. By the claim above, it's refused exactly if its session is over.
  claim if message is :connect(from) | :heartbeat(from, _, _, _) {
    result.packets is [:to_gateway(to, :ack(number, _, _) | :refusal(number))]
      and to == from.gateway
      and number == from.session
  }

  // A heartbeat's values are filed under its own session, unless later ones are there already.
  claim files_reports(old @registry, message, @registry)

  // No sensor's value vanishes or goes back, and nor does its recovered reading.
  claim loses_no_recovered(old @registry, @registry)
  claim every gateway: GatewayId {
    before = (old @registry).get(gateway)
    if are_compatible(before, message.news_of(gateway)) {
      no_value_goes_back(before, @registry.get(gateway))
    }
  }

  // A message that isn't gossip leaves each sensor with its later value.
  claim every gateway: GatewayId {
    (before, news) = ((old @registry).get(gateway), message.news_of(gateway))
    if message is not :gossip(_, _) and are_compatible(before, news) {
      takes_later_values(before, news, @registry.get(gateway))
    }
  }

  // So does gossip, as proofs/broker_machine.stet claims. This is one step of that proof.
  claim every gateway: GatewayId {
    (before, news) = ((old @registry).get(gateway), message.news_of(gateway))
    if (old self).can_skip_repeats(gateway) and are_compatible(before, news) {
      takes_later_values(before, news, @registry.get(gateway)) and @can_skip_repeats(gateway)
    }
  }

  // Its readings are kept too, even if it's late or refused, and it's just those that an
  // ack covers.
  claim files_histories(old @registry, message, @registry, @keep)
  claim every packet in result.packets {
    if packet is :to_gateway(gateway, :ack(_, _, through)) {
      through == message.readings_of(gateway).highest()
    }
  }

  // Only news that moves a session forward is a sign of life, and it's kept, so that it counts only
  // once. Anything else leaves the session as it was, and its silence goes on.
  claim every gateway: GatewayId {
    if message.moves_forward(gateway, old @registry) {
      @silence(gateway) == 0 and @registry.get(gateway)?.session == message.session_of(gateway)
    } else {
      @silence(gateway) == (old self).silence(gateway)
        and @registry.get(gateway)?.session == (old @registry).get(gateway)?.session
        and @ask(gateway)?.status == (old self).ask(gateway)?.status
    }
  }

  // Any gossip ends its sender's silence, and nothing else ends a peer's.
  claim every peer: BrokerId {
    @peer_silence(peer)
      == if message.is_gossip_from(peer) { 0 } else { (old self).peer_silence(peer) }
  }

  // A session is over afterward exactly if it already was, or this message shows that it is.
  claim every gateway: GatewayId {
    every number: Int {
      shows_over(@registry, gateway, number)
        == (shows_over(old @registry, gateway, number) or message.shows_over(gateway, number))
    }
  }

  // A session that's shown as online still is, unless the message shows that this very one is over.
  claim every gateway: GatewayId {
    if (old self).ask(gateway) is some(was)
        and was.status is :online
        and not message.shows_over(gateway, was.session) {
      @ask(gateway) is some(now) and now.status is :online and now.session == was.session
    }
  }

  // A late death notice changes nothing that an operator can see.
  claim if message is :death_notice(dead)
      and (old self).ask(dead.gateway) is some(was)
      and dead.session < was.session {
    every gateway: GatewayId { @ask(gateway) == (old self).ask(gateway) }
  }

  var effects = Effects {}
  match message {
    :connect(from) => @hear_gateway(from, 0, none, ReadingLog(), edit effects)
    :heartbeat(from, beat, values, unacked) => {
      report = Report { session: from.session, beat, values }
      @hear_gateway(
        from,
        beat,
        if values.is_empty() { none } else { report },
        unacked,
        edit effects,
      )
    }
    :death_notice(dead) => @learn(dead.gateway, death_of(dead), edit effects)
    :gossip(from, registry) => @hear_gossip(from, registry, edit effects)
  }

  prove every gateway: GatewayId {
    has_learned(@registry.get(gateway), (old @registry).get(gateway), message.news_of(gateway))
  }

  prove @keeps_gossip(old self, message)
  prove every gateway: GatewayId {
    (before, news) = ((old @registry).get(gateway), message.news_of(gateway))
    if (old self).can_skip_repeats(gateway) and are_compatible(before, news) {
      takes_later_values(before, news, @registry.get(gateway)) and @can_skip_repeats(gateway)
    }
  } by {
    repeats_stay_safe_to_skip(old self, message, self, gateway)
  }

  effects
}

// Call this once a second.
pub fn Broker.tick(edit self) -> Effects {
  claim is_saved(old @registry, result.writes, @registry)
  claim remembers(old @registry, @registry)
  claim keeps_reports(old @registry, @registry)
  claim keeps_values(old @registry, @registry)
  claim keeps_histories(old @registry, @registry)
  claim every gateway: GatewayId {
    @can_skip_repeats(gateway) == (old self).can_skip_repeats(gateway)
  }

  claim every _, presence in @registry { presence.is_trimmed() }
  claim is_backed_by(result.packets, @registry)
  claim gossips_to(result.packets, @id, @peers)
  claim announces_ends(result.packets, @peers, old @registry, @registry)
  claim every peer: BrokerId { @peer_silence(peer) == (old self).peer_silence(peer) + 1 }

  // A session is ended after 5 silent ticks at its host, or 10 at any other broker. Until then it
  // stays as it was, and each tick adds to its silence.
  claim every gateway, was in old @registry {
    limit = if was.session.host == @id { 5 } else { 10 }
    silence = (old self).silence(gateway)
    @registry.get(gateway) is some(now)
      and if silence >= limit {
        now.session.number == was.session.number and now.session.has_ended
      } else {
        now.session == was.session and @silence(gateway) == silence + 1
      }
  }

  @ticks += 1
  var effects = Effects {}
  silent = @registry.filter((gateway, presence) => @has_timed_out(gateway, presence.session))
  @end_sessions(silent, edit effects)
  spec ended = @registry
  @trim_archives(edit effects.writes)
  prove every gateway: GatewayId {
    every number: Int {
      shows_over(@registry, gateway, number) == shows_over(ended, gateway, number)
    }
  }

  // Sending everything each time repairs any lost message, and relays news around a broken link.
  snapshot = Frozen.of(@registry)
  for peer in @peers {
    effects.packets.push(:to_broker(peer, :gossip(@id, snapshot)))
  }

  effects
}

// This waits for a tick, because thousands of an old session's heartbeats can arrive at once, and
// trimming each would take as long as it has sensors.
fn Broker.trim_archives(edit self, edit writes: Registry) {
  claim every gateway: GatewayId {
    @registry.get(gateway)?.session == (old @registry).get(gateway)?.session
  }

  claim keeps_reports(old @registry, @registry)
  claim keeps_values(old @registry, @registry)
  claim keeps_histories(old @registry, @registry)
  claim every _, presence in @registry { presence.is_trimmed() }
  claim every gateway: GatewayId {
    if (old @registry).get(gateway) is some(was) and not was.is_trimmed() {
      writes.get(gateway) == @registry.get(gateway)
    } else {
      writes.get(gateway) == (old writes).get(gateway)
        and @registry.get(gateway) == (old @registry).get(gateway)
    }
  }

  untrimmed = @registry.filter((_, presence) => not presence.is_trimmed())
  for gateway, presence in untrimmed {
    // The proof is found without these, but only by a long search.
    invariant every other, known in @registry { known.is_trimmed() or _rest.has(other) }

    // Each gateway that's done has been written, and the others are untouched.
    invariant every other: GatewayId {
      if untrimmed.has(other) and not _rest.has(other) {
        writes.get(other) == @registry.get(other)
      } else {
        writes.get(other) == (old writes).get(other)
          and @registry.get(other) == (old @registry).get(other)
      }
    }

    trimmed = presence.trimmed()
    writes[gateway] = trimmed
    @registry[gateway] = trimmed
  }
}

// The ticks since a gateway's session last moved forward, or else since this broker started.
fn Broker.silence(self, gateway: GatewayId) -> Int { @ticks - (@heard_at.get(gateway) else 0) }

fn Broker.has_timed_out(self, gateway: GatewayId, session: Session) -> Bool {
  timeout = if session.host == @id { host_timeout } else { peer_timeout }
  not session.has_ended and @silence(gateway) > timeout
}

fn Broker.end_sessions(edit self, lost: Registry, edit effects: Effects) {
  proved require effects.writes.is_empty() and effects.packets.is_empty()
  claim every packet in effects.packets { is_true_notice(packet, @registry) }
  claim every gateway: GatewayId {
    if @registry.get(gateway) == (old @registry).get(gateway) {
      @heard_at.get(gateway) == (old @heard_at).get(gateway)
    } else {
      @heard_at.get(gateway) == @ticks
    }
  }

  claim every gateway, presence in lost {
    announces(effects.packets, @peers, gateway, presence.session)
  }

  claim is_saved(old @registry, effects.writes, @registry)
  claim remembers(old @registry, @registry)
  claim every gateway: GatewayId {
    @registry.get(gateway) == with_end((old @registry).get(gateway), lost.get(gateway))
  }

  for gateway, presence in lost {
    invariant every other: GatewayId {
      @registry.get(other) == with_end(
        (old @registry).get(other),
        if _rest.has(other) { none } else { lost.get(other) },
      )
    }

    invariant is_saved(old @registry, effects.writes, @registry)

    // Each session that's done has been announced to every peer.
    invariant every other, was in lost {
      _rest.has(other) or announces(effects.packets, @peers, other, was.session)
    }

    dead = Connection { gateway, session: presence.session.number, host: presence.session.host }
    @learn(gateway, death_of(dead), edit effects)
    for peer in @peers { effects.packets.push(:to_broker(peer, :death_notice(dead))) }
  }
}

spec fn is_true_notice(packet: Packet, registry: Registry) -> Bool {
  packet is :to_broker(_, :death_notice(dead)) and shows_over(registry, dead.gateway, dead.session)
}

spec fn with_end(known: Presence?, lost: Presence?) -> Presence? {
  presence = lost else return known
  end = Session { ..presence.session, beat: 0, has_ended: true }
  had = known else return Presence { session: end }
  if end.is_after(had.session) { Presence { ..had, session: end } } else { had }
}

fn death_of(dead: Connection) -> Presence {
  Presence { session: Session { number: dead.session, host: dead.host, has_ended: true } }
}

fn Broker.hear_gateway(
  edit self,
  from: Connection,
  beat: Beat,
  report: Report?,
  unacked: ReadingLog,
  edit effects: Effects,
) {
  session = Session { number: from.session, host: from.host, beat }
  had = @registry.get(from.gateway)?.recovered else Recovered()
  recovered = had.news_in(from.session, unacked)
  @learn(from.gateway, Presence { session, report, history: unacked, recovered }, edit effects)

  newest = @registry[from.gateway].session
  is_open = newest.number == from.session and not newest.has_ended
  effects.packets.push(
    :to_gateway(
      from.gateway,
      if is_open { :ack(from.session, beat, unacked.highest()) } else { :refusal(from.session) },
    )
  )
}

fn Broker.hear_gossip(edit self, peer: BrokerId, gossip: Frozen<Registry>, edit effects: Effects) {
  proved require effects.writes.is_empty()
  spec theirs = gossip.value
  claim loses_no_recovered(old @registry, @registry)
  claim is_saved(old @registry, effects.writes, @registry)
  claim every gateway: GatewayId {
    has_learned(@registry.get(gateway), (old @registry).get(gateway), theirs.get(gateway))
  }

  claim every gateway: GatewayId {
    (before, news) = ((old @registry).get(gateway), theirs.get(gateway))
    if (old self).can_skip_repeats(gateway) and are_compatible(before, news) {
      takes_later_values(before, news, @registry.get(gateway))
    }
  }

  claim @keeps_gossip(old self, :gossip(peer, gossip))

  claim every gateway: GatewayId {
    adds_readings(
      history_in(old @registry, gateway),
      history_in(theirs, gateway),
      history_in(@registry, gateway),
      @keep,
    )
  }

  claim every gateway: GatewayId {
    if @registry.get(gateway)?.session == (old @registry).get(gateway)?.session {
      @heard_at.get(gateway) == (old @heard_at).get(gateway)
    } else {
      @heard_at.get(gateway) == @ticks
    }
  }

  for gateway, news in gossip.value {
    invariant is_saved(old @registry, effects.writes, @registry)
    invariant every other: GatewayId {
      has_learned(
        @registry.get(other),
        (old @registry).get(other),
        if _rest.has(other) { none } else { theirs.get(other) },
      )
    }

    invariant every other: GatewayId {
      told = if _rest.has(other) { ReadingLog() } else { history_in(theirs, other) }
      adds_readings(history_in(old @registry, other), told, history_in(@registry, other), @keep)
    }

    invariant every other: GatewayId {
      (before, told) = ((old @registry).get(other), theirs.get(other))
      if (old self).can_skip_repeats(other) and are_compatible(before, told) {
        _rest.has(other) or takes_later_values(before, told, @registry.get(other))
      }
    }

    invariant every other: GatewayId {
      if _rest.has(other) { @registry.get(other) == (old @registry).get(other) }
    }

    @learn_changes(peer, gateway, news, edit effects)
  }

  @last_gossip[peer] = Gossip { registry: gossip, heard_at: @ticks }
}

// A peer repeats all that it knows each second, and merging that can take as long as it has
// readings, even if none is new here. So this skips what the same peer said last time.
fn Broker.learn_changes(
  edit self,
  peer: BrokerId,
  gateway: GatewayId,
  news: Presence,
  edit effects: Effects,
) {
  claim has_learned(@registry.get(gateway), (old @registry).get(gateway), news)
  claim if (old self).can_skip_repeats(gateway)
      and are_compatible((old @registry).get(gateway), news) {
    takes_later_values((old @registry).get(gateway), news, @registry.get(gateway))
  }

  claim loses_no_recovered(old @registry, @registry)
  claim adds_readings(
    history_in(old @registry, gateway),
    news.history,
    history_in(@registry, gateway),
    @keep,
  )

  last = @last_gossip.get(peer)
  told = last?.registry.value.get(gateway) else return @learn(gateway, news, edit effects)
  if @registry.get(gateway) is some(known) {
    proof skipping_misses_no_value(known, news, told)
  }

  @learn(gateway, news.since(told), edit effects)
}

// Whether `now` has the session and reports that a broker should have after it hears `news`,
// and, if that's compatible with what it knew, no sensor's value has vanished or gone back.
spec fn has_learned(now: Presence?, known: Presence?, news: Presence?) -> Bool {
  (some(had), some(heard)) =
    (known, news) else return reports_of(now) == reports_of(news else known)
  now is some(merged)
    and merged.session
      == (if heard.session.is_after(had.session) { heard.session } else { had.session })
    and is_latest(merged.report, had.report, heard.report)
    and (if heard.report is none { merged.earlier == had.earlier })
    and (if are_compatible(had, heard) { no_value_goes_back(had, merged) })
}

spec fn reports_of(known: Presence?) -> (Session, Report?, Archive)? {
  Presence { session, report, earlier, .. } = try known
  (session, report, earlier)
}

// All news reaches the registry through here.
fn Broker.learn(edit self, gateway: GatewayId, news: Presence, edit effects: Effects) {
  claim has_learned(@registry.get(gateway), (old @registry).get(gateway), news)
  claim if are_compatible((old @registry).get(gateway), news) {
    takes_later_values((old @registry).get(gateway), news, @registry.get(gateway))
  }

  claim loses_no_recovered(old @registry, @registry)
  claim adds_readings(
    history_in(old @registry, gateway),
    news.history,
    history_in(@registry, gateway),
    @keep,
  )

  known = @registry.get(gateway)
  var merged = if known is some(presence) { merge(presence, news) } else { news }
  if not news.history.is_empty() { merged.history = merged.history.latest(@keep) }
  if known == merged { return }

  // A repeat, or a message from an older session, is no sign of life.
  if known?.session != merged.session { @heard_at[gateway] = @ticks }
  effects.writes[gateway] = merged
  @registry[gateway] = merged
}
