// The language of scenarios, which has one command on each line. README.md describes them.
import time
import ./network { Delay, Faults, Percent }
import ./nodes { BrokerId, GatewayId, Node }
import ./sensor_values { SensorValue }
import ./setup { Limit, Setup, defaults }

pub type LinkAction = cut | mend | hold | record | release

pub type Command =
  | start(Setup)
  | network(Faults)
  | wait(Delay)
  | reading(GatewayId, SensorValue)
  | crash(Node)
  | restart(Node)
  | wipe(GatewayId)
  | link(LinkAction, Node, Node)
  | ask(BrokerId?)  // With no broker, it asks them all.
  | history(BrokerId, GatewayId, sensor: Text?)
  | settle
  | trace(Bool)
  | say(Text)

// Something wrong with a line of a scenario.
pub data Mistake { message: Text }

table Verb | operands: Str {
  start    | "[brokers=N] [gateways=N] [seed=N] [buffer=N] [keep=N]"
  network  | "[loss=N%] [late=N%] [repeat=N%] [delay=TIME]"
  wait     | "TIME"
  reading  | "GATEWAY SENSOR VALUE"
  crash    | "NODE"
  restart  | "NODE"
  wipe     | "GATEWAY"
  cut      | "NODE NODE"
  mend     | "NODE NODE"
  hold     | "FROM TO"
  record   | "FROM TO"
  release  | "FROM TO"
  ask      | "[BROKER]"
  history  | "BROKER GATEWAY [SENSOR]"
  settle   | ""
  trace    | "on|off"
  say      | "TEXT"
}

// Writes a command as `parse` reads it.
pub fn Command.line(self) -> Text {
  match self {
    :start(Setup { brokers, gateways, seed, buffer, keep }) => {
      var line = "start brokers={brokers} gateways={gateways} seed={seed}"
      if buffer != defaults.buffer { line.add(" buffer={buffer}") }
      if keep != defaults.keep { line.add(" keep={keep}") }
      line
    }
    :network(Faults { loss, late, repeat, delay }) =>
      "network loss={loss}% late={late}% repeat={repeat}% delay={time.format_duration(delay)}"
    :wait(length) => "wait {time.format_duration(length)}"
    :reading(id, measured) => "reading {Node.gateway(id)} {measured.sensor} {measured.value}"
    :crash(node) => "crash {node}"
    :restart(node) => "restart {node}"
    :wipe(id) => "wipe {Node.gateway(id)}"
    :link(action, from, to) => "{action.name} {from} {to}"
    :ask(some(id)) => "ask {Node.broker(id)}"
    :ask(none) => "ask"
    :history(broker, gateway, sensor) =>
      "history {Node.broker(broker)} {Node.gateway(gateway)} {sensor else ""}".trim_end()
    :settle => "settle"
    :trace(is_on) => if is_on { "trace on" } else { "trace off" }
    :say(text) => "say {text}"
  }
}

// Returns none for a line that's blank or only has a comment.
pub fn parse(line: Str) -> Command? {
  words = line.words().list()
  comment_at = words.find_where(word => word.starts_with("#")) else words.size
  if comment_at == 0 { return none }

  verb = Verb.from_name(words[0]) else {
    verbs = Verb.all.map(known => known.name).join(", ")
    fail Mistake { message: "there's no command {words[0]}. The commands are {verbs}" }
  }

  parse_command(verb, words[1..comment_at])
}

fn parse_command(verb: Verb, operands: [Str]) -> Command {
  if LinkAction.from_name(verb.name) is some(action) and operands is [from, to] {
    return :link(action, parse_node(from), parse_node(to))
  }

  match (verb, operands) {
    (:start, _) => :start(parse_setup(operands))
    (:network, _) => :network(parse_faults(operands))
    (:wait, [length]) => :wait(parse_time(length))
    (:reading, [name, sensor, value]) =>
      :reading(parse_gateway(name), SensorValue { sensor, value })
    (:crash, [name]) => :crash(parse_node(name))
    (:restart, [name]) => :restart(parse_node(name))
    (:wipe, [name]) => :wipe(parse_gateway(name))
    (:ask, []) => :ask(none)
    (:ask, [name]) => :ask(parse_broker(name))
    (:history, [broker, gateway] | [broker, gateway, _]) =>
      :history(parse_broker(broker), parse_gateway(gateway), operands.get(2))
    (:settle, []) => :settle
    (:trace, ["on"]) => :trace(true)
    (:trace, ["off"]) => :trace(false)
    (:say, _) => :say(operands.join(" "))
    else => fail Mistake { message: "usage: {verb.name} {verb.operands}".trim_end() }
  }
}

fn parse_setup(settings: [Str]) -> Setup {
  var brokers: Int = defaults.brokers, gateways: Int = defaults.gateways, seed = defaults.seed
  var buffer: Int = defaults.buffer, keep: Int = defaults.keep
  for setting in settings {
    match setting.cut('=') {
      ("brokers", some(word)) => brokers = parse_count(:brokers, word)
      ("gateways", some(word)) => gateways = parse_count(:gateways, word)
      ("seed", some(word)) => seed = parse_number(word)
      ("buffer", some(word)) => buffer = parse_count(:buffer, word)
      ("keep", some(word)) => keep = parse_count(:keep, word)
      else => fail expected(Verb.start.operands, setting)
    }
  }

  // All that can still be wrong is that there are too many gateways.
  Setup(brokers, gateways, seed, buffer, keep) catch limit { fail Mistake { message: "{limit}" } }
}

fn parse_faults(settings: [Str]) -> Faults {
  var faults = Faults {}
  for setting in settings {
    match setting.cut('=') {
      ("loss", some(chance)) => faults.loss = parse_percent(chance)
      ("late", some(chance)) => faults.late = parse_percent(chance)
      ("repeat", some(chance)) => faults.repeat = parse_percent(chance)
      ("delay", some(length)) => faults.delay = parse_time(length)
      else => fail expected(Verb.network.operands, setting)
    }
  }

  faults
}

fn parse_node(word: Str) -> Node {
  Node.parse(word) else fail expected("a node, such as b1 or g2", word)
}

fn parse_broker(word: Str) -> BrokerId {
  :broker(id) = parse_node(word) else fail expected("a broker", word)
  id
}

fn parse_gateway(word: Str) -> GatewayId {
  :gateway(id) = parse_node(word) else fail expected("a gateway", word)
  id
}

fn parse_number(word: Str) -> Int { word.to_int() else fail expected("a whole number", word) }

fn parse_count(limit: Limit, word: Str) -> Int {
  limit.read_setting(word) catch bad { fail expected(bad.expected, word) }
}

fn parse_percent(word: Str) -> Percent {
  if word.strip_suffix("%") is some(digits) and digits.to_int() is some(n) and 0 <= n <= 100 {
    return n
  }

  fail expected("a chance from 0% to 100%", word)
}

fn parse_time(word: Str) -> Delay {
  if time.parse_duration(word) is some(length) and length >= 0s { return length }
  fail expected("a time, such as 250ms, 5s or 2m", word)
}

fn expected(what: Str, found: Str) -> Mistake {
  Mistake { message: "expected {what}, but found \"{found}\"" }
}
