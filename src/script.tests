const b2 = Node.broker(BrokerId(1))
const g1 = Node.gateway(GatewayId(0))

test parse {
  ""                                   => none
  "  # a comment"                      => none
  "start"                              => :start(Setup { brokers: 3, gateways: 3, seed: 1, buffer: 1000, keep: 10_000 })
  "start seed=-7 gateways=0 brokers=5" => :start(Setup { brokers: 5, gateways: 0, seed: -7, buffer: 1000, keep: 10_000 })
  "start keep=9 buffer=2 keep=1"       => :start(Setup { brokers: 3, gateways: 3, seed: 1, buffer: 2, keep: 1 })
  "network"                            => :network(Faults { loss: 0, late: 0, repeat: 0, delay: 10s })
  "network loss=1% late=2% repeat=100% delay=1m" => :network(Faults { loss: 1, late: 2, repeat: 100, delay: 60s })
  "\twait 1.5s  # a pause"             => :wait(1500ms)
  "reading g1 tank#2 7.5"              => :reading(GatewayId(0), SensorValue { sensor: "tank#2", value: "7.5" })
  "crash b2"                           => :crash(b2)
  "restart g1"                         => :restart(g1)
  "wipe g1"                            => :wipe(GatewayId(0))
  "hold g1 b2"                         => :link(:hold, g1, b2)
  "ask"                                => :ask(none)
  "ask b2"                             => :ask(BrokerId(1))
  "history b2 g1"                      => :history(BrokerId(1), GatewayId(0), none)
  "history b2 g1 door"                 => :history(BrokerId(1), GatewayId(0), "door")
  "settle"                             => :settle
  "say So  far"                        => :say("So far")
}

fn mistake_in(line: Str) -> Text {
  _ = parse(line) catch mistake { return mistake.message }
  "no mistake"
}

test mistake_in {
  "cut b1"                  => "usage: cut NODE NODE"
  "settle now"              => "usage: settle"
  "crash x1"                => `expected a node, such as b1 or g2, but found "x1"`
  "ask g1"                  => `expected a broker, but found "g1"`
  "reading b1 level 7"      => `expected a gateway, but found "b1"`
  "history b1"              => "usage: history BROKER GATEWAY [SENSOR]"
  "history b1 g1 door open" => "usage: history BROKER GATEWAY [SENSOR]"
  "history g1 g1"           => `expected a broker, but found "g1"`
  "history b1 b1"           => `expected a gateway, but found "b1"`
  "wipe"                    => "usage: wipe GATEWAY"
  "wipe g1 door"            => "usage: wipe GATEWAY"
  "wipe b1"                 => `expected a gateway, but found "b1"`
  "wait 5"                  => `expected a time, such as 250ms, 5s or 2m, but found "5"`
  "wait -5s"                => `expected a time, such as 250ms, 5s or 2m, but found "-5s"`
  "network loss=101%"       => `expected a chance from 0% to 100%, but found "101%"`
  "network loss=0.5"        => `expected a chance from 0% to 100%, but found "0.5"`
  "start brokers=0"         => `expected from 1 to 1000 brokers, but found "0"`
  "start gateways=-1"       => `expected from 0 to 1000000 gateways, but found "-1"`
  "start brokers=1001"      => `expected from 1 to 1000 brokers, but found "1001"`
  "start gateways=333334"   => "brokers times gateways must be from 0 to 1000000"
  "start gateways=1e3"      => `expected a whole number, but found "1e3"`
  "start keep=0"            => `expected from 1 to 1000000 readings, but found "0"`
  "start buffer=0 buffer=5" => `expected from 1 to 1000000 readings, but found "0"`
  "start buffer=many"       => `expected a whole number, but found "many"`
  "start seed="             => `expected a whole number, but found ""`
  "start 3"                 => `expected [brokers=N] [gateways=N] [seed=N] [buffer=N] [keep=N], but found "3"`
}

expect mistake_in("jump").starts_with("there's no command jump. The commands are start, network,")

test "a command is written as it's read" {
  line = each(
    "start brokers=5 gateways=0 seed=-7",
    "start brokers=3 gateways=3 seed=1 buffer=10000",
    "start brokers=3 gateways=3 seed=1 keep=1000",
    "network loss=1% late=2% repeat=3% delay=1m30s",
    "wait 250ms",
    "reading g1 level 7",
    "crash b2",
    "restart g1",
    "wipe g1",
    "release g1 b2",
    "ask",
    "ask b2",
    "history b2 g1",
    "history b2 g1 door",
    "settle",
    "trace on",
    "trace off",
    "say So far",
  )
  expect parse(line) is some(command) and command.line() == line
}
