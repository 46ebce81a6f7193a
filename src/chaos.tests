fn storm(setup: Setup, length: Delay) -> List<Command> {
  var commands = List<Command>()
  generate(setup, length, command => commands.push(command))
  commands
}

test "a storm has every kind of fault, lasts as long as asked, and then settles" {
  commands = storm(Setup {}, 5m)
  expect commands.first() == :start(Setup {}) and commands.last() == :settle
  expect commands.sum(command => if command is :wait(pause) { pause.ms() } else { 0 }) == 300_000

  expect commands.any(command => command is :crash(:broker(_)))
  expect commands.any(command => command is :crash(:gateway(_)))
  expect commands.any(command => command is :restart(_))
  expect commands.any(command => command is :reading(_, _))
  expect commands.count(command => command is :network(_)) > 1
  for action in [LinkAction.cut, :hold, :record, :mend] {
    expect commands.any(command => command is :link(taken, _, _) and taken == action)
  }
}

test "a storm's network loses, delays and repeats messages, for longer than any timeout" {
  settings = storm(Setup {}, 5m)
    .filter_map(command => if command is :network(faults) { faults } else { none })
  expect settings.any(faults => faults.loss >= 20)
  expect settings.any(faults => faults.late >= 20 and faults.delay > 20s)
  expect settings.any(faults => faults.repeat >= 20 and faults.delay > 20s)
}

test "storms leave dead nodes and kept messages for settling to deal with" {
  var dead_brokers = 0, dead_gateways = 0, keeping_links = 0
  for seed in 1..=20 {
    var down = List<Node>(), keeping = List<(Node, Node)>()
    for command in storm(Setup { seed }, 2m) {
      match command {
        :crash(node) => down.push_unique(node)
        :restart(node) => down.retain(other => other != node)
        :link(:hold | :record, from, to) => keeping.push_unique((from, to))
        :link(:mend, a, b) => keeping.retain(link => link != (a, b) and link != (b, a))
        else => {}
      }
    }

    dead_brokers += down.count(node => node is :broker(_))
    dead_gateways += down.count(node => node is :gateway(_))
    keeping_links += keeping.size
  }

  expect dead_brokers >= 5 and dead_gateways >= 5 and keeping_links >= 5
}

test "the seed decides the storm" {
  expect storm(Setup { seed: 5 }, 1m) == storm(Setup { seed: 5 }, 1m)
  expect storm(Setup { seed: 5 }, 1m)[1..] != storm(Setup { seed: 6 }, 1m)[1..]
}
