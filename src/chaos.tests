fn storm(setup: Setup, length: Delay) -> List<Command> {
  var commands = List<Command>()
  generate(setup, length, command => commands.push(command))
  commands
}

test "a storm has every kind of fault, lasts as long as asked, and then settles" {
  commands = storm(Setup {}, 5m)
  expect commands.first() == :start(Setup {}) and commands.last() == :settle
  expect commands.sum(command => if command is :wait(pause) { pause.ms() } else { 0 }) == 300_000

  expect commands.any(command => command is :crash(:broker(_)))
  expect commands.any(command => command is :crash(:gateway(_)))
  expect commands.any(command => command is :restart(_))
  expect commands.any(command => command is :reading(_, _))
  expect commands.count(command => command is :network(_)) > 1
  for action in [LinkAction.cut, :hold, :record, :mend] {
    expect commands.any(command => command is :link(taken, _, _) and taken == action)
  }
}

test "the seed decides the storm" {
  expect storm(Setup { seed: 5 }, 1m) == storm(Setup { seed: 5 }, 1m)
  expect storm(Setup { seed: 5 }, 1m)[1..] != storm(Setup { seed: 6 }, 1m)[1..]
}
