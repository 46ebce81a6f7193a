// How a mistake in a scenario or in the options is reported.
import server/scenarios { CommandResult, run_command }
import ../main { with_tool }

test "a mistake stops the scenario at its line" with scenarios {
  (line, message) = each(
    ("wait", "usage: wait TIME"),
    ("ask b4", "there's no b4 among 3 brokers and 3 gateways"),
    ("crash g4", "there's no g4 among 3 brokers and 3 gateways"),
    ("restart b4", "there's no b4 among 3 brokers and 3 gateways"),
    ("wipe g4", "there's no g4 among 3 brokers and 3 gateways"),
    ("wipe b1", `expected a gateway, but found "b1"`),
    ("wipe g1 door", "usage: wipe GATEWAY"),
    ("reading g4 level 7", "there's no g4 among 3 brokers and 3 gateways"),
    ("hold b1 b4", "there's no b4 among 3 brokers and 3 gateways"),
    ("history b4 g1", "there's no b4 among 3 brokers and 3 gateways"),
    ("history b1 g4", "there's no g4 among 3 brokers and 3 gateways"),
    ("cut g1 g2", "there's no link from g1 to g2"),
    ("cut b1 b1", "there's no link from b1 to b1"),
  )
  with_tool(() => {
    expect run_command("run", input: "say one\n{line}\nsay two\n")
      == CommandResult { exit_code: 2, stdout: "one\n", stderr: "presence: line 2: {message}\n" }
  })
}

test "chaos refuses options that are out of range" with scenarios {
  option = each("--brokers 0", "--gateways -1", "--for -1s", "--runs 0", "--seed x")
  with_tool(() => { expect run_command("chaos {option}").exit_code == 2 })
}

test "blank lines and comments count toward a mistake's line number" with scenarios {
  scenario = """
    # no start line

    reading g3 tank#2 7.5  # a note
    wait 1m
    say All   three go down
    crash b1
    crash b2
    ask
    crash b3
    settle
    cut g1 g2
    say not reached
    """
  stdout = """
    All three go down
    [60.000s] b1 is down
    [60.000s] b2 is down
    [60.000s] b3 says:
      g1 online, session 1 via b1, no readings
      g2 online, session 1 via b2, no readings
      g3 online, session 1 via b3, current: tank#2=7.5
    [90.000s] settled, but every broker is down

    """
  stderr = "presence: line 11: there's no link from g1 to g2\n"
  with_tool(() => {
    expect run_command("run", input: scenario) == CommandResult { exit_code: 2, stdout, stderr }
  })
}
