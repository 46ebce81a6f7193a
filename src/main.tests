// These tests run the real main on a simulated machine. They cover its files and its exit code for
// a broken rule. The tests of what it prints are in end_to_end/, which has a file for each subject.
import server/scenarios { CommandResult, run_command }
import ./simulation { with_forgetful_broker, with_mute_broker, with_short_history }

pub fn with_tool(scene: fn()) {
  scenarios.run(main, autostart: false, files: [("short", "start gateways=1\nask b2\n")], scene)
}

pub fn expect_output(scenario: Str, printed: Str) {
  with_tool(() => {
    expect run_command("run", input: scenario) == CommandResult { stdout: "{printed}\n" }
  })
}

test "test readings that are wiped before the link works never show, and leave no gap"
    with scenarios {
  scenario = """
    start brokers=1 gateways=1
    cut g1 b1
    reading g1 smoke alarm
    reading g1 door open
    wait 2s
    wipe g1
    mend g1 b1
    wait 1s
    reading g1 door shut
    wait 1s
    ask b1
    history b1 g1
    """
  printed = """
    [4.000s] b1 says:
      g1 online, session 2 via b1, current: door=shut
    [4.000s] b1 on g1:
      1 at 3.000s, session 2: door=shut
    """
  expect_output(scenario, printed)
}

test "a gateway that's down can be wiped, and no later restart sends its readings" with scenarios {
  scenario = """
    start brokers=2 gateways=1
    network loss=100%
    reading g1 smoke alarm
    wait 7s
    reading g1 door open
    crash g1
    wait 1s
    network
    wipe g1
    wait 2s
    restart g1
    settle
    history b2 g1
    """
  printed = """
    [25.010s] settled, and the running brokers (b1 b2) agree:
      g1 online, session 4 via b1, no readings
    [25.010s] b2 on g1:
      no readings
    """
  expect_output(scenario, printed)
}

test "a gateway can be wiped twice, and another's readings are left alone" with scenarios {
  scenario = """
    start brokers=2 gateways=2
    network loss=100%
    reading g1 smoke alarm
    reading g2 level 7
    wait 1s
    wipe g1
    reading g1 smoke alarm
    reading g2 level 8
    wait 1s
    wipe g1
    reading g1 smoke clear
    wait 1s
    restart g1
    settle
    history b2 g1
    history b1 g2
    """
  printed = """
    [18.000s] settled, and the running brokers (b1 b2) agree:
      g1 online, session 4 via b1, stale from session 3: smoke=clear
      g2 online, session 1 via b2, current: level=8
    [18.000s] b2 on g1:
      1 at 2.000s, session 3: smoke=clear
    [18.000s] b1 on g2:
      1 at 0.000s, session 1: level=7
      2 at 1.000s, session 1: level=8
    """
  expect_output(scenario, printed)
}

test "a wipe gives back the numbers that were pushed out of the buffer too" with scenarios {
  scenario = """
    start brokers=1 gateways=1 buffer=2 keep=3
    cut g1 b1
    reading g1 test 1
    reading g1 test 2
    reading g1 test 3
    reading g1 test 4
    reading g1 test 5
    wait 2s
    wipe g1
    reading g1 level 1
    reading g1 level 2
    reading g1 level 3
    mend g1 b1
    wait 2s
    history b1 g1
    ask b1
    """
  printed = """
    [4.000s] b1 on g1:
      1 missing
      2 at 2.000s, session 2: level=2
      3 at 2.000s, session 2: level=3
    [4.000s] b1 says:
      g1 online, session 2 via b1, current: level=3
    """
  expect_output(scenario, printed)
}

test "a wipe of an empty buffer has the trace of a restart" with scenarios {
  scenario = """
    start brokers=1 gateways=1
    wait 2s
    trace on
    wipe g1
    reading g1 level 7
    wait 40ms
    trace off
    history b1 g1
    """
  printed = """
    [2.010s] g1 -> b1: connect, session 2
    [2.020s] b1 -> g1: ack 0, session 2
    [2.030s] g1 -> b1: heartbeat 1, session 2 level=7
    [2.040s] b1 -> g1: ack 1, session 2
    [2.040s] b1 on g1:
      1 at 2.000s, session 2: level=7
    """
  expect_output(scenario, printed)
}

test "a wipe gives back only the numbers that were never sent" with scenarios {
  scenario = """
    start brokers=1 gateways=1
    reading g1 level 7
    wait 2s
    cut g1 b1
    restart g1
    reading g1 smoke alarm
    wait 1s
    {each("# g1 is running", "crash g1")}
    wipe g1
    wipe g1
    restart g1
    mend g1 b1
    reading g1 door shut
    wait 1s
    history b1 g1
    ask b1
    """
  printed = """
    [4.000s] b1 on g1:
      1 at 0.000s, session 1: level=7
      2 at 3.000s, session 5: door=shut
    [4.000s] b1 says:
      g1 online, session 5 via b1, current: door=shut; stale from session 1: level=7
    """
  expect_output(scenario, printed)
}

test "a wiped reading that was sent keeps its number, even with no ack" with scenarios {
  // The gateway can't tell these faults apart. `record` ends them, and leaves what's held for
  // later.
  alarm = "at 2.000s, session 1: smoke=alarm"
  (fault, at_first, at_last) = each(
    ("hold b1 g1", alarm, alarm),
    ("hold g1 b1", "missing", alarm),
    ("cut g1 b1", "missing", "missing"),
  )
  scenario = """
    start brokers=1 gateways=1
    wait 2s
    {fault}
    reading g1 smoke alarm
    wait 1s
    wipe g1
    record g1 b1
    record b1 g1
    reading g1 smoke clear
    wait 1s
    history b1 g1
    mend g1 b1
    wait 1s
    history b1 g1
    """
  printed = """
    [4.000s] b1 on g1:
      1 {at_first}
      2 at 3.000s, session 2: smoke=clear
    [5.000s] b1 on g1:
      1 {at_last}
      2 at 3.000s, session 2: smoke=clear
    """
  expect_output(scenario, printed)
}

test "a broker that's cut off warns of it, until the link is mended" with scenarios {
  scenario = """
    start brokers=2 gateways=1
    reading g1 smoke clear
    wait 3s
    cut b1 b2
    reading g1 smoke alarm
    wait 3s
    ask b2
    wait 5s
    ask b2
    wait 5s
    ask
    mend b1 b2
    wait 4s
    ask b2
    """
  printed = """
    [6.000s] b2 says:
      g1 online, session 1 via b1, current: smoke=clear
    [11.000s] b2 says:
      warning: no recent news from b1
      g1 online, session 1 via b1, current: smoke=clear
    [16.000s] b1 says:
      warning: no recent news from b2
      g1 online, session 1 via b1, current: smoke=alarm
    [16.000s] b2 says:
      warning: no recent news from b1
      g1 offline, session 1 via b1, stale from session 1: smoke=clear
    [20.000s] b2 says:
      g1 online, session 2 via b1, current: smoke=alarm
    """
  expect_output(scenario, printed)
}

test "a history that may lack a dead broker's readings has a warning" with scenarios {
  scenario = """
    start brokers=2 gateways=1
    reading g1 smoke clear
    wait 3s
    cut b1 b2
    reading g1 smoke alarm
    wait 2s
    crash b1
    crash g1
    settle
    history b2 g1
    history b2 g1 door
    ask
    restart b1
    wait 2s
    history b2 g1
    """
  printed = """
    [25.000s] settled, and the running brokers (b2) agree:
      g1 offline, session 1 via b1, stale from session 1: smoke=clear
    [25.000s] b2 on g1:
      warning: no recent news from b1
      1 at 0.000s, session 1: smoke=clear
    [25.000s] b2 on g1:
      warning: no recent news from b1
      no readings
    [25.000s] b1 is down
    [25.000s] b2 says:
      warning: no recent news from b1
      g1 offline, session 1 via b1, stale from session 1: smoke=clear
    [27.000s] b2 on g1:
      1 at 0.000s, session 1: smoke=clear
      2 at 3.000s, session 1: smoke=alarm
    """
  expect_output(scenario, printed)
}

test "a peer's late gossip ends its silence, and news that another relays doesn't" with scenarios {
  scenario = """
    start brokers=3 gateways=1
    wait 2s
    hold b1 b3
    wait 7s
    reading g1 level 7
    wait 3s
    ask
    crash b1
    wait 1s
    release b1 b3
    wait 10ms
    ask b3
    wait 4900ms
    ask b3
    wait 1200ms
    ask b3
    """
  printed = """
    [12.000s] b1 says:
      g1 online, session 1 via b1, current: level=7
    [12.000s] b2 says:
      g1 online, session 1 via b1, current: level=7
    [12.000s] b3 says:
      warning: no recent news from b1
      g1 online, session 1 via b1, current: level=7
    [13.010s] b3 says:
      g1 online, session 1 via b1, current: level=7
    [17.910s] b3 says:
      g1 online, session 2 via b2, current: level=7
    [19.110s] b3 says:
      warning: no recent news from b1
      g1 online, session 2 via b2, current: level=7
    """
  expect_output(scenario, printed)
}

test "silent peers are named in order of number, and a restart begins the count again"
    with scenarios {
  scenario = """
    start brokers=11 gateways=0
    crash b10
    crash b2
    crash b9
    wait 4900ms
    ask b1
    wait 1200ms
    ask b1
    restart b1
    ask b1
    wait 4900ms
    ask b1
    wait 1200ms
    ask b1
    restart b9
    wait 2s
    ask b1
    """
  printed = """
    [4.900s] b1 says:
    [6.100s] b1 says:
      warning: no recent news from b2 b9 b10
    [6.100s] b1 says:
    [11.000s] b1 says:
    [12.200s] b1 says:
      warning: no recent news from b2 b9 b10
    [14.200s] b1 says:
      warning: no recent news from b2 b10
    """
  expect_output(scenario, printed)
}

test "a death notice doesn't end its sender's silence" with scenarios {
  scenario = """
    start brokers=2 gateways=1
    wait 2s
    cut b1 b2
    wait 7s
    mend b1 b2
    restart b1
    wait 10ms
    ask b2
    """
  printed = """
    [9.010s] b2 says:
      warning: no recent news from b1
      g1 offline, session 1 via b1, no readings
    """
  expect_output(scenario, printed)
}

test "a scenario can come from a file" with scenarios {
  with_tool(() => {
    expect run_command("run short").stdout == "[0.000s] b2 says:\n  g1 never heard of\n"
    expect run_command("run x")
      == CommandResult { exit_code: 2, stderr: "presence: \"x\": no such file or folder\n" }
  })
}

test "a mistake stops the scenario at its line" with scenarios {
  (line, message) = each(
    ("wait", "usage: wait TIME"),
    ("ask b4", "there's no b4 among 3 brokers and 3 gateways"),
    ("crash g4", "there's no g4 among 3 brokers and 3 gateways"),
    ("restart b4", "there's no b4 among 3 brokers and 3 gateways"),
    ("wipe g4", "there's no g4 among 3 brokers and 3 gateways"),
    ("wipe b1", `expected a gateway, but found "b1"`),
    ("wipe g1 door", "usage: wipe GATEWAY"),
    ("reading g4 level 7", "there's no g4 among 3 brokers and 3 gateways"),
    ("hold b1 b4", "there's no b4 among 3 brokers and 3 gateways"),
    ("history b4 g1", "there's no b4 among 3 brokers and 3 gateways"),
    ("history b1 g4", "there's no g4 among 3 brokers and 3 gateways"),
    ("cut g1 g2", "there's no link from g1 to g2"),
    ("cut b1 b1", "there's no link from b1 to b1"),
  )
  with_tool(() => {
    expect run_command("run", input: "say one\n{line}\nsay two\n")
      == CommandResult { exit_code: 2, stdout: "one\n", stderr: "presence: line 2: {message}\n" }
  })
}

test "the rules hold in a storm, whatever the number of nodes" with scenarios {
  (brokers, gateways) = each((1, 0), (1, 2), (2, 1), (4, 3))
  with_tool(() => {
    ran = run_command("chaos --brokers {brokers} --gateways {gateways} --for 1m --seed 7 --runs 2")
    expect ran.exit_code == 0 and ran.stderr == ""
    expect ran.stdout.starts_with("seed 7\n") and ran.stdout.contains("\nseed 8\n")
    expect ran.stdout.count("agree:") == 2
    expect ran.stdout.ends_with("The rules held in 2 runs.\n")
  })
}

test "each storm has the nodes that were asked for, and the next seed" with scenarios {
  with_tool(() => {
    ran = run_command("chaos --brokers 40 --gateways 50 --seed 7 --runs 3 --for 0s --script")
    starts = ran.stdout.lines().filter(line => line.starts_with("start")).map(line => copy line)
    expect starts == [7, 8, 9].map(seed => "start brokers=40 gateways=50 seed={seed}")
  })
}

test "chaos refuses options that are out of range" with scenarios {
  option = each("--brokers 0", "--gateways -1", "--for -1s", "--runs 0", "--seed x")
  with_tool(() => { expect run_command("chaos {option}").exit_code == 2 })
}

test "a scenario that asks for too many nodes stops at that line" with scenarios {
  with_tool(() => {
    ran = run_command("run", input: "start brokers=1001 gateways=0\nsay started\n")
    expect ran.exit_code == 2 and ran.stdout == "" and ran.stderr.contains("1000")
  })
}

test "chaos refuses too many nodes before it prints anything" with scenarios {
  with_tool(() => {
    ran = run_command("chaos --brokers 4 --gateways 250001 --script")
    expect ran.exit_code == 2 and ran.stdout == "" and ran.stderr.contains("1000000")
  })
}

// Counts on either side of each limit, and of what fits in 32 and 64 bits. None is the default.
const counts: List<Text?> = [
  none,
  "1",
  "4",
  "1000",
  "1001",
  "250000",
  "250001",
  "333333",
  "333334",
  "1000000",
  "1000001",
  "4294967297",
  "9223372036854775807",
  "99999999999999999999",
]

// The limit that these counts pass, in the ticket's words.
fn limit_passed(brokers: Text?, gateways: Text?) -> Text? {
  (b, g) = ((brokers else "3").to_float() else 0.0, (gateways else "3").to_float() else 0.0)
  if b > 1000.0 { "1000" } else if b * g > 1000000.0 { "1000000" } else { none }
}

test "any counts are refused exactly if they pass a limit, which is named" with scenarios {
  brokers = each(counts)
  is_reversed = each(false, true)
  with_tool(() => {
    for gateways in counts {
      var settings = List<Text>()
      if brokers is some(count) { settings.push("brokers={count}") }
      if gateways is some(count) { settings.push("gateways={count}") }
      if is_reversed { settings.reverse() }
      options = settings.map(setting => " --{setting}").join("")

      scripted = run_command("chaos --for 0s --script{options}")
      start = "start {settings.join(" ")}"
      limit = limit_passed(brokers, gateways) else {
        expect scripted.exit_code == 0
          and script.parse(start) == script.parse(scripted.stdout.lines()[0])
        continue
      }

      for ran in [scripted, run_command("chaos{options}"), run_command("run", input: start)] {
        expect ran.exit_code == 2 and ran.stdout == ""
        expect ran.stderr.words().has(limit)
      }
    }
  })
}

test "buffer and keep may each be from 1 to 1000000, whatever the other is" with scenarios {
  settings = [each("buffer=1", "buffer=1000000"), each("keep=1", "keep=1000000")]
  with_tool(() => {
    start = "start brokers=3 gateways=3 seed=1 {settings.join(" ")}"
    expect run_command("run", input: "{start}\nsay started\n").stdout == "started\n"
    expect run_command("chaos --script --{settings.join(" --")}").stdout.starts_with("{start}\n")
  })
}

test "any other number is refused, and the limit is named" with scenarios {
  name = each("buffer", "keep")
  number = each("0", "-1", "1000001", "4294967297", "99999999999999999999")
  with_tool(() => {
    scenario = "start buffer=1000000 keep=1000000\nsay started\nstart {name}={number}\nsay again\n"
    played = run_command("run", input: scenario)
    stormed = run_command("chaos --{name} {number}")
    expect played.stdout == "started\n" and stormed.stdout == ""
    for ran in [played, stormed] {
      expect ran.exit_code == 2 and ran.stderr.words().has("1000000")
    }
  })
}

test "a storm's scenario gives buffer and then keep, unless they're the defaults" with scenarios {
  (options, settings) =
    each(("--keep 5 --buffer 2", " buffer=2 keep=5"), ("--keep 10000 --buffer 1000", ""))
  printed = """
    start brokers=3 gateways=3 seed=1{settings}
    network loss=17% late=18% repeat=29% delay=55s
    settle
    """
  with_tool(() => {
    expect run_command("chaos {options} --for 0s --script")
      == CommandResult { stdout: "{printed}\n" }
  })
}

test "a storm's scenario plays out just as the storm did" with scenarios {
  with_tool(() => {
    scenario = run_command("chaos --seed 4 --for 1m --script").stdout
    replayed = run_command("run", input: scenario).stdout
    expect run_command("chaos --seed 4 --for 1m").stdout
      == "seed 4\n{replayed}The rules held in 1 run.\n"
  })
}

test "a broken rule stops a scenario at its line, with exit code 1" with scenarios {
  revived = "b2, asked about g1, went back to a session that it knew was over"
  missed = "b1, asked about g2, didn't show its true state after the network had settled"

  // Settling lets b1 remind b2 in time, but b2 doesn't pass on its own news.
  (line, message) = each(("wait 1s", revived), ("restart b2", revived), ("settle", missed))
  scenarios.run(() => run_tool(with_forgetful_broker), autostart: false, () => {
    expect run_command("run", input: "start seed=2\nsay one\n{line}\nsay two\n")
      == CommandResult { exit_code: 1, stdout: "one\n", stderr: "presence: line 3: {message}\n" }
  })
}

test "a broken rule stops the storms at its seed, with exit code 1" with scenarios {
  scenarios.run(() => run_tool(with_mute_broker), autostart: false, () => {
    ran = run_command("chaos --for 0s --runs 3")
    expect ran.exit_code == 1
    expect ran.stdout.count("agree:") == 1 and ran.stdout.ends_with("\nseed 2\n")
    expect ran.stderr
      == "presence: seed 2: b2, asked about g1, "
        + "didn't show its true state after the network had settled\n"
  })
}

test "a history that's wrong after settling gives exit code 1" with scenarios {
  (line, breach) = each(
    ("wait 1s", "didn't have its buffered readings"),
    ("crash g1", "had a different history from another broker"),
  )
  scenario = "reading g1 level 7\nreading g1 level 7\nwait 2s\n{line}\nsettle\n"
  stderr = "presence: line 5: b2, asked about g1, {breach} after the network had settled\n"
  scenarios.run(() => run_tool(with_short_history), autostart: false, () => {
    expect run_command("run", input: scenario) == CommandResult { exit_code: 1, stderr }
  })
}

const examples = embed "../examples/"

test "each example prints what's saved beside it" with scenarios {
  name = each("dead-broker", "late-death-notice", "old-connection")
  expect_output(example("{name}.txt"), example("{name}.out").trim_end())
}

fn example(name: Str) -> Text {
  (_, contents) = examples.first_where(file => file.0 == name) else panic("no such example")
  contents.utf8_lossy()
}
