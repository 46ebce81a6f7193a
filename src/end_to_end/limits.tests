// The limits on brokers, gateways, `buffer` and `keep`, in `start` and in `chaos`.
import server/scenarios { CommandResult, run_command }
import ../main { with_tool }
import ../script

test "a scenario that asks for too many nodes stops at that line" with scenarios {
  with_tool(() => {
    ran = run_command("run", input: "start brokers=1001 gateways=0\nsay started\n")
    expect ran.exit_code == 2 and ran.stdout == "" and ran.stderr.contains("1000")
  })
}

test "chaos refuses too many nodes before it prints anything" with scenarios {
  with_tool(() => {
    ran = run_command("chaos --brokers 4 --gateways 250001 --script")
    expect ran.exit_code == 2 and ran.stdout == "" and ran.stderr.contains("1000000")
  })
}

// Counts on either side of each limit, and of what fits in 32 and 64 bits. None is the default.
const counts: List<Text?> = [
  none,
  "1",
  "4",
  "1000",
  "1001",
  "250000",
  "250001",
  "333333",
  "333334",
  "1000000",
  "1000001",
  "4294967297",
  "9223372036854775807",
  "99999999999999999999",
]

// The limit that these counts pass, as README.md gives it. Floats hold counts of any length.
fn limit_passed(brokers: Text?, gateways: Text?) -> Text? {
  (b, g) = ((brokers else "3").to_float() else 0.0, (gateways else "3").to_float() else 0.0)
  if b > 1000.0 { "1000" } else if b * g > 1000000.0 { "1000000" } else { none }
}

test "any counts are refused exactly if they pass a limit, which is named" with scenarios {
  brokers = each(counts)
  is_reversed = each(false, true)
  with_tool(() => {
    for gateways in counts {
      var settings = List<Text>()
      if brokers is some(count) { settings.push("brokers={count}") }
      if gateways is some(count) { settings.push("gateways={count}") }
      if is_reversed { settings.reverse() }
      options = settings.map(setting => " --{setting}").join("")

      scripted = run_command("chaos --for 0s --script{options}")
      start = "start {settings.join(" ")}"
      limit = limit_passed(brokers, gateways) else {
        expect scripted.exit_code == 0
          and script.parse(start) == script.parse(scripted.stdout.lines()[0])
        continue
      }

      for ran in [scripted, run_command("chaos{options}"), run_command("run", input: start)] {
        expect ran.exit_code == 2 and ran.stdout == ""
        expect ran.stderr.words().has(limit)
      }
    }
  })
}

test "buffer and keep may each be from 1 to 1000000, whatever the other is" with scenarios {
  settings = [each("buffer=1", "buffer=1000000"), each("keep=1", "keep=1000000")]
  with_tool(() => {
    start = "start brokers=3 gateways=3 seed=1 {settings.join(" ")}"
    expect run_command("run", input: "{start}\nsay started\n").stdout == "started\n"
    expect run_command("chaos --script --{settings.join(" --")}").stdout.starts_with("{start}\n")
  })
}

test "any other number is refused, and the limit is named" with scenarios {
  name = each("buffer", "keep")
  number = each("0", "-1", "1000001", "4294967297", "99999999999999999999")
  with_tool(() => {
    scenario = "start buffer=1000000 keep=1000000\nsay started\nstart {name}={number}\nsay again\n"
    played = run_command("run", input: scenario)
    stormed = run_command("chaos --{name} {number}")
    expect played.stdout == "started\n" and stormed.stdout == ""
    for ran in [played, stormed] {
      expect ran.exit_code == 2 and ran.stderr.words().has("1000000")
    }
  })
}

test "a later setting makes up for too many gateways, but not for a bad buffer" with scenarios {
  scenario = """
    start gateways=2000000 brokers=1 gateways=1
    ask
    start buffer=0 buffer=5
    say not reached
    """
  stdout = "[0.000s] b1 says:\n  g1 never heard of\n"
  stderr = "presence: line 3: expected from 1 to 1000000 readings, but found \"0\"\n"
  with_tool(() => {
    expect run_command("run", input: scenario) == CommandResult { exit_code: 2, stdout, stderr }
  })
}

test "chaos names the first limit that's broken, whatever the order of the options" with scenarios {
  (options, message) = each(
    ("--keep 0", "keep must be from 1 to 1000000"),
    ("--keep 0 --buffer 0", "buffer must be from 1 to 1000000"),
    ("--buffer 0 --gateways -1", "brokers times gateways must be from 0 to 1000000"),
    ("--gateways -1 --brokers 0", "there must be from 1 to 1000 brokers"),
  )
  with_tool(() => {
    expect run_command("chaos {options}")
      == CommandResult { exit_code: 2, stderr: "presence: {message}\n" }
  })
}
