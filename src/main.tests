// These tests run the real main on a simulated machine. They cover its files and its exit code for
// a broken rule. The tests of what it prints are in end_to_end/, which has a file for each subject.
import server/scenarios { CommandResult, run_command }
import ./simulation { with_forgetful_broker, with_mute_broker, with_short_history }

pub fn with_tool(scene: fn()) {
  scenarios.run(main, autostart: false, files: [("short", "start gateways=1\nask b2\n")], scene)
}

pub fn expect_output(scenario: Str, printed: Str) {
  with_tool(() => {
    expect run_command("run", input: scenario) == CommandResult { stdout: "{printed}\n" }
  })
}

test "a scenario can come from a file" with scenarios {
  with_tool(() => {
    expect run_command("run short").stdout == "[0.000s] b2 says:\n  g1 never heard of\n"
    expect run_command("run x")
      == CommandResult { exit_code: 2, stderr: "presence: \"x\": no such file or folder\n" }
  })
}

test "a broken rule stops a scenario at its line, with exit code 1" with scenarios {
  revived = "b2, asked about g1, went back to a session that it knew was over"
  missed = "b1, asked about g2, didn't show its true state after the network had settled"

  // Settling lets b1 remind b2 in time, but b2 doesn't pass on its own news.
  (line, message) = each(("wait 1s", revived), ("restart b2", revived), ("settle", missed))
  scenarios.run(() => run_tool(with_forgetful_broker), autostart: false, () => {
    expect run_command("run", input: "start seed=2\nsay one\n{line}\nsay two\n")
      == CommandResult { exit_code: 1, stdout: "one\n", stderr: "presence: line 3: {message}\n" }
  })
}

test "a broken rule stops the storms at its seed, with exit code 1" with scenarios {
  scenarios.run(() => run_tool(with_mute_broker), autostart: false, () => {
    ran = run_command("chaos --for 0s --runs 3")
    expect ran.exit_code == 1
    expect ran.stdout.count("agree:") == 1 and ran.stdout.ends_with("\nseed 2\n")
    expect ran.stderr
      == "presence: seed 2: b2, asked about g1, "
        + "didn't show its true state after the network had settled\n"
  })
}

test "a history that's wrong after settling gives exit code 1" with scenarios {
  (line, breach) = each(
    ("wait 1s", "didn't have its buffered readings"),
    ("crash g1", "had a different history from another broker"),
  )
  scenario = "reading g1 level 7\nreading g1 level 7\nwait 2s\n{line}\nsettle\n"
  stderr = "presence: line 5: b2, asked about g1, {breach} after the network had settled\n"
  scenarios.run(() => run_tool(with_short_history), autostart: false, () => {
    expect run_command("run", input: scenario) == CommandResult { exit_code: 1, stderr }
  })
}

const examples = embed "../examples/"

test "each example prints what's saved beside it" with scenarios {
  name = each("dead-broker", "late-death-notice", "old-connection")
  expect_output(example("{name}.txt"), example("{name}.out").trim_end())
}

fn example(name: Str) -> Text {
  (_, contents) = examples.first_where(file => file.0 == name) else panic("no such example")
  contents.utf8_lossy()
}
