import cli
import io
import system
import ./audit { Violation }
import ./player { Player }
import ./script { Mistake }

// Simulates redundant brokers that track which sensor gateways are online.
data Options { command: Subcommand }

type Subcommand =
  | run(Run)  // play a scenario from a file, or from standard input

data Run { file: cli.File? }

Options is cli.Cli { command as "COMMAND" }
Run is cli.Cli { file as "FILE" }

const exit_rule_broken = 1
const exit_bad_input = 2

// Each line is played as soon as it's read, so a person can type them.
fn run_scenario(options: Run) -> u8 {
  var player = Player(), line_number = 0
  io.reader_or_stdin(options.file?.path()).each_line(line => {
    line_number += 1
    text = line.utf8() else fail Mistake { message: "this isn't UTF-8" }
    if script.parse(text) is some(command) { player.play(command) }
  }) catch failure {
    return match failure {
      Mistake(mistake) => report(exit_bad_input, "line {line_number}: {mistake.message}")
      Violation(violation) => report(exit_rule_broken, "line {line_number}: {violation}")
      io.Error(error) => report(exit_bad_input, "{error}")
    }
  }

  0
}

fn report(exit_code: u8, message: Str) -> u8 {
  io.report(exit_code, "presence: {system.unquoted_line(message)}")
}

fn main() -> u8 {
  options = cli.read<Options>("presence") catch e { return cli.report(e) }
  match options.command {
    :run(run) => run_scenario(run)
  }
}
