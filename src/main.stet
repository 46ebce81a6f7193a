import cli
import io
import system
import ./audit { Violation }
import ./chaos
import ./network { Delay }
import ./player { Boot, Player }
import ./script { Mistake }
import ./setup { Count, Setup, defaults }
import ./simulation { Simulation }

// Simulates redundant brokers that track which sensor gateways are online.
data Options { command: Subcommand }

type Subcommand =
  | run(Run)      // play a scenario from a file, or from standard input
  | chaos(Chaos)  // play random faults, and check that the rules hold

data Run { file: cli.File? }

data Chaos {
  // how many brokers there are, from 1 to 1000
  brokers: Count = Count { number: defaults.brokers },
  // how many gateways there are, at most 1000000 / brokers
  gateways: Count = Count { number: defaults.gateways },
  buffer: Count = Count { number: defaults.buffer },  // how many readings each gateway buffers
  keep: Count = Count { number: defaults.keep },  // how many brokers keep of each gateway
  length: Delay = 2m,  // how long the faults last, in simulated time
  seed: u32 = u32(defaults.seed),  // the seed of the first run
  runs: RunCount = 1,  // how many runs to play, each with the next seed
  script: Bool,  // print the scenarios for `run`, and don't play them
}

type RunCount = u32 where it >= 1

Options is cli.Cli { command as "COMMAND" }
Run is cli.Cli { file as "FILE" }

Chaos is cli.Cli {
  brokers as "--brokers N",
  gateways as "--gateways N",
  buffer as "--buffer N",
  keep as "--keep N",
  length as "--for TIME"
}

const exit_rule_broken = 1
const exit_bad_input = 2

// Each line is played as soon as it's read, so a person can type them.
fn run_scenario(options: Run, take boot: Boot) -> u8 {
  var player = Player(boot), line_number = 0
  io.reader_or_stdin(options.file?.path()).each_line(line => {
    line_number += 1
    text = line.utf8() else fail Mistake { message: "this isn't UTF-8" }
    if script.parse(text) is some(command) { player.play(command) }
  }) catch failure {
    return match failure {
      Mistake(mistake) => report(exit_bad_input, "line {line_number}: {mistake.message}")
      Violation(violation) => report(exit_rule_broken, "line {line_number}: {violation}")
      io.Error(error) => report(exit_bad_input, "{error}")
    }
  }

  0
}

fn print_chaos(options: Chaos, first: Setup) -> u8 {
  for run in 0..Int(options.runs) {
    setup = Setup { ..first, seed: first.seed + run }
    chaos.generate(setup, options.length, command => Console.print(command.line()))
  }

  0
}

fn run_chaos(options: Chaos, first: Setup, take boot: Boot) -> u8 {
  for run in 0..Int(options.runs) {
    setup = Setup { ..first, seed: first.seed + run }
    Console.print("seed {setup.seed}")
    var player = Player(boot)
    chaos.generate(setup, options.length, command => player.play(command)) catch failure {
      match failure {
        Mistake(mistake) => panic("chaos made up a bad command: {mistake.message}")
        Violation(violation) => return report(exit_rule_broken, "seed {setup.seed}: {violation}")
      }
    }
  }

  Console.print("The rules held in {Int(options.runs).with_noun("run", "runs")}.")
  0
}

fn report(exit_code: u8, message: Str) -> u8 {
  io.report(exit_code, "presence: {system.unquoted_line(message)}")
}

fn run_tool(take boot: Boot) -> u8 {
  options = cli.read<Options>("presence") catch e { return cli.report(e) }
  match options.command {
    :run(run) => run_scenario(run, boot)
    :chaos(storm) => {
      Chaos { brokers, gateways, seed, buffer, keep, .. } = storm
      first = Setup(brokers.number, gateways.number, seed, buffer.number, keep.number) catch limit {
        return report(exit_bad_input, "{limit}")
      }

      if storm.script { print_chaos(storm, first) } else { run_chaos(storm, first, boot) }
    }
  }
}

fn main() -> u8 { run_tool(Simulation.new) }
