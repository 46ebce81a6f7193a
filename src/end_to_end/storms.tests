// The `chaos` command, which plays or prints storms of random faults.
import server/scenarios { CommandResult, run_command }
import ../main { with_tool }

test "the rules hold in a storm, whatever the number of nodes" with scenarios {
  (brokers, gateways) = each((1, 0), (1, 2), (2, 1), (4, 3))
  with_tool(() => {
    ran = run_command("chaos --brokers {brokers} --gateways {gateways} --for 1m --seed 7 --runs 2")
    expect ran.exit_code == 0 and ran.stderr == ""
    expect ran.stdout.starts_with("seed 7\n") and ran.stdout.contains("\nseed 8\n")
    expect ran.stdout.count("agree:") == 2
    expect ran.stdout.ends_with("The rules held in 2 runs.\n")
  })
}

test "each storm has the nodes that were asked for, and the next seed" with scenarios {
  with_tool(() => {
    ran = run_command("chaos --brokers 40 --gateways 50 --seed 7 --runs 3 --for 0s --script")
    starts = ran.stdout.lines().filter(line => line.starts_with("start")).map(line => copy line)
    expect starts == [7, 8, 9].map(seed => "start brokers=40 gateways=50 seed={seed}")
  })
}

test "a storm's scenario gives buffer and then keep, unless they're the defaults" with scenarios {
  (options, settings) =
    each(("--keep 5 --buffer 2", " buffer=2 keep=5"), ("--keep 10000 --buffer 1000", ""))
  printed = """
    start brokers=3 gateways=3 seed=1{settings}
    network loss=17% late=18% repeat=29% delay=55s
    settle
    """
  with_tool(() => {
    expect run_command("chaos {options} --for 0s --script")
      == CommandResult { stdout: "{printed}\n" }
  })
}

test "a storm's scenario plays out just as the storm did" with scenarios {
  with_tool(() => {
    scenario = run_command("chaos --seed 4 --for 1m --script").stdout
    replayed = run_command("run", input: scenario).stdout
    expect run_command("chaos --seed 4 --for 1m").stdout
      == "seed 4\n{replayed}The rules held in 1 run.\n"
  })
}

test "a storm with no gateways and no length just settles" with scenarios {
  printed = """
    seed 5
    [15.000s] settled, and the running brokers (b1) agree:
    seed 6
    [15.000s] settled, and the running brokers (b1) agree:
    The rules held in 2 runs.
    """
  with_tool(() => {
    expect run_command("chaos --brokers 1 --gateways 0 --for 0s --seed 5 --runs 2")
      == CommandResult { stdout: "{printed}\n" }
  })
}
