// These tests run the real main on a simulated machine.
import server/scenarios { CommandResult, run_command, start_command }

fn with_tool(scene: fn()) { scenarios.run(main, autostart: false, scene) }

const small_run = "--blocks 20 --block-size 16 --ticks 400"

test "a run reports space, traffic and recoveries, and its seed decides it" with scenarios {
  with_tool(() => {
    result = run_command(small_run)
    expect result.exit_code == 0 and result.stderr == ""
    expect ["saved", "Traffic", "rebuilt from parity", "\nOK: "].all(
      part => result.stdout.contains(part)
    )
    expect run_command(small_run) == result
    expect run_command("{small_run} --seed 2").stdout.lines()[3..] != result.stdout.lines()[3..]
  })
}

// No two values are the same, and none is a default, so an option that goes astray shows.
test "each option sets its own part of the run" with scenarios {
  arguments = "--seed 7 --racks 6 --nodes 2 --width 4 --blocks 50 --block-size 9 --ticks 500"
    + " --hot 15 --delete 45 --cold-after 35 --patience 90 --regroup-at 26"
    + " --loss 11 --repeat 22 --late 33 --crashes 13 --drill-every 70"
  scenario = Scenario {
    seed: 7,
    policy: Policy {
      racks: 6,
      nodes_per_rack: 2,
      width: 4,
      cold_after: 35,
      patience: 90,
      regroup_at: 26,
    },
    workload: Workload { blocks: 50, block_size: 9, ticks: 500, hot: 15, deleted: 45 },
    faults: Faults { loss: 11, repeat: 22, late: 33 },
    crashes: 13,
    drill_every: 70,
  }

  with_tool(() => {
    result = run_command(arguments)
    expect result == CommandResult { stdout: report.render(scenario, scenario.run()) }
    expect result.stdout.lines()[..2] == [
      "6 racks of 2 nodes, groups of 4 + 1 parity, seed 7",
      "Until tick 500, messages are lost (11%), repeated (22%) and late (33%)",
    ]
  })
}

test "an empty archive saves nothing" with scenarios {
  with_tool(() => {
    result = run_command("--blocks 0 --ticks 1")
    expect result.exit_code == 0 and result.stdout.contains("  saved                    0\n")
  })
}

test "options that can't work are refused" with scenarios {
  (arguments, reason) = each(
    ("--racks 2 --width 1", "--racks must be at least 3"),
    ("--racks 5 --width 5", "--width must be below --racks"),
    ("--loss 101", "must be from 0 to 100"),
    ("--regroup-at 0", "must be from 1 to 100"),
    ("--drill-every 0", "--drill-every"),
    ("--blocks -1", "--blocks"),
  )
  with_tool(() => {
    result = run_command(arguments)
    expect result is CommandResult { exit_code: 2, stdout: "", .. }
      and result.stderr.contains(reason)
  })
}

test "a report that can't be written fails the command" with scenarios {
  with_tool(() => {
    process = start_command(small_run)
    process.close_output()
    expect process.wait_for_exit(1m) == 3
  })
}
