// Reads the options, runs the simulation and prints its report.
import cli
import io
import ./client { Workload }
import ./network { Faults }
import ./policy { HoleShare, Percent, Policy }
import ./report
import ./simulation { Findings, RackLoss, Scenario }

// The upper limit only keeps sums and products of the options from overflowing.
type Count = Int where 0 <= it <= 1_000_000_000
type NonZero = Int where 1 <= it <= 1_000_000_000

const usual_replace_after = 100

// Simulates storage nodes that turn cold triplicated blocks into parity groups.
data Options {
  seed: Int = 1,               // the same seed and options give the same run
  racks: NonZero = 8,          // racks in the cluster
  nodes: NonZero = 3,          // nodes in each rack
  width: NonZero = 5,          // data blocks in a full group
  blocks: Count = 2000,        // blocks to write
  block_size: NonZero = 1024,  // bytes in a full block
  ticks: NonZero = 2000,       // how long the writes, deletions and faults go on
  hot: Percent = 10,           // percentage of blocks that never stop being read
  delete: Percent = 30,        // percentage of blocks that are deleted
  cold_after: Count = 200,     // ticks without a read before a block is cold
  patience: Count = 200,       // ticks that a block waits for a full group
  regroup_at: HoleShare = 40,  // percentage of holes at which a group is replaced
  loss: Percent = 5,           // percentage of messages that are lost
  repeat: Percent = 2,         // percentage of messages that arrive again
  late: Percent = 2,           // percentage of messages that are held up
  crashes: Count = 60,         // node crashes to attempt
  drill_every: NonZero = 50,   // ticks between test recoveries
  lose_rack: NonZero?,         // a rack to lose for real, up to --racks
  lose_at: Count?,             // the tick when it's lost, below --ticks
  replace_after: Count?,       // ticks until it returns empty (100 by default)
  erase_after: Count?,         // ticks until a deleted block has to be erased
}
  where racks >= 3, "--racks must be at least 3, for three copies",
    width < racks, "--width must be below --racks, since the parity needs a rack too",
    lose_rack is none or lose_at is not none, "--lose-rack needs --lose-at",
    lose_at is none or lose_rack is not none, "--lose-at needs --lose-rack",
    replace_after is none or lose_rack is not none,
    "--replace-after needs --lose-rack and --lose-at",
    (lose_rack else 1) <= racks, "--lose-rack must be from 1 to --racks",
    (lose_at else 0) < ticks, "--lose-at must be below --ticks"

Options is cli.Cli

fn Options.rack_loss(self) -> RackLoss? {
  RackLoss {
    rack: (try @lose_rack) - 1,
    at: try @lose_at,
    replace_after: @replace_after else usual_replace_after,
  }
}

fn Options.scenario(self) -> Scenario {
  Scenario {
    seed: @seed,
    policy: Policy {
      racks: @racks,
      nodes_per_rack: @nodes,
      width: @width,
      cold_after: @cold_after,
      patience: @patience,
      regroup_at: @regroup_at,
      erase_after: @erase_after,
    },
    workload: Workload {
      blocks: @blocks,
      block_size: @block_size,
      ticks: @ticks,
      hot_percent: @hot,
      deleted_percent: @delete,
    },
    faults: Faults { loss: @loss, repeat: @repeat, late: @late },
    crashes: @crashes,
    drill_every: @drill_every,
    rack_loss: @rack_loss(),
  }
}

spec fn has_passed(findings: Findings) -> Bool {
  findings.recoveries.failed == 0
    and findings.breaches.shared_racks == 0
    and findings.breaches.missing_members == 0
    and findings.has_settled
    and (findings.damage is none or findings.damage?.repaired_at is not none)
}

fn main() -> u8 {
  // The nodes are proved safe, so no options make a drill fail, and no test of main can see one do.
  // A run that went wrong never exits with 0, and one that went well never with 1.
  claim every Scenario.run(_) returned findings {
    result == if io.write_stdout failed _ { 3 } else if has_passed(findings) { 0 } else { 1 }
  }

  // What's printed is the report of that very run.
  claim before io.write_stdout(printed) {
    any Scenario.run(scenario) returned findings {
      printed == report.render(scenario, findings).bytes
    }
  }

  claim after cli.read<Options> returned _ { Scenario.run called and io.write_stdout called }

  options = cli.read<Options>("parity") catch e { return cli.report(e) }
  scenario = options.scenario()
  findings = scenario.run()
  io.write_stdout(report.render(scenario, findings)) catch e {
    return io.report(3, "parity: the report was lost: {e}")
  }

  if findings.is_sound() { 0 } else { 1 }
}
