// Scenarios for the tests of whole runs: some fixed ones, and ones whose options are drawn.
import ./audit { Census }
import ./client { Workload }
import ./network { Faults }
import ./policy { HoleShare, Percent, Policy }
import ./simulation { RackLoss, Scenario }

pub const calm = Scenario {
  seed: 1,
  policy: Policy { racks: 5, nodes_per_rack: 2, width: 4, cold_after: 40, patience: 120 },
  workload: Workload { blocks: 60, block_size: 8, ticks: 400, hot_percent: 0, deleted_percent: 0 },
  faults: Faults {},
  crashes: 0,
  drill_every: 25,
}

pub const calm_deletions = Scenario {
  ..calm,
  workload: Workload { ..calm.workload, deleted_percent: 30 },
}

pub const calm_loss = Scenario {
  ..calm,
  rack_loss: RackLoss { rack: 1, at: 330, replace_after: 30 },
}

pub fn erasing_after(scenario: Scenario, ticks: Size) -> Scenario {
  Scenario { ..scenario, policy: Policy { ..scenario.policy, erase_after: ticks } }
}

pub fn final_census(scenario: Scenario) -> Census {
  findings = scenario.run()
  expect findings.is_sound()
  findings.last_snapshot().census
}

// Every option of a run, each within a range that keeps the run short.
pub data Draw {
  seed: Int,
  faults: Faults,
  crashes: u8,
  width: DrawnCount,
  extra_racks: DrawnExtra,  // beyond those that a full group needs
  extra_nodes: DrawnExtra,  // beyond one in each rack
  cold_after: DrawnTime,
  patience: DrawnTime,
  regroup_at: HoleShare,
  blocks: DrawnBlocks,
  block_size: DrawnCount,
  ticks: Interval,
  hot_percent: Percent,
  deleted_percent: Percent,
}

type DrawnCount = Int where 1 <= it <= 12
type DrawnExtra = Int where 0 <= it <= 4
pub type DrawnTime = Int where 0 <= it <= 600
pub type Interval = Int where 1 <= it <= 1000
type DrawnBlocks = Int where 0 <= it <= 100

// A loss that fits any drawn run, once it's scaled to that run's racks and ticks.
pub data DrawnLoss { rack: u8, at: Percent, replace_after: DrawnTime }

pub fn Draw.scenario(self, loss: DrawnLoss? = none, erase_after: Size? = none) -> Scenario {
  unharmed = Scenario {
    seed: @seed,
    policy: Policy {
      racks: max(3, @width + 1 + @extra_racks),
      nodes_per_rack: 1 + @extra_nodes,
      width: @width,
      cold_after: @cold_after,
      patience: @patience,
      regroup_at: @regroup_at,
      erase_after,
    },
    workload: Workload {
      blocks: @blocks,
      block_size: @block_size,
      ticks: @ticks,
      hot_percent: @hot_percent,
      deleted_percent: @deleted_percent,
    },
    faults: @faults,
    crashes: @crashes,
    drill_every: 17,
  }

  Scenario { ..unharmed, rack_loss: loss.map(drawn => drawn.fitted_to(unharmed)) }
}

pub fn DrawnLoss.fitted_to(self, scenario: Scenario) -> RackLoss {
  RackLoss {
    rack: Int(@rack) % scenario.policy.racks,
    at: (scenario.workload.ticks - 1) * @at / 100,
    replace_after: @replace_after,
  }
}
