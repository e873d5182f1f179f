// Whole runs in which a lost rack stays down, and the others have to work without it.
import ./client { Workload }
import ./cluster { Cluster }
import ./ids { BlockId }
import ./keeper { Kept }
import ./network { Faults }
import ./policy { Policy, term_ticks }
import ./runs { Draw, DrawnLoss, DrawnTime, calm, calm_deletions, erasing_after }
import ./simulation { RackLoss, Run, Scenario }

// The most that a rack that's down may delay work that doesn't need it.
const detour_ticks = 800

// Runs a scenario with no other faults up to a tick, with a rack that's still down by then.
fn during_outage(scenario: Scenario, loss: RackLoss, until: Int) -> Run {
  rack_loss = RackLoss { ..loss, replace_after: until }
  var run = Run(Scenario { ..scenario, faults: Faults {}, crashes: 0, drill_every: 500, rack_loss })
  while run.now < until { run.tick() }
  expect not run.findings.has_broken_rule()
  run
}

// The blocks that have no group, or have a sparse one, though their keepers are up.
fn blocks_that_want_groups(run: Run) -> List<BlockId> {
  cluster = run.cluster
  cluster.live.keys().filter(block => {
    kept = cluster.nodes[block.keeper].kept.get(block) else return false
    seat = kept.cover else return not run.client.hot.has(block)
    sealed = cluster.nodes[seat.group.encoder].encoder.sealed.get(seat.group) else return false
    width = sealed.group.members.size
    (width - sealed.seats.size) * 100 >= width * cluster.policy.regroup_at
  })
}

// The rack has an extra copy, a parity or a companion that the block's keeper has to hear from.
fn waits_for_rack(cluster: Cluster, kept: Kept, rack: Int) -> Bool {
  kept.holders.any(holder => holder.rack == rack) or kept.pins.any(group => {
    sealed =
      cluster.nodes[group.encoder].encoder.sealed.get(group) else return group.encoder.rack == rack
    sealed.seats.any(seat => seat.block.keeper.rack == rack)
  })
}

fn expect_work_is_done_without_rack(scenario: Scenario, loss: RackLoss) {
  policy = scenario.policy
  waits = max(policy.cold_after + policy.patience, policy.erase_after else 0)
  run = during_outage(scenario, loss, scenario.workload.ticks + waits + detour_ticks)
  expect blocks_that_want_groups(run) == []
  if policy.erase_after is none { return }
  for _, node in run.cluster.nodes {
    for _, kept in node.kept {
      expect not kept.is_deleted() or waits_for_rack(run.cluster, kept, loss.rack)
    }
  }
}

test "with any options, work that needs nothing from a lost rack is done while it's down" (
  draw: Draw,
  loss: DrawnLoss,
  erase_after: DrawnTime?,
) {
  set_time_limit(120s)
  scenario = draw.scenario(erase_after: erase_after)
  expect_work_is_done_without_rack(scenario, loss.fitted_to(scenario))
}

test "work that needs nothing from a lost rack is done, in whichever tick of a term it's lost" {
  set_time_limit(120s)
  loss = RackLoss { rack: each(0, 3), at: each(160..160 + term_ticks), replace_after: 0 }
  expect_work_is_done_without_rack(erasing_after(calm_deletions, 0), loss)
}

test "blocks that were joining a lost rack's groups join others" {
  policy = Policy { ..calm.policy, cold_after: 0 }
  workload = Workload { ..calm.workload, ticks: 80 }
  loss = RackLoss { rack: each(0, 3), at: each(60..70), replace_after: 0 }
  expect_work_is_done_without_rack(Scenario { ..calm, policy, workload }, loss)
}

test "blocks that can fill a group without a lost rack don't have to run out of patience" (
  seed: Int,
  loss: DrawnLoss,
) {
  set_time_limit(120s)
  policy = Policy { ..calm.policy, racks: 6, patience: 1_000_000 }
  scenario = Scenario { ..calm_deletions, seed, policy }
  run = during_outage(scenario, loss.fitted_to(scenario), calm.workload.ticks + detour_ticks)
  expect Set.of(blocks_that_want_groups(run).map(block => block.keeper.rack)).size < policy.width
}
