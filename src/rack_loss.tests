// Whole runs in which a rack is lost and repaired.
import ./audit { Census }
import ./client { Workload }
import ./cluster { Cluster }
import ./ids { BlockId, NodeId }
import ./messages { Stage }
import ./network { Faults }
import ./policy { term_ticks }
import ./recovery { Drill, drill }
import ./runs { Draw, DrawnLoss, Interval, calm, calm_loss, final_census }
import ./scenes { expect_no_revival, expect_tidy }
import ./simulation { RackLoss, Run, Scenario }

// ---- Slow models ----

fn bytes_on(cluster: Cluster, rack: Int) -> Int {
  cluster.nodes.values().filter(node => node.encoder.node.rack == rack).sum(node => {
    node.kept.values().sum(kept => kept.bytes.size)
      + node.spares.values().sum(bytes => bytes.size)
      + node.encoder.sealed.values().sum(sealed => sealed.group.parity.size)
  })
}

// Every live block has copies on three racks or a place in a parity, and no parity lacks a member.
// Unlike a run's own check, this goes by the disks alone, and not by what the keepers know.
fn looks_whole(cluster: Cluster) -> Bool {
  var homes = Map<BlockId, Set<Int>>(), grouped = Set<BlockId>()
  for id, node in cluster.nodes {
    for block in node.kept.keys() + node.spares.keys() {
      homes.get_or_insert(block, Set()).add(id.rack)
    }

    for _, sealed in node.encoder.sealed {
      grouped.extend(sealed.group.members.map(member => member.block))
    }
  }

  grouped.all(block => cluster.nodes[block.keeper].kept.has(block))
    and cluster.live.all(block => grouped.has(block) or homes.get(block)?.size == 3)
}

// This makes each of a run's counts again, on its own.
fn expect_true_exposure(scenario: Scenario) {
  loss = scenario.rack_loss else panic("it has a loss")
  var run = Run(scenario), drills = List<Drill>(), at_replacement = 0
  while not run.is_over() {
    tick = run.now
    if tick == loss.at {
      var wreck = copy run.cluster
      wreck.lose_rack(loss.rack, tick)
      drills.push(drill(wreck, wreck.nodes))
    } else if tick == loss.replaced_at() {
      at_replacement = drill(run.cluster, run.cluster.nodes).exposed_blocks
    }

    run.tick()
    if run.findings.damage?.repaired_at == tick {
      drills.push(drill(run.cluster, run.cluster.nodes))
    }

    if (tick + 1) % scenario.drill_every == 0 { drills.push(drill(run.cluster, run.cluster.nodes)) }
  }

  most = max(at_replacement, drills.map(found => found.exposed_blocks).max() else 0)
  expect run.findings.damage?.exposed_blocks == most

  // The count at the replacement isn't a drill.
  expect run.findings.drills == drills.size
  expect run.findings.recoveries.intact == drills.sum(found => found.outcomes.intact)
  expect run.findings.recoveries.from_spare == drills.sum(found => found.outcomes.from_spare)
  expect run.findings.recoveries.from_parity == drills.sum(found => found.outcomes.from_parity)
}

// ---- The loss and its repair ----

test "a loss destroys what its rack had as the tick began, and keeps it down for just that long" (
  draw: Draw,
  drawn: DrawnLoss,
) {
  set_time_limit(120s)
  var run = Run(draw.scenario(drawn))
  loss = run.scenario.rack_loss else panic("it has a loss")
  while run.now < loss.at { run.tick() }
  expect run.findings.damage is none
  held = bytes_on(run.cluster, loss.rack)

  while run.now < loss.replaced_at() {
    run.tick()
    expect bytes_on(run.cluster, loss.rack) == 0 and run.findings.is_unrepaired()
    expect run.network.traffic.at(:survey).sent == 0
    for slot in 0..run.scenario.policy.nodes_per_rack {
      expect run.network.restarts.get(NodeId { rack: loss.rack, slot }) == loss.replaced_at()
    }
  }

  run.tick()
  expect run.findings.damage?.destroyed_bytes == held
}

test "with any options, a lost rack is repaired, nothing deleted returns, and the work is done" (
  draw: Draw,
  loss: DrawnLoss,
) {
  set_time_limit(120s)
  var run = Run(draw.scenario(loss))
  while not run.is_over() {
    run.tick()
    expect_no_revival(run.cluster)
  }

  run.finish()
  expect run.findings.is_sound() and run.findings.damage is not none
  expect_tidy(run.cluster, run.client.hot.keys())

  census = Census.of(run.cluster)
  unharmed = final_census(draw.scenario())
  expect (census.live_bytes, census.spare_bytes) == (unharmed.live_bytes, unharmed.spare_bytes)
}

test "a repair ends as soon as the disks are whole and their keepers know, and stays ended" (
  seed: Int,
) {
  workload = Workload { ..calm.workload, hot_percent: 30, deleted_percent: 30, ticks: 1000 }
  var run = Run(Scenario { ..calm_loss, seed, workload }), last_broken = 360
  while not run.is_over() {
    run.tick()
    if not looks_whole(run.cluster) { last_broken = max(last_broken, run.now) }
  }

  // In a calm run, a message takes 3 ticks at most.
  expect run.findings.damage?.repaired_at is some(tick) and last_broken <= tick <= last_broken + 3
}

test "a repair's messages meet every fault, and crashes strike at each of their stages" {
  traffic = Scenario {
    ..calm_loss,
    workload: Workload { ..calm.workload, blocks: 600, ticks: 4000 },
    faults: Faults { loss: 30, repeat: 30 },
    crashes: 200,  // enough that some are aimed at each kind of message before the loss
    drill_every: 1000,
    rack_loss: RackLoss { rack: 1, at: 2500, replace_after: 30 },
  }.run().traffic

  for stage in [Stage.survey, :inventory, :fetch, :fetched, :rebuild, :encoded] {
    tally = traffic.at(stage)
    expect tally.lost > 0 and tally.repeated > 0 and tally.crashes > 0
  }
}

test "the client has repeated its deletions before any replacement hears of those blocks" {
  set_time_limit(120s)
  workload = Workload { ..calm.workload, blocks: 200, deleted_percent: 60 }
  rack_loss = RackLoss { rack: 1, at: 330, replace_after: each(0, 10, 29, 30) }
  var run = Run(Scenario { ..calm, seed: each(1..=3), workload, crashes: each(0, 100), rack_loss })
  while not run.is_over() {
    run.tick()
    expect_no_revival(run.cluster)
  }
}

// ---- Drills and exposed blocks ----

test "there's an extra drill at the loss and at the repair's end" {
  findings = Scenario { ..calm_loss, drill_every: 1_000_000 }.run()
  expect findings.drills == 3
  expect findings.damage is some(damage) and 0 < damage.exposed_blocks <= 60

  watched = Scenario { ..calm_loss, drill_every: 1 }.run()
  expect watched.damage == findings.damage
  expect watched.drills == watched.last_snapshot().tick + 2
}

test "with any options, the exposed blocks are the most that any one count finds" (
  draw: Draw,
  loss: DrawnLoss,
  drill_every: Interval,
) {
  set_time_limit(120s)
  expect_true_exposure(Scenario { ..draw.scenario(loss), drill_every })
}

test "the exposed blocks are the most that any count finds, in whichever tick of a term it's lost" {
  set_time_limit(120s)
  expect_true_exposure(Scenario {
    ..calm,
    workload: Workload { ..calm.workload, deleted_percent: 40 },
    drill_every: each(7, 1_000_000),
    rack_loss: RackLoss { rack: 1, at: each(160..160 + term_ticks), replace_after: each(0, 3, 60) },
  })
}
