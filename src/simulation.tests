// How a run goes: its conversions, its faults, its drills and its end. A rack's loss, erasure and
// long outages are in rack_loss.tests, erasure.tests and outage.tests.
import ./ids { GroupId }
import ./messages { Stage }
import ./network { Tally }
import ./policy { HoleShare, Percent }
import ./runs { Draw, Interval, calm, calm_deletions, calm_loss, erasing_after, final_census }
import ./scenes { expect_tidy }
import ./stay_model { StayModel }

type Width = Int where 2 <= it <= 4

fn total(traffic: Traffic, count: fn(Tally) -> Int) -> Int { traffic.by_stage.sum(count) }

// Runs a scenario up to the moment when its faults are to stop.
fn run_faults(scenario: Scenario) -> Run {
  var run = Run(scenario)
  while run.now < scenario.workload.ticks { run.tick() }
  run
}

fn traffic_with(faults: Faults) -> Traffic { Scenario { ..calm, faults }.run().traffic }

// The census finds a group's members from its encoder. This goes by the keepers' pins instead.
fn expect_true_census(cluster: Cluster) {
  var grouped = 0, holes = 0, on_disks = 0
  for _, node in cluster.nodes {
    for _, kept in node.kept {
      on_disks += kept.bytes.size
      if kept.pins.any(group => is_active(cluster, group)) {
        if kept.is_deleted() { holes += 1 } else { grouped += 1 }
      }
    }

    for _, bytes in node.spares { on_disks += bytes.size }
    for _, sealed in node.encoder.sealed { on_disks += sealed.group.parity.size }
  }

  census = Census.of(cluster)
  expect (census.grouped_blocks, census.holes, census.stored_bytes()) == (grouped, holes, on_disks)
}

fn is_active(cluster: Cluster, group: GroupId) -> Bool {
  cluster.nodes[group.encoder].encoder.sealed.has(group)
}

// ---- Conversions ----

test "a calm run puts every block in a group, most of them full" {
  census = final_census(calm)
  expect census.grouped_blocks == 60 and census.spare_bytes == 0 and census.holes == 0
  expect census.groups - census.narrow_groups >= 12
}

test "hot blocks stay triplicated" {
  census =
    final_census(Scenario { ..calm, workload: Workload { ..calm.workload, hot_percent: 100 } })
  expect census.groups == 0 and census.stored_bytes() == 3 * census.live_bytes
}

test "hot blocks aren't offered for ever when others go cold at once" {
  policy = Policy { ..calm.policy, cold_after: 0 }
  workload = Workload { ..calm.workload, blocks: 2, hot_percent: 100 }
  expect final_census(Scenario { ..calm, policy, workload }).groups == 0
}

test "deleting everything frees everything, whatever the faults" (seed: Int, faults: Faults) {
  workload = Workload { ..calm.workload, deleted_percent: 100 }
  expect final_census(Scenario { ..calm, seed, faults, workload, crashes: 30 }) == Census {}
}

test "with any faults, every drill passes and every block ends up in a group" (
  seed: Int,
  faults: Faults,
  crashes: u8,
  deleted_percent: Percent,
  width: Width,
  regroup_at: HoleShare,
) {
  set_time_limit(120s)
  census = final_census(Scenario {
    seed,
    policy: Policy { ..calm.policy, racks: width + 1, width, regroup_at },
    workload: Workload { ..calm.workload, deleted_percent },
    faults,
    crashes,
    drill_every: 3,
  })

  expect census.grouped_blocks == census.live_blocks and census.spare_bytes == 0
}

test "with any options, every drill passes, and all but the hot blocks are converted" (draw: Draw) {
  set_time_limit(120s)
  var run = Run(draw.scenario())
  while not run.is_over() { run.tick() }
  run.finish()
  expect run.findings.is_sound() and run.now > draw.ticks
  expect run.cluster.written.size == draw.blocks

  warm = run.cluster.live.keys().filter(block => run.client.hot.has(block))
  expect_tidy(run.cluster, warm)

  // The report's figures for space agree with what the client wrote.
  census = run.findings.last_snapshot().census
  expect census.live_bytes == run.cluster.live.keys().sum(block => run.cluster.written[block].size)
  expect census.spare_bytes == 2 * warm.sum(block => run.cluster.written[block].size)
}

// ---- Seeds and faults ----

test "the same scenario gives the same findings" (seed: Int) {
  scenario = Scenario { ..calm, seed, faults: Faults { loss: 10, repeat: 5, late: 5 }, crashes: 9 }
  expect scenario.run() == scenario.run()
}

test "the seed changes the client's blocks, the network's luck and the times of the crashes" {
  scenario = Scenario { ..calm, crashes: 9 }
  var one = Run(scenario), other = Run(Scenario { ..scenario, seed: 2 })
  expect one.crashes_at != other.crashes_at
  expect final_census(one.scenario).live_bytes != final_census(other.scenario).live_bytes

  other.client = copy one.client
  other.crashes_at = copy one.crashes_at
  while not one.is_over() { one.tick() }
  while not other.is_over() { other.tick() }
  expect one.network.traffic != other.network.traffic
}

test "faults don't change what the client stores, so runs can be compared" {
  workload = Workload { ..calm.workload, deleted_percent: 50 }
  quiet = final_census(Scenario { ..calm, workload })
  stormy = final_census(Scenario { ..calm, workload, faults: Faults { loss: 20 }, crashes: 50 })
  expect (stormy.live_blocks, stormy.live_bytes) == (quiet.live_blocks, quiet.live_bytes)
}

test "a run meets the fault that it was asked for, and no other" {
  quiet = traffic_with(Faults {})
  expect total(quiet, tally => tally.lost + tally.repeated + tally.crashes) == 0

  lossy = traffic_with(Faults { loss: 30 })
  expect total(lossy, tally => tally.lost) > 0 and total(lossy, tally => tally.repeated) == 0

  echoing = traffic_with(Faults { repeat: 30 })
  expect total(echoing, tally => tally.repeated) > 0 and total(echoing, tally => tally.lost) == 0

  // A late message isn't counted, but it makes a node ask again.
  slow = traffic_with(Faults { late: 30 })
  expect total(slow, tally => tally.lost + tally.repeated) == 0
  expect slow.at(:discard).sent > quiet.at(:discard).sent == 2 * calm.workload.blocks
}

test "the faults go on until their last tick, and no longer" {
  // The last offers are made in tick 400, and some arrive in each of the next three.
  workload = Workload { ..calm.workload, ticks: 403 }
  var run = Run(Scenario { ..calm, workload, faults: Faults { loss: 100 } })
  var last_loss = 0
  while not run.is_over() {
    (tick, lost) = (run.now, total(run.network.traffic, tally => tally.lost))
    run.tick()
    if total(run.network.traffic, tally => tally.lost) > lost { last_loss = tick }
  }

  expect last_loss == 402
}

test "each crash happens, or is still waiting for its message when the faults stop" (
  seed: Int,
  crashes: u8,
) {
  scenario = Scenario { ..calm, seed, crashes }
  network = run_faults(scenario).network
  happened = total(network.traffic, tally => tally.crashes)
  expect happened + network.crashes_due.values().sum() == crashes
  expect total(scenario.run().traffic, tally => tally.crashes) == happened
}

test "crashes strike at every stage, all through the run" {
  workload = Workload { ..calm.workload, blocks: 300, ticks: 4000, deleted_percent: 60 }
  var run = Run(Scenario { ..calm, workload, crashes: 200, drill_every: 1000 })
  var crashed = 0
  for quarter in 1..=4 {
    while run.now < quarter * 1000 { run.tick() }
    so_far = total(run.network.traffic, tally => tally.crashes)
    expect so_far - crashed >= 25
    crashed = so_far
  }

  expect run.network.traffic.by_stage.all(tally => tally.crashes > 0)
}

test "a node that's down does nothing, and nothing is done to it" (seed: Int) {
  workload = Workload { ..calm.workload, hot_percent: 30, deleted_percent: 50 }
  var run = Run(Scenario { ..calm, seed, workload, crashes: 40 })
  while not run.is_over() {
    before = copy run
    run.tick()
    for id, restart in before.network.restarts {
      if restart == before.now { continue }  // It's back, though it may have crashed again since.
      node = run.cluster.nodes[id]
      expect node.kept == before.cluster.nodes[id].kept
      expect node.spares == before.cluster.nodes[id].spares
      for packet, letter in run.cluster.in_flight {
        if letter.message is :offer(_, offer) and offer.block.keeper == id {
          expect before.cluster.in_flight.has(packet)
        }
      }
    }
  }
}

// Each of these requests gets one reply, so the replies count the deliveries.
test "a request is answered as often as it was sent or repeated, less the times that it was lost" (
  seed: Int,
  faults: Faults,
) {
  workload = Workload { ..calm.workload, deleted_percent: 50 }
  traffic = Scenario { ..calm, seed, faults, workload }.run().traffic
  for (request, reply) in [(Stage.discard, Stage.discarded), (Stage.gone, Stage.unpinned)] {
    asked = traffic.at(request)
    expect traffic.at(reply).sent == asked.sent + asked.repeated - asked.lost
  }
}

// ---- Drills and progress ----

test "a drill comes at each interval and at the end, and tries each live block without each rack" (
  drill_every: Interval,
) {
  workload = Workload { ..calm.workload, deleted_percent: 50 }
  scenario = Scenario { ..calm, workload, drill_every }
  var run = Run(scenario), live_at_drills = List<Int>()
  while not run.is_over() {
    run.tick()
    if run.now % drill_every == 0 or run.is_over() { live_at_drills.push(run.cluster.live.size) }
  }

  findings = scenario.run()
  outcomes = findings.recoveries
  expect findings.drills == live_at_drills.size
  expect outcomes.intact == 4 * live_at_drills.sum()
  expect outcomes.from_spare + outcomes.from_parity == live_at_drills.sum()
}

test "progress is noted after each tenth of the ticks, and at the end" {
  var run = Run(calm), expected = List<Snapshot>()
  while not run.is_over() {
    run.tick()
    if (run.now <= 400 and run.now % 40 == 0) or run.is_over() {
      expected.push(Snapshot { tick: run.now, census: Census.of(run.cluster) })
    }
  }

  expect calm.run().timeline == expected
}

test "a row of progress would be true in any tick, and not just at the end" (draw: Draw) {
  set_time_limit(120s)
  var run = Run(Scenario { ..draw.scenario(), drill_every: 1_000_000 })
  while not run.is_over() {
    run.tick()
    expect_true_census(run.cluster)
  }
}

// ---- When a run ends ----

test "a run is given the time to finish, however long blocks take to go cold or hold out" {
  (cold_after, patience, blocks) = each((40, 5000, 1), (9000, 400, 600))
  census = final_census(Scenario {
    ..calm,
    policy: Policy { ..calm.policy, cold_after, patience },
    workload: Workload { ..calm.workload, blocks, ticks: max(400, cold_after + 1000) },
    drill_every: 1000,
  })

  expect census.grouped_blocks == blocks
}

test "blocks that go cold after the faults stop are converted, whatever the network's luck" {
  (seed, late) = (each(1..=3), each(0, 10))
  census = final_census(Scenario {
    ..calm,
    seed,
    policy: Policy { ..calm.policy, cold_after: 200 },
    workload: Workload { ..calm.workload, ticks: 100, deleted_percent: 30 },
    faults: Faults { late },
  })

  expect census.grouped_blocks == census.live_blocks > 0
}

test "a run doesn't end between a block's going cold and its first offer" {
  policy = Policy { ..calm.policy, cold_after: 201 }
  workload = Workload { ..calm.workload, ticks: 190 }
  expect final_census(Scenario { ..calm, policy, workload }).grouped_blocks == 60
}

test "a long wait for the first cold block is skipped, and hot blocks stay hot through it" {
  workload = Workload { ..calm.workload, hot_percent: 30 }
  policy = Policy { ..calm.policy, cold_after: each(999_999_979, 1_000_000_000) }
  findings = Scenario { ..calm, policy, workload }.run()
  census = findings.last_snapshot().census
  expect findings.is_sound() and findings.drills < 100
  expect 0 < census.grouped_blocks < 60
  expect census.grouped_blocks == final_census(Scenario { ..calm, workload }).grouped_blocks
}

test "the clock skips only time in which no block is cold and nothing is on its way" (draw: Draw) {
  var run = Run(draw.scenario())
  while not run.is_over() {
    next = run.now + 1
    run.tick()
    if run.now != next {
      expect draw.ticks < next < run.now <= draw.cold_after
      expect run.cluster.in_flight.is_empty() and run.client.is_done()
    }
  }
}

// ---- Runs that fail ----

test "a failed recovery, a breach or unfinished work makes the findings unsound" {
  sound = Findings { has_settled: true }
  expect sound.is_sound() and not Findings {}.is_sound()
  expect not Findings { ..sound, recoveries: Outcomes { failed: 1 } }.is_sound()
  expect not Findings { ..sound, breaches: Breaches { shared_racks: 1 } }.is_sound()
  expect not Findings { ..sound, breaches: Breaches { missing_members: 1 } }.is_sound()

  damage = Damage { destroyed_bytes: 0 }
  expect not Findings { ..sound, damage }.is_sound()
  expect Findings { ..sound, damage: Damage { ..damage, repaired_at: 9 } }.is_sound()
}

test "a run whose nodes never fall quiet ends at its deadline, and is unsound" {
  var run = Run(calm)
  while not run.is_over() {
    run.network = Network(random.new(1), Faults {})  // This forgets all that's on its way.
    run.tick()
  }

  expect run.now == calm.settling_deadline() and not run.findings.is_sound()
}

test "a repair that never ends fails the run at its deadline" {
  var run = Run(Scenario { ..calm_loss, workload: Workload { ..calm.workload, hot_percent: 100 } })
  while not run.is_over() {
    if run.now > 330 {
      run.network = Network(random.new(1), Faults { loss: 100 }, has_loss: true)
    }

    run.tick()
  }

  expect run.findings.is_unrepaired() and not run.findings.has_settled
}

test "a run whose holes are never erased is unfinished, and their stays count to its end" {
  policy = Policy { ..calm.policy, regroup_at: 100 }
  var run = Run(erasing_after(Scenario { ..calm_deletions, policy }, 1000)), model = StayModel {}
  while not run.is_over() {
    if run.now >= 1000 { run.network = Network(random.new(1), Faults { loss: 100 }) }
    model.tick(edit run)
  }

  run.finish()
  expect not run.findings.is_sound() and run.now == run.scenario.settling_deadline()
  expect run.findings.longest_stay == model.longest and model.longest >= run.now - 400
}
