import ./ids { BlockId, GroupId, NodeId }
import ./keeper { Kept }
import ./messages { Stage }
import ./network { Tally }
import ./policy { HoleShare, Percent }
import ./scenes { expect_no_revival, expect_tidy }

const calm = Scenario {
  seed: 1,
  policy: Policy { racks: 5, nodes_per_rack: 2, width: 4, cold_after: 40, patience: 120 },
  workload: Workload { blocks: 60, block_size: 8, ticks: 400, hot: 0, deleted: 0 },
  faults: Faults {},
  crashes: 0,
  drill_every: 25,
}

fn final_census(scenario: Scenario) -> Census {
  findings = scenario.run()
  expect findings.is_sound()
  findings.last_snapshot().census
}

test "a calm run puts every block in a group, most of them full" {
  census = final_census(calm)
  expect census.grouped_blocks == 60 and census.spare_bytes == 0 and census.holes == 0
  expect census.groups - census.narrow_groups >= 12
}

test "hot blocks stay triplicated" {
  census = final_census(Scenario { ..calm, workload: Workload { ..calm.workload, hot: 100 } })
  expect census.groups == 0 and census.stored_bytes() == 3 * census.live_bytes
}

test "deleting everything frees everything, whatever the faults" (seed: Int, faults: Faults) {
  workload = Workload { ..calm.workload, deleted: 100 }
  expect final_census(Scenario { ..calm, seed, faults, workload, crashes: 30 }) == Census {}
}

test "the same scenario gives the same findings" (seed: Int) {
  scenario = Scenario { ..calm, seed, faults: Faults { loss: 10, repeat: 5, late: 5 }, crashes: 9 }
  expect scenario.run() == scenario.run()
}

test "a failed recovery, a breach or unfinished work makes the findings unsound" {
  sound = Findings { has_settled: true }
  expect sound.is_sound() and not Findings {}.is_sound()
  expect not Findings { ..sound, recoveries: Outcomes { failed: 1 } }.is_sound()
  expect not Findings { ..sound, breaches: Breaches { shared_racks: 1 } }.is_sound()
  expect not Findings { ..sound, breaches: Breaches { missing_members: 1 } }.is_sound()

  damage = Damage { destroyed_bytes: 0 }
  expect not Findings { ..sound, damage }.is_sound()
  expect Findings { ..sound, damage: Damage { ..damage, repaired_at: 9 } }.is_sound()
}

type Width = Int where 2 <= it <= 4

test "with any faults, every drill passes and every block ends up in a group" (
  seed: Int,
  faults: Faults,
  crashes: u8,
  deleted: Percent,
  width: Width,
  regroup_at: HoleShare,
) {
  set_time_limit(120s)
  census = final_census(Scenario {
    seed,
    policy: Policy { ..calm.policy, racks: width + 1, width, regroup_at },
    workload: Workload { ..calm.workload, deleted },
    faults,
    crashes,
    drill_every: 3,
  })

  expect census.grouped_blocks == census.live_blocks and census.spare_bytes == 0
}

// Every option of a run, each within a range that keeps the run short.
data Draw {
  seed: Int,
  faults: Faults,
  crashes: u8,
  width: DrawnCount,
  extra_racks: DrawnExtra,  // beyond those that a full group needs
  extra_nodes: DrawnExtra,  // beyond one in each rack
  cold_after: DrawnTime,
  patience: DrawnTime,
  regroup_at: HoleShare,
  blocks: DrawnBlocks,
  block_size: DrawnCount,
  ticks: Interval,
  hot: Percent,
  deleted: Percent,
}

type DrawnCount = Int where 1 <= it <= 12
type DrawnExtra = Int where 0 <= it <= 4
type DrawnTime = Int where 0 <= it <= 600
type Interval = Int where 1 <= it <= 1000
type DrawnBlocks = Int where 0 <= it <= 100

fn Draw.scenario(self, loss: DrawnLoss? = none, erase_after: Size? = none) -> Scenario {
  unharmed = Scenario {
    seed: @seed,
    policy: Policy {
      racks: max(3, @width + 1 + @extra_racks),
      nodes_per_rack: 1 + @extra_nodes,
      width: @width,
      cold_after: @cold_after,
      patience: @patience,
      regroup_at: @regroup_at,
      erase_after,
    },
    workload: Workload {
      blocks: @blocks,
      block_size: @block_size,
      ticks: @ticks,
      hot: @hot,
      deleted: @deleted,
    },
    faults: @faults,
    crashes: @crashes,
    drill_every: 17,
  }

  Scenario { ..unharmed, rack_loss: loss.map(drawn => drawn.fitted_to(unharmed)) }
}

test "with any options, every drill passes, and all but the hot blocks are converted" (draw: Draw) {
  set_time_limit(120s)
  var run = Run(draw.scenario())
  while not run.is_over() { run.tick() }
  run.finish()
  expect run.findings.is_sound() and run.now > draw.ticks
  expect run.cluster.written.size == draw.blocks

  warm = run.cluster.live.keys().filter(block => run.client.hot.has(block))
  expect_tidy(run.cluster, warm)

  // The report's figures for space agree with what the client wrote.
  census = run.findings.last_snapshot().census
  expect census.live_bytes == run.cluster.live.keys().sum(block => run.cluster.written[block].size)
  expect census.spare_bytes == 2 * warm.sum(block => run.cluster.written[block].size)
}

test "faults don't change what the client stores, so runs can be compared" {
  workload = Workload { ..calm.workload, deleted: 50 }
  quiet = final_census(Scenario { ..calm, workload })
  stormy = final_census(Scenario { ..calm, workload, faults: Faults { loss: 20 }, crashes: 50 })
  expect (stormy.live_blocks, stormy.live_bytes) == (quiet.live_blocks, quiet.live_bytes)
}

test "hot blocks aren't offered for ever when others go cold at once" {
  policy = Policy { ..calm.policy, cold_after: 0 }
  workload = Workload { ..calm.workload, blocks: 2, hot: 100 }
  expect final_census(Scenario { ..calm, policy, workload }).groups == 0
}

test "a drill comes at each interval and at the end, and tries each live block without each rack" (
  drill_every: Interval,
) {
  workload = Workload { ..calm.workload, deleted: 50 }
  scenario = Scenario { ..calm, workload, drill_every }
  var run = Run(scenario), live_at_drills = List<Int>()
  while not run.is_over() {
    run.tick()
    if run.now % drill_every == 0 or run.is_over() { live_at_drills.push(run.cluster.live.size) }
  }

  findings = scenario.run()
  outcomes = findings.recoveries
  expect findings.drills == live_at_drills.size
  expect outcomes.intact == 4 * live_at_drills.sum()
  expect outcomes.from_spare + outcomes.from_parity == live_at_drills.sum()
}

test "a run whose nodes never fall quiet ends at its deadline, and is unsound" {
  var run = Run(calm)
  while not run.is_over() {
    run.network = Network(random.new(1), Faults {})  // This forgets all that's on its way.
    run.tick()
  }

  expect run.now == calm.settling_deadline() and not run.findings.is_sound()
}

fn total(traffic: Traffic, count: fn(Tally) -> Int) -> Int { traffic.by_stage.sum(count) }

// Runs a scenario up to the moment when its faults are to stop.
fn run_faults(scenario: Scenario) -> Run {
  var run = Run(scenario)
  while run.now < scenario.workload.ticks { run.tick() }
  run
}

fn traffic_with(faults: Faults) -> Traffic { Scenario { ..calm, faults }.run().traffic }

test "a run meets the fault that it was asked for, and no other" {
  quiet = traffic_with(Faults {})
  expect total(quiet, tally => tally.lost + tally.repeated + tally.crashes) == 0

  lossy = traffic_with(Faults { loss: 30 })
  expect total(lossy, tally => tally.lost) > 0 and total(lossy, tally => tally.repeated) == 0

  echoing = traffic_with(Faults { repeat: 30 })
  expect total(echoing, tally => tally.repeated) > 0 and total(echoing, tally => tally.lost) == 0

  // A late message isn't counted, but it makes a node ask again.
  slow = traffic_with(Faults { late: 30 })
  expect total(slow, tally => tally.lost + tally.repeated) == 0
  expect slow.at(:discard).sent > quiet.at(:discard).sent == 2 * calm.workload.blocks
}

test "the faults go on until their last tick, and no longer" {
  // The last offers are made in tick 400, and some arrive in each of the next three.
  workload = Workload { ..calm.workload, ticks: 403 }
  var run = Run(Scenario { ..calm, workload, faults: Faults { loss: 100 } })
  var last_loss = 0
  while not run.is_over() {
    (tick, lost) = (run.now, total(run.network.traffic, tally => tally.lost))
    run.tick()
    if total(run.network.traffic, tally => tally.lost) > lost { last_loss = tick }
  }

  expect last_loss == 402
}

test "each crash happens, or is still waiting for its message when the faults stop" (
  seed: Int,
  crashes: u8,
) {
  scenario = Scenario { ..calm, seed, crashes }
  network = run_faults(scenario).network
  happened = total(network.traffic, tally => tally.crashes)
  expect happened + network.crashes_due.values().sum() == crashes
  expect total(scenario.run().traffic, tally => tally.crashes) == happened
}

test "crashes strike at every stage, all through the run" {
  workload = Workload { ..calm.workload, blocks: 300, ticks: 4000, deleted: 60 }
  var run = Run(Scenario { ..calm, workload, crashes: 200, drill_every: 1000 })
  var crashed = 0
  for quarter in 1..=4 {
    while run.now < quarter * 1000 { run.tick() }
    so_far = total(run.network.traffic, tally => tally.crashes)
    expect so_far - crashed >= 25
    crashed = so_far
  }

  expect run.network.traffic.by_stage.all(tally => tally.crashes > 0)
}

test "a node that's down does nothing, and nothing is done to it" (seed: Int) {
  workload = Workload { ..calm.workload, hot: 30, deleted: 50 }
  var run = Run(Scenario { ..calm, seed, workload, crashes: 40 })
  while not run.is_over() {
    before = copy run
    run.tick()
    for id, restart in before.network.restarts {
      if restart == before.now { continue }  // It's back, though it may have crashed again since.
      node = run.cluster.nodes[id]
      expect node.kept == before.cluster.nodes[id].kept
      expect node.spares == before.cluster.nodes[id].spares
      for packet, letter in run.cluster.in_flight {
        if letter.message is :offer(_, offer) and offer.block.keeper == id {
          expect before.cluster.in_flight.has(packet)
        }
      }
    }
  }
}

// Each of these requests gets one reply, so the replies count the deliveries.
test "a request is answered as often as it was sent or repeated, less the times that it was lost" (
  seed: Int,
  faults: Faults,
) {
  workload = Workload { ..calm.workload, deleted: 50 }
  traffic = Scenario { ..calm, seed, faults, workload }.run().traffic
  for (request, reply) in [(Stage.discard, Stage.discarded), (Stage.gone, Stage.unpinned)] {
    asked = traffic.at(request)
    expect traffic.at(reply).sent == asked.sent + asked.repeated - asked.lost
  }
}

test "the seed changes the client's blocks, the network's luck and the times of the crashes" {
  scenario = Scenario { ..calm, crashes: 9 }
  var one = Run(scenario), other = Run(Scenario { ..scenario, seed: 2 })
  expect one.crashes_at != other.crashes_at
  expect final_census(one.scenario).live_bytes != final_census(other.scenario).live_bytes

  other.client = copy one.client
  other.crashes_at = copy one.crashes_at
  while not one.is_over() { one.tick() }
  while not other.is_over() { other.tick() }
  expect one.network.traffic != other.network.traffic
}

test "progress is noted after each tenth of the ticks, and at the end" {
  var run = Run(calm), expected = List<Snapshot>()
  while not run.is_over() {
    run.tick()
    if (run.now <= 400 and run.now % 40 == 0) or run.is_over() {
      expected.push(Snapshot { tick: run.now, census: Census.of(run.cluster) })
    }
  }

  expect calm.run().timeline == expected
}

test "a run is given the time to finish, however long blocks take to go cold or hold out" {
  (cold_after, patience, blocks) = each((40, 5000, 1), (9000, 400, 600))
  census = final_census(Scenario {
    ..calm,
    policy: Policy { ..calm.policy, cold_after, patience },
    workload: Workload { ..calm.workload, blocks, ticks: max(400, cold_after + 1000) },
    drill_every: 1000,
  })

  expect census.grouped_blocks == blocks
}

test "blocks that go cold after the faults stop are converted, whatever the network's luck" {
  (seed, late) = (each(1..=3), each(0, 10))
  census = final_census(Scenario {
    ..calm,
    seed,
    policy: Policy { ..calm.policy, cold_after: 200 },
    workload: Workload { ..calm.workload, ticks: 100, deleted: 30 },
    faults: Faults { late },
  })

  expect census.grouped_blocks == census.live_blocks > 0
}

test "a run doesn't end between a block's going cold and its first offer" {
  policy = Policy { ..calm.policy, cold_after: 201 }
  workload = Workload { ..calm.workload, ticks: 190 }
  expect final_census(Scenario { ..calm, policy, workload }).grouped_blocks == 60
}

test "a long wait for the first cold block is skipped, and hot blocks stay hot through it" {
  workload = Workload { ..calm.workload, hot: 30 }
  policy = Policy { ..calm.policy, cold_after: each(999_999_979, 1_000_000_000) }
  findings = Scenario { ..calm, policy, workload }.run()
  census = findings.last_snapshot().census
  expect findings.is_sound() and findings.drills < 100
  expect 0 < census.grouped_blocks < 60
  expect census.grouped_blocks == final_census(Scenario { ..calm, workload }).grouped_blocks
}

test "the clock skips only time in which no block is cold and nothing is on its way" (draw: Draw) {
  var run = Run(draw.scenario())
  while not run.is_over() {
    next = run.now + 1
    run.tick()
    if run.now != next {
      expect draw.ticks < next < run.now <= draw.cold_after
      expect run.cluster.in_flight.is_empty() and run.client.is_done()
    }
  }
}

// The census finds a group's members from its encoder. This goes by the keepers' pins instead.
fn expect_true_census(cluster: Cluster) {
  var grouped = 0, holes = 0, on_disks = 0
  for _, node in cluster.nodes {
    for _, kept in node.kept {
      on_disks += kept.bytes.size
      if kept.pins.any(group => is_active(cluster, group)) {
        if kept.is_deleted() { holes += 1 } else { grouped += 1 }
      }
    }

    for _, bytes in node.spares { on_disks += bytes.size }
    for _, sealed in node.encoder.sealed { on_disks += sealed.group.parity.size }
  }

  census = Census.of(cluster)
  expect (census.grouped_blocks, census.holes, census.stored_bytes()) == (grouped, holes, on_disks)
}

fn is_active(cluster: Cluster, group: GroupId) -> Bool {
  cluster.nodes[group.encoder].encoder.sealed.has(group)
}

test "a row of progress would be true in any tick, and not just at the end" (draw: Draw) {
  set_time_limit(120s)
  var run = Run(Scenario { ..draw.scenario(), drill_every: 1_000_000 })
  while not run.is_over() {
    run.tick()
    expect_true_census(run.cluster)
  }
}

// A loss that fits any drawn run, once it's scaled to that run's racks and ticks.
data DrawnLoss { rack: u8, at: Percent, replace_after: DrawnTime }

fn DrawnLoss.fitted_to(self, scenario: Scenario) -> RackLoss {
  RackLoss {
    rack: Int(@rack) % scenario.policy.racks,
    at: (scenario.workload.ticks - 1) * @at / 100,
    replace_after: @replace_after,
  }
}

test "with any options, a lost rack is repaired, nothing deleted returns, and the work is done" (
  draw: Draw,
  loss: DrawnLoss,
) {
  set_time_limit(120s)
  var run = Run(draw.scenario(loss))
  while not run.is_over() {
    run.tick()
    expect_no_revival(run.cluster)
  }

  run.finish()
  expect run.findings.is_sound() and run.findings.damage is not none
  expect_tidy(run.cluster, run.client.hot.keys())

  census = Census.of(run.cluster)
  unharmed = final_census(draw.scenario())
  expect (census.live_bytes, census.spare_bytes) == (unharmed.live_bytes, unharmed.spare_bytes)
}

fn bytes_on(cluster: Cluster, rack: Int) -> Int {
  cluster.nodes.values().filter(node => node.encoder.node.rack == rack).sum(node => {
    node.kept.values().sum(kept => kept.bytes.size)
      + node.spares.values().sum(bytes => bytes.size)
      + node.encoder.sealed.values().sum(sealed => sealed.group.parity.size)
  })
}

test "a loss destroys what its rack had as the tick began, and keeps it down for just that long" (
  draw: Draw,
  drawn: DrawnLoss,
) {
  set_time_limit(120s)
  var run = Run(draw.scenario(drawn))
  loss = run.scenario.rack_loss else panic("it has a loss")
  while run.now < loss.at { run.tick() }
  expect run.findings.damage is none
  held = bytes_on(run.cluster, loss.rack)

  while run.now < loss.replaced_at() {
    run.tick()
    expect bytes_on(run.cluster, loss.rack) == 0 and run.findings.is_unrepaired()
    expect run.network.traffic.at(:survey).sent == 0
    for slot in 0..run.scenario.policy.nodes_per_rack {
      expect run.network.restarts.get(NodeId { rack: loss.rack, slot }) == loss.replaced_at()
    }
  }

  run.tick()
  expect run.findings.damage?.destroyed_bytes == held
}

const calm_loss = Scenario { ..calm, rack_loss: RackLoss { rack: 1, at: 330, replace_after: 30 } }

// Every live block has copies on three racks or a place in a parity, and no parity lacks a member.
// Unlike a run's own check, this goes by the disks alone, and not by what the keepers know.
fn looks_whole(cluster: Cluster) -> Bool {
  var homes = Map<BlockId, Set<Int>>(), grouped = Set<BlockId>()
  for id, node in cluster.nodes {
    for block in node.kept.keys() + node.spares.keys() {
      homes.get_or_insert(block, Set()).add(id.rack)
    }

    for _, sealed in node.encoder.sealed {
      grouped.extend(sealed.group.members.map(member => member.block))
    }
  }

  grouped.all(block => cluster.nodes[block.keeper].kept.has(block))
    and cluster.live.all(block => grouped.has(block) or homes.get(block)?.size == 3)
}

test "a repair ends as soon as the disks are whole and their keepers know, and stays ended" (
  seed: Int,
) {
  workload = Workload { ..calm.workload, hot: 30, deleted: 30, ticks: 1000 }
  var run = Run(Scenario { ..calm_loss, seed, workload }), last_broken = 360
  while not run.is_over() {
    run.tick()
    if not looks_whole(run.cluster) { last_broken = max(last_broken, run.now) }
  }

  // In a calm run, a message takes 3 ticks at most.
  expect run.findings.damage?.repaired_at is some(tick) and last_broken <= tick <= last_broken + 3
}

test "there's an extra drill at the loss and at the repair's end" {
  findings = Scenario { ..calm_loss, drill_every: 1_000_000 }.run()
  exposed = findings.recoveries.exposed
  expect findings.drills == 3 and 0 < exposed <= 60

  drilled = Scenario { ..calm_loss, drill_every: 1 }.run()
  expect drilled.damage == findings.damage and drilled.recoveries.exposed == exposed
  expect drilled.drills == drilled.last_snapshot().tick + 2
}

// What one drill would find now.
fn drilled(cluster: Cluster) -> Outcomes {
  var outcomes = Outcomes {}
  outcomes.drill(cluster, cluster.nodes)
  outcomes
}

// This makes each of a run's counts again, on its own.
fn expect_true_exposure(scenario: Scenario) {
  loss = scenario.rack_loss else panic("it has a loss")
  var run = Run(scenario), drills = List<Outcomes>(), at_replacement = 0
  while not run.is_over() {
    tick = run.now
    if tick == loss.at {
      var wreck = copy run.cluster
      wreck.lose_rack(loss.rack, tick)
      drills.push(drilled(wreck))
    } else if tick == loss.replaced_at() {
      at_replacement = drilled(run.cluster).exposed
    }

    run.tick()
    if run.findings.damage?.repaired_at == tick { drills.push(drilled(run.cluster)) }
    if (tick + 1) % scenario.drill_every == 0 { drills.push(drilled(run.cluster)) }
  }

  most = max(at_replacement, drills.map(drill => drill.exposed).max() else 0)
  expect run.findings.recoveries.exposed == most

  // The count at the replacement isn't a drill.
  expect run.findings.drills == drills.size
  expect run.findings.recoveries.intact == drills.sum(drill => drill.intact)
  expect run.findings.recoveries.from_spare == drills.sum(drill => drill.from_spare)
  expect run.findings.recoveries.from_parity == drills.sum(drill => drill.from_parity)
}

test "with any options, the exposed blocks are the most that any one count finds" (
  draw: Draw,
  loss: DrawnLoss,
  drill_every: Interval,
) {
  set_time_limit(120s)
  expect_true_exposure(Scenario { ..draw.scenario(loss), drill_every })
}

test "the exposed blocks are the most that any count finds, in whichever tick of a term it's lost" {
  set_time_limit(120s)
  expect_true_exposure(Scenario {
    ..calm,
    workload: Workload { ..calm.workload, deleted: 40 },
    drill_every: each(7, 1_000_000),
    rack_loss: RackLoss { rack: 1, at: each(160..160 + term_ticks), replace_after: each(0, 3, 60) },
  })
}

test "a repair that never ends fails the run at its deadline" {
  var run = Run(Scenario { ..calm_loss, workload: Workload { ..calm.workload, hot: 100 } })
  while not run.is_over() {
    if run.now > 330 {
      run.network = Network(random.new(1), Faults { loss: 100 }, has_loss: true)
    }

    run.tick()
  }

  expect run.findings.is_unrepaired() and not run.findings.has_settled
}

test "a repair's messages meet every fault, and crashes strike at each of their stages" {
  traffic = Scenario {
    ..calm_loss,
    workload: Workload { ..calm.workload, blocks: 600, ticks: 4000 },
    faults: Faults { loss: 30, repeat: 30 },
    crashes: 200,  // enough that some are aimed at each kind of message before the loss
    drill_every: 1000,
    rack_loss: RackLoss { rack: 1, at: 2500, replace_after: 30 },
  }.run().traffic

  for stage in [Stage.survey, :inventory, :fetch, :fetched, :rebuild, :encoded] {
    tally = traffic.at(stage)
    expect tally.lost > 0 and tally.repeated > 0 and tally.crashes > 0
  }
}

test "the client has repeated its deletions before any replacement hears of those blocks" {
  set_time_limit(120s)
  workload = Workload { ..calm.workload, blocks: 200, deleted: 60 }
  rack_loss = RackLoss { rack: 1, at: 330, replace_after: each(0, 10, 29, 30) }
  var run = Run(Scenario { ..calm, seed: each(1..=3), workload, crashes: each(0, 100), rack_loss })
  while not run.is_over() {
    run.tick()
    expect_no_revival(run.cluster)
  }
}

fn Scenario.erasing_after(self, ticks: Size) -> Scenario {
  Scenario { ..self, policy: Policy { ..@policy, erase_after: ticks } }
}

// A slow model of a run's stays, which reads the client's plans before every tick, and every disk
// after it.
data StayModel {
  asked_at: Map<BlockId, Int> = Map(),
  deleted_at: Map<BlockId, Int> = Map(),
  longest: Int = 0,
  longest_since_deletion: Int = 0,  // This leaves out the wait for a keeper, as --erase-after does.
  // It can't see a lost block that's put back and removed within one tick, so this counts those
  // that might be.
  longest_possible: Int = 0,
}

fn StayModel.tick(edit self, edit run: Run) {
  tick = run.now
  for action in run.client.agenda.get(tick) else [] {
    if action is :delete(block) { _ = @asked_at.get_or_insert(block, tick) }
  }

  run.tick()
  for block, _ in run.cluster.written {
    if not run.cluster.live.has(block) { _ = @deleted_at.get_or_insert(block, tick) }
  }

  for _, node in run.cluster.nodes {
    for block, _ in node.kept { @see(block, tick) }
    for block, _ in node.spares { @see(block, tick) }
    for _, sealed in node.encoder.sealed {
      for member in sealed.group.members { @see(member.block, tick) }
    }

    if run.findings.damage is not none {
      awaited = node.encoder.gathering.values().flat_map(gathering => gathering.awaited)
      for block in node.repair.missing.keys() + awaited {
        @longest_possible = max(@longest_possible, stay_since(@asked_at.get(block), tick))
      }
    }
  }
}

fn StayModel.see(edit self, block: BlockId, tick: Int) {
  @longest = max(@longest, stay_since(@asked_at.get(block), tick))
  @longest_since_deletion = max(@longest_since_deletion, stay_since(@deleted_at.get(block), tick))
}

// A block that's on a disk after a tick can't go before the next.
fn stay_since(start: Int?, tick: Int) -> Int {
  if start is some(first) { tick + 1 - first } else { 0 }
}

fn expect_erasure_with_true_stay(scenario: Scenario) {
  var run = Run(scenario), model = StayModel {}
  while not run.is_over() {
    model.tick(edit run)
    expect_no_revival(run.cluster)
  }

  run.finish()
  expect run.findings.is_sound() and run.cluster.deleted_at == model.deleted_at
  expect run.cluster.asked_at == model.asked_at
  expect_tidy(run.cluster, run.client.hot.keys())
  expect run.findings.longest_stay is some(stay)
    and model.longest <= stay <= max(model.longest, model.longest_possible)
}

test "with any options, every deleted block is erased, and the longest stay is the true one" (
  draw: Draw,
  loss: DrawnLoss?,
  erase_after: DrawnTime,
) {
  set_time_limit(120s)
  expect_erasure_with_true_stay(draw.scenario(loss, erase_after))
}

// With few blocks and much trouble, the longest stay is often one that waited for its keeper.
test "the longest stay counts from the client's request, whatever has become of the keeper" (
  seed: Int,
  hot: Percent,
  loss: DrawnLoss?,
) {
  set_time_limit(120s)
  expect_erasure_with_true_stay(Scenario {
    ..calm,
    seed,
    policy: Policy { ..calm.policy, nodes_per_rack: 1, erase_after: 0 },
    workload: Workload { ..calm.workload, blocks: 8, hot, deleted: 100 },
    crashes: 100,
    rack_loss: loss.map(drawn => drawn.fitted_to(calm)),
  })
}

fn expect_same_until_time_is_up(scenario: Scenario, erase_after: Size) {
  var plain = Run(scenario), erasing = Run(scenario.erasing_after(erase_after))
  var model = StayModel {}
  while not plain.is_over() {
    plain.tick()
    model.tick(edit erasing)
    if model.longest_since_deletion > erase_after { return }
    expect erasing.network.traffic == plain.network.traffic
    if plain.is_over() and Census.of(plain.cluster).holes > 0 {
      expect not erasing.is_over()
      return
    }

    expect erasing.now == plain.now and erasing.findings == plain.findings
  }
}

test "until a block's time is up, a run goes just as it does with no erasure" (
  draw: Draw,
  loss: DrawnLoss?,
  erase_after: DrawnTime,
) {
  set_time_limit(120s)
  expect_same_until_time_is_up(draw.scenario(loss), erase_after)
}

const calm_deletions = Scenario { ..calm, workload: Workload { ..calm.workload, deleted: 30 } }

test "a run goes just as it does with no erasure up to where that would end, and then waits" (
  seed: Int,
) {
  expect_same_until_time_is_up(Scenario { ..calm_deletions, seed, crashes: 9 }, 5000)
}

// With no faults, a hole goes in at most a round for its keeper to wake, a term for the survivors'
// offers, a round for the match, and another for the messages.
const erasure_ticks = 3 * round_ticks + term_ticks

// A survivor that's deleted as it moves leaves its old group a round later. That's still well
// within the 300 ticks that are promised.
const busy_erasure_ticks = erasure_ticks + round_ticks

test "no other option puts an erasure off" (draw: Draw, erase_after: DrawnTime) {
  set_time_limit(120s)
  var run = Run(Draw { ..draw, faults: Faults {}, crashes: 0 }.scenario(erase_after: erase_after))
  while not run.is_over() {
    run.tick()

    is_busy = run.now <= draw.ticks + 1 + erasure_ticks
    for _, node in run.cluster.nodes {
      for block in blocks_on(node) {
        if run.cluster.deleted_at.get(block) is some(tick) {
          expect run.now
            <= tick + erase_after + if is_busy { busy_erasure_ticks } else { erasure_ticks }
        }
      }
    }
  }
}

type WideWidth = Int where 1 <= it <= 40

// There are enough blocks here that a deletion spoils many a group as it's being made.
test "with no faults, a deleted block goes soon after its time is up, even amid deletions" (
  draw: Draw,
  width: WideWidth,
  erase_after: DrawnTime,
) {
  set_time_limit(120s)
  drawn = draw.scenario()
  findings = Scenario {
    ..drawn,
    policy: Policy {
      ..drawn.policy,
      racks: max(3, width + 1 + draw.extra_racks),
      width,
      erase_after,
    },
    workload: Workload {
      ..drawn.workload,
      blocks: 150 + 2 * draw.blocks,
      ticks: 600 + draw.ticks,
      hot: draw.hot / 2,
      deleted: 100 - draw.deleted / 2,
    },
    faults: Faults {},
    crashes: 0,
    drill_every: 500,
  }.run()

  expect findings.is_sound()
  expect findings.longest_stay is some(stay) and stay <= erase_after + busy_erasure_ticks
}

test "an erasure doesn't wait for a sparse group, for patience or for the client to be done" {
  policy = Policy { ..calm.policy, patience: 3000, regroup_at: each(1, 40, 100) }
  workload = Workload { ..calm_deletions.workload, ticks: 2000 }
  erase_after = each(0, 300)
  findings = Scenario { ..calm, policy, workload }.erasing_after(erase_after).run()
  expect findings.longest_stay is some(stay) and erase_after < stay <= erase_after + erasure_ticks
}

test "a run waits for a time that's up long after all else is done" {
  policy = Policy { ..calm.policy, regroup_at: 100 }
  findings = Scenario { ..calm_deletions, policy }.erasing_after(9000).run()
  expect findings.is_sound() and findings.last_snapshot().census.deleted_bytes == 0
  expect findings.longest_stay is some(stay) and 9000 < stay <= 9000 + erasure_ticks
}

test "a long wait for the first cold block doesn't lengthen a stay" {
  policy = Policy { ..calm.policy, cold_after: 1_000_000_000 }
  findings = Scenario { ..calm_deletions, policy }.erasing_after(each(0, 5000)).run()
  expect findings.is_sound() and findings.longest_stay is some(stay) and stay <= round_ticks + 6
}

test "a run whose holes are never erased is unfinished, and their stays count to its end" {
  policy = Policy { ..calm.policy, regroup_at: 100 }
  var run = Run(Scenario { ..calm_deletions, policy }.erasing_after(1000)), model = StayModel {}
  while not run.is_over() {
    if run.now >= 1000 { run.network = Network(random.new(1), Faults { loss: 100 }) }
    model.tick(edit run)
  }

  run.finish()
  expect not run.findings.is_sound() and run.now == run.scenario.settling_deadline()
  expect run.findings.longest_stay == model.longest and model.longest >= run.now - 400
}

// The most that a rack that's down may delay work that doesn't need it.
const detour_ticks = 800

// Runs a scenario with no other faults up to a tick, with a rack that's still down by then.
fn during_outage(scenario: Scenario, loss: RackLoss, until: Int) -> Run {
  rack_loss = RackLoss { ..loss, replace_after: until }
  var run = Run(Scenario { ..scenario, faults: Faults {}, crashes: 0, drill_every: 500, rack_loss })
  while run.now < until { run.tick() }
  expect not run.findings.has_broken_rule()
  run
}

// The blocks that have no group, or have a sparse one, though their keepers are up.
fn blocks_that_want_groups(run: Run) -> List<BlockId> {
  cluster = run.cluster
  cluster.live.keys().filter(block => {
    kept = cluster.nodes[block.keeper].kept.get(block) else return false
    seat = kept.cover else return not run.client.hot.has(block)
    sealed = cluster.nodes[seat.group.encoder].encoder.sealed.get(seat.group) else return false
    width = sealed.group.members.size
    (width - sealed.seats.size) * 100 >= width * cluster.policy.regroup_at
  })
}

// The rack has an extra copy, a parity or a companion that the block's keeper has to hear from.
fn waits_for_rack(cluster: Cluster, kept: Kept, rack: Int) -> Bool {
  kept.spares.any(holder => holder.rack == rack) or kept.pins.any(group => {
    sealed =
      cluster.nodes[group.encoder].encoder.sealed.get(group) else return group.encoder.rack == rack
    sealed.seats.any(seat => seat.block.keeper.rack == rack)
  })
}

fn expect_work_is_done_without_rack(scenario: Scenario, loss: RackLoss) {
  policy = scenario.policy
  waits = max(policy.cold_after + policy.patience, policy.erase_after else 0)
  run = during_outage(scenario, loss, scenario.workload.ticks + waits + detour_ticks)
  expect blocks_that_want_groups(run) == []
  if policy.erase_after is none { return }
  for _, node in run.cluster.nodes {
    for _, kept in node.kept {
      expect not kept.is_deleted() or waits_for_rack(run.cluster, kept, loss.rack)
    }
  }
}

test "with any options, work that needs nothing from a lost rack is done while it's down" (
  draw: Draw,
  loss: DrawnLoss,
  erase_after: DrawnTime?,
) {
  set_time_limit(120s)
  scenario = draw.scenario(erase_after: erase_after)
  expect_work_is_done_without_rack(scenario, loss.fitted_to(scenario))
}

test "work that needs nothing from a lost rack is done, in whichever tick of a term it's lost" {
  set_time_limit(120s)
  loss = RackLoss { rack: each(0, 3), at: each(160..160 + term_ticks), replace_after: 0 }
  expect_work_is_done_without_rack(calm_deletions.erasing_after(0), loss)
}

test "blocks that were joining a lost rack's groups join others" {
  policy = Policy { ..calm.policy, cold_after: 0 }
  workload = Workload { ..calm.workload, ticks: 80 }
  loss = RackLoss { rack: each(0, 3), at: each(60..70), replace_after: 0 }
  expect_work_is_done_without_rack(Scenario { ..calm, policy, workload }, loss)
}

test "blocks that can fill a group without a lost rack don't have to run out of patience" (
  seed: Int,
  loss: DrawnLoss,
) {
  set_time_limit(120s)
  policy = Policy { ..calm.policy, racks: 6, patience: 1_000_000 }
  scenario = Scenario { ..calm_deletions, seed, policy }
  run = during_outage(scenario, loss.fitted_to(scenario), calm.workload.ticks + detour_ticks)
  expect Set.of(blocks_that_want_groups(run).map(block => block.keeper.rack)).size < policy.width
}
