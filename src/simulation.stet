// One whole run: the client works while faults strike, then the faults stop and the nodes finish.
import random
import ./audit { Breaches, Census }
import ./client { Client, Workload }
import ./cluster { Cluster }
import ./ids { BlockId }
import ./network { Faults, Network, Traffic }
import ./policy { Policy, Positive, round_ticks, term_ticks }
import ./recovery { Outcomes, count_exposed }
import ./safety { is_covered, record }
import ./stays { blocks_on, holds }

const snapshot_count = 10

// Each of these draws from its own stream of the seed, so that faults don't change the workload.
const client_stream = 0
const network_stream = 1
const crash_stream = 2

// The time that a run allows for the nodes' work, on top of the waits that its options set. The
// slowest step is a stalled offer, which takes 8 terms. This has room for several in a row, since a
// run that's cut short is called a failure, and one that finishes doesn't use the rest.
const settling_margin = 50 * term_ticks

// A rack that's lost for real. Racks are numbered from 0 here.
pub data RackLoss { rack: Int, at: Size, replace_after: Size }

pub fn RackLoss.replaced_at(self) -> Int { @at + @replace_after }

pub data Scenario {
  seed: Int,
  policy: Policy,
  workload: Workload,
  faults: Faults,
  crashes: Size,
  drill_every: Positive,
  rack_loss: RackLoss? = none,
}

pub data Snapshot { tick: Int, census: Census }

// What a rack's loss did, and what its repair cost.
pub data Damage {
  destroyed_bytes: Int,
  exposed_blocks: Size = 0,  // the most that any one count found
  repair_bytes: Int = 0,     // sent in the whole run, so they're filled in as it finishes
  repaired_at: Int? = none,
}

pub data Findings {
  timeline: List<Snapshot> = [],  // The last is the end of the run.
  traffic: Traffic = Traffic {},
  drills: Int = 0,
  recoveries: Outcomes = Outcomes {},
  breaches: Breaches = Breaches {},
  damage: Damage? = none,
  longest_stay: Int? = none,  // of a deleted block, if they have to be erased
  has_settled: Bool = false,
}

pub fn Findings.last_snapshot(self) -> Snapshot {
  @timeline.last() else panic("a run ends with a snapshot")
}

pub fn Findings.has_broken_rule(self) -> Bool {
  @recoveries.failed != 0 or @breaches != Breaches {}
}

pub fn Findings.is_unrepaired(self) -> Bool {
  @damage is some(damage) and damage.repaired_at is none
}

pub fn Findings.is_sound(self) -> Bool {
  @has_settled and not @has_broken_rule() and not @is_unrepaired()
}

fn Findings.drill(edit self, cluster: Cluster) {
  found = recovery.drill(cluster, cluster.nodes)
  @drills += 1
  @recoveries = @recoveries.plus(found.outcomes)
  @note_exposed(found.exposed_blocks)
  @breaches.inspect(cluster, cluster.nodes)
}

// No block is exposed until a rack has been lost.
fn Findings.note_exposed(edit self, count: Int) {
  if edit @damage is some(damage) { damage.exposed_blocks = max(damage.exposed_blocks, count) }
}

fn Findings.take_snapshot(edit self, cluster: Cluster, tick: Int) {
  @timeline.push(Snapshot { tick, census: Census.of(cluster) })
}

// By this time a block has had long enough to go cold, wait for a group, wait for a second, and be
// erased.
fn Scenario.settling_deadline(self) -> Int {
  last_upset = max(@workload.ticks, @rack_loss?.replaced_at() else 0)
  waits = @policy.cold_after + 2 * @policy.patience + (@policy.erase_after else 0)
  last_upset + waits + settling_margin
}

// A run that's under way. Tests step through one, and look at it between its ticks.
pub type Run {
  pub readonly scenario: Scenario,
  pub readonly cluster: Cluster,
  pub readonly client: Client,
  pub readonly network: Network,
  crashes_at: Map<Int, Int>,  // how many crashes to plan, by tick
  last_busy: Int,             // the latest tick with work in it, or the last with faults
  pub readonly now: Int = 0,
  pub readonly findings: Findings = Findings {},
}
  // A repair is said to have ended only if the cluster can lose any rack again, and drills are
  // strict.
  claim @findings.damage?.repaired_at is none or not @cluster.is_degraded
  // There's a record of the damage from the loss on, so every count of exposed blocks has a home.
  claim (@findings.damage is none) == (@cluster.lost_rack is none)

pub fn Run.new(scenario: Scenario) -> Run {
  ticks = scenario.workload.ticks
  var rng = random.stream(scenario.seed, crash_stream), crashes_at = Map<Int, Int>()
  for _ in 0..scenario.crashes { crashes_at.increment(rng.below(ticks)) }

  Run {
    scenario,
    cluster: Cluster(scenario.policy),
    client: Client(random.stream(scenario.seed, client_stream), scenario.workload),
    network: Network(
      random.stream(scenario.seed, network_stream),
      scenario.faults,
      scenario.rack_loss is not none,
    ),
    crashes_at,
    last_busy: ticks,
  }
}

pub fn Run.is_over(self) -> Bool {
  @findings.has_settled or @now >= @scenario.settling_deadline()
}

fn Run.schedule_faults(edit self) {
  for _ in 0..(@crashes_at.get(@now) else 0) { @network.plan_crash() }
  if @now == @scenario.workload.ticks { @network.stop_faults() }
}

// Lets the network, the client and the nodes each do what's due in this tick.
fn Run.work(edit self) {
  claim @cluster.is_degraded == old @cluster.is_degraded
  claim @cluster.lost_rack == old @cluster.lost_rack

  @network.advance(edit @cluster, @now)
  @client.act(edit @cluster, @network, @now)
  if @now % round_ticks == 0 { @start_round() }
}

fn Run.start_round(edit self) {
  for node in @cluster.nodes.keys() {
    if @network.is_up(node) {
      packets = @cluster.wake(node, @now)
      @network.post(@cluster, packets, @now)
    }
  }
}

fn Run.lose_or_replace_rack(edit self) {
  claim if succeeds { @findings.adds_drills_to(old @findings) }

  loss = @scenario.rack_loss else return
  if @now == loss.at { @lose_rack(loss) }
  if @now == loss.replaced_at() {
    @findings.note_exposed(count_exposed(@cluster))
    @client.repeat_deletions(loss.rack, @now)
  }
}

fn Run.lose_rack(edit self, loss: RackLoss) {
  stored = Census.of(@cluster).stored_bytes()
  @cluster.lose_rack(loss.rack, @now)
  for node in @cluster.nodes.keys() {
    if node.rack == loss.rack { @network.take_down(node, loss.replaced_at()) }
  }

  @findings.damage = Damage { destroyed_bytes: stored - Census.of(@cluster).stored_bytes() }
  @findings.drill(@cluster)
}

// No repair can end before the rack is back, since only its replacements bring the news of the
// loss.
fn Run.watch_repair(edit self) {
  claim if succeeds { @findings.adds_drills_to(old @findings) }

  if edit @findings.damage is some(damage) and @cluster.try_to_end_repair() {
    damage.repaired_at = @now
    @findings.drill(@cluster)
  }
}

// Drills and takes a snapshot, if either is due.
fn Run.observe(edit self) {
  claim if succeeds { @findings.adds_drills_to(old @findings) }

  ticks = @scenario.workload.ticks
  if @now % @scenario.drill_every == 0 { @findings.drill(@cluster) }
  if @now <= ticks and @now % ticks.ceil_div(snapshot_count) == 0 {
    @findings.take_snapshot(@cluster, @now)
  }
}

// An active parity covers every live block that the client has stopped reading.
spec fn Run.has_grouped_unread_blocks(self) -> Bool {
  every block in @cluster.live {
    @client.hot.has(block)
      or (record(@cluster.nodes, block)?.cover is some(seat) and is_covered(@cluster.nodes, seat))
  }
}

// If deleted blocks have to be erased, no disk has one, as a copy or in a parity.
spec fn Run.has_erased_deleted_blocks(self) -> Bool {
  @scenario.policy.erase_after is none or every _, node in @cluster.nodes {
    every block: BlockId { @cluster.live.has(block) or not holds(node, block) }
  }
}

spec fn Run.is_done(self) -> Bool {
  opaque

  @network.is_idle()
    and @client.is_done()
    and not @cluster.is_degraded
    and @has_grouped_unread_blocks()
    and @has_erased_deleted_blocks()
}

fn Run.has_blocks_to_convert(self) -> Bool {
  claim result or @cluster.is_degraded or @has_grouped_unread_blocks()

  @cluster.live.any(block => {
    not @client.hot.has(block) and @cluster.nodes[block.keeper].kept[block].cover is none
  })
}

fn Run.has_blocks_to_erase(self) -> Bool {
  claim result or @has_erased_deleted_blocks()

  @scenario.policy.erase_after is not none
    and @cluster.nodes.any((_, node) => blocks_on(node).any(block => not @cluster.live.has(block)))
}

// Notes any work that's left, and says whether there has been none for over a term.
fn Run.watch_for_quiet(edit self) -> Bool {
  // A node with anything left to do speaks at least once a term.
  if not (@network.is_idle() and @client.is_done()) { @last_busy = max(@last_busy, @now) }
  if @now - @last_busy <= term_ticks { return false }

  // Only a hole that's waiting for its time is silent. That counts as work, so it's never skipped.
  // Finding one reads every disk, so this comes last.
  if not @has_blocks_to_erase() { return true }
  @last_busy = @now
  false
}

fn Run.settle_or_skip_ahead(edit self) {
  claim if @findings.has_settled { @is_done() }

  is_quiet = @watch_for_quiet()
  @findings.has_settled = is_quiet and not @cluster.is_degraded and not @has_blocks_to_convert()

  // Quiet nodes may just be waiting for blocks to go cold, and none can before this tick.
  if is_quiet and not @findings.has_settled { @now = max(@now, @scenario.policy.cold_after) }
}

pub fn Run.tick(edit self) {
  claim if succeeds { @findings.adds_drills_to(old @findings) }
  claim if @findings.has_settled { @is_done() }

  @schedule_faults()
  @lose_or_replace_rack()
  @work()
  @watch_repair()
  @now += 1
  @observe()
  @settle_or_skip_ahead()
}

pub fn Run.finish(edit self) {
  claim if succeeds { @findings.adds_drills_to(old @findings) }

  if @now % @scenario.drill_every != 0 { @findings.drill(@cluster) }
  @findings.take_snapshot(@cluster, @now)
  @findings.traffic = @network.traffic
  if edit @findings.damage is some(damage) { damage.repair_bytes = @network.repair_bytes }
  if @scenario.policy.erase_after is not none {
    @findings.longest_stay = @cluster.longest_stay_by(@now)
  }
}

// The findings have every failure, exposed block and breach that has been seen so far.
spec fn Findings.hides_nothing(self) -> Bool {
  every recovery.drill(_, _) returned found {
    @recoveries.failed >= found.outcomes.failed
      and (@damage?.exposed_blocks else 0) >= found.exposed_blocks
  }
    and every Breaches.inspect(seen) returned _ {
      @breaches.shared_racks >= seen.shared_racks
        and @breaches.missing_members >= seen.missing_members
    }
}

// They're the earlier findings, with each drill that has been made since.
spec fn Findings.adds_drills_to(self, earlier: Findings) -> Bool {
  @drills == earlier.drills + recovery.drill.calls.size
    and @drills == earlier.drills + Breaches.inspect.calls.size
    and @recoveries.failed == earlier.recoveries.failed + failures_in_drills()
    and @recoveries.failed >= earlier.recoveries.failed
    and (@damage?.exposed_blocks else 0) >= (earlier.damage?.exposed_blocks else 0)
    and @breaches.shared_racks >= earlier.breaches.shared_racks
    and @breaches.missing_members >= earlier.breaches.missing_members
    and @hides_nothing()
}

spec fn failures_in_drills() -> Int {
  recovery.drill.calls.sum(call => call.result?.outcomes.failed else 0)
}

pub fn Scenario.run(self) -> Findings {
  // The nodes are proved safe, so no test of a run can tell whether its drills would notice a
  // fault. Each drill that's reported tried the recoveries and inspected the groups, on the real
  // disks.
  claim if succeeds {
    result.drills == recovery.drill.calls.size and result.drills == Breaches.inspect.calls.size
  }

  claim before recovery.drill(cluster, nodes) { identical(nodes, cluster.nodes) }
  claim before Breaches.inspect(_, cluster, nodes) {
    identical(nodes, cluster.nodes)
      and last recovery.drill(drilled, _) returned _
      and identical(drilled, cluster)
  }

  claim if succeeds {
    result.hides_nothing() and result.recoveries.failed == failures_in_drills()
  }

  // It's only called settled if nothing was left to do, so the report never passes off a
  // half-converted archive as the end result.
  claim if succeeds and result.has_settled { last Run.tick(ended) returned _ and ended.is_done() }

  // The network is given just the faults that were asked for.
  claim before Network.new(_, faults, _) { faults == @faults }

  var run = Run(self)
  while not run.is_over() {
    invariant run.findings.adds_drills_to(Findings {})
    invariant if run.findings.has_settled { last Run.tick(ended) returned _ and ended.is_done() }

    run.tick()
  }

  run.finish()
  run.findings
}
