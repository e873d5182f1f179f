// Runs all the nodes at once under a scheduler that's worse than any real network. It wakes and
// crashes nodes at any time, and may deliver any message that was ever sent, any number of times.
import random
import ./audit { Breaches }
import ./cluster { Cluster, Packet }
import ./ids { BlockId, GroupId, NodeId }
import ./messages { Message }
import ./policy { Policy, round_ticks, term_ticks }
import ./recovery { Outcomes, drill }
import ./scenes { expect_no_revival, expect_tidy, run }

const step_count = 8000

type Adversary {
  cluster: Cluster,
  rng: random.Rng,
  now: Int = 0,
  undelivered: List<Packet> = [],
  // In a lull, how many of the undelivered messages are from before it, and are held back.
  held_back: Size? = none,
  // What each block's keeper has been told about each group, in order.
  histories: Map<BlockId, Map<GroupId, List<Packet>>> = Map(),
  // How often a keeper has heard of a seal from an earlier attempt to join the group it's joining.
  stale_seals: Int = 0,
}

// The block and the group that a message to a keeper is about.
fn subject_of(message: Message) -> (BlockId, GroupId)? {
  match message {
    :pin(group, block, _) | :gone(group, block) => (block, group)
    :sealed(seat) | :sparse(seat) | :evict(seat) | :left(seat) => (seat.block, seat.group)
    else => none
  }
}

fn Adversary.new(seed: u32, erase_after: Size? = none) -> Adversary {
  var rng = random.new(seed)
  racks = rng.between(3, 5)
  policy = Policy {
    racks,
    nodes_per_rack: rng.between(1, 2),
    width: rng.between(2, racks - 1),
    cold_after: 20,
    patience: 80,
    regroup_at: rng.between(1, 60),
    erase_after,
  }

  Adversary { cluster: Cluster(policy), rng }
}

fn Adversary.any_node(edit self) -> NodeId {
  @cluster.policy.node_at(@rng.below(@cluster.policy.node_count()))
}

fn Adversary.write(edit self) {
  policy = @cluster.policy
  racks = @rng.sample(List.filled_by(policy.racks, rack => rack), 3)
  nodes = racks.map(rack => NodeId { rack, slot: @rng.below(policy.nodes_per_rack) })
  size = @rng.below(5)
  _ = @cluster.write([nodes[0], nodes[1], nodes[2]], @rng.bytes(size), @now)
}

fn Adversary.wake(edit self, node: NodeId) { @undelivered.append(@cluster.wake(node, @now)) }

fn Adversary.deliver(edit self, packet: Packet) {
  if @cluster.in_flight[packet].message is :sealed(seat)
      and @cluster.nodes[seat.block.keeper].kept.get(seat.block)?.joining is some(joining)
      and joining.group == seat.group
      and joining != seat {
    @stale_seals += 1
  }

  @undelivered.append(@cluster.deliver(packet, @now))
}

fn Adversary.deliver_first_time(edit self, packet: Packet) {
  if subject_of(@cluster.in_flight[packet].message) is some((block, group)) {
    @histories.get_or_insert(block, Map()).get_or_insert(group, []).push(packet)
  }

  @deliver(packet)
}

// Tells a keeper the start of one group's story again. Some mistakes only show when several old
// messages come back in their order, as a pin and then its seal, which chance hardly ever arranges.
fn Adversary.retell(edit self, block: BlockId) {
  stories = (@histories.get(block) else return).values()
  story = @rng.choice(stories) else return
  for packet in story[..@rng.between(1, story.size)] { @deliver(packet) }
}

// A lull lets groups form and be replaced, so that the next storm finds blocks that have a past.
fn Adversary.step(edit self) {
  if @rng.below(100) == 0 {
    @held_back = if @held_back is none { @undelivered.size } else { none }
  }

  held_back = @held_back else return @storm()
  if @undelivered.size > held_back {
    @deliver_first_time(@undelivered.remove(held_back))
  } else {
    @now += round_ticks
    for node in @cluster.nodes.keys() { @wake(node) }
  }
}

fn Adversary.storm(edit self) {
  @now += @rng.below(2)
  match @rng.below(100) {
    0..=2 => if @cluster.live.size < 8 { @write() }
    3 => if @rng.choice(@cluster.live.keys()) is some(block) { @cluster.delete(block, @now) }
    4 => if @rng.choice(@cluster.live.keys()) is some(block) { @cluster.note_read(block, @now) }
    5 => @cluster.crash(@any_node())
    6..=9 => @wake(@any_node())
    10..=12 => for node in @cluster.nodes.keys() { @wake(node) }
    // Nothing is dropped, so every packet up to the latest can come again.
    13..=29 => if not @cluster.in_flight.is_empty() {
      @deliver(@rng.below(@cluster.in_flight.size))
    }
    30..=39 => if @rng.choice(@cluster.live.keys()) is some(block) { @retell(block) }
    // The rest favors recent messages, or nothing would get done.
    else => if not @undelivered.is_empty() {
      age = @rng.below(min(@undelivered.size, 6))
      @deliver_first_time(@undelivered.remove(@undelivered.size - 1 - age))
    }
  }
}

// The client repeats its deletions before the replacements first wake.
fn Adversary.lose_rack(edit self) {
  rack = @rng.below(@cluster.policy.racks)
  @cluster.lose_rack(rack, @now)
  for block in @cluster.written.keys() {
    if block.keeper.rack == rack and not @cluster.live.has(block) { @cluster.delete(block, @now) }
  }
}

// Returns the recoveries that it made.
fn expect_safe(cluster: Cluster) -> Outcomes {
  outcomes = drill(cluster, cluster.nodes).outcomes
  var breaches = Breaches {}
  breaches.inspect(cluster, cluster.nodes)
  expect outcomes.failed == 0 and breaches == Breaches {}
  outcomes
}

fn expect_storm_is_weathered(take adversary: Adversary) {
  for _ in 0..step_count {
    adversary.step()
    _ = expect_safe(adversary.cluster)
  }

  // Every message that was ever sent is either lost now, or delivered once more by `run`.
  if each(true, false) {
    for packet in adversary.cluster.in_flight.keys() { adversary.cluster.drop(packet) }
  }

  start = adversary.now.round_up(term_ticks)
  run(edit adversary.cluster, start, start + 12 * term_ticks)
  _ = expect_safe(adversary.cluster)
  expect_tidy(adversary.cluster, warm: [])
}

test "the rules hold after every step, and the work is done once the faults stop" (seed: u32) {
  set_time_limit(120s)
  expect_storm_is_weathered(Adversary(seed))
}

fn expect_loss_is_repaired(take adversary: Adversary) {
  for _ in 0..adversary.rng.below(step_count / 2) { adversary.step() }
  adversary.lose_rack()

  // The faults may stop early in the repair, or go on replaying old messages long after it.
  for _ in 0..adversary.rng.below(each(step_count / 20, step_count / 2)) {
    _ = expect_safe(adversary.cluster)
    adversary.step()
    _ = adversary.cluster.try_to_end_repair()
    expect_no_revival(adversary.cluster)
  }

  if each(true, false) {
    for packet in adversary.cluster.in_flight.keys() { adversary.cluster.drop(packet) }
  }

  start = adversary.now.round_up(term_ticks)
  run(edit adversary.cluster, start, start + 16 * term_ticks)
  expect not adversary.cluster.is_degraded or adversary.cluster.try_to_end_repair()
  _ = expect_safe(adversary.cluster)
  expect_no_revival(adversary.cluster)
  expect_tidy(adversary.cluster, warm: [])
}

test "the rules hold at each step after a rack's loss, and it's repaired once the faults stop" (
  seed: u32,
) {
  set_time_limit(120s)
  expect_loss_is_repaired(Adversary(seed))
}

// Every block's time is up soon after the faults stop.
type EraseAfter = Int where 0 <= it <= 200

test "the rules hold at each step of an erasure, and no hole is left once the faults stop" (
  seed: u32,
  erase_after: EraseAfter,
) {
  set_time_limit(120s)
  expect_storm_is_weathered(Adversary(seed, erase_after))
}

test "a rack that's lost amid erasures is repaired, and no hole is left" (
  seed: u32,
  erase_after: EraseAfter,
) {
  set_time_limit(120s)
  expect_loss_is_repaired(Adversary(seed, erase_after))
}

test "the adversary lets repairs rebuild blocks, and end while it's still at work" {
  var ended = 0, rebuilds = 0
  for seed in 0..10 {
    var adversary = Adversary(u32(seed))
    for _ in 0..step_count / 4 { adversary.step() }
    adversary.lose_rack()
    for _ in 0..step_count / 4 {
      adversary.step()
      if adversary.cluster.try_to_end_repair() { ended += 1 }
    }

    if adversary.cluster.in_flight.any((_, letter) => letter.message is :encoded(_, _)) {
      rebuilds += 1
    }
  }

  expect ended >= 8 and rebuilds >= 5
}

test "the adversary lets enough happen to test regrouping and tickets" {
  var regroupings = 0, rebuilt = 0, stale_seals = 0
  for seed in 0..10 {
    var adversary = Adversary(u32(seed))
    for _ in 0..step_count { adversary.step() }
    cluster = adversary.cluster
    stale_seals += adversary.stale_seals
    rebuilt += expect_safe(cluster).from_parity
    regroupings += cluster.in_flight.count(
      (_, letter) => letter.message is :leave(seat, _) and cluster.live.has(seat.block)
    )
  }

  expect regroupings >= 20 and rebuilt >= 20 and stale_seals >= 5
}
