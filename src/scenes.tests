// Small clusters for tests, and a faultless network to run them on.
import ./audit { Census }
import ./cluster { Cluster, Packet }
import ./ids { BlockId, GroupId }
import ./messages { Stage, stage_of }
import ./policy { Policy, round_ticks }
import ./samples { node_on }

pub const small = Policy { racks: 4, nodes_per_rack: 1, width: 3, cold_after: 40, patience: 80 }

// Three blocks, with their keepers on racks 0, 1 and 2. Each has an extra copy on rack 3.
pub fn triplicated(policy: Policy = small) -> Cluster {
  var cluster = Cluster(policy)
  for rack, text in ["ant", "badger", "crow"] {
    _ = cluster.write([node_on(rack), node_on((rack + 1) % 3), node_on(3)], text, 0)
  }

  cluster
}

// Runs the rounds from one time up to another, and calls `after_step` after each delivery. Messages
// of the kind that's `held_up` are left on their way.
fn run_rounds(edit cluster: Cluster, from: Int, to: Int, held_up: Stage?, after_step: fn(Cluster)) {
  for now in from..to by round_ticks {
    for node in cluster.nodes.keys() { _ = cluster.wake(node, now) }
    while first_except(cluster, held_up) is some(packet) {
      _ = cluster.deliver(packet, now)
      cluster.drop(packet)
      after_step(cluster)
    }
  }
}

fn first_except(cluster: Cluster, stage: Stage?) -> Packet? {
  // The adversary leaves thousands of messages in flight, so none is read without need.
  if stage is none { return cluster.in_flight.keys().min() }
  cluster.in_flight
    .filter_map((packet, letter) => if stage_of(letter.message) == stage { none } else { packet })
    .min()
}

pub fn run(edit cluster: Cluster, from: Int, to: Int) {
  run_rounds(edit cluster, from, to, none, _ => {})
}

pub fn run_watched(edit cluster: Cluster, from: Int, to: Int, after_step: fn(Cluster)) {
  run_rounds(edit cluster, from, to, none, after_step)
}

pub fn run_without(edit cluster: Cluster, held_up: Stage, from: Int, to: Int) {
  run_rounds(edit cluster, from, to, held_up, _ => {})
}

pub fn converted(policy: Policy = small) -> Cluster {
  var cluster = triplicated(policy)
  run(edit cluster, 0, 80)
  cluster
}

// The members of each sealed group, by their numbers.
pub fn groups_of(cluster: Cluster) -> List<List<Int>> {
  var groups = List<List<Int>>()
  for _, node in cluster.nodes {
    for _, sealed in node.encoder.sealed {
      groups.push(sealed.group.members.map(member => member.block.number).sorted())
    }
  }

  groups.sorted()
}

pub fn spare_count(cluster: Cluster) -> Int {
  cluster.nodes.map((_, node) => node.spares.size).sum()
}

// The numbers of the blocks whose keepers still have their bytes.
pub fn kept_of(cluster: Cluster) -> List<Int> {
  cluster.nodes.values().flat_map(node => node.kept.map((block, _) => block.number)).sorted()
}

fn is_member(cluster: Cluster, block: BlockId, group: GroupId) -> Bool {
  sealed = cluster.nodes[group.encoder].encoder.sealed.get(group) else return false
  sealed.group.members.any(member => member.block == block)
}

// The warm blocks have three copies and no group, and each other live block is in just one group.
// No group is sparse, there are no holes if they have to be erased, no pin is needless, and nothing
// else takes any space.
pub fn expect_tidy(cluster: Cluster, warm: [BlockId]) {
  var members = 0
  for _, node in cluster.nodes {
    expect node.spares.all((block, _) => warm.has(block)) and node.encoder.retired.is_empty()
    expect node.repair.missing.is_empty() and node.repair.lost_spares.is_empty()
    for block, kept in node.kept {
      expect kept.pins.all(group => is_member(cluster, block, group))
    }

    for _, sealed in node.encoder.sealed {
      width = sealed.group.members.size
      holes = sealed.group.members.count(member => not cluster.live.has(member.block))
      expect F64(holes * 100) / F64(width) < F64(cluster.policy.regroup_at)
      expect width <= cluster.policy.width
      expect not sealed.group.members.any(member => warm.has(member.block))
      members += width
    }
  }

  census = Census.of(cluster)
  expect census.holes == 0 or cluster.policy.erase_after is none
  expect spare_count(cluster) == 2 * warm.size
  expect census.grouped_blocks == census.live_blocks - warm.size
  expect members == census.grouped_blocks + census.holes
  expect kept_of(cluster).size == census.live_blocks + census.holes
}

// No keeper takes a deleted block for a live one, or is about to restore it as one. Nor does it
// have the wrong tick for a deletion.
pub fn expect_no_revival(cluster: Cluster) {
  for _, node in cluster.nodes {
    expect node.kept.all((block, kept) => kept.is_deleted() != cluster.live.has(block))
    expect node.repair.missing.all(
      (block, missing) => missing.is_deleted() != cluster.live.has(block)
    )
    expect node.kept.all((block, kept) => kept.deleted_at == cluster.deleted_at.get(block))
    expect node.repair.missing.all(
      (block, missing) => missing.deleted_at == cluster.deleted_at.get(block)
    )
  }
}
