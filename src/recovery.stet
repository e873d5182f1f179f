// Test recoveries. A drill excludes each rack in turn, as if it were lost, gets every live block
// back from the other racks' disks, and compares it with what was written. While a real loss is
// being repaired, it first tries the disks as they are, for which `excluded_rack` is none.
import ./cluster { Cluster }
import ./ids { BlockId, GroupId, NodeId }
import ./node { Node, Nodes }
import ./parity { Group, Member }
import ./safety { record, sealed_group }

// Where a block's bytes may be had.
pub type Source = keeper | spare(NodeId) | parity(GroupId)

// What came of one try at getting a block back.
type Attempt = recovered(Source) | wrong_bytes | no_source

// A tally of attempts. A drill makes one for each block and each rack.
pub data Outcomes { intact: Int = 0, from_spare: Int = 0, from_parity: Int = 0, failed: Size = 0 }

fn Outcomes.add(edit self, attempt: Attempt) {
  match attempt {
    :recovered(:keeper) => @intact += 1
    :recovered(:spare(_)) => @from_spare += 1
    :recovered(:parity(_)) => @from_parity += 1
    :wrong_bytes | :no_source => @failed += 1
  }
}

pub fn Outcomes.plus(self, other: Outcomes) -> Outcomes {
  Outcomes {
    intact: @intact + other.intact,
    from_spare: @from_spare + other.from_spare,
    from_parity: @from_parity + other.from_parity,
    failed: @failed + other.failed,
  }
}

// What one drill found. Several drills' outcomes add up, but their exposed blocks don't, since they
// may be the same ones.
pub data Drill {
  outcomes: Outcomes = Outcomes {},
  exposed_blocks: Int = 0,  // those that a second loss could take, during a repair
}

// Every disk is read through this, so nothing comes from the excluded rack.
fn survivor(nodes: Nodes, excluded_rack: Int?, id: NodeId) -> read Node? {
  if id.rack == excluded_rack { return none }
  nodes.get(id)
}

fn kept_bytes(nodes: Nodes, excluded_rack: Int?, block: BlockId) -> List<u8>? {
  claim result
    == if block.keeper.rack == excluded_rack { none } else { record(nodes, block)?.bytes }

  keeper = try survivor(nodes, excluded_rack, block.keeper)
  (try keeper.kept.get(block)).bytes
}

// The group's other members have all survived, as they went into its parity.
spec fn has_companions(nodes: Nodes, excluded_rack: Int?, block: BlockId, group: Group) -> Bool {
  every other in group.members {
    other.block == block
      or (other.block.keeper.rack != excluded_rack
        and record(nodes, other.block)?.bytes == other.bytes)
  }
}

// The members other than `block` whose keepers can still give their bytes.
fn surviving_companions(
  nodes: Nodes,
  excluded_rack: Int?,
  block: BlockId,
  members: [Member],
) -> List<(BlockId, List<u8>)> {
  members.filter_map(other => {
    if other.block == block { return none }
    (other.block, try kept_bytes(nodes, excluded_rack, other.block))
  })
}

fn rebuilt_bytes(nodes: Nodes, excluded_rack: Int?, block: BlockId, id: GroupId) -> List<u8>? {
  claim if id.encoder.rack == excluded_rack { result is none }
  claim if id.encoder.rack != excluded_rack
      and sealed_group(nodes, id) is some(active)
      and has_companions(nodes, excluded_rack, block, active) {
    every member in active.members {
      if member.block == block { result == member.bytes }
    }
  }

  encoder = (try survivor(nodes, excluded_rack, id.encoder)).encoder
  group = (try encoder.sealed.get(id)).group
  companions = Map.of_pairs(surviving_companions(nodes, excluded_rack, block, group.members))
  group.rebuild(block, companions)
}

// The two have the same disks, apart from one rack's, which may hold anything or be missing.
pub spec fn differ_only_on(rack: Int, nodes: Nodes, other: Nodes) -> Bool {
  every id: NodeId { id.rack == rack or identical(nodes.get(id), other.get(id)) }
}

pub proof fn rebuilding_ignores_the_excluded_rack(
  nodes: Nodes,
  wreck: Nodes,
  excluded_rack: Int,
  block: BlockId,
  id: GroupId,
) {
  require differ_only_on(excluded_rack, nodes, wreck)
  claim rebuilt_bytes(wreck, excluded_rack, block, id)
    == rebuilt_bytes(nodes, excluded_rack, block, id)

  if id.encoder.rack != excluded_rack and sealed_group(nodes, id) is some(group) {
    same_companions(nodes, wreck, excluded_rack, block, group.members)
  }
}

proof fn same_companions(
  nodes: Nodes,
  wreck: Nodes,
  excluded_rack: Int,
  block: BlockId,
  members: [Member],
) {
  require differ_only_on(excluded_rack, nodes, wreck)
  claim surviving_companions(wreck, excluded_rack, block, members)
    == surviving_companions(nodes, excluded_rack, block, members)

  if members.last() is some(last) {
    same_companions(nodes, wreck, excluded_rack, block, members[..members.size - 1])
  }
}

// Returns a block's bytes, or none if this source can't give them without the excluded rack.
pub fn recover(nodes: Nodes, excluded_rack: Int?, block: BlockId, source: Source) -> List<u8>? {
  match source {
    :keeper => kept_bytes(nodes, excluded_rack, block)
    :spare(holder) => (try survivor(nodes, excluded_rack, holder)).spares.get(block)
    :parity(group) => rebuilt_bytes(nodes, excluded_rack, block, group)
  }
}

// Lists each block's sources, cheapest first. A source is listed by the node that has it, so a
// recovery needs no record from the excluded rack.
fn catalog(nodes: Nodes) -> Map<BlockId, List<Source>> {
  var sources = Map<BlockId, List<Source>>()
  for _, node in nodes {
    for block, _ in node.kept { sources[block] = [:keeper] }
  }

  for holder, node in nodes {
    for block, _ in node.spares { sources.get_or_insert(block, []).push(:spare(holder)) }
  }

  for _, node in nodes {
    for id, sealed in node.encoder.sealed {
      for member in sealed.group.members {
        sources.get_or_insert(member.block, []).push(:parity(id))
      }
    }
  }

  sources
}

spec fn is_recoverable(nodes: Nodes, excluded_rack: Int?, block: BlockId, original: [u8]) -> Bool {
  any source: Source { recover(nodes, excluded_rack, block, source) == original }
}

// The first source that answers is believed, as it would be in a real recovery.
fn try_sources(
  nodes: Nodes,
  excluded_rack: Int?,
  block: BlockId,
  sources: [Source],
  original: [u8],
) -> Attempt {
  claim if result is :recovered(_) { is_recoverable(nodes, excluded_rack, block, original) }

  for source in sources {
    bytes = recover(nodes, excluded_rack, block, source) else continue
    return if bytes == original { :recovered(source) } else { :wrong_bytes }
  }

  :no_source
}

spec fn survives(nodes: Nodes, racks: Int, block: BlockId, original: [u8]) -> Bool {
  every excluded_rack in 0..racks { is_recoverable(nodes, excluded_rack, block, original) }
}

spec fn is_exposed(cluster: Cluster, nodes: Nodes, block: BlockId) -> Bool {
  opaque

  cluster.is_degraded and not survives(nodes, cluster.policy.racks, block, cluster.written[block])
}

spec fn exposed_among(blocks: [BlockId], cluster: Cluster, nodes: Nodes) -> Int {
  blocks.count(block => is_exposed(cluster, nodes, block))
}

// What a drill asks of a live block. During a repair, a second loss may be too much for it.
spec fn passes(cluster: Cluster, nodes: Nodes, block: BlockId) -> Bool {
  if cluster.is_degraded {
    is_recoverable(nodes, none, block, cluster.written[block])
  } else {
    survives(nodes, cluster.policy.racks, block, cluster.written[block])
  }
}

fn Drill.try_block(edit self, cluster: Cluster, nodes: Nodes, block: BlockId, sources: [Source]) {
  claim @outcomes.failed >= old @outcomes.failed
  claim if @outcomes.failed == old @outcomes.failed {
    passes(cluster, nodes, block)
      and @exposed_blocks
        >= old @exposed_blocks + if is_exposed(cluster, nodes, block) { 1 } else { 0 }
  }

  claim cluster.is_degraded or @exposed_blocks == old @exposed_blocks

  original = cluster.written[block]
  if cluster.is_degraded {
    @outcomes.add(try_sources(nodes, none, block, sources, original))
  }

  var is_at_risk = false
  for excluded_rack in 0..cluster.policy.racks {
    attempt = try_sources(nodes, excluded_rack, block, sources, original)
    if cluster.is_degraded and attempt is :no_source {
      is_at_risk = true
    } else {
      @outcomes.add(attempt)
    }
  }

  if is_at_risk { @exposed_blocks += 1 }
}

// Drills on `nodes`, and judges by what the cluster's client wrote.
pub fn drill(cluster: Cluster, nodes: Nodes) -> Drill {
  // However damaged the disks are, a block that doesn't pass counts as a failure. If none fails,
  // the figure for exposed blocks covers all that are.
  claim if result.outcomes.failed == 0 {
    result.exposed_blocks >= exposed_among(cluster.live.keys(), cluster, nodes)
      and every block in cluster.live { passes(cluster, nodes, block) }
  }

  claim cluster.is_degraded or result.exposed_blocks == 0

  all_sources = catalog(nodes)
  blocks = cluster.live.keys()
  var found = Drill {}
  for done, block in blocks {
    invariant if found.outcomes.failed == 0 {
      found.exposed_blocks >= exposed_among(blocks[..done], cluster, nodes)
        and every tried in blocks[..done] { passes(cluster, nodes, tried) }
    }

    found.try_block(cluster, nodes, block, all_sources.get(block) else [])
    prove exposed_among(blocks[..done + 1], cluster, nodes)
      == exposed_among(blocks[..done], cluster, nodes)
        + if is_exposed(cluster, nodes, block) { 1 } else { 0 }
  }

  found
}

// Counts the blocks that a drill would find exposed, without making one.
pub fn count_exposed(cluster: Cluster) -> Int {
  if not cluster.is_degraded { return 0 }
  all_sources = catalog(cluster.nodes)
  racks = List.filled_by(cluster.policy.racks, rack => rack)
  cluster.live.count(block => {
    sources = all_sources.get(block) else []
    original = cluster.written[block]
    racks.any(rack => try_sources(cluster.nodes, rack, block, sources, original) is :no_source)
  })
}
