// The spec's three rules, in its own terms. They're proved for every Cluster that can exist, which
// means after any writes, reads, deletions and crashes, and any loss, repeat or delay of messages.
import ./cluster { Cluster }
import ./ids { BlockId, GroupId, NodeId }
import ./node { Nodes }
import ./recovery { Source, differ_only_on, rebuilding_ignores_the_lost_rack, recover }
import ./safety { is_protected, member_is_kept, record, sealed_group }

// A source that's sure to have survived. A drill finds its own, from the disks.
pub spec fn surviving_source(nodes: Nodes, lost_rack: Int, block: BlockId) -> Source {
  kept = record(nodes, block) else return :keeper
  if block.keeper.rack != lost_rack { return :keeper }
  if kept.cover is some(seat) { return :parity(seat.group) }
  if kept.spares.first() is some(holder) { :spare(holder) } else { :keeper }
}

// Every live block can be recovered, byte for byte, from the wreck that any one rack's loss leaves.
pub proof fn live_blocks_survive_any_rack(
  cluster: Cluster,
  wreck: Nodes,
  block: BlockId,
  lost_rack: Int,
) {
  require cluster.live.has(block), differ_only_on(lost_rack, cluster.nodes, wreck)

  spec source = surviving_source(cluster.nodes, lost_rack, block)
  claim cluster.written.has(block)
  claim recover(wreck, lost_rack, block, source) == cluster.written[block]

  recovery_ignores_the_lost_rack(cluster.nodes, wreck, lost_rack, block, source)
  prove is_protected(cluster.nodes, cluster.written, block)

  if record(cluster.nodes, block)?.cover is some(seat) {
    group = cluster.nodes[seat.group.encoder].encoder.sealed[seat.group].group
    prove group.has(block)
    prove every member in group.members {
      cluster.written.get(member.block) == member.bytes
        and record(cluster.nodes, member.block)?.bytes == member.bytes
    } by {
      member_is_kept(cluster.nodes, cluster.written, seat.group, member)
    }
  }
}

// A recovery reads nothing from the lost rack: whichever source it tries, its answer is the same
// whatever has become of that rack's disks.
pub proof fn recovery_ignores_the_lost_rack(
  nodes: Nodes,
  wreck: Nodes,
  lost_rack: Int,
  block: BlockId,
  source: Source,
) {
  require differ_only_on(lost_rack, nodes, wreck)
  claim recover(wreck, lost_rack, block, source) == recover(nodes, lost_rack, block, source)

  if source is :parity(id) {
    rebuilding_ignores_the_lost_rack(nodes, wreck, lost_rack, block, id)
  }
}

// An active group never has two members on one rack, or one on the rack that stores its parity.
pub proof fn members_share_no_rack(cluster: Cluster, node: NodeId, id: GroupId) {
  require cluster.nodes.has(node) and cluster.nodes[node].encoder.sealed.has(id)

  spec members = cluster.nodes[node].encoder.sealed[id].group.members
  claim every member in members { member.block.keeper.rack != node.rack }
  claim every j in 0..members.size {
    every i in 0..j { members[i].block.keeper.rack != members[j].block.keeper.rack }
  }
}

// Each member of an active parity, deleted or not, is on its keeper's disk as it was written.
pub proof fn members_are_kept(cluster: Cluster, node: NodeId, id: GroupId) {
  require cluster.nodes.has(node) and cluster.nodes[node].encoder.sealed.has(id)
  claim every member in cluster.nodes[node].encoder.sealed[id].group.members {
    record(cluster.nodes, member.block) is some(kept)
      and cluster.written.get(member.block) == kept.bytes
  } by {
    member_is_kept(cluster.nodes, cluster.written, id, member)
  }
}
