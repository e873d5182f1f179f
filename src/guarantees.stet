// The rules that must always hold, in the spec's own terms. They're proved for every Cluster that
// can exist, which means after any writes, reads, deletions and crashes, any loss, repeat or delay
// of messages, and any one rack's real loss.
import ./cluster { Cluster }
import ./ids { BlockId, GroupId, NodeId }
import ./node { Nodes }
import ./recovery { Source, differ_only_on, rebuilding_ignores_the_excluded_rack, recover }
import ./safety { is_protected, last_record, member_is_kept, record, sealed_group }

// A source that's sure to have survived. A drill finds its own, from the disks.
pub spec fn surviving_source(nodes: Nodes, excluded_rack: Int?, block: BlockId) -> Source {
  kept = last_record(nodes, block) else return :keeper
  if record(nodes, block) is not none and block.keeper.rack != excluded_rack { return :keeper }
  if kept.cover is some(seat) { return :parity(seat.group) }
  if kept.holders.first() is some(holder) { :spare(holder) } else { :keeper }
}

// Every live block can be recovered, byte for byte, from the wreck that any one rack's loss leaves.
// That holds until a rack is lost for real, and again from when its repair is said to have ended.
pub proof fn live_blocks_survive_any_rack(
  cluster: Cluster,
  wreck: Nodes,
  block: BlockId,
  excluded_rack: Int,
) {
  require not cluster.is_degraded,
    cluster.live.has(block),
    differ_only_on(excluded_rack, cluster.nodes, wreck)

  spec source = surviving_source(cluster.nodes, excluded_rack, block)
  claim cluster.written.has(block)
  claim recover(wreck, excluded_rack, block, source) == cluster.written[block]

  recovery_ignores_the_excluded_rack(cluster.nodes, wreck, excluded_rack, block, source)
  prove is_protected(cluster.nodes, block)

  if record(cluster.nodes, block)?.cover is some(seat) {
    group = cluster.nodes[seat.group.encoder].encoder.sealed[seat.group].group
    prove group.has(block)
    prove every member in group.members {
      cluster.written.get(member.block) == member.bytes
        and record(cluster.nodes, member.block)?.bytes == member.bytes
    } by {
      member_is_kept(cluster.nodes, cluster.written, cluster.lost_rack, seat.group, member)
    }
  }
}

// At every moment, even during a repair, every live block can be recovered from the disks as they
// are.
pub proof fn live_blocks_survive_the_repair(cluster: Cluster, block: BlockId) {
  require cluster.live.has(block)

  claim cluster.written.has(block)
  claim recover(cluster.nodes, none, block, surviving_source(cluster.nodes, none, block))
    == cluster.written[block]

  if record(cluster.nodes, block) is none
      and last_record(cluster.nodes, block)?.cover is some(seat) {
    prove is_protected(cluster.nodes, block) and block.keeper.rack == cluster.lost_rack

    group = cluster.nodes[seat.group.encoder].encoder.sealed[seat.group].group
    prove group.has(block)
    prove every member in group.members {
      cluster.written.get(member.block) == member.bytes
        and (member.block == block or record(cluster.nodes, member.block)?.bytes == member.bytes)
    } by {
      member_is_kept(cluster.nodes, cluster.written, cluster.lost_rack, seat.group, member)
    }
  }
}

// A recovery reads nothing from the rack that it supposes lost: whichever source it tries, its
// answer is the same whatever has become of that rack's disks.
pub proof fn recovery_ignores_the_excluded_rack(
  nodes: Nodes,
  wreck: Nodes,
  excluded_rack: Int,
  block: BlockId,
  source: Source,
) {
  require differ_only_on(excluded_rack, nodes, wreck)
  claim recover(wreck, excluded_rack, block, source) == recover(nodes, excluded_rack, block, source)

  if source is :parity(id) {
    rebuilding_ignores_the_excluded_rack(nodes, wreck, excluded_rack, block, id)
  }
}

// An active group never has two members on one rack, or one on the rack that stores its parity.
pub proof fn members_share_no_rack(cluster: Cluster, node: NodeId, id: GroupId) {
  require cluster.nodes.has(node) and cluster.nodes[node].encoder.sealed.has(id)

  spec members = cluster.nodes[node].encoder.sealed[id].group.members
  claim every member in members { member.block.keeper.rack != node.rack }
  claim every j in 0..members.size {
    every i in 0..j { members[i].block.keeper.rack != members[j].block.keeper.rack }
  }
}

// Each member of an active parity, deleted or not, is on its keeper's disk as it was written. The
// only ones that can be missing are the lost rack's, until its repair ends.
pub proof fn members_are_kept(cluster: Cluster, node: NodeId, id: GroupId) {
  require cluster.nodes.has(node) and cluster.nodes[node].encoder.sealed.has(id)
  claim every member in cluster.nodes[node].encoder.sealed[id].group.members {
    if record(cluster.nodes, member.block) is some(kept) {
      cluster.written.get(member.block) == kept.bytes
    } else {
      cluster.is_degraded and member.block.keeper.rack == cluster.lost_rack
    }
  } by {
    member_is_kept(cluster.nodes, cluster.written, cluster.lost_rack, id, member)
  }
}
