// Looks at every disk from outside, to measure the space used and to check the groups. It asks the
// nodes' rules nothing, so it doesn't share their mistakes.
import ./cluster { Cluster }
import ./ids { BlockId, NodeId }
import ./node { Nodes }
import ./parity { Group, Member }

pub data Census {
  live_blocks: Int = 0,
  grouped_blocks: Int = 0,  // live blocks that some parity covers
  groups: Int = 0,
  narrow_groups: Int = 0,  // groups with fewer members than the policy's width
  holes: Int = 0,          // deleted blocks that some parity still needs
  live_bytes: Int = 0,     // one copy of each live block that its keeper has
  missing_bytes: Int = 0,  // one copy of each of the others, which a rack's loss took
  spare_bytes: Int = 0,
  parity_bytes: Int = 0,
  deleted_bytes: Int = 0,  // what keepers have of holes, and of deleted blocks that are yet to go
}

pub fn Census.stored_bytes(self) -> Int {
  @live_bytes + @spare_bytes + @parity_bytes + @deleted_bytes
}

// What the client has in the archive, whatever has become of the disks.
pub fn Census.archive_bytes(self) -> Int { @live_bytes + @missing_bytes }

fn for_each_group(nodes: Nodes, visit: fn(Group)) {
  for _, node in nodes {
    for _, sealed in node.encoder.sealed { visit(sealed.group) }
  }
}

pub fn Census.of(cluster: Cluster) -> Census {
  var census = Census { live_blocks: cluster.live.size }
  for _, node in cluster.nodes {
    for _, bytes in node.spares { census.spare_bytes += bytes.size }
    for block, kept in node.kept {
      if cluster.live.has(block) {
        census.live_bytes += kept.bytes.size
      } else {
        census.deleted_bytes += kept.bytes.size
      }
    }
  }

  if cluster.is_degraded {
    for block in cluster.live { census.missing_bytes += cluster.written[block].size }
    census.missing_bytes -= census.live_bytes
  }

  var grouped = Set<BlockId>(), holes = Set<BlockId>()
  for_each_group(cluster.nodes, group => {
    census.groups += 1
    census.parity_bytes += group.parity.size
    if group.members.size < cluster.policy.width { census.narrow_groups += 1 }
    for member in group.members {
      if cluster.live.has(member.block) {
        grouped.add(member.block)
      } else {
        holes.add(member.block)
      }
    }
  })

  census.grouped_blocks = grouped.size
  census.holes = holes.size
  census
}

// How often a group was found to break each rule.
pub data Breaches { shared_racks: Int = 0, missing_members: Int = 0 }

// This takes a group's parts, since no Group can break the rule, and tests need one that does.
fn Breaches.inspect_racks(edit self, encoder: NodeId, members: [Member]) {
  var racks = Set.of([encoder.rack])
  for member in members { racks.add(member.block.keeper.rack) }
  if racks.size <= members.size { @shared_racks += 1 }
}

// Checks the active groups on `nodes` against what the cluster's client wrote.
pub fn Breaches.inspect(edit self, cluster: Cluster, nodes: Nodes) {
  claim @shared_racks >= old @shared_racks and @missing_members >= old @missing_members

  // No test can tell whether a group's racks were looked at, since they're always right.
  claim if succeeds {
    every _, node in nodes {
      every _, sealed in node.encoder.sealed {
        Breaches.inspect_racks(_, sealed.group.id.encoder, sealed.group.members) called
      }
    }
  }

  claim if succeeds {
    every Breaches.inspect_racks(seen) returned _ { @shared_racks >= seen.shared_racks }
  }

  for_each_group(nodes, group => {
    @inspect_racks(group.id.encoder, group.members)
    for member in group.members {
      block = member.block
      is_in_order = if nodes[block.keeper].kept.get(block) is some(kept) {
        kept.bytes == cluster.written[block]
      } else {
        cluster.may_have_lost(block)
      }

      if not is_in_order { @missing_members += 1 }
    }
  })
}
