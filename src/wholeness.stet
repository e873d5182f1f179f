// Looks at every disk from outside, to tell when a rack's repair has ended. No node knows that.
import ./ids { BlockId }
import ./node { Node, Nodes }
import ./parity { Group }
import ./safety { are_all_informed, are_parities_whole, is_protected, record }

// It goes by what the keeper relies on, since any other copy or parity may be on its way out.
fn has_protection(nodes: Nodes, block: BlockId) -> Bool {
  claim if result {
    record(nodes, block) is not none and is_protected(nodes, block)
  }

  kept = nodes[block.keeper].kept.get(block) else return false
  if kept.cover is some(seat) {
    return nodes[seat.group.encoder].encoder.sealed.get(seat.group) is some(sealed)
      and sealed.seats.has(seat)
  }

  [first, second] = kept.holders else return false
  kept.needs_spares()
    and first.rack != second.rack
    and kept.holders.all(
      holder => holder.rack != block.keeper.rack and nodes[holder].spares.has(block)
    )
}

fn has_members(nodes: Nodes, group: Group) -> Bool {
  group.members.all(member => nodes[member.block.keeper].kept.has(member.block))
}

// A group that's still gathering counts too, since it could be sealed.
fn has_whole_groups(nodes: Nodes, node: Node) -> Bool {
  node.encoder.sealed.all((_, sealed) => has_members(nodes, sealed.group))
    and node.encoder.gathering.all((_, gathering) => has_members(nodes, gathering.group))
}

// Every live block has three copies on three racks or a place in an active parity, and no parity
// lacks a member. No old message can undo that, since every node has heard of the loss.
pub fn is_repaired(nodes: Nodes, live: Set<BlockId>, lost_rack: Int?) -> Bool {
  claim if result {
    are_all_informed(nodes, lost_rack) and are_parities_whole(nodes) and every block in live {
      record(nodes, block) is not none and is_protected(nodes, block)
    }
  }

  nodes.all((_, node) => node.lost_rack == lost_rack)
    and live.all(block => has_protection(nodes, block))
    and nodes.all((_, node) => has_whole_groups(nodes, node))
}
