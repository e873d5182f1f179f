// Why the protocol is safe. Nothing here runs.
//
// Each message asserts a fact that, once true, stays true (`is_true`). So it does no harm to lose a
// message, repeat it or deliver it late. A node that acts on a true message keeps the disks safe
// (`is_safe`), and sends only true messages. `Cluster` claims both at all times.
import ./ids { BlockId, GroupId, NodeId, Seat }
import ./keeper { Kept }
import ./messages { Cause, Message }
import ./node { Nodes, record_may_follow }
import ./parity { Group, Member }

// What the client wrote in each block.
pub type Written = Map<BlockId, List<u8>>

pub spec fn record(nodes: Nodes, block: BlockId) -> Kept? {
  (try nodes.get(block.keeper)).kept.get(block)
}

pub spec fn spare(nodes: Nodes, holder: NodeId, block: BlockId) -> List<u8>? {
  (try nodes.get(holder)).spares.get(block)
}

pub spec fn is_gone(nodes: Nodes, group: GroupId) -> Bool {
  nodes.get(group.encoder) is some(node) and node.encoder.is_gone(group)
}

pub spec fn is_covered(nodes: Nodes, seat: Seat) -> Bool {
  nodes.get(seat.group.encoder) is some(node) and node.encoder.covers(seat)
}

pub spec fn depends_on(nodes: Nodes, group: GroupId, block: BlockId, bytes: [u8]) -> Bool {
  nodes.get(group.encoder) is some(node) and node.encoder.depends_on(group, block, bytes)
}

pub spec fn is_pinned(nodes: Nodes, block: BlockId, group: GroupId) -> Bool {
  record(nodes, block) is some(kept) and kept.pins.has(group)
}

pub spec fn is_given_up(nodes: Nodes, seat: Seat) -> Bool {
  if record(nodes, seat.block) is some(kept) { kept.has_given_up(seat) } else { true }
}

pub spec fn needs_spares(nodes: Nodes, block: BlockId) -> Bool {
  record(nodes, block) is some(kept) and kept.needs_spares()
}

pub spec fn is_live(nodes: Nodes, block: BlockId) -> Bool {
  record(nodes, block) is some(kept) and not kept.is_deleted
}

// What each message asserts. The others only affect progress, so safety asks nothing of them.
pub spec fn is_true(nodes: Nodes, written: Written, message: Message) -> Bool {
  match message {
    :pinned(seat, sent) => written.has(seat.block)
      and (sent is none or sent == written.get(seat.block))
      and (is_pinned(nodes, seat.block, seat.group) or is_gone(nodes, seat.group))
    :sealed(seat) =>
      written.has(seat.block) and (is_covered(nodes, seat) or is_given_up(nodes, seat))
    :leave(seat) => written.has(seat.block) and is_given_up(nodes, seat)
    :discard(_, block) | :discarded(_, block) =>
      written.has(block) and not needs_spares(nodes, block)
    :gone(group, _) => is_gone(nodes, group)
    else => true
  }
}

// A keeper has the right bytes, and what it takes to be protecting them is really there.
pub spec fn is_protected(nodes: Nodes, written: Written, block: BlockId) -> Bool {
  kept = record(nodes, block) else return true
  if written.get(block) != kept.bytes { return false }
  if kept.cover is some(seat) { return is_covered(nodes, seat) }
  kept.is_deleted
    or (kept.spares.size > 0 and every holder in kept.spares {
      holder.rack != block.keeper.rack and spare(nodes, holder, block) is not none
    })
}

pub spec fn are_spares_right(nodes: Nodes, written: Written) -> Bool {
  every holder: NodeId {
    every block: BlockId {
      spare(nodes, holder, block) is none or spare(nodes, holder, block) == written.get(block)
    }
  }
}

// Every parity is made from the right bytes, and their keepers have them pinned for it.
pub spec fn are_parities_backed(nodes: Nodes, written: Written) -> Bool {
  every group: GroupId {
    every block: BlockId {
      every bytes: List<u8> {
        if depends_on(nodes, group, block, bytes) {
          written.get(block) == bytes and is_pinned(nodes, block, group)
        }
      }
    }
  }
}

pub spec fn is_safe(nodes: Nodes, written: Written) -> Bool {
  every id, node in nodes { node.encoder.node == id }
    and every block: BlockId { is_protected(nodes, written, block) }
    and are_spares_right(nodes, written)
    and are_parities_backed(nodes, written)
}

// One node of a safe cluster takes a step, and if a message caused that, it was a true one.
pub spec fn is_step(
  before: Nodes,
  after: Nodes,
  written: Written,
  id: NodeId,
  cause: Cause,
) -> Bool {
  is_safe(before, written)
    and before.has(id)
    and after.has(id)
    and after[id].may_follow(before[id], cause)
    and every other: NodeId {
      other == id or identical(after.get(other), before.get(other))
    }
    and if cause is :received(message) { is_true(before, written, message) } else { true }
}

proof fn record_follows(
  before: Nodes,
  after: Nodes,
  written: Written,
  id: NodeId,
  cause: Cause,
  block: BlockId,
) {
  require is_step(before, after, written, id, cause)
  claim record_may_follow(record(after, block), record(before, block), cause)
}

proof fn gone_stays(
  before: Nodes,
  after: Nodes,
  written: Written,
  id: NodeId,
  cause: Cause,
  group: GroupId,
) {
  require is_step(before, after, written, id, cause)
  claim if is_gone(before, group) { is_gone(after, group) }
}

proof fn pin_stays(
  before: Nodes,
  after: Nodes,
  written: Written,
  id: NodeId,
  cause: Cause,
  block: BlockId,
  group: GroupId,
) {
  require is_step(before, after, written, id, cause)
  claim if is_pinned(before, block, group) {
    is_pinned(after, block, group) or is_gone(before, group)
  }
}

proof fn cover_stays(
  before: Nodes,
  after: Nodes,
  written: Written,
  id: NodeId,
  cause: Cause,
  seat: Seat,
) {
  require is_step(before, after, written, id, cause)
  claim if is_covered(before, seat) { is_covered(after, seat) or is_given_up(before, seat) }
  claim if is_given_up(before, seat) { is_given_up(after, seat) }
}

proof fn truth_stays(
  before: Nodes,
  after: Nodes,
  written: Written,
  id: NodeId,
  cause: Cause,
  message: Message,
) {
  require is_step(before, after, written, id, cause)
  claim if is_true(before, written, message) { is_true(after, written, message) }

  if message is :sealed(seat) | :leave(seat) {
    // A seat stops being covered only once it's given up, and then it's given up for good.
    cover_stays(before, after, written, id, cause, seat)
  }
}

proof fn protection_stays(
  before: Nodes,
  after: Nodes,
  written: Written,
  id: NodeId,
  cause: Cause,
  block: BlockId,
) {
  require is_step(before, after, written, id, cause)
  claim is_protected(after, written, block)

  prove is_protected(before, written, block)

  record_follows(before, after, written, id, cause, block)
  if record(after, block) is some(kept) and kept.cover is some(seat) {
    cover_stays(before, after, written, id, cause, seat)
  }
}

proof fn backing_stays(
  before: Nodes,
  after: Nodes,
  written: Written,
  id: NodeId,
  cause: Cause,
  group: GroupId,
  block: BlockId,
  bytes: List<u8>,
) {
  require is_step(before, after, written, id, cause), depends_on(after, group, block, bytes)
  claim written.get(block) == bytes and is_pinned(after, block, group)

  gone_stays(before, after, written, id, cause, group)
  prove not is_gone(before, group)
  prove written.get(block) == bytes and is_pinned(before, block, group) by {
    cases depends_on(before, group, block, bytes)
  }

  pin_stays(before, after, written, id, cause, block, group)
}

proof fn safety_stays(before: Nodes, after: Nodes, written: Written, id: NodeId, cause: Cause) {
  require is_step(before, after, written, id, cause)
  claim is_safe(after, written)

  prove every block: BlockId { is_protected(after, written, block) } by {
    protection_stays(before, after, written, id, cause, block)
  }

  prove are_spares_right(after, written)
  prove every group: GroupId {
    every block: BlockId {
      every bytes: List<u8> {
        if depends_on(after, group, block, bytes) {
          written.get(block) == bytes and is_pinned(after, block, group)
        }
      }
    }
  } by {
    backing_stays(before, after, written, id, cause, group, block, bytes)
  }
}

pub spec fn sealed_group(nodes: Nodes, id: GroupId) -> Group? {
  (try (try nodes.get(id.encoder)).encoder.sealed.get(id)).group
}

pub proof fn member_is_kept(nodes: Nodes, written: Written, id: GroupId, member: Member) {
  require is_safe(nodes, written),
    sealed_group(nodes, id) is some(group) and group.members.has(member)
  claim written.get(member.block) == member.bytes
  claim record(nodes, member.block) is some(kept) and kept.bytes == member.bytes

  prove depends_on(nodes, id, member.block, member.bytes)
}

proof fn replies_are_true(
  before: Nodes,
  after: Nodes,
  written: Written,
  id: NodeId,
  cause: Cause,
  reply: Message,
) {
  require is_step(before, after, written, id, cause), after[id].may_send(reply, cause)
  claim is_true(after, written, reply)

  safety_stays(before, after, written, id, cause)
  if reply is :sealed(seat) {
    sealed = after[id].encoder.sealed[seat.group]
    if sealed.group.members.first_where(member => member.block == seat.block) is some(member) {
      member_is_kept(after, written, seat.group, member)
    }
  }
}

// All that a Cluster needs to know about one step.
pub proof fn step_is_safe(before: Nodes, after: Nodes, written: Written, id: NodeId, cause: Cause) {
  require is_step(before, after, written, id, cause)
  claim is_safe(after, written)
  claim every message: Message {
    if is_true(before, written, message) { is_true(after, written, message) }
  } by {
    truth_stays(before, after, written, id, cause, message)
  }

  claim every reply: Message {
    if after[id].may_send(reply, cause) { is_true(after, written, reply) }
  } by {
    replies_are_true(before, after, written, id, cause, reply)
  }

  claim every block: BlockId {
    if is_live(before, block) {
      is_live(after, block) or (cause is :deleted(deleted) and deleted == block)
    }
  } by {
    record_follows(before, after, written, id, cause, block)
  }

  safety_stays(before, after, written, id, cause)
}

// A new block is stored, and nothing else changes.
pub spec fn is_write(
  before: Nodes,
  after: Nodes,
  written: Written,
  rewritten: Written,
  new: BlockId,
) -> Bool {
  is_safe(before, written)
    and not written.has(new)
    and rewritten.has(new)
    and is_protected(after, rewritten, new)
    and every block: BlockId {
      block == new
        or (rewritten.get(block) == written.get(block)
          and identical(record(after, block), record(before, block)))
    }
    and every holder: NodeId {
      every block: BlockId {
        spare(after, holder, block) == spare(before, holder, block)
          or (block == new and spare(after, holder, block) == rewritten.get(new))
      }
    }
    and every id: NodeId { identical(after.get(id)?.encoder, before.get(id)?.encoder) }
}

pub proof fn write_is_safe(
  before: Nodes,
  after: Nodes,
  written: Written,
  rewritten: Written,
  new: BlockId,
) {
  require is_write(before, after, written, rewritten, new)
  claim is_safe(after, rewritten)
  claim every message: Message {
    if is_true(before, written, message) { is_true(after, rewritten, message) }
  }

  prove every block: BlockId { is_protected(after, rewritten, block) } by {
    prove is_protected(before, written, block)
  }

  prove are_spares_right(after, rewritten)
  prove every group: GroupId {
    every block: BlockId {
      every bytes: List<u8> {
        depends_on(after, group, block, bytes) == depends_on(before, group, block, bytes)
      }
    }
  }

  prove are_parities_backed(after, rewritten)
}
