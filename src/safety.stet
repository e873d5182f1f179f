// Why the protocol is safe. Nothing here runs.
//
// Each message asserts a fact that, once true, stays true (`is_true`). So it does no harm to lose a
// message, repeat it or deliver it late. A node that acts on a true message keeps the disks safe
// (`is_safe`), and sends only true messages. `Cluster` claims both at all times.
//
// A rack's loss, `lost_rack`, is the one thing that can make a message untrue. A message is *stale*
// if its sender hadn't heard of the loss, and then it asserts less, and only an *uninformed* node
// acts on it. A replacement restores a record only once no node is uninformed. Until then, the
// record that was lost stands in for it, and whatever protected the block is still there.
import ./ids { BlockId, GroupId, NodeId, Seat }
import ./keeper { Kept }
import ./messages { Cause, Inventory, Letter, Message, has_place }
import ./node { Nodes }
import ./parity { Group, Member, Written }
import ./repair { Repair }

pub spec fn record(nodes: Nodes, block: BlockId) -> Kept? {
  (try nodes.get(block.keeper)).kept.get(block)
}

pub spec fn last_record(nodes: Nodes, block: BlockId) -> Kept? {
  (try nodes.get(block.keeper)).last_record(block)
}

pub spec fn spare(nodes: Nodes, holder: NodeId, block: BlockId) -> List<u8>? {
  (try nodes.get(holder)).spares.get(block)
}

pub spec fn is_uninformed(nodes: Nodes, lost_rack: Int?, id: NodeId) -> Bool {
  nodes.get(id) is some(node) and node.lost_rack != lost_rack
}

pub spec fn are_all_informed(nodes: Nodes, lost_rack: Int?) -> Bool {
  every id: NodeId { not is_uninformed(nodes, lost_rack, id) }
}

pub spec fn is_awaited(nodes: Nodes, block: BlockId) -> Bool {
  nodes.get(block.keeper) is some(node) and node.awaits(block)
}

pub spec fn may_revive(nodes: Nodes, block: BlockId) -> Bool {
  nodes.get(block.keeper) is some(node) and node.may_revive(block)
}

pub spec fn is_gone(nodes: Nodes, group: GroupId) -> Bool {
  nodes.get(group.encoder) is some(node) and node.encoder.is_gone(group)
}

pub spec fn is_covered(nodes: Nodes, seat: Seat) -> Bool {
  nodes.get(seat.group.encoder) is some(node) and node.encoder.covers(seat)
}

pub spec fn depends_on(nodes: Nodes, group: GroupId, block: BlockId, bytes: [u8]) -> Bool {
  nodes.get(group.encoder) is some(node) and node.encoder.depends_on(group, block, bytes)
}

pub spec fn is_pinned(nodes: Nodes, block: BlockId, group: GroupId) -> Bool {
  nodes.get(block.keeper) is some(node) and node.has_pin(block, group)
}

pub spec fn is_given_up(nodes: Nodes, seat: Seat) -> Bool {
  if last_record(nodes, seat.block) is some(kept) { kept.has_given_up(seat) } else { true }
}

pub spec fn needs_spares(nodes: Nodes, block: BlockId) -> Bool {
  last_record(nodes, block) is some(kept) and kept.needs_spares()
}

pub spec fn is_live(nodes: Nodes, block: BlockId) -> Bool {
  last_record(nodes, block) is some(kept) and not kept.is_deleted()
}

// Its keeper doesn't take it for live, and no repair can make it do so.
pub spec fn is_buried(nodes: Nodes, block: BlockId) -> Bool {
  not is_live(nodes, block) and not may_revive(nodes, block)
}

// It names every group of its sender's that depends on a block that the asker has yet to restore.
pub spec fn is_complete(nodes: Nodes, asker: NodeId, inventory: Inventory) -> Bool {
  every group: GroupId {
    every block: BlockId {
      every bytes: List<u8> {
        if group.encoder == inventory.sender
            and block.keeper == asker
            and is_awaited(nodes, block)
            and depends_on(nodes, group, block, bytes) {
          has_place(inventory.places, block, group)
        }
      }
    }
  }
}

// What each message asserts, apart from its bytes. The others only affect progress, so safety asks
// nothing of them.
pub spec fn is_true(nodes: Nodes, lost_rack: Int?, message: Message, is_stale: Bool) -> Bool {
  match message {
    :pinned(seat, _) => (is_pinned(nodes, seat.block, seat.group) or is_gone(nodes, seat.group))
      and (is_stale
        or not (is_awaited(nodes, seat.block)
          or is_uninformed(nodes, lost_rack, seat.block.keeper)))
    :sealed(seat) => is_stale
      or (not is_uninformed(nodes, lost_rack, seat.group.encoder)
        and (is_covered(nodes, seat)
          or (is_given_up(nodes, seat) and not is_awaited(nodes, seat.block))))
    :leave(seat, _) => is_given_up(nodes, seat) and (is_stale or not is_awaited(nodes, seat.block))
    :discard(_, block) | :discarded(_, block) =>
      not needs_spares(nodes, block) and (is_stale or not may_revive(nodes, block))
    :gone(group, _) => is_gone(nodes, group) or (is_stale and group.encoder.rack == lost_rack)
    :inventory(asker, inventory) => is_stale
      or (not is_uninformed(nodes, lost_rack, inventory.sender)
        and is_complete(nodes, asker, inventory))
    else => true
  }
}

// A letter is true, or else its recipient will ignore it.
pub spec fn is_harmless(nodes: Nodes, written: Written, lost_rack: Int?, letter: Letter) -> Bool {
  if not letter.message.is_faithful(written) { return false }
  if letter.lost_rack == lost_rack { return is_true(nodes, lost_rack, letter.message, false) }
  letter.lost_rack is none
    and (not is_uninformed(nodes, lost_rack, letter.message.recipient())
      or is_true(nodes, lost_rack, letter.message, true))
}

// What the block's keeper takes to be protecting it is really there.
pub spec fn is_protected(nodes: Nodes, block: BlockId) -> Bool {
  kept = last_record(nodes, block) else return false
  if kept.cover is some(seat) { return is_covered(nodes, seat) }
  kept.needs_spares() and kept.holders.size > 0 and every holder in kept.holders {
    holder.rack != block.keeper.rack and spare(nodes, holder, block) is not none
  }
}

pub spec fn is_record_of(written: Written, block: BlockId, kept: Kept) -> Bool {
  kept.block == block and written.get(block) == kept.bytes
}

pub spec fn are_records_right(nodes: Nodes, written: Written) -> Bool {
  every block: BlockId {
    if last_record(nodes, block) is some(kept) { is_record_of(written, block, kept) }
  }
}

pub spec fn are_spares_right(nodes: Nodes, written: Written) -> Bool {
  every holder: NodeId {
    every block: BlockId {
      spare(nodes, holder, block) is none or spare(nodes, holder, block) == written.get(block)
    }
  }
}

// The keeper has the block pinned for the group, and the news of the loss won't lift that pin.
pub spec fn is_backed(nodes: Nodes, lost_rack: Int?, block: BlockId, group: GroupId) -> Bool {
  is_pinned(nodes, block, group)
    and not (group.encoder.rack == lost_rack and is_uninformed(nodes, lost_rack, block.keeper))
}

// Every parity is made from the right bytes, and their keepers have them pinned for it.
pub spec fn are_parities_backed(nodes: Nodes, written: Written, lost_rack: Int?) -> Bool {
  every group: GroupId {
    every block: BlockId {
      every bytes: List<u8> {
        if depends_on(nodes, group, block, bytes) {
          written.get(block) == bytes and is_backed(nodes, lost_rack, block, group)
        }
      }
    }
  }
}

// No parity, sealed or not, depends on a block that its keeper lacks.
pub spec fn are_parities_whole(nodes: Nodes) -> Bool {
  every group: GroupId {
    every block: BlockId {
      every bytes: List<u8> {
        if depends_on(nodes, group, block, bytes) { record(nodes, block) is not none }
      }
    }
  }
}

// A replacement's survey isn't over while any node is uninformed.
pub spec fn are_surveys_open(nodes: Nodes, lost_rack: Int?) -> Bool {
  every block: BlockId {
    every id: NodeId {
      if is_awaited(nodes, block) and is_uninformed(nodes, lost_rack, id) {
        nodes[block.keeper].repair.unsurveyed.has(id)
      }
    }
  }
}

pub spec fn are_nodes_right(nodes: Nodes, written: Written, lost_rack: Int?) -> Bool {
  every id, node in nodes {
    node.encoder.node == id
      and (node.lost_rack == lost_rack or (node.lost_rack is none and id.rack != lost_rack))
      and node.repair.is_faithful(written)
  }
}

pub spec fn is_safe(nodes: Nodes, written: Written, lost_rack: Int?) -> Bool {
  are_nodes_right(nodes, written, lost_rack)
    and are_records_right(nodes, written)
    and are_spares_right(nodes, written)
    and are_parities_backed(nodes, written, lost_rack)
    and are_surveys_open(nodes, lost_rack)
}

// A live block has its record or, during a repair, still has what protected it. At any other time
// it has both.
pub spec fn is_looked_after(nodes: Nodes, is_degraded: Bool, block: BlockId) -> Bool {
  is_live(nodes, block)
    and if is_degraded {
      record(nodes, block) is not none or is_protected(nodes, block)
    } else {
      record(nodes, block) is not none and is_protected(nodes, block)
    }
}

// One node's step.
pub spec data Step {
  before: Nodes,
  after: Nodes,
  written: Written,
  lost_rack: Int?,
  id: NodeId,
  cause: Cause,
}

// One node of a safe cluster takes a step, and if a message caused that, it was a true one.
pub spec fn Step.is_valid(self) -> Bool {
  is_safe(@before, @written, @lost_rack)
    and @before.has(@id)
    and @after.has(@id)
    and @after[@id].may_follow(@before[@id], @cause)
    and every other: NodeId {
      other == @id or identical(@after.get(other), @before.get(other))
    }
    and @cause.is_faithful(@written)
    and match @cause {
      :received(message) => message.recipient() == @id
        and is_true(@before, @lost_rack, message, is_uninformed(@before, @lost_rack, @id))
      :heard_of_loss(rack) => rack == @lost_rack
      else => true
    }
}

spec fn Step.restores(self, block: BlockId) -> Bool {
  record(@before, block) is none and record(@after, block) is not none
}

spec fn Step.deletes(self, block: BlockId) -> Bool {
  @cause is :deleted(deleted) and deleted == block
}

proof fn news_stays(step: Step) {
  require step.is_valid()
  claim every id: NodeId {
    is_uninformed(step.before, step.lost_rack, id)
      or not is_uninformed(step.after, step.lost_rack, id)
  }

  claim are_nodes_right(step.after, step.written, step.lost_rack)

  prove step.after[step.id].repairs_faithfully(step.before[step.id], step.cause, step.written)
}

proof fn block_follows(step: Step, block: BlockId) {
  require step.is_valid()
  claim is_awaited(step.before, block) or not is_awaited(step.after, block)
  claim may_revive(step.before, block) or not may_revive(step.after, block)
  claim if step.restores(block) {
    is_awaited(step.before, block)
      and are_all_informed(step.before, step.lost_rack)
      and is_live(step.after, block) == may_revive(step.before, block)
  } else {
    (needs_spares(step.before, block) or not needs_spares(step.after, block))
      and (is_live(step.before, block) or not is_live(step.after, block))
  }

  claim if is_live(step.before, block) and not step.deletes(block) {
    is_live(step.after, block)
      and (record(step.before, block) is none or record(step.after, block) is not none)
  }

  claim if last_record(step.after, block) is some(kept) { is_record_of(step.written, block, kept) }

  prove step.after[step.id].block_may_follow(step.before[step.id], block, step.cause)
  prove step.after[step.id].repairs_faithfully(step.before[step.id], step.cause, step.written)
}

proof fn gone_stays(step: Step, group: GroupId) {
  require step.is_valid()
  claim if is_gone(step.before, group) { is_gone(step.after, group) }
}

// A pin is lifted only if its group is gone, was lost, or was left out of its encoder's inventory.
proof fn pin_stays(step: Step, block: BlockId, group: GroupId) {
  require step.is_valid()
  claim if is_pinned(step.before, block, group) and not is_pinned(step.after, block, group) {
    is_gone(step.before, group)
      or (group.encoder.rack == step.lost_rack
        and is_uninformed(step.before, step.lost_rack, block.keeper))
      or (is_awaited(step.before, block)
        and not is_uninformed(step.before, step.lost_rack, group.encoder)
        and every bytes: List<u8> { not depends_on(step.before, group, block, bytes) })
  }

  prove step.after[step.id].block_may_follow(step.before[step.id], block, step.cause)
}

proof fn cover_stays(step: Step, seat: Seat) {
  require step.is_valid()
  claim if is_covered(step.before, seat) and not is_covered(step.after, seat) {
    is_given_up(step.before, seat)
      and (is_uninformed(step.before, step.lost_rack, seat.group.encoder)
        or not is_awaited(step.before, seat.block))
  }

  claim if is_given_up(step.before, seat) {
    is_given_up(step.after, seat) or step.restores(seat.block)
  }
}

// A parity takes in only pinned blocks, and an informed encoder's takes in none that's awaited.
proof fn new_member_is_pinned(step: Step, group: GroupId, block: BlockId, bytes: List<u8>) {
  require step.is_valid()
  claim if depends_on(step.after, group, block, bytes)
      and not depends_on(step.before, group, block, bytes) {
    step.written.get(block) == bytes
      and is_pinned(step.before, block, group)
      and is_pinned(step.after, block, group)
      and (is_uninformed(step.before, step.lost_rack, group.encoder)
        or not (is_awaited(step.before, block)
          or is_uninformed(step.before, step.lost_rack, block.keeper)))
  }

  gone_stays(step, group)
  pin_stays(step, block, group)
}

proof fn backing_stays(step: Step, group: GroupId, block: BlockId, bytes: List<u8>) {
  require step.is_valid(), depends_on(step.after, group, block, bytes)
  claim step.written.get(block) == bytes and is_backed(step.after, step.lost_rack, block, group)
  claim if are_all_informed(step.before, step.lost_rack) and are_parities_whole(step.before) {
    record(step.after, block) is not none
  }

  gone_stays(step, group)
  news_stays(step)
  pin_stays(step, block, group)
  new_member_is_pinned(step, group, block, bytes)
  block_follows(step, block)
}

proof fn completeness_stays(step: Step, asker: NodeId, inventory: Inventory) {
  require step.is_valid(), is_complete(step.before, asker, inventory)
  require not is_uninformed(step.before, step.lost_rack, inventory.sender)
  claim is_complete(step.after, asker, inventory)

  prove every group: GroupId {
    every block: BlockId {
      every bytes: List<u8> {
        if group.encoder == inventory.sender
            and is_awaited(step.after, block)
            and depends_on(step.after, group, block, bytes) {
          is_awaited(step.before, block) and depends_on(step.before, group, block, bytes)
        }
      }
    }
  }
}

proof fn truth_stays(step: Step, message: Message, is_stale: Bool) {
  require step.is_valid(), is_true(step.before, step.lost_rack, message, is_stale)
  require not is_stale or is_uninformed(step.before, step.lost_rack, message.recipient())
  claim is_true(step.after, step.lost_rack, message, is_stale)

  news_stays(step)
  match message {
    :pinned(seat, _) => pin_stays(step, seat.block, seat.group)
    :sealed(seat) | :leave(seat, _) => {
      // A seat stops being covered only once it's given up, and then it's given up for good.
      block_follows(step, seat.block)
      cover_stays(step, seat)
    }
    :discard(_, block) | :discarded(_, block) => block_follows(step, block)
    :inventory(asker, inventory) => if not is_stale { completeness_stays(step, asker, inventory) }
    else => {}
  }
}

proof fn letter_stays_harmless(step: Step, letter: Letter) {
  require step.is_valid(), is_harmless(step.before, step.written, step.lost_rack, letter)
  claim is_harmless(step.after, step.written, step.lost_rack, letter)

  if letter.lost_rack == step.lost_rack {
    truth_stays(step, letter.message, false)
  } else if is_uninformed(step.before, step.lost_rack, letter.message.recipient()) {
    // A stale letter matters only until its recipient hears of the loss, which it never forgets.
    truth_stays(step, letter.message, true)
  }
}

// A keeper that has its record could be misled by a stale message. One that lacks it can't be.
proof fn protection_stays(step: Step, block: BlockId) {
  require step.is_valid(), is_protected(step.before, block), not step.deletes(block)
  require is_live(step.before, block)
  require if record(step.before, block) is none {
    record(step.after, block) is none
  } else {
    are_all_informed(step.before, step.lost_rack)
  }

  claim is_protected(step.after, block)

  prove step.after[step.id].block_may_follow(step.before[step.id], block, step.cause)

  block_follows(step, block)
  if last_record(step.after, block) is some(kept) and kept.cover is some(seat) {
    // A seat stays covered until it's given up, and a lost record can't give one up.
    cover_stays(step, seat)
  }
}

proof fn safety_stays(step: Step) {
  require step.is_valid()
  claim is_safe(step.after, step.written, step.lost_rack)
  claim if are_all_informed(step.before, step.lost_rack) and are_parities_whole(step.before) {
    are_all_informed(step.after, step.lost_rack) and are_parities_whole(step.after)
  }

  news_stays(step)
  prove every block: BlockId {
    (is_awaited(step.before, block) or not is_awaited(step.after, block))
      and if last_record(step.after, block) is some(kept) {
        is_record_of(step.written, block, kept)
      }
  } by {
    block_follows(step, block)
  }

  prove are_spares_right(step.after, step.written)
  prove are_surveys_open(step.after, step.lost_rack)
  prove every group: GroupId {
    every block: BlockId {
      every bytes: List<u8> {
        if depends_on(step.after, group, block, bytes) {
          step.written.get(block) == bytes
            and is_backed(step.after, step.lost_rack, block, group)
            and if are_all_informed(step.before, step.lost_rack)
                and are_parities_whole(step.before) {
                  record(step.after, block) is not none
                }
        }
      }
    }
  } by {
    backing_stays(step, group, block, bytes)
  }
}

pub spec fn sealed_group(nodes: Nodes, id: GroupId) -> Group? {
  (try (try nodes.get(id.encoder)).encoder.sealed.get(id)).group
}

pub proof fn member_is_kept(
  nodes: Nodes,
  written: Written,
  lost_rack: Int?,
  id: GroupId,
  member: Member,
) {
  require is_safe(nodes, written, lost_rack),
    sealed_group(nodes, id) is some(group) and group.members.has(member)
  claim written.get(member.block) == member.bytes
  claim if record(nodes, member.block) is some(kept) {
    kept.bytes == member.bytes
  } else {
    member.block.keeper.rack == lost_rack and not are_parities_whole(nodes)
  }

  prove depends_on(nodes, id, member.block, member.bytes)
}

proof fn replies_are_harmless(step: Step, reply: Message) {
  require step.is_valid(), step.after[step.id].may_send(reply, step.cause)
  claim reply.is_faithful(step.written)
  claim is_true(
    step.after,
    step.lost_rack,
    reply,
    is_uninformed(step.after, step.lost_rack, step.id),
  )

  safety_stays(step)
  match reply {
    :sealed(seat) => {
      sealed = step.after[step.id].encoder.sealed[seat.group]
      if sealed.group.members.first_where(member => member.block == seat.block) is some(member) {
        member_is_kept(step.after, step.written, step.lost_rack, seat.group, member)
      }
    }
    :encoded(_, parcel) => {
      prove every member in parcel.contents().members {
        step.written.get(member.block) == member.bytes
      } by {
        member_is_kept(step.after, step.written, step.lost_rack, parcel.contents().id, member)
      }
    }
    :discarded(_, block) => block_follows(step, block)
    :discard(_, block) => prove block.keeper == step.id and last_record(step.after, block) is none or record(step.after, block) is not none
    :pinned(seat, _) | :leave(seat, _) => prove last_record(step.after, seat.block) is not none
    :fetched(errand, _) => {
      prove spare(step.after, step.id, errand.block) is not none
        or last_record(step.after, errand.block) is not none
    }
    :inventory(_, inventory) => {
      prove every block in inventory.copies { spare(step.after, step.id, block) is not none }
    }
    else => {}
  }
}

// All that a Cluster needs to know about one step.
pub proof fn step_is_safe(
  before: Nodes,
  after: Nodes,
  written: Written,
  lost_rack: Int?,
  id: NodeId,
  cause: Cause,
) {
  spec step = Step { before, after, written, lost_rack, id, cause }

  require step.is_valid()

  claim is_safe(after, written, lost_rack)
  claim if are_all_informed(before, lost_rack) and are_parities_whole(before) {
    are_all_informed(after, lost_rack) and are_parities_whole(after)
  }

  claim every letter: Letter {
    if is_harmless(before, written, lost_rack, letter) {
      is_harmless(after, written, lost_rack, letter)
    }
  } by {
    letter_stays_harmless(step, letter)
  }

  claim every reply: Message {
    if after[id].may_send(reply, cause) {
      reply.is_faithful(written)
        and is_true(after, lost_rack, reply, is_uninformed(after, lost_rack, id))
    }
  } by {
    replies_are_harmless(step, reply)
  }

  claim every block: BlockId {
    every is_degraded: Bool {
      if is_looked_after(before, is_degraded, block)
          and (is_degraded or are_all_informed(before, lost_rack))
          and not (cause is :deleted(deleted) and deleted == block) {
        is_looked_after(after, is_degraded, block)
      }
    }
  } by {
    block_follows(step, block)
    if not is_degraded or record(after, block) is none { protection_stays(step, block) }
  }

  claim every block: BlockId {
    if is_buried(before, block) { is_buried(after, block) }
  }

  safety_stays(step)
}

// A new block is stored, and nothing else changes.
pub spec fn is_write(
  before: Nodes,
  after: Nodes,
  written: Written,
  rewritten: Written,
  lost_rack: Int?,
  new: BlockId,
) -> Bool {
  is_safe(before, written, lost_rack)
    and not written.has(new)
    and record(after, new) is some(kept)
    and rewritten.get(new) == kept.bytes
    and every block: BlockId {
      block == new
        or (rewritten.get(block) == written.get(block)
          and identical(record(after, block), record(before, block)))
    }
    and every holder: NodeId {
      every block: BlockId {
        spare(after, holder, block) == spare(before, holder, block)
          or (block == new and spare(after, holder, block) == rewritten.get(new))
      }
    }
    and every id: NodeId {
      identical(after.get(id)?.encoder, before.get(id)?.encoder)
        and identical(after.get(id)?.repair, before.get(id)?.repair)
        and after.get(id)?.lost_rack == before.get(id)?.lost_rack
    }
}

proof fn faithfulness_stays(repair: Repair, written: Written, rewritten: Written) {
  require repair.is_faithful(written),
    every block, bytes in written { rewritten.get(block) == bytes }
  claim repair.is_faithful(rewritten)
}

pub proof fn write_is_safe(
  before: Nodes,
  after: Nodes,
  written: Written,
  rewritten: Written,
  lost_rack: Int?,
  new: BlockId,
) {
  require is_write(before, after, written, rewritten, lost_rack, new)
  claim is_safe(after, rewritten, lost_rack)
  claim if are_all_informed(before, lost_rack) and are_parities_whole(before) {
    are_all_informed(after, lost_rack) and are_parities_whole(after)
  }

  claim every letter: Letter {
    if is_harmless(before, written, lost_rack, letter) {
      is_harmless(after, rewritten, lost_rack, letter)
    }
  }

  claim every block: BlockId {
    every is_degraded: Bool {
      if is_looked_after(before, is_degraded, block) { is_looked_after(after, is_degraded, block) }
    }
  }

  claim every block: BlockId {
    if block != new and is_buried(before, block) { is_buried(after, block) }
  }

  prove every id: NodeId {
    is_uninformed(after, lost_rack, id) == is_uninformed(before, lost_rack, id)
  }

  prove every block: BlockId {
    block == new
      or (identical(last_record(after, block), last_record(before, block))
        and is_awaited(after, block) == is_awaited(before, block)
        and may_revive(after, block) == may_revive(before, block))
  }

  prove every block: BlockId {
    every group: GroupId {
      block == new or is_pinned(after, block, group) == is_pinned(before, block, group)
    }
  }

  prove every group: GroupId {
    every block: BlockId {
      every bytes: List<u8> {
        depends_on(after, group, block, bytes) == depends_on(before, group, block, bytes)
      }
    }
  }

  prove every id, node in after { node.repair.is_faithful(rewritten) } by {
    prove before.has(id) and identical(node.repair, before[id].repair)
    faithfulness_stays(node.repair, written, rewritten)
  }

  prove are_nodes_right(after, rewritten, lost_rack)
  prove are_records_right(after, rewritten)
  prove are_spares_right(after, rewritten)
  prove are_parities_backed(after, rewritten, lost_rack)
  prove are_surveys_open(after, lost_rack)
}

// A rack's nodes are replaced by ones that are to survey all the others, and nothing else changes.
pub spec fn is_rack_replaced(before: Nodes, after: Nodes, rack: Int) -> Bool {
  every id: NodeId {
    if id.rack == rack and before.has(id) {
      after.has(id) and after[id].replaces(before[id]) and every other, _ in before {
        other.rack == rack or after[id].repair.unsurveyed.has(other)
      }
    } else {
      identical(after.get(id), before.get(id))
    }
  }
}

pub proof fn loss_is_safe(before: Nodes, after: Nodes, written: Written, rack: Int) {
  require is_safe(before, written, none), is_rack_replaced(before, after, rack)
  claim is_safe(after, written, rack)
  claim every letter: Letter {
    if is_harmless(before, written, none, letter) { is_harmless(after, written, rack, letter) }
  }

  claim every block: BlockId {
    if is_looked_after(before, false, block) { is_looked_after(after, true, block) }
  }

  claim every block: BlockId {
    if block.keeper.rack != rack and is_buried(before, block) { is_buried(after, block) }
  }

  prove every id: NodeId {
    is_uninformed(after, rack, id) == (before.has(id) and id.rack != rack)
  }

  prove every block: BlockId {
    identical(last_record(after, block), last_record(before, block))
  }

  prove every block: BlockId {
    every group: GroupId {
      if is_pinned(before, block, group) and is_uninformed(after, rack, group.encoder) {
        is_pinned(after, block, group)
      }
    }
  }

  prove every group: GroupId {
    every block: BlockId {
      every bytes: List<u8> {
        depends_on(after, group, block, bytes)
          == (group.encoder.rack != rack and depends_on(before, group, block, bytes))
      }
    }
  }

  prove are_nodes_right(after, written, rack)
  prove are_records_right(after, written)
  prove are_spares_right(after, written)
  prove are_parities_backed(after, written, rack)
  prove are_surveys_open(after, rack)
}
