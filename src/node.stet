// One storage node. It plays every role: keeper, holder of extra copies, encoder and matchmaker.
// Each call makes at most one atomic change to the disk, and then returns the messages to send.
import ./encoder { Encoder, Spares }
import ./ids { BlockId, GroupId, NodeId }
import ./keeper { Kept }
import ./matchmaker
import ./messages { Cause, Inventory, Message, Offer }
import ./parity { Parcel, Written }
import ./policy { Policy }
import ./repair { Repair }

pub type Node {
  pub readonly kept: Map<BlockId, Kept> = Map(),
  pub readonly spares: Spares = Map(),
  pub readonly encoder: Encoder,
  pub readonly lost_rack: Int? = none,  // the loss that it has heard of
  pub readonly repair: Repair,
  offers: Map<BlockId, Offer> = Map(),  // in memory only
}
  claim every block, kept in @kept { kept.block == block and block.keeper == @encoder.node }
  claim every block, _ in @kept {
    not @repair.missing.has(block) and not @repair.lost_records.has(block)
  }
  claim @repair.node == @encoder.node and (@lost_rack == @encoder.node.rack or @repair.is_idle())

pub type Nodes = Map<NodeId, Node>

pub spec fn Node.is_empty(self) -> Bool {
  @kept.is_empty()
    and @spares.is_empty()
    and @encoder.sealed.is_empty()
    and @encoder.gathering.is_empty()
    and @repair.missing.is_empty()
    and @repair.rebuilding.is_empty()
}

// The record that a block's keeper has, or had when it was lost.
pub spec fn Node.last_record(self, block: BlockId) -> Kept? {
  @kept.get(block) else @repair.lost_records.get(block)
}

// The node has no record of the block, but may yet restore one.
pub spec fn Node.awaits(self, block: BlockId) -> Bool {
  not @kept.has(block) and (@repair.is_surveying() or @repair.missing.has(block))
}

// It may restore it as a live block.
pub spec fn Node.may_revive(self, block: BlockId) -> Bool {
  @awaits(block) and not @repair.is_deleted(block)
}

pub spec fn Node.has_pin(self, block: BlockId, group: GroupId) -> Bool {
  if @kept.get(block) is some(kept) { kept.pins.has(group) } else { @repair.has_pin(block, group) }
}

// What a node may say, given its disk.
pub spec fn Node.may_send(self, message: Message, cause: Cause) -> Bool {
  match message {
    :pinned(seat, _) | :leave(seat, _) =>
      @kept.get(seat.block) is some(kept) and kept.may_send(message)
    :discard(_, block) =>
      (@kept.get(block) is some(kept) and kept.may_send(message)) or @repair.may_send(message)
    :sealed(_) | :gone(_, _) => @encoder.may_send(message)
    :discarded(_, block) => cause is :received(:discard(_, asked)) and asked == block
    :inventory(asker, inventory) => inventory.sender == @encoder.node
      and @encoder.is_listed_in(inventory.places, asker)
      and every block in inventory.copies { @spares.has(block) }
    :fetched(errand, bytes) => (@kept.get(errand.block)?.bytes == bytes
        and errand.block.keeper == @encoder.node)
      or @spares.get(errand.block) == bytes
    :encoded(_, parcel) =>
      identical(@encoder.sealed.get(parcel.contents().id)?.group, parcel.contents())
    else => true
  }
}

// A record is freed only when it's deleted and its last pin is lifted.
pub spec fn record_may_follow(later: Kept?, before: Kept, cause: Cause) -> Bool {
  if later is some(after) { return after.may_follow(before, cause) }
  (before.is_deleted() or (cause is :deleted(block) and block == before.block))
    and every pin in before.pins { cause.ends(pin) }
    and cause.may_free(before.block)
}

// Only a repair makes a record, and only once its survey is over.
pub spec fn Node.block_may_follow(self, earlier: Node, block: BlockId, cause: Cause) -> Bool {
  if earlier.kept.get(block) is some(before) {
    return record_may_follow(@kept.get(block), before, cause)
      and not @awaits(block)
      and not @repair.lost_records.has(block)
  }

  if @kept.get(block) is some(restored) {
    return earlier.awaits(block)
      and not earlier.repair.is_surveying()
      and restored.is_deleted() == earlier.repair.is_deleted(block)
      and every group: GroupId {
        restored.pins.has(group) or not earlier.has_pin(block, group)
      }
  }

  (earlier.awaits(block) or not @awaits(block))
    and (earlier.may_revive(block) or not @may_revive(block))
    and (identical(@last_record(block), earlier.last_record(block))
      or (@last_record(block) is none and cause is :deleted(deleted) and deleted == block))
    and every group: GroupId {
      if earlier.has_pin(block, group) {
        @has_pin(block, group) or cause.ends(group) or cause.leaves_out(block, group)
      }
    }
}

pub spec fn spare_may_follow(later: Spares, earlier: Spares, block: BlockId, cause: Cause) -> Bool {
  later.get(block) == earlier.get(block)
    or (not later.has(block) and cause is :received(:discard(_, asked)) and asked == block)
    or (cause is :received(:fetched(errand, bytes))
      and errand.block == block
      and later.get(block) == bytes)
}

// Given the bytes that were written, a repair gathers and restores no others.
pub spec fn Node.repairs_faithfully(self, earlier: Node, cause: Cause, written: Written) -> Bool {
  if earlier.repair.is_faithful(written) and cause.is_faithful(written) {
    @repair.is_faithful(written)
      and every block, kept in @kept { earlier.kept.has(block) or written.get(block) == kept.bytes }
  }
}

// How one step may change a node. Storing a new block doesn't count as a step.
pub spec fn Node.may_follow(self, earlier: Node, cause: Cause) -> Bool {
  @encoder.may_follow(earlier.encoder, cause, earlier.spares)
    and (if cause is :heard_of_loss(rack) {
      earlier.lost_rack is none and @lost_rack == rack
    } else {
      @lost_rack == earlier.lost_rack
    })
    and every node in earlier.repair.unsurveyed {
      @repair.unsurveyed.has(node)
        or (cause is :received(:inventory(_, inventory)) and inventory.sender == node)
    }
    and every block: BlockId { @block_may_follow(earlier, block, cause) }
    and every block: BlockId { spare_may_follow(@spares, earlier.spares, block, cause) }
    and every written: Written { @repairs_faithfully(earlier, cause, written) }
}

pub fn Node.new(id: NodeId) -> Node { Node { encoder: Encoder(id), repair: Repair(id) } }

pub spec fn Node.replaces(self, lost: Node) -> Bool {
  @encoder.node == lost.encoder.node
    and @is_empty()
    and @lost_rack == lost.encoder.node.rack
    and every block: BlockId {
      identical(@repair.lost_records.get(block), lost.kept.get(block))
    }
}

// Returns the empty node that takes this one's place. `others` are the nodes on the other racks.
pub fn Node.replacement(self, take others: Set<NodeId>) -> Node {
  claim result.replaces(self) and identical(result.repair.unsurveyed, others)

  id = @encoder.node
  repair = Repair.after_loss(id, others, proof_only(SpecMap.of(@kept)))
  Node { encoder: Encoder(id), lost_rack: id.rack, repair }
}

pub fn Node.keep(edit self, block: BlockId, bytes: [u8], holders: [NodeId], now: Int) {
  require block.keeper == @encoder.node, not @repair.missing.has(block)
  proved require not @repair.lost_records.has(block)

  @kept[block] = Kept(block, bytes, holders, now)
}

pub fn Node.hold_spare(edit self, block: BlockId, bytes: [u8]) { @spares[block] = bytes }

pub fn Node.note_read(edit self, block: BlockId, now: Int) {
  claim @may_follow(old self, :other)

  if edit @kept.get(block) is some(kept) { kept.note_read(now) }
}

pub fn Node.delete(edit self, block: BlockId, deleted_at: Int) {
  claim @may_follow(old self, :deleted(block))
  claim not @may_revive(block)
  claim if @last_record(block) is some(kept) { kept.deleted_at == deleted_at }

  if edit @kept.get(block) is some(kept) {
    kept.delete(deleted_at)
  } else {
    @repair.delete(block, deleted_at)
  }

  // A block that has lost its parity may have no copy or pin left to wait for.
  if not @repair.is_surveying() { @free_if_unneeded(block) }
}

fn Node.free_if_unneeded(edit self, block: BlockId) {
  if @kept.get(block) is some(kept) and kept.can_be_freed() { _ = @kept.swap_remove(block) }
}

// Loses all that isn't on disk.
pub fn Node.crash(edit self) {
  claim @may_follow(old self, :other)

  @offers.clear()
  @encoder.crash()
  @repair.crash()
}

// Starts a round.
pub fn Node.wake(edit self, policy: Policy, now: Int) -> List<Message> {
  claim @may_follow(old self, :other)
  claim every message in result { @may_send(message, :other) }

  var messages = @repair.wake(now)
  if @repair.is_surveying() { return messages }

  messages.append(matchmaker.appointments(@encoder.node, @offers, policy, now))
  @offers.clear()
  messages.append(@encoder.wake(@spares, policy, now))
  for _, kept in @kept { messages.append(kept.reminders(policy, now)) }
  messages
}

// Takes in the news that a letter carries, and says whether to receive its message. A node that has
// heard of a loss ignores what was sent without knowing of it, since the loss may have made that
// untrue. A sender that survived will ask again.
pub fn Node.admit(edit self, lost_rack: Int?) -> Bool {
  claim result == (lost_rack == @lost_rack)
  claim if old @lost_rack is none and lost_rack is some(rack) {
    @may_follow(old self, :heard_of_loss(rack))
  } else {
    identical(self, old self)
  }

  if @lost_rack is none and lost_rack is some(rack) {
    @lost_rack = rack
    for _, edit kept in @kept { kept.on_rack_lost(rack) }
    @kept.retain((_, kept) => not kept.can_be_freed())
  }

  lost_rack == @lost_rack
}

fn Node.on_survey(edit self, asker: NodeId) -> Inventory {
  places = @encoder.on_survey(asker)
  Inventory {
    sender: @encoder.node,
    copies: @spares.keys().filter(block => block.keeper == asker),
    places,
    lost_spares: @kept.filter_map((block, kept) => {
      if kept.needs_spares() and kept.holders.has(asker) { block } else { none }
    }),
  }
}

fn Node.restore(edit self, block: BlockId, bytes: [u8], now: Int) {
  if @repair.restore(block, bytes, now) is some(kept) { @kept[block] = kept }
}

fn Node.restore_if_rebuilt(edit self, block: BlockId, now: Int) {
  if @repair.rebuilt(block) is some(bytes) { @restore(block, bytes, now) }
}

pub fn Node.receive(edit self, message: Message, policy: Policy, now: Int) -> List<Message> {
  claim @may_follow(old self, :received(message))
  claim every reply in result { @may_send(reply, :received(message)) }

  // Until a replacement knows what it had, it can't answer for any of it.
  if @repair.is_surveying() and message is not :inventory(_, _) { return [] }

  match message {
    :offer(_, offer) => {
      @offers[offer.block] = offer
      []
    }
    :appoint(_, blocks, is_overdue) => @encoder.on_appoint(blocks, is_overdue, @spares, now)
    :pinned(seat, bytes) => @encoder.on_pinned(seat, bytes, @spares)
    :refused(group, block, is_final) => @encoder.on_refused(group, block, is_final)
    :leave(seat, is_live) => @encoder.on_leave(seat, is_live)
    :expired(group) => @encoder.on_expired(group)
    :unpinned(group, block) => {
      @encoder.on_unpinned(group, block)
      []
    }
    :discard(holder, block) => {
      _ = @spares.swap_remove(block)
      _ = @repair.cross_off_spare(block)
      [:discarded(holder, block)]
    }
    :pin(group, block, wants_bytes) => {
      // A block that has no record has been freed, unless it's yet to be restored.
      edit kept =
        @kept.get(block) else return [:refused(group, block, not @repair.missing.has(block))]
      [kept.on_pin(group, wants_bytes, policy, now)]
    }
    :sealed(seat) => {
      edit kept = @kept.get(seat.block) else return []
      kept.on_sealed(seat)
    }
    :sparse(seat) => {
      if edit @kept.get(seat.block) is some(kept) { kept.on_sparse(seat, now) }
      []
    }
    :evict(seat) => {
      if edit @kept.get(seat.block) is some(kept) { kept.on_evict(seat, now) }
      []
    }
    :discarded(holder, block) => {
      if edit @kept.get(block) is some(kept) { kept.on_discarded(holder) }
      @repair.on_discarded(holder, block)
      @free_if_unneeded(block)
      []
    }
    :left(seat) => {
      if edit @kept.get(seat.block) is some(kept) { kept.on_left(seat) }
      []
    }
    :gone(group, block) => {
      if edit @kept.get(block) is some(kept) { kept.on_gone(group) }
      @repair.on_gone(group, block)
      @free_if_unneeded(block)
      [:unpinned(group, block)]
    }
    :survey(asker, _) => [:inventory(asker, @on_survey(asker))]
    :inventory(_, inventory) => {
      @repair.on_inventory(inventory, @kept, @spares)
      []
    }
    :fetch(_, errand) => {
      bytes = @kept.get(errand.block)?.bytes else @spares.get(errand.block) else return []
      [:fetched(errand, bytes)]
    }
    :fetched(errand, bytes) => {
      if errand.to_rebuild is some(block) {
        @repair.on_companion(block, errand.block, bytes)
        @restore_if_rebuilt(block, now)
      } else if @repair.cross_off_spare(errand.block) {
        @spares[errand.block] = bytes
      } else {
        @restore(errand.block, bytes, now)
      }

      []
    }
    :rebuild(group, block) => {
      sealed = @encoder.sealed.get(group) else return []
      [:encoded(block, Parcel(sealed.group))]
    }
    :encoded(block, parcel) => {
      @repair.on_parity(block, parcel.contents())
      @restore_if_rebuilt(block, now)
      []
    }
  }
}
