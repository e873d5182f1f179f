// One storage node. It plays every role: keeper, holder of extra copies, encoder and matchmaker.
// Each call makes at most one atomic change to the disk, and then returns the messages to send.
import ./encoder { Encoder, Spares }
import ./ids { BlockId, NodeId }
import ./keeper { Kept }
import ./matchmaker
import ./messages { Cause, Inventory, Message, Offer }
import ./parity { Parcel }
import ./policy { Policy }
import ./repair { Repair }

pub type Node {
  pub readonly kept: Map<BlockId, Kept> = Map(),
  pub readonly spares: Spares = Map(),
  pub readonly encoder: Encoder,
  pub readonly lost_rack: Int? = none,  // the loss that it has heard of
  pub readonly repair: Repair = Repair(Set()),
  offers: Map<BlockId, Offer> = Map(),  // in memory only
}
  claim every block, kept in @kept { kept.block == block and block.keeper == @encoder.node }

pub type Nodes = Map<NodeId, Node>

pub spec fn Node.is_empty(self) -> Bool {
  @kept.is_empty()
    and @spares.is_empty()
    and @encoder.sealed.is_empty()
    and @encoder.gathering.is_empty()
}

// What a node may say, given its disk.
pub spec fn Node.may_send(self, message: Message, cause: Cause) -> Bool {
  match message {
    :pinned(seat, _) | :leave(seat) =>
      @kept.get(seat.block) is some(kept) and kept.may_send(message)
    :discard(_, block) => @kept.get(block) is some(kept) and kept.may_send(message)
    :sealed(_) | :gone(_, _) => @encoder.may_send(message)
    :discarded(_, block) => cause is :received(:discard(_, asked)) and asked == block
    else => true
  }
}

// No step makes a record, and one is freed only when it's deleted and its last pin is lifted.
pub spec fn record_may_follow(later: Kept?, earlier: Kept?, cause: Cause) -> Bool {
  before = earlier else return later is none
  if later is some(after) { return after.may_follow(before, cause) }
  before.is_deleted
    and every pin in before.pins { cause is :received(:gone(group, _)) and group == pin }
}

pub spec fn spare_may_follow(later: Spares, earlier: Spares, block: BlockId, cause: Cause) -> Bool {
  later.get(block) == earlier.get(block)
    or (not later.has(block) and cause is :received(:discard(_, asked)) and asked == block)
}

// How one step may change a node. Storing a new block doesn't count as a step.
pub spec fn Node.may_follow(self, earlier: Node, cause: Cause) -> Bool {
  @encoder.may_follow(earlier.encoder, cause, earlier.spares)
    and every block: BlockId {
      record_may_follow(@kept.get(block), earlier.kept.get(block), cause)
    }
    and every block: BlockId { spare_may_follow(@spares, earlier.spares, block, cause) }
}

pub fn Node.new(id: NodeId) -> Node { Node { encoder: Encoder(id) } }

// `others` are the nodes on the other racks.
pub fn Node.replacement(id: NodeId, take others: Set<NodeId>) -> Node {
  Node { encoder: Encoder(id), lost_rack: id.rack, repair: Repair(others) }
}

pub fn Node.keep(edit self, block: BlockId, bytes: [u8], holders: [NodeId], now: Int) {
  require block.keeper == @encoder.node

  @kept[block] = Kept(block, bytes, holders, now)
}

pub fn Node.hold_spare(edit self, block: BlockId, bytes: [u8]) { @spares[block] = bytes }

pub fn Node.note_read(edit self, block: BlockId, now: Int) {
  claim @may_follow(old self, :other)

  if edit @kept.get(block) is some(kept) { kept.note_read(now) }
}

pub fn Node.delete(edit self, block: BlockId) {
  claim @may_follow(old self, :deleted(block))

  if edit @kept.get(block) is some(kept) { kept.delete() } else { @repair.delete(block) }
}

// This is the only place where a keeper lets go of a block's bytes.
fn Node.free_if_unneeded(edit self, block: BlockId) {
  if @kept.get(block) is some(kept) and kept.can_be_freed() { _ = @kept.swap_remove(block) }
}

// Loses all that isn't on disk.
pub fn Node.crash(edit self) {
  claim @may_follow(old self, :other)

  @offers.clear()
  @encoder.crash()
  @repair.crash()
}

// Starts a round.
pub fn Node.wake(edit self, policy: Policy, now: Int) -> List<Message> {
  claim @may_follow(old self, :other)
  claim every message in result { @may_send(message, :other) }

  var messages = @repair.wake(@encoder.node, now)
  if @repair.is_surveying() { return messages }

  messages.append(matchmaker.appointments(@offers, policy, now))
  @offers.clear()
  messages.append(@encoder.wake(@spares, policy, now))
  for _, kept in @kept { messages.append(kept.reminders(policy, now)) }
  messages
}

// Takes in the news that a letter carries, and says whether to receive its message. A node that has
// heard of a loss ignores what was sent without knowing of it, since the loss may have made that
// untrue. A sender that survived will ask again.
pub fn Node.admit(edit self, lost_rack: Int?) -> Bool {
  if @lost_rack is none and lost_rack is some(rack) {
    @lost_rack = rack
    for _, edit kept in @kept { kept.on_rack_lost(rack) }
    @kept.retain((_, kept) => not kept.can_be_freed())
  }

  lost_rack == @lost_rack
}

fn Node.on_survey(edit self, asker: NodeId) -> Inventory {
  places = @encoder.on_survey(asker)
  Inventory {
    sender: @encoder.node,
    copies: @spares.keys().filter(block => block.keeper == asker),
    places,
    lost_spares: @kept.filter_map((block, kept) => {
      if kept.needs_spares() and kept.spares.has(asker) { block } else { none }
    }),
  }
}

fn Node.restore(edit self, block: BlockId, bytes: [u8], now: Int) {
  if @repair.restore(block, bytes, now) is some(kept) { @kept[block] = kept }
}

fn Node.restore_if_rebuilt(edit self, block: BlockId, now: Int) {
  if @repair.rebuilt(block) is some(bytes) { @restore(block, bytes, now) }
}

pub fn Node.receive(edit self, message: Message, policy: Policy, now: Int) -> List<Message> {
  claim @may_follow(old self, :received(message))
  claim every reply in result { @may_send(reply, :received(message)) }

  // Until a replacement knows what it had, it can't answer for any of it.
  if @repair.is_surveying() and message is not :inventory(_, _) { return [] }

  match message {
    :offer(_, offer) => {
      @offers[offer.block] = offer
      []
    }
    :appoint(_, blocks) => @encoder.on_appoint(blocks, @spares, now)
    :pinned(seat, bytes) => @encoder.on_pinned(seat, bytes, @spares)
    :refused(group, _) => @encoder.abandon(group)
    :leave(seat) => @encoder.on_leave(seat)
    :unpinned(group, block) => {
      @encoder.on_unpinned(group, block)
      []
    }
    :discard(holder, block) => {
      _ = @spares.swap_remove(block)
      _ = @repair.cross_off_spare(block)
      [:discarded(holder, block)]
    }
    :pin(group, block, wants_bytes) => {
      edit kept = @kept.get(block) else return [:refused(group, block)]
      [kept.on_pin(group, wants_bytes, policy, now)]
    }
    :sealed(seat) => {
      edit kept = @kept.get(seat.block) else return []
      kept.on_sealed(seat)
    }
    :sparse(seat) => {
      if edit @kept.get(seat.block) is some(kept) { kept.on_sparse(seat, now) }
      []
    }
    :discarded(holder, block) => {
      if edit @kept.get(block) is some(kept) { kept.on_discarded(holder) }
      @repair.on_discarded(holder, block)
      @free_if_unneeded(block)
      []
    }
    :left(seat) => {
      if edit @kept.get(seat.block) is some(kept) { kept.on_left(seat) }
      []
    }
    :gone(group, block) => {
      if edit @kept.get(block) is some(kept) { kept.on_gone(group) }
      @repair.on_gone(group, block)
      @free_if_unneeded(block)
      [:unpinned(group, block)]
    }
    :survey(asker, _) => [:inventory(asker, @on_survey(asker))]
    :inventory(_, inventory) => {
      @repair.on_inventory(inventory, @kept, @spares)
      []
    }
    :fetch(_, errand) => {
      bytes = @kept.get(errand.block)?.bytes else @spares.get(errand.block) else return []
      [:fetched(errand, bytes)]
    }
    :fetched(errand, bytes) => {
      if errand.to_rebuild is some(block) {
        @repair.on_companion(block, errand.block, bytes)
        @restore_if_rebuilt(block, now)
      } else if @repair.cross_off_spare(errand.block) {
        @spares[errand.block] = bytes
      } else {
        @restore(errand.block, bytes, now)
      }

      []
    }
    :rebuild(group, block) => {
      sealed = @encoder.sealed.get(group) else return []
      [:encoded(block, Parcel(sealed.group))]
    }
    :encoded(block, parcel) => {
      @repair.on_parity(block, parcel.contents())
      @restore_if_rebuilt(block, now)
      []
    }
  }
}
