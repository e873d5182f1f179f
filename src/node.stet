// One storage node. It plays every role: keeper, holder of extra copies, encoder and matchmaker.
// Each call makes at most one atomic change to the disk, and then returns the messages to send.
import ./encoder { Encoder, Spares }
import ./ids { BlockId, NodeId }
import ./keeper { Kept }
import ./matchmaker
import ./messages { Message, Offer }
import ./policy { Policy }

pub type Node {
  pub readonly kept: Map<BlockId, Kept> = Map(),
  pub readonly spares: Spares = Map(),
  pub readonly encoder: Encoder,
  offers: Map<BlockId, Offer> = Map(),  // in memory only
}

pub fn Node.new(id: NodeId) -> Node { Node { encoder: Encoder(id) } }

pub fn Node.keep(edit self, block: BlockId, bytes: [u8], holders: [NodeId], now: Int) {
  @kept[block] = Kept(block, bytes, holders, now)
}

pub fn Node.hold_spare(edit self, block: BlockId, bytes: [u8]) { @spares[block] = bytes }

pub fn Node.note_read(edit self, block: BlockId, now: Int) {
  if edit @kept.get(block) is some(kept) { kept.note_read(now) }
}

pub fn Node.delete(edit self, block: BlockId) {
  if edit @kept.get(block) is some(kept) { kept.delete() }
}

// This is the only place where a keeper lets go of a block's bytes.
fn Node.free_if_unneeded(edit self, block: BlockId) {
  if @kept.get(block) is some(kept) and kept.can_be_freed() { _ = @kept.swap_remove(block) }
}

// Loses all that isn't on disk.
pub fn Node.crash(edit self) {
  @offers.clear()
  @encoder.crash()
}

// Starts a round.
pub fn Node.wake(edit self, policy: Policy, now: Int) -> List<Message> {
  var messages = matchmaker.appointments(@offers, policy, now)
  @offers.clear()
  messages.append(@encoder.wake(@spares, policy, now))
  for _, kept in @kept { messages.append(kept.reminders(policy, now)) }
  messages
}

pub fn Node.receive(edit self, message: Message, policy: Policy, now: Int) -> List<Message> {
  match message {
    :offer(_, offer) => {
      @offers[offer.block] = offer
      []
    }
    :appoint(_, blocks) => @encoder.on_appoint(blocks, @spares, now)
    :pinned(seat, bytes) => @encoder.on_pinned(seat, bytes, @spares)
    :refused(group, _) => @encoder.abandon(group)
    :leave(seat) => @encoder.on_leave(seat)
    :unpinned(group, block) => {
      @encoder.on_unpinned(group, block)
      []
    }
    :discard(holder, block) => {
      _ = @spares.swap_remove(block)
      [:discarded(holder, block)]
    }
    :pin(group, block, wants_bytes) => {
      edit kept = @kept.get(block) else return [:refused(group, block)]
      [kept.on_pin(group, wants_bytes, policy, now)]
    }
    :sealed(seat) => {
      edit kept = @kept.get(seat.block) else return []
      kept.on_sealed(seat)
    }
    :sparse(seat) => {
      if edit @kept.get(seat.block) is some(kept) { kept.on_sparse(seat, now) }
      []
    }
    :discarded(holder, block) => {
      if edit @kept.get(block) is some(kept) { kept.on_discarded(holder) }
      @free_if_unneeded(block)
      []
    }
    :left(seat) => {
      if edit @kept.get(seat.block) is some(kept) { kept.on_left(seat) }
      []
    }
    :gone(group, block) => {
      if edit @kept.get(block) is some(kept) { kept.on_gone(group) }
      @free_if_unneeded(block)
      [:unpinned(group, block)]
    }
  }
}
