// One storage node. It plays every role: keeper, holder of extra copies, encoder and matchmaker.
// Each call makes at most one atomic change to the disk, and then returns the messages to send.
import ./encoder { Encoder, Spares }
import ./ids { BlockId, NodeId }
import ./keeper { Kept }
import ./matchmaker
import ./messages { Message, Offer }
import ./policy { Policy }

pub type Node {
  pub readonly kept: Map<BlockId, Kept> = Map(),
  pub readonly spares: Spares = Map(),
  pub readonly encoder: Encoder,
  offers: Map<BlockId, Offer> = Map(),  // in memory only
}

pub fn Node.new(id: NodeId) -> Node { Node { encoder: Encoder(id) } }

pub fn Node.keep(edit self, block: BlockId, bytes: [u8], holders: [NodeId], now: Int) {
  @kept[block] = Kept(block, bytes, holders, now)
}

pub fn Node.hold_spare(edit self, block: BlockId, bytes: [u8]) { @spares[block] = bytes }

pub fn Node.note_read(edit self, block: BlockId, now: Int) {
  if edit @kept.get(block) is some(kept) { kept.note_read(now) }
}

// Loses all that isn't on disk.
pub fn Node.crash(edit self) {
  @offers.clear()
  @encoder.crash()
}

// Starts a round.
pub fn Node.wake(edit self, policy: Policy, now: Int) -> List<Message> {
  var messages = matchmaker.appointments(@offers, policy, now)
  @offers.clear()
  messages.append(@encoder.wake(@spares, now))
  for _, kept in @kept { messages.append(kept.reminders(policy, now)) }
  messages
}

pub fn Node.receive(edit self, message: Message, policy: Policy, now: Int) -> List<Message> {
  match message {
    :offer(_, offer) => {
      @offers[offer.block] = offer
      []
    }
    :appoint(_, blocks) => @encoder.on_appoint(blocks, @spares, now)
    :pinned(seat, bytes) => @encoder.on_pinned(seat, bytes, @spares)
    :refused(group, _) => @encoder.abandon(group)
    :discard(holder, block) => {
      _ = @spares.swap_remove(block)
      [:discarded(holder, block)]
    }
    :pin(group, block, wants_bytes) => {
      edit kept = @kept.get(block) else return [:refused(group, block)]
      [kept.on_pin(group, wants_bytes, policy, now)]
    }
    :sealed(seat) => {
      edit kept = @kept.get(seat.block) else return []
      kept.on_sealed(seat)
    }
    :discarded(holder, block) => {
      if edit @kept.get(block) is some(kept) { kept.on_discarded(holder) }
      []
    }
    :gone(group, block) => {
      if edit @kept.get(block) is some(kept) { kept.on_gone(group) }
      []
    }
  }
}
