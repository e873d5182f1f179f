// All that nodes say to each other. Any message may be lost, repeated, or delayed without limit.
import ./ids { BlockId, GroupId, NodeId, Seat }
import ./parity { Parcel, Written }

// A block that wants a group. `holders` are the nodes that have its extra copies.
pub data Offer {
  block: BlockId,
  holders: List<NodeId>,
  is_overdue: Bool,          // It will take a narrower group.
  is_stalled: Bool = false,  // This same offer has long come to nothing.
}

// A block's place in a sealed group. It has no seat if it has left.
pub data Place { block: BlockId, group: GroupId, ticket: Int? }

pub spec fn has_place(places: [Place], block: BlockId, group: GroupId) -> Bool {
  any place in places { place.block == block and place.group == group }
}

// What one node has to tell a replacement about the node that it replaces.
pub data Inventory {
  sender: NodeId,
  copies: List<BlockId> = [],       // the blocks that it kept, of which the sender has a copy
  places: List<Place> = [],         // those that are in the sender's parities
  lost_spares: List<BlockId> = [],  // the sender's blocks, of which it should have a copy
}

// A replacement's request for a block's bytes, either to store them or to rebuild a companion.
pub data Errand { asker: NodeId, block: BlockId, to_rebuild: BlockId? = none }

pub type Message =
  | offer(matchmaker: NodeId, offer: Offer)
  // Make a group of these blocks. If one is overdue, make it of those that still exist.
  | appoint(encoder: NodeId, blocks: List<BlockId>, is_overdue: Bool)
  | pin(group: GroupId, block: BlockId, wants_bytes: Bool)  // Keep this block for my group.
  | pinned(seat: Seat, bytes: List<u8>?)  // It's kept. How is the group getting on?
  // This block doesn't want a group now. If that's final, it isn't pinned for yours, and won't be.
  | refused(group: GroupId, block: BlockId, is_final: Bool)
  | sealed(seat: Seat)                       // The parity is on disk, and covers this block.
  | discard(holder: NodeId, block: BlockId)  // Your copy is surplus.
  | discarded(holder: NodeId, block: BlockId)
  | sparse(seat: Seat)  // The group has too many holes, or a live block has left it. Find another.
  | expired(group: GroupId)  // A deleted member's time is up, so the parity has to go.
  | evict(seat: Seat)  // The parity has to go. Find another group, and don't wait for a full one.
  | leave(seat: Seat, is_live: Bool)  // This block no longer relies on the group.
  | left(seat: Seat)  // Noted. I'll tell you when the group is gone.
  | gone(group: GroupId, block: BlockId)  // This group has no parity, and never will.
  | unpinned(group: GroupId, block: BlockId)
  | survey(asker: NodeId, asked: NodeId)  // I'm a replacement. What did I have?
  | inventory(asker: NodeId, inventory: Inventory)
  | fetch(holder: NodeId, errand: Errand)
  | fetched(errand: Errand, bytes: List<u8>)
  | rebuild(group: GroupId, block: BlockId)  // This block has no copy left. Send me the parity.
  | encoded(block: BlockId, parity: Parcel)

// A message on its way. It carries the news of a rack's loss if its sender had heard that, so one
// from before the news can be told from one after.
pub data Letter { message: Message, lost_rack: Int? }

pub fn Message.recipient(self) -> NodeId {
  match self {
    :offer(node, _) | :appoint(node, _, _) | :discard(node, _) => node
    :pin(_, block, _) | :discarded(_, block) | :gone(_, block) | :encoded(block, _) => block.keeper
    :sealed(seat) | :sparse(seat) | :evict(seat) | :left(seat) => seat.block.keeper
    :pinned(seat, _) | :leave(seat, _) => seat.group.encoder
    :refused(group, _, _) | :expired(group) | :unpinned(group, _) | :rebuild(group, _) =>
      group.encoder
    :survey(_, node) | :inventory(node, _) | :fetch(node, _) => node
    :fetched(errand, _) => errand.asker
  }
}

// Any bytes in the message are those that were written.
pub spec fn Message.is_faithful(self, written: Written) -> Bool {
  match self {
    :pinned(seat, sent) =>
      written.has(seat.block) and (sent is none or sent == written.get(seat.block))
    :fetched(errand, bytes) => written.get(errand.block) == bytes
    :encoded(_, parcel) => parcel.contents().is_faithful(written)
    :inventory(_, inventory) => every block in inventory.copies { written.has(block) }
    :sealed(seat) | :leave(seat, _) => written.has(seat.block)
    :discard(_, block) | :discarded(_, block) => written.has(block)
    else => true
  }
}

// Why a node took a step. `other` stands for any cause that entitles it to nothing special.
pub spec type Cause = received(Message) | deleted(BlockId) | heard_of_loss(rack: Int) | other

// What a node may take as a reason to stop keeping its blocks for a group.
pub spec fn Cause.ends(self, group: GroupId) -> Bool {
  match self {
    :received(:gone(gone, _)) => gone == group
    :heard_of_loss(rack) => rack == group.encoder.rack
    else => false
  }
}

// What a keeper may take as an occasion to free a block's record.
pub spec fn Cause.may_free(self, block: BlockId) -> Bool {
  match self {
    :received(:discarded(_, named)) | :received(:gone(_, named)) | :deleted(named) => named == block
    :heard_of_loss(_) => true
    else => false
  }
}

// The group's encoder has answered a survey, and didn't list the block in it.
pub spec fn Cause.leaves_out(self, block: BlockId, group: GroupId) -> Bool {
  self is :received(:inventory(_, inventory))
    and inventory.sender == group.encoder
    and not has_place(inventory.places, block, group)
}

pub spec fn Cause.is_faithful(self, written: Written) -> Bool {
  if self is :received(message) { message.is_faithful(written) } else { true }
}

// The kinds of message, in the order that a block meets them. Those of a repair come last.
pub table Stage | meaning: Str {
  offer         | "a block wants a group"
  appoint       | "the matchmaker picks an encoder"
  pin           | "the encoder asks for a block"
  pinned        | "the keeper agrees, or asks for news"
  refused       | "the keeper declines"
  sealed        | "the parity is on disk"
  discard       | "an extra copy may go"
  discarded     | "it has gone"
  sparse        | "a group has too many holes"
  leave         | "a block gives up its seat"
  left          | "the encoder notes the hole"
  gone          | "a group has no parity any more"
  unpinned      | "the keeper has heard that"
  survey        | "a replacement asks what it had"
  inventory     | "another node tells it"
  fetch         | "the replacement asks for a block"
  fetched       | "a node sends its copy"
  rebuild       | "a block with no copy needs a parity"
  encoded       | "the encoder sends it"
}

// The kinds of message that a run can have.
pub fn stage_count(has_loss: Bool) -> Size {
  if has_loss { Stage.all.size } else { Int(Stage.survey) }
}

// Erasure has no kinds of its own. Crashes are aimed by kind, so a new one would change a run
// before any block's time was up.
pub table stage_of(message: Message) -> Stage {
  :offer(_, _)      => :offer
  :appoint(_, _, _) => :appoint
  :pin(_, _, _)     => :pin
  :pinned(_, _)     => :pinned
  :refused(_, _, _) => :refused
  :sealed(_)        => :sealed
  :discard(_, _)    => :discard
  :discarded(_, _)  => :discarded
  :sparse(_)        => :sparse
  :expired(_)       => :leave
  :evict(_)         => :sparse
  :leave(_, _)      => :leave
  :left(_)          => :left
  :gone(_, _)       => :gone
  :unpinned(_, _)   => :unpinned
  :survey(_, _)     => :survey
  :inventory(_, _)  => :inventory
  :fetch(_, _)      => :fetch
  :fetched(_, _)    => :fetched
  :rebuild(_, _)    => :rebuild
  :encoded(_, _)    => :encoded
}
