// The rules that a replacement follows to get back what the node before it had.
//
// It first surveys every node on the other racks. A node that has answered has heard of the loss,
// so no older message can change what it said. Then it fetches the bytes of each block that the
// answers named, from a copy or else from a parity, and makes the keeper's record anew from them.
import ./ids { BlockId, GroupId, NodeId }
import ./keeper { Kept }
import ./messages { Errand, Inventory, Message, Place, has_place }
import ./parity { Group, Written }
import ./policy { round_ticks }

// What the other racks have of a block that the replacement should be keeping.
pub data Missing { holders: List<NodeId> = [], places: List<Place> = [], deleted_at: Int? = none }

pub fn Missing.is_deleted(self) -> Bool { @deleted_at is not none }

// A deleted block is worth restoring only as a hole.
fn Missing.needs_bytes(self) -> Bool { not @is_deleted() or not @places.is_empty() }

// A parity that has come, and the bytes of as many of its other members as have.
pub data Rebuilding { group: Group, companions: Map<BlockId, List<u8>> = Map() }

// It has nothing to do in a node that was never lost.
pub type Repair {
  pub readonly node: NodeId,
  pub readonly unsurveyed: Set<NodeId> = Set(),  // the nodes that have yet to answer
  pub readonly missing: Map<BlockId, Missing> = Map(),
  pub readonly lost_spares: Set<BlockId> = Set(),  // the extra copies that it should be holding
  // This is in memory, and the rest is on disk.
  pub readonly rebuilding: Map<BlockId, Rebuilding> = Map(),
  // The records that the loss destroyed, until their blocks are restored or deleted. Only proofs
  // see them, to say what the lost node's late messages can still do.
  pub readonly lost_records: ProofOnly<SpecMap<BlockId, Kept>> =
    proof_only(SpecMap<BlockId, Kept>()),
}
  claim every block, missing in @missing {
    block.keeper == @node and not (missing.is_deleted() and @lost_records.has(block))
  }

pub spec fn Repair.is_idle(self) -> Bool {
  @unsurveyed.is_empty()
    and @missing.is_empty()
    and every block: BlockId { not @lost_records.has(block) }
}

pub spec fn Repair.is_deleted(self, block: BlockId) -> Bool {
  @missing.get(block) is some(missing) and missing.is_deleted()
}

// If the block is restored, it will be pinned for this group, unless that turns out to be needless.
pub spec fn Repair.has_pin(self, block: BlockId, group: GroupId) -> Bool {
  @unsurveyed.has(group.encoder)
    or (@missing.get(block) is some(missing) and has_place(missing.places, block, group))
}

spec fn Rebuilding.is_faithful(self, written: Written) -> Bool {
  @group.is_faithful(written) and every block, bytes in @companions { written.get(block) == bytes }
}

// Any bytes that it has gathered are those that were written.
pub spec fn Repair.is_faithful(self, written: Written) -> Bool {
  every _, rebuilding in @rebuilding { rebuilding.is_faithful(written) }
    and every block, missing in @missing { missing.holders.is_empty() or written.has(block) }
}

// What a replacement may say about the blocks that it lacks.
pub spec fn Repair.may_send(self, message: Message) -> Bool {
  match message {
    :discard(_, block) => @missing.get(block) is some(missing)
      and missing.is_deleted()
      and not missing.holders.is_empty()
    :survey(_, _) | :fetch(_, _) | :rebuild(_, _) => true
    else => false
  }
}

pub fn Repair.new(node: NodeId) -> Repair { Repair { node } }

// `others` are the nodes on the other racks.
pub fn Repair.after_loss(
  node: NodeId,
  take others: Set<NodeId>,
  lost_records: ProofOnly<SpecMap<BlockId, Kept>>,
) -> Repair {
  Repair { node, unsurveyed: others, lost_records }
}

pub fn Repair.is_surveying(self) -> Bool { not @unsurveyed.is_empty() }

pub fn Repair.crash(edit self) { @rebuilding.clear() }

// The other racks can't say which blocks were deleted, or when, so the client has to, before the
// survey ends.
pub fn Repair.delete(edit self, block: BlockId, deleted_at: Int) {
  require block.keeper == @node

  @lost_records = proof_only(@lost_records.without(block))
  if @is_surveying() or @missing.has(block) {
    @missing.get_or_insert(block, Missing {}).deleted_at = deleted_at
  }
}

fn Rebuilding.awaited(self, block: BlockId) -> List<BlockId> {
  @group.members
    .map(member => member.block)
    .filter(other => other != block and not @companions.has(other))
}

fn Repair.requests_for(self, block: BlockId, missing: Missing, now: Int) -> List<Message> {
  claim if identical(@missing.get(block), missing) {
    every message in result { @may_send(message) }
  }

  if not missing.needs_bytes() {
    return missing.holders.map(holder => Message.discard(holder, block))
  }

  asker = block.keeper
  if not missing.holders.is_empty() {
    // The holders take turns, so one that's down only wastes a round.
    holder = missing.holders[now / round_ticks % missing.holders.size]
    return [:fetch(holder, Errand { asker, block })]
  }

  rebuilding = @rebuilding.get(block) else return [:rebuild(missing.places[0].group, block)]
  rebuilding.awaited(block).map(other => {
    Message.fetch(other.keeper, Errand { asker, block: other, to_rebuild: block })
  })
}

// Returns what the replacement has to ask, or ask again, at the start of a round.
pub fn Repair.wake(edit self, now: Int) -> List<Message> {
  claim every message in result { @may_send(message) }

  asker = @node
  if @is_surveying() { return @unsurveyed.map(node => Message.survey(asker, node)) }

  @missing.retain((_, missing) => not missing.holders.is_empty() or not missing.places.is_empty())
  var messages = @lost_spares.map(block => Message.fetch(block.keeper, Errand { asker, block }))
  for block, missing in @missing { messages.append(@requests_for(block, missing, now)) }
  messages
}

// It has only learned more, from an inventory that names `copies`.
spec fn Repair.extends(self, earlier: Repair, copies: [BlockId], kept: Map<BlockId, Kept>) -> Bool {
  @node == earlier.node
    and identical(@rebuilding, earlier.rebuilding)
    and identical(@lost_records, earlier.lost_records)
    and every block: BlockId { @is_deleted(block) == earlier.is_deleted(block) }
    and every block, missing in @missing {
      (earlier.missing.has(block) or not kept.has(block))
        and (missing.holders.is_empty()
          or copies.has(block)
          or (earlier.missing.get(block) is some(known) and not known.holders.is_empty()))
    }
    and every block, known in earlier.missing {
      @missing.get(block) is some(missing)
        and every place in known.places { missing.places.has(place) }
    }
}

// The node may have some of these blocks already, since the client can write to it at any time.
pub fn Repair.on_inventory(
  edit self,
  inventory: Inventory,
  kept: Map<BlockId, Kept>,
  spares: Map<BlockId, List<u8>>,
) {
  claim @extends(old self, inventory.copies, kept)
  claim every node: NodeId {
    @unsurveyed.has(node) == ((old @unsurveyed).has(node) and node != inventory.sender)
  }

  claim if (old @unsurveyed).has(inventory.sender) {
    every place in inventory.places { kept.has(place.block) or @has_noted(place) }
  } else {
    identical(@missing, old @missing)
  }

  if not @unsurveyed.swap_remove(inventory.sender) { return }
  @lost_spares.extend(inventory.lost_spares.filter(block => not spares.has(block)))
  for block in inventory.copies {
    invariant @extends(old self, inventory.copies, kept)

    if not kept.has(block) { @note_holder(block, inventory.sender) }
  }

  for done, place in inventory.places {
    invariant @extends(old self, inventory.copies, kept)
    invariant every noted in inventory.places[..done] { kept.has(noted.block) or @has_noted(noted) }

    if not kept.has(place.block) { @note_place(place) }
  }
}

spec fn Repair.has_noted(self, place: Place) -> Bool {
  @missing.get(place.block) is some(missing) and missing.places.has(place)
}

fn Repair.note_holder(edit self, block: BlockId, holder: NodeId) {
  require block.keeper == @node

  @missing.get_or_insert(block, Missing {}).holders.push(holder)
}

fn Repair.note_place(edit self, place: Place) {
  require place.block.keeper == @node

  @missing.get_or_insert(place.block, Missing {}).places.push(place)
}

// Returns whether the extra copy was still wanted. One that comes after its discard isn't, since
// nobody would ask for it to go again.
pub fn Repair.cross_off_spare(edit self, block: BlockId) -> Bool { @lost_spares.swap_remove(block) }

pub fn Repair.on_parity(edit self, block: BlockId, group: Group) {
  missing = @missing.get(block) else return
  if not @rebuilding.has(block) and missing.places.any(place => place.group == group.id) {
    @rebuilding[block] = Rebuilding { group }
  }
}

pub fn Repair.on_companion(edit self, block: BlockId, companion: BlockId, bytes: [u8]) {
  if edit @rebuilding.get(block) is some(rebuilding) { rebuilding.companions[companion] = bytes }
}

// Returns a block's bytes once its parity and all its companions have come.
pub fn Repair.rebuilt(self, block: BlockId) -> List<u8>? {
  claim every written: Written {
    if @is_faithful(written) and result is some(bytes) { written.get(block) == bytes }
  }

  rebuilding = try @rebuilding.get(block)
  if not rebuilding.awaited(block).is_empty() { return none }
  rebuilding.group.rebuild(block, rebuilding.companions)
}

// A group that the block had left may go at any time, and its other members' bytes with it.
pub fn Repair.on_gone(edit self, group: GroupId, block: BlockId) {
  edit missing = @missing.get(block) else return
  missing.places.retain(place => place.group != group)
  if @rebuilding.get(block)?.group.id == group { _ = @rebuilding.swap_remove(block) }
}

pub fn Repair.on_discarded(edit self, holder: NodeId, block: BlockId) {
  if edit @missing.get(block) is some(missing) { missing.holders.retain(other => other != holder) }
}

// Returns the record for a block whose bytes have come, or none if they're no longer needed.
pub fn Repair.restore(edit self, block: BlockId, bytes: [u8], now: Int) -> Kept? {
  if not (try @missing.get(block)).needs_bytes() { return none }
  missing = try @missing.swap_remove(block)
  _ = @rebuilding.swap_remove(block)
  @lost_records = proof_only(@lost_records.without(block))
  var kept = Kept.restored(block, bytes, missing.holders, missing.places, now)
  if missing.deleted_at is some(tick) { kept.delete(tick) }
  kept
}
