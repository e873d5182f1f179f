// The rules that a replacement follows to get back what the node before it had.
//
// It first surveys every node on the other racks. A node that has answered has heard of the loss,
// so no older message can change what it said. Then it fetches the bytes of each block that the
// answers named, from a copy or else from a parity, and makes the keeper's record anew from them.
import ./ids { BlockId, GroupId, NodeId }
import ./keeper { Kept }
import ./messages { Errand, Inventory, Message, Place }
import ./parity { Group }
import ./policy { round_ticks }

// What the other racks have of a block that the replacement should be keeping.
pub data Missing { holders: List<NodeId> = [], places: List<Place> = [], is_deleted: Bool = false }

// A deleted block is worth restoring only as a hole.
fn Missing.needs_bytes(self) -> Bool { not @is_deleted or not @places.is_empty() }

// A parity that has come, and the bytes of as many of its other members as have.
pub data Rebuilding { group: Group, companions: Map<BlockId, List<u8>> = Map() }

// It has nothing to do in a node that was never lost.
pub type Repair {
  pub readonly unsurveyed: Set<NodeId> = Set(),  // the nodes that have yet to answer
  pub readonly missing: Map<BlockId, Missing> = Map(),
  pub readonly lost_spares: Set<BlockId> = Set(),  // the extra copies that it should be holding
  // This is in memory, and the rest is on disk.
  pub readonly rebuilding: Map<BlockId, Rebuilding> = Map(),
}

pub fn Repair.new(take others: Set<NodeId>) -> Repair { Repair { unsurveyed: others } }

pub fn Repair.is_surveying(self) -> Bool { not @unsurveyed.is_empty() }

pub fn Repair.crash(edit self) { @rebuilding.clear() }

// The other racks can't say which blocks were deleted, so the client has to, before the survey
// ends.
pub fn Repair.delete(edit self, block: BlockId) {
  if @is_surveying() or @missing.has(block) {
    @missing.get_or_insert(block, Missing {}).is_deleted = true
  }
}

fn Rebuilding.awaited(self, block: BlockId) -> List<BlockId> {
  @group.members
    .map(member => member.block)
    .filter(other => other != block and not @companions.has(other))
}

fn Repair.requests_for(self, block: BlockId, missing: Missing, now: Int) -> List<Message> {
  if not missing.needs_bytes() {
    return missing.holders.map(holder => Message.discard(holder, block))
  }

  asker = block.keeper
  if not missing.holders.is_empty() {
    // The holders take turns, so one that's down only wastes a round.
    holder = missing.holders[now / round_ticks % missing.holders.size]
    return [:fetch(holder, Errand { asker, block })]
  }

  rebuilding = @rebuilding.get(block) else return [:rebuild(missing.places[0].group, block)]
  rebuilding.awaited(block).map(other => {
    Message.fetch(other.keeper, Errand { asker, block: other, to_rebuild: block })
  })
}

// Returns what the replacement has to ask, or ask again, at the start of a round.
pub fn Repair.wake(edit self, asker: NodeId, now: Int) -> List<Message> {
  if @is_surveying() { return @unsurveyed.map(node => Message.survey(asker, node)) }

  @missing.retain((_, missing) => not missing.holders.is_empty() or not missing.places.is_empty())
  var messages = @lost_spares.map(block => Message.fetch(block.keeper, Errand { asker, block }))
  for block, missing in @missing { messages.append(@requests_for(block, missing, now)) }
  messages
}

// The node may have some of these blocks already, since the client can write to it at any time.
pub fn Repair.on_inventory(
  edit self,
  inventory: Inventory,
  kept: Map<BlockId, Kept>,
  spares: Map<BlockId, List<u8>>,
) {
  if not @unsurveyed.swap_remove(inventory.sender) { return }
  @lost_spares.extend(inventory.lost_spares.filter(block => not spares.has(block)))
  for block in inventory.copies {
    if not kept.has(block) {
      @missing.get_or_insert(block, Missing {}).holders.push(inventory.sender)
    }
  }

  for place in inventory.places {
    if not kept.has(place.block) {
      @missing.get_or_insert(place.block, Missing {}).places.push(place)
    }
  }
}

// Returns whether the extra copy was still wanted. One that comes after its discard isn't, since
// nobody would ask for it to go again.
pub fn Repair.cross_off_spare(edit self, block: BlockId) -> Bool { @lost_spares.swap_remove(block) }

pub fn Repair.on_parity(edit self, block: BlockId, group: Group) {
  missing = @missing.get(block) else return
  if not @rebuilding.has(block) and missing.places.any(place => place.group == group.id) {
    @rebuilding[block] = Rebuilding { group }
  }
}

pub fn Repair.on_companion(edit self, block: BlockId, companion: BlockId, bytes: [u8]) {
  if edit @rebuilding.get(block) is some(rebuilding) { rebuilding.companions[companion] = bytes }
}

// Returns a block's bytes once its parity and all its companions have come.
pub fn Repair.rebuilt(self, block: BlockId) -> List<u8>? {
  rebuilding = try @rebuilding.get(block)
  if not rebuilding.awaited(block).is_empty() { return none }
  rebuilding.group.rebuild(block, rebuilding.companions)
}

// A group that the block had left may go at any time, and its other members' bytes with it.
pub fn Repair.on_gone(edit self, group: GroupId, block: BlockId) {
  edit missing = @missing.get(block) else return
  missing.places.retain(place => place.group != group)
  if @rebuilding.get(block)?.group.id == group { _ = @rebuilding.swap_remove(block) }
}

pub fn Repair.on_discarded(edit self, holder: NodeId, block: BlockId) {
  if edit @missing.get(block) is some(missing) { missing.holders.retain(other => other != holder) }
}

// Returns the record for a block whose bytes have come, or none if they're no longer needed.
pub fn Repair.restore(edit self, block: BlockId, bytes: [u8], now: Int) -> Kept? {
  if not (try @missing.get(block)).needs_bytes() { return none }
  missing = try @missing.swap_remove(block)
  _ = @rebuilding.swap_remove(block)
  var kept = Kept.restored(block, bytes, missing.holders, missing.places, now)
  if missing.is_deleted { kept.delete() }
  kept
}
