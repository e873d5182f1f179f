// The rules that a replacement follows to get back what the node before it had.
//
// It first surveys every node on the other racks. A node that has answered has heard of the loss,
// so no older message can change what it said. Then it fetches the bytes of each block that the
// answers named, and makes the keeper's record anew from them.
import ./ids { BlockId, NodeId }
import ./keeper { Kept }
import ./messages { Errand, Inventory, Message }
import ./policy { round_ticks }

// What the other racks have of a block that the replacement should be keeping.
pub data Missing { holders: List<NodeId> = [] }

// It has nothing to do in a node that was never lost.
pub type Repair {
  pub readonly unsurveyed: Set<NodeId> = Set(),  // the nodes that have yet to answer
  pub readonly missing: Map<BlockId, Missing> = Map(),
  pub readonly lost_spares: Set<BlockId> = Set(),  // the extra copies that it should be holding
}

pub fn Repair.new(take others: Set<NodeId>) -> Repair { Repair { unsurveyed: others } }

pub fn Repair.is_surveying(self) -> Bool { not @unsurveyed.is_empty() }

// The holders take turns, so one that's down only wastes a round.
fn Missing.requests(self, block: BlockId, now: Int) -> List<Message> {
  holder = @holders[now / round_ticks % @holders.size]
  [:fetch(holder, Errand { asker: block.keeper, block })]
}

// Returns what the replacement has to ask, or ask again, at the start of a round.
pub fn Repair.wake(self, asker: NodeId, now: Int) -> List<Message> {
  if @is_surveying() { return @unsurveyed.map(node => Message.survey(asker, node)) }

  var messages = @lost_spares.map(block => Message.fetch(block.keeper, Errand { asker, block }))
  for block, missing in @missing { messages.append(missing.requests(block, now)) }
  messages
}

// The node may have some of these blocks already, since the client can write to it at any time.
pub fn Repair.on_inventory(
  edit self,
  inventory: Inventory,
  kept: Map<BlockId, Kept>,
  spares: Map<BlockId, List<u8>>,
) {
  if not @unsurveyed.swap_remove(inventory.sender) { return }
  @lost_spares.extend(inventory.lost_spares.filter(block => not spares.has(block)))
  for block in inventory.copies {
    if not kept.has(block) {
      @missing.get_or_insert(block, Missing {}).holders.push(inventory.sender)
    }
  }
}

// Returns whether the extra copy was still wanted. One that comes after its discard isn't, since
// nobody would ask for it to go again.
pub fn Repair.cross_off_spare(edit self, block: BlockId) -> Bool { @lost_spares.swap_remove(block) }

// Returns the record for a block whose bytes have come, or none if it isn't missing.
pub fn Repair.restore(edit self, block: BlockId, bytes: [u8], now: Int) -> Kept? {
  missing = try @missing.swap_remove(block)
  Kept(block, bytes, missing.holders, now)
}
