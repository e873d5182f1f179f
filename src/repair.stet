// The rules that a replacement follows to get back what the node before it had.
//
// It first surveys every node on the other racks. A node that has answered has heard of the loss,
// so no older message can change what it said.
import ./ids { NodeId }
import ./messages { Inventory, Message }

// It has nothing to do in a node that was never lost.
pub type Repair {
  pub readonly unsurveyed: Set<NodeId> = Set(),  // the nodes that have yet to answer
}

pub fn Repair.new(take others: Set<NodeId>) -> Repair { Repair { unsurveyed: others } }

pub fn Repair.is_surveying(self) -> Bool { not @unsurveyed.is_empty() }

// Returns what the replacement has to ask, or ask again, at the start of a round.
pub fn Repair.wake(self, asker: NodeId) -> List<Message> {
  @unsurveyed.map(node => Message.survey(asker, node))
}

pub fn Repair.on_inventory(edit self, inventory: Inventory) {
  _ = @unsurveyed.swap_remove(inventory.sender)
}
