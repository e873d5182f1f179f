// Names for the things in a cluster. A name says where its thing is, so no node needs a directory.

pub data NodeId { rack: Int, slot: Int }

// A block's keeper holds the one copy that's never surplus. Numbers aren't reused.
pub data BlockId { keeper: NodeId, number: Int }

// A group's encoder computes its parity and stores it. An encoder never reuses a serial.
pub data GroupId { encoder: NodeId, serial: Int }

// One block's place in one group. The keeper issues a new ticket each time that it joins the block
// to a group, so a late message about an earlier attempt can't pass for news of this one.
pub data Seat { group: GroupId, block: BlockId, ticket: Int }
