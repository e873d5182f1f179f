// Short ways for tests to name things.
import ./ids { BlockId, GroupId, NodeId }

pub fn node_on(rack: Int) -> NodeId { NodeId { rack, slot: 0 } }

pub fn block_on(rack: Int) -> BlockId { BlockId { keeper: node_on(rack), number: rack } }

pub fn group_on(rack: Int) -> GroupId { GroupId { encoder: node_on(rack), serial: 0 } }
