// Short ways for tests to name things, and to judge what's drawn at random.
import ./ids { BlockId, GroupId, NodeId }

pub fn node_on(rack: Int) -> NodeId { NodeId { rack, slot: 0 } }

pub fn block_on(rack: Int) -> BlockId { BlockId { keeper: node_on(rack), number: rack } }

pub fn group_on(rack: Int) -> GroupId { GroupId { encoder: node_on(rack), serial: 0 } }

// It's exact for 0 and 100. Otherwise it allows three points, which is about four standard
// deviations in 4,000 draws.
pub fn is_share(count: Int, draws: Int, percent: Int) -> Bool {
  allowed = if percent is 0 | 100 { 0 } else { 3 }
  (100 * count - percent * draws).abs() <= allowed * draws
}
