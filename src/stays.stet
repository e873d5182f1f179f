// Looks at the disks from outside, to time how long deleted blocks stay on them.
//
// A block that's seen on a disk has stayed at least until then, even if it was off every disk for a
// while. So to know the longest stay, it's enough to look just before each step that could remove
// it.
import ./ids { BlockId }
import ./messages { Letter }
import ./node { Node }
import ./parity { Group }

// The tick in which each deletion first reached its keeper.
pub type Deletions = Map<BlockId, Int>

fn blocks_in(group: Group) -> List<BlockId> { group.members.map(member => member.block) }

// A parity counts, since its members can be rebuilt from it.
pub fn blocks_on(node: Node) -> List<BlockId> {
  var blocks = node.kept.keys() + node.spares.keys()
  for _, sealed in node.encoder.sealed { blocks.append(blocks_in(sealed.group)) }
  blocks
}

// Returns the blocks on a node's disk that a letter could remove from it.
pub fn blocks_at_stake(node: Node, letter: Letter) -> List<BlockId> {
  if node.lost_rack is none and letter.lost_rack is not none { return blocks_on(node) }
  match letter.message {
    :discard(_, block) if node.spares.has(block) => [block]
    :discarded(_, block) | :gone(_, block) if node.kept.has(block) => [block]
    :leave(seat) if node.encoder.sealed.get(seat.group) is some(sealed) => blocks_in(sealed.group)
    else => []
  }
}

// Raises `longest` to the time for which any of these blocks has been deleted.
pub fn note_stays(edit longest: Int, blocks: [BlockId], deleted_at: Deletions, now: Int) {
  for block in blocks {
    if deleted_at.get(block) is some(tick) { longest = max(longest, now - tick) }
  }
}
