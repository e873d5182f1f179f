// Looks at the disks from outside, to time how long deleted blocks stay on them.
//
// A block that's seen on a disk has stayed at least until then, even if it was off every disk for a
// while. So to know the longest stay, it's enough to look just before each step that could remove
// it.
import ./ids { BlockId, NodeId }
import ./messages { Cause, Letter }
import ./node { Node, Nodes }
import ./parity { Group }

// A tick for each block that the client deletes.
pub type Deletions = Map<BlockId, Int>

// The block is on the node's disk. A parity counts, since its members can be rebuilt from it.
pub spec fn holds(node: Node, block: BlockId) -> Bool {
  node.kept.has(block)
    or node.spares.has(block)
    or any _, sealed in node.encoder.sealed { sealed.group.has(block) }
}

pub spec fn is_on_disk(nodes: Nodes, id: NodeId, block: BlockId) -> Bool {
  nodes.get(id) is some(node) and holds(node, block)
}

// `longest` is no shorter than the time since the client asked for the block's deletion, if it has.
pub spec fn is_timed(longest: Int, block: BlockId, asked_at: Deletions, now: Int) -> Bool {
  if asked_at.get(block) is some(tick) { longest >= now - tick }
}

// The only steps that can remove a block from a disk.
pub spec fn is_at_stake(node: Node, block: BlockId, cause: Cause) -> Bool {
  (node.kept.has(block) and cause.may_free(block)) or match cause {
    :received(:discard(_, named)) => named == block and node.spares.has(block)
    :received(:leave(seat, _)) =>
      node.encoder.sealed.get(seat.group) is some(sealed) and sealed.group.has(block)
    else => false
  }
}

pub proof fn other_blocks_stay(before: Node, after: Node, cause: Cause) {
  require after.may_follow(before, cause)
  claim every block: BlockId {
    if holds(before, block) { holds(after, block) or is_at_stake(before, block, cause) }
  }
}

fn blocks_in(group: Group) -> List<BlockId> {
  claim every block: BlockId { result.has(block) == group.has(block) }

  group.members.map(member => member.block)
}

pub fn blocks_on(node: Node) -> List<BlockId> {
  claim every block: BlockId { result.has(block) == holds(node, block) }

  var blocks = node.kept.keys() + node.spares.keys()
  for _, sealed in node.encoder.sealed { blocks.append(blocks_in(sealed.group)) }
  blocks
}

// Returns the blocks on a node's disk that a letter could remove from it.
pub fn blocks_at_stake(node: Node, letter: Letter) -> List<BlockId> {
  claim every block in result { holds(node, block) }
  claim every block: BlockId {
    if is_at_stake(node, block, :received(letter.message))
        or (node.lost_rack is none and letter.lost_rack is not none and holds(node, block)) {
      result.has(block)
    }
  }

  if node.lost_rack is none and letter.lost_rack is not none { return blocks_on(node) }
  match letter.message {
    :discard(_, block) if node.spares.has(block) => [block]
    :discarded(_, block) | :gone(_, block) if node.kept.has(block) => [block]
    :leave(seat, _) if node.encoder.sealed.get(seat.group) is some(sealed) =>
      blocks_in(sealed.group)
    else => []
  }
}

// Raises `longest` to the time since the client asked for the deletion of any of these blocks.
pub fn note_stays(edit longest: Int, blocks: [BlockId], asked_at: Deletions, now: Int) {
  claim longest >= old longest
  claim every block in blocks { is_timed(longest, block, asked_at, now) }

  for block in blocks {
    if asked_at.get(block) is some(tick) { longest = max(longest, now - tick) }
  }
}
