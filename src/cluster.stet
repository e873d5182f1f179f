// All the nodes, and the messages on their way between them. Whoever drives a cluster chooses what
// happens next, but can only pass on messages that a node really sent.
import ./ids { BlockId, NodeId }
import ./messages { Letter, Message }
import ./node { Node, Nodes }
import ./parity { Written }
import ./policy { Policy }
import ./safety {
  are_all_informed, are_parities_whole, is_buried, is_harmless, is_looked_after, is_rack_replaced,
  is_safe, is_true, is_uninformed, loss_is_safe, step_is_safe, write_is_safe,
}
import ./stays {
  Deletions, blocks_at_stake, blocks_on, is_on_disk, is_timed, note_stays, other_blocks_stay,
}
import ./wholeness { is_repaired }

// The number of a message that has been sent.
pub type Packet = Int

pub type Cluster {
  pub readonly policy: Policy,
  pub readonly nodes: Nodes,
  pub readonly in_flight: Map<Packet, Letter> = Map(),
  next_packet: Packet = 0,
  // What the client wrote, and which of it hasn't been deleted, to judge recoveries by. No node
  // sees it.
  pub readonly written: Written = Map(),
  pub readonly live: Set<BlockId> = Set(),
  pub readonly asked_at: Deletions = Map(),    // when the client first asked for each deletion
  pub readonly deleted_at: Deletions = Map(),  // when each first reached its keeper
  // The most ticks after its deletion was asked for that a block has been seen on a disk.
  pub readonly longest_stay: Int = 0,
  pub readonly lost_rack: Int? = none,
  pub readonly is_degraded: Bool = false,  // from the loss until its repair has ended
  written_before_loss: Int = 0,
}
  claim is_safe(@nodes, @written, @lost_rack)
  claim every _, letter in @in_flight { is_harmless(@nodes, @written, @lost_rack, letter) }
  claim every block in @live { is_looked_after(@nodes, @is_degraded, block) }
  claim if @is_degraded {
    @lost_rack is not none
  } else {
    are_all_informed(@nodes, @lost_rack) and are_parities_whole(@nodes)
  }
  claim every block, _ in @written { block.number < @written.size }
  // What was written never changes, and a block is live until the client deletes it.
  claim every method {
    every block, bytes in old @written { @written.get(block) == bytes }
  }
  claim every method except [delete] {
    every block in old @live { @live.has(block) }
  }
  // A deletion holds for good, unless the keeper's rack is lost. Then it has to be repeated.
  claim every method except [lose_rack] {
    every block, _ in old @written {
      if is_buried(old @nodes, block) { is_buried(@nodes, block) }
    }
  }
  // A deletion's ticks never change, and the longest stay never shrinks.
  claim every block, _ in @written {
    @live.has(block) or (@asked_at.has(block) and @deleted_at.has(block))
  }
  claim every method {
    @longest_stay >= old @longest_stay
      and every block, tick in old @asked_at { @asked_at.get(block) == tick }
      and every block, tick in old @deleted_at { @deleted_at.get(block) == tick }
  }
  // Only these can remove a block from a disk, and each times its stay. `admit` is part of
  // `deliver`.
  claim every method except [delete, lose_rack, deliver, admit] {
    every id: NodeId {
      every block: BlockId {
        if is_on_disk(old @nodes, id, block) { is_on_disk(@nodes, id, block) }
      }
    }
  }

// The longest stay allows for every deleted block that has just gone from a disk.
spec fn Cluster.has_timed_removals(self, earlier: Nodes, now: Int) -> Bool {
  every id: NodeId {
    every block: BlockId {
      if is_on_disk(earlier, id, block) and not is_on_disk(@nodes, id, block) {
        is_timed(@longest_stay, block, @asked_at, now)
      }
    }
  }
}

pub fn Cluster.new(policy: Policy) -> Cluster {
  claim result.lost_rack is none

  var nodes = Map<NodeId, Node>()
  for position in 0..policy.node_count() {
    invariant every id, node in nodes {
      node.encoder.node == id and node.is_empty() and node.lost_rack is none
    }

    id = policy.node_at(position)
    nodes[id] = Node(id)
  }

  Cluster { policy, nodes }
}

// Stores a new block on three racks at once. The first node becomes its keeper.
pub fn Cluster.write(edit self, nodes: [NodeId; 3], bytes: [u8], now: Int) -> BlockId {
  require nodes[0].rack != nodes[1].rack and nodes[0].rack != nodes[2].rack
  require nodes[1].rack != nodes[2].rack

  claim @live.has(result) and @written.get(result) == bytes

  block = BlockId { keeper: nodes[0], number: @written.size }
  @written[block] = bytes
  @live.add(block)
  @nodes[nodes[0]].keep(block, bytes, [nodes[1], nodes[2]], now)
  @nodes[nodes[1]].hold_spare(block, bytes)
  @nodes[nodes[2]].hold_spare(block, bytes)
  proof write_is_safe(old @nodes, @nodes, old @written, @written, @lost_rack, block)
  block
}

pub fn Cluster.note_read(edit self, block: BlockId, now: Int) {
  @nodes[block.keeper].note_read(block, now)
  proof step_is_safe(old @nodes, @nodes, @written, @lost_rack, block.keeper, :other)
  proof other_blocks_stay((old @nodes)[block.keeper], @nodes[block.keeper], :other)
}

// Starts a block's stay, even if its keeper can't be reached. The block is live until `delete`.
pub fn Cluster.note_request(edit self, block: BlockId, now: Int) {
  claim @asked_at.get(block) == ((old @asked_at).get(block) else now)

  _ = @asked_at.get_or_insert(block, now)
}

// A deletion that's repeated gives the tick of the first, which a replacement couldn't know.
pub fn Cluster.delete(edit self, block: BlockId, now: Int) {
  claim every other in old @live { @live.has(other) == (other != block) }
  claim is_buried(@nodes, block)
  claim @deleted_at.get(block) == ((old @deleted_at).get(block) else now)
  claim @has_timed_removals(old @nodes, now)

  @note_request(block, now)
  _ = @live.swap_remove(block)
  deleted_at = @deleted_at.get_or_insert(block, now)
  if @nodes[block.keeper].kept.has(block) {
    note_stays(edit @longest_stay, [block], @asked_at, now)
  }

  @nodes[block.keeper].delete(block, deleted_at)
  proof step_is_safe(old @nodes, @nodes, @written, @lost_rack, block.keeper, :deleted(block))
  proof other_blocks_stay((old @nodes)[block.keeper], @nodes[block.keeper], :deleted(block))
}

pub fn Cluster.crash(edit self, node: NodeId) {
  @nodes[node].crash()
  proof step_is_safe(old @nodes, @nodes, @written, @lost_rack, node, :other)
}

fn replace_rack(edit nodes: Nodes, rack: Int) {
  claim is_rack_replaced(old nodes, nodes, rack)

  others = Set.of(nodes.keys().filter(id => id.rack != rack))
  for id, edit node in nodes {
    if id.rack == rack { node = node.replacement(others) }
  }
}

// Puts an empty replacement in place of each of a rack's nodes. The messages on their way are left
// alone.
pub fn Cluster.lose_rack(edit self, rack: Int, now: Int) {
  require @lost_rack is none

  claim every block: BlockId {
    if block.keeper.rack != rack and is_buried(old @nodes, block) { is_buried(@nodes, block) }
  }

  claim @has_timed_removals(old @nodes, now)

  @longest_stay = @longest_stay_by(now)
  replace_rack(edit @nodes, rack)
  proof loss_is_safe(old @nodes, @nodes, @written, rack)

  @lost_rack = rack
  @is_degraded = true
  @written_before_loss = @written.size
}

// Ends the repair if the disks are whole again, and returns whether it did.
pub fn Cluster.try_to_end_repair(edit self) -> Bool {
  if not @is_degraded or not is_repaired(@nodes, @live, @lost_rack) { return false }
  @is_degraded = false
  true
}

// Says whether a loss that's still being repaired could explain why a keeper lacks its block.
pub fn Cluster.may_have_lost(self, block: BlockId) -> Bool {
  @is_degraded and block.keeper.rack == @lost_rack and block.number < @written_before_loss
}

// Says whether a block is looking for a group because the loss took its parity.
pub fn Cluster.has_lost_cover(self, block: BlockId) -> Bool {
  @is_degraded and @nodes.get(block.keeper)?.kept.get(block) is some(kept) and kept.has_lost_cover
}

// Returns the longest stay of a deleted block, counting one that's still on a disk up to now.
pub fn Cluster.longest_stay_by(self, now: Int) -> Int {
  claim result >= @longest_stay
  claim every id: NodeId {
    every block: BlockId {
      if is_on_disk(@nodes, id, block) { is_timed(result, block, @asked_at, now) }
    }
  }

  var longest = @longest_stay
  for _, node in @nodes { note_stays(edit longest, blocks_on(node), @asked_at, now) }
  longest
}

// Starts a node's round, and returns what it sent.
pub fn Cluster.wake(edit self, node: NodeId, now: Int) -> List<Packet> {
  messages = @nodes[node].wake(@policy, now)
  proof step_is_safe(old @nodes, @nodes, @written, @lost_rack, node, :other)
  @send(node, messages)
}

// Hands a message to its recipient, and returns the replies. It stays in flight until it's dropped,
// so it can be delivered again.
pub fn Cluster.deliver(edit self, packet: Packet, now: Int) -> List<Packet> {
  claim @has_timed_removals(old @nodes, now)

  letter = @in_flight[packet]
  node = letter.message.recipient()
  note_stays(edit @longest_stay, blocks_at_stake(@nodes[node], letter), @asked_at, now)
  if not @admit(node, letter.lost_rack) { return [] }
  spec admitted = @nodes
  replies = @nodes[node].receive(letter.message, @policy, now)
  proof step_is_safe(admitted, @nodes, @written, @lost_rack, node, :received(letter.message))
  proof other_blocks_stay(admitted[node], @nodes[node], :received(letter.message))
  @send(node, replies)
}

fn Cluster.admit(edit self, node: NodeId, lost_rack: Int?) -> Bool {
  proved require lost_rack is none or lost_rack == @lost_rack
  claim @nodes.has(node) and result == (@nodes[node].lost_rack == lost_rack)
  claim identical(self, Cluster { ..old self, nodes: @nodes })

  is_admitted = @nodes[node].admit(lost_rack)
  proof if (old @nodes)[node].lost_rack is none and lost_rack is some(rack) {
    step_is_safe(old @nodes, @nodes, @written, @lost_rack, node, :heard_of_loss(rack))
  }

  is_admitted
}

pub fn Cluster.drop(edit self, packet: Packet) { _ = @in_flight.swap_remove(packet) }

fn Cluster.send(edit self, sender: NodeId, take messages: List<Message>) -> List<Packet> {
  proved require every message in messages {
    message.is_faithful(@written)
      and is_true(@nodes, @lost_rack, message, is_uninformed(@nodes, @lost_rack, sender))
  }

  lost_rack = @nodes[sender].lost_rack
  var packets = List<Packet>()
  for message in take messages {
    @in_flight[@next_packet] = Letter { message, lost_rack }
    packets.push(@next_packet)
    @next_packet += 1
  }

  packets
}
