// All the nodes, and the messages on their way between them. Whoever drives a cluster chooses what
// happens next, but can only pass on messages that a node really sent.
import ./ids { BlockId, NodeId }
import ./messages { Message }
import ./node { Node }
import ./policy { Policy }

// The number of a message that has been sent.
pub type Packet = Int

pub type Cluster {
  pub readonly policy: Policy,
  pub readonly nodes: Map<NodeId, Node>,
  pub readonly in_flight: Map<Packet, Message> = Map(),
  next_packet: Packet = 0,
  // What the client wrote, and which of it hasn't been deleted, to judge recoveries by. No node
  // sees it.
  pub readonly written: Map<BlockId, List<u8>> = Map(),
  pub readonly live: Set<BlockId> = Set(),
}

pub fn Cluster.new(policy: Policy) -> Cluster {
  var nodes = Map<NodeId, Node>()
  for position in 0..policy.node_count() {
    id = policy.node_at(position)
    nodes[id] = Node(id)
  }

  Cluster { policy, nodes }
}

// Stores a new block on three racks at once. The first node becomes its keeper.
pub fn Cluster.write(edit self, nodes: [NodeId; 3], bytes: [u8], now: Int) -> BlockId {
  require nodes[0].rack != nodes[1].rack and nodes[0].rack != nodes[2].rack
  require nodes[1].rack != nodes[2].rack

  block = BlockId { keeper: nodes[0], number: @written.size }
  @written[block] = bytes
  @live.add(block)
  @nodes[nodes[0]].keep(block, bytes, [nodes[1], nodes[2]], now)
  @nodes[nodes[1]].hold_spare(block, bytes)
  @nodes[nodes[2]].hold_spare(block, bytes)
  block
}

pub fn Cluster.note_read(edit self, block: BlockId, now: Int) {
  @nodes[block.keeper].note_read(block, now)
}

pub fn Cluster.delete(edit self, block: BlockId) {
  _ = @live.swap_remove(block)
  @nodes[block.keeper].delete(block)
}

pub fn Cluster.crash(edit self, node: NodeId) { @nodes[node].crash() }

// Starts a node's round, and returns what it sent.
pub fn Cluster.wake(edit self, node: NodeId, now: Int) -> List<Packet> {
  messages = @nodes[node].wake(@policy, now)
  @send(messages)
}

// Hands a message to its recipient, and returns the replies. It stays in flight until it's dropped,
// so it can be delivered again.
pub fn Cluster.deliver(edit self, packet: Packet, now: Int) -> List<Packet> {
  message = @in_flight[packet]
  replies = @nodes[message.recipient()].receive(message, @policy, now)
  @send(replies)
}

pub fn Cluster.drop(edit self, packet: Packet) { _ = @in_flight.swap_remove(packet) }

fn Cluster.send(edit self, take messages: List<Message>) -> List<Packet> {
  var packets = List<Packet>()
  for message in take messages {
    @in_flight[@next_packet] = message
    packets.push(@next_packet)
    @next_packet += 1
  }

  packets
}
