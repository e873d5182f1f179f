// The archive's user, who writes blocks, goes on reading a few of them and deletes some.
import random
import ./cluster { Cluster }
import ./ids { BlockId, NodeId }
import ./network { Network }
import ./policy { Percent, Policy, Positive, round_ticks }

pub data Workload {
  blocks: Size,
  block_size: Positive,
  ticks: Positive,  // Blocks are written in the first half of these, and deleted at any time after.
  hot_percent: Percent,
  deleted_percent: Percent,
}

pub type Action = write | delete(BlockId)

pub type Client {
  rng: random.Rng,
  // A write that's retried draws a new placement, which mustn't change the blocks that follow.
  placement_rng: random.Rng,
  workload: Workload,
  pub readonly agenda: Map<Int, List<Action>> = Map(),  // by tick
  // What's due, and hasn't been done. It costs nothing for as long as its nodes are down.
  due_writes: Int = 0,
  due_deletions: Map<NodeId, List<BlockId>> = Map(),  // by keeper
  pub readonly hot: Set<BlockId> = Set(),
  deleted: List<BlockId> = [],
}

pub fn Client.new(take rng: random.Rng, workload: Workload) -> Client {
  placement_rng = random.new(rng.next())
  var client = Client { rng, placement_rng, workload }
  for _ in 0..workload.blocks {
    client.plan(client.rng.between(0, workload.ticks / 2), :write)
  }

  client
}

pub fn Client.is_done(self) -> Bool {
  @agenda.is_empty() and @due_writes == 0 and @due_deletions.is_empty()
}

fn Client.plan(edit self, tick: Int, action: Action) {
  @agenda.get_or_insert(tick, []).push(action)
}

// Deletes again what it has deleted from a rack, since the replacements can't know of that. A node
// gets these in the first tick that it's up, so it has heard them all by the time that it wakes.
pub fn Client.repeat_deletions(edit self, rack: Int, now: Int) {
  for block in @deleted.filter(block => block.keeper.rack == rack) { @plan(now, :delete(block)) }
}

fn Client.read_agenda(edit self, edit cluster: Cluster, now: Int) {
  // A stay starts in the tick for which its deletion was first planned, whatever is down.
  claim every block: BlockId {
    if (old @agenda).get(now) is some(due) and due.has(:delete(block)) {
      cluster.asked_at.get(block) == ((old cluster.asked_at).get(block) else now)
    }
  }

  actions = @agenda.swap_remove(now) else return
  for done, action in actions {
    invariant every block: BlockId {
      earlier = (old cluster.asked_at).get(block)
      cluster.asked_at.get(block)
        == if actions[..done].has(:delete(block)) { earlier else now } else { earlier }
    }

    match action {
      :write => @due_writes += 1
      :delete(block) => {
        cluster.note_request(block, now)
        @due_deletions.get_or_insert(block.keeper, []).push(block)
      }
    }
  }
}

// Does this tick's work, and whatever has been waiting for a node that's now up.
pub fn Client.act(edit self, edit cluster: Cluster, network: Network, now: Int) {
  @read_agenda(edit cluster, now)
  if @due_writes > 0 and has_room_for_copies(cluster.policy, network) {
    for _ in 0..replace(edit @due_writes, 0) {
      if not @try_write(edit cluster, network, now) { @due_writes += 1 }
    }
  }

  for keeper in @due_deletions.keys() {
    if network.is_up(keeper) and @due_deletions.swap_remove(keeper) is some(blocks) {
      for block in blocks { @delete(edit cluster, block, now) }
    }
  }

  if now % round_ticks == 0 {
    for block in @hot {
      if network.is_up(block.keeper) { cluster.note_read(block, now) }
    }
  }
}

// Says whether three racks each have a node that's up.
fn has_room_for_copies(policy: Policy, network: Network) -> Bool {
  var down = List.filled(policy.racks, 0)
  for node, _ in network.restarts { down[node.rack] += 1 }
  down.count(nodes => nodes < policy.nodes_per_rack) >= 3
}

// Returns three nodes on different racks.
fn Client.placement(edit self, policy: Policy) -> [NodeId; 3] {
  racks = @placement_rng.sample(List.filled_by(policy.racks, rack => rack), 3)
  nodes = racks.map(rack => NodeId { rack, slot: @placement_rng.below(policy.nodes_per_rack) })
  [nodes[0], nodes[1], nodes[2]]
}

fn Client.try_write(edit self, edit cluster: Cluster, network: Network, now: Int) -> Bool {
  nodes = @placement(cluster.policy)
  if not nodes.all(node => network.is_up(node)) { return false }

  // One block in eight is the short end of a file.
  size = if @rng.below(8) == 0 {
    @rng.between(1, @workload.block_size)
  } else {
    @workload.block_size
  }

  block = cluster.write(nodes, @rng.bytes(size), now)
  if @rng.below(100) < @workload.hot_percent { @hot.add(block) }
  if @rng.below(100) < @workload.deleted_percent {
    @plan(@rng.between(now + 1, max(now + 1, @workload.ticks)), :delete(block))
  }

  true
}

fn Client.delete(edit self, edit cluster: Cluster, block: BlockId, now: Int) {
  _ = @hot.swap_remove(block)
  @deleted.push(block)
  cluster.delete(block, now)
}
