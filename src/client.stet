// The archive's user, who writes blocks, goes on reading a few of them and deletes some.
import random
import ./cluster { Cluster }
import ./ids { BlockId, NodeId }
import ./network { Network }
import ./policy { Percent, Policy, Positive, round_ticks }

pub data Workload {
  blocks: Size,
  block_size: Positive,
  ticks: Positive,  // Blocks are written in the first half of these, and deleted at any time after.
  hot: Percent,
  deleted: Percent,
}

pub type Action = write | delete(BlockId)

pub type Client {
  rng: random.Rng,
  // A write that's retried draws a new placement, which mustn't change the blocks that follow.
  placement_rng: random.Rng,
  workload: Workload,
  pub readonly agenda: Map<Int, List<Action>> = Map(),  // by tick
  pub readonly hot: Set<BlockId> = Set(),
  deleted: List<BlockId> = [],
}

pub fn Client.new(take rng: random.Rng, workload: Workload) -> Client {
  placement_rng = random.new(rng.next())
  var client = Client { rng, placement_rng, workload }
  for _ in 0..workload.blocks {
    client.plan(client.rng.between(0, workload.ticks / 2), :write)
  }

  client
}

pub fn Client.is_done(self) -> Bool { @agenda.is_empty() }

fn Client.plan(edit self, tick: Int, action: Action) {
  @agenda.get_or_insert(tick, []).push(action)
}

// Deletes again what it has deleted from a rack, since the replacements can't know of that. These
// are retried in every tick, so each node has heard them all by the time that it first wakes.
pub fn Client.repeat_deletions(edit self, rack: Int, now: Int) {
  for block in @deleted.filter(block => block.keeper.rack == rack) { @plan(now, :delete(block)) }
}

// Does this tick's work. What needs a node that's down is tried again in the next tick.
pub fn Client.act(edit self, edit cluster: Cluster, network: Network, now: Int) {
  for action in @agenda.swap_remove(now) else [] {
    is_done = match action {
      :write => @try_write(edit cluster, network, now)
      :delete(block) => @try_delete(edit cluster, network, block, now)
    }

    if not is_done { @plan(now + 1, action) }
  }

  if now % round_ticks == 0 {
    for block in @hot {
      if network.is_up(block.keeper) { cluster.note_read(block, now) }
    }
  }
}

// Returns three nodes on different racks.
fn Client.placement(edit self, policy: Policy) -> [NodeId; 3] {
  racks = @placement_rng.sample(List.filled_by(policy.racks, rack => rack), 3)
  nodes = racks.map(rack => NodeId { rack, slot: @placement_rng.below(policy.nodes_per_rack) })
  [nodes[0], nodes[1], nodes[2]]
}

fn Client.try_write(edit self, edit cluster: Cluster, network: Network, now: Int) -> Bool {
  nodes = @placement(cluster.policy)
  if not nodes.all(node => network.is_up(node)) { return false }

  // One block in eight is the short end of a file.
  size = if @rng.below(8) == 0 {
    @rng.between(1, @workload.block_size)
  } else {
    @workload.block_size
  }

  block = cluster.write(nodes, @rng.bytes(size), now)
  if @rng.below(100) < @workload.hot { @hot.add(block) }
  if @rng.below(100) < @workload.deleted {
    @plan(@rng.between(now + 1, max(now + 1, @workload.ticks)), :delete(block))
  }

  true
}

fn Client.try_delete(
  edit self,
  edit cluster: Cluster,
  network: Network,
  block: BlockId,
  now: Int,
) -> Bool {
  claim cluster.asked_at.get(block) == ((old cluster.asked_at).get(block) else now)

  cluster.note_request(block, now)
  if not network.is_up(block.keeper) { return false }
  _ = @hot.swap_remove(block)
  @deleted.push(block)
  cluster.delete(block, now)
  true
}
