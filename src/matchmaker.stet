// Chooses companions for the blocks on offer, and an encoder for each group. It only proposes: it
// keeps nothing on disk, and keepers and encoders check all that their own safety rests on.
import random
import ./ids { BlockId, NodeId }
import ./messages { Message, Offer }
import ./policy { Policy }

// The offers that have no group yet, by where they are.
type Pool {
  by_rack: List<Set<BlockId>>,                          // by the keeper's rack
  by_holder: Map<(NodeId, Int), Set<BlockId>> = Map(),  // by a spare's node and the keeper's rack
}

// `local_count` is how many of the blocks the encoder has a copy of already.
data Plan { encoder: NodeId, blocks: List<BlockId>, local_count: Int }

fn Pool.add(edit self, offer: Offer) {
  rack = offer.block.keeper.rack
  @by_rack[rack].add(offer.block)
  for holder in offer.holders {
    @by_holder.get_or_insert((holder, rack), Set()).add(offer.block)
  }
}

fn Pool.remove(edit self, offer: Offer) {
  rack = offer.block.keeper.rack
  _ = @by_rack[rack].swap_remove(offer.block)
  for holder in offer.holders { _ = @by_holder[(holder, rack)].swap_remove(offer.block) }
}

fn first_of(blocks: Set<BlockId>) -> BlockId? {
  for block in blocks { return block }
  none
}

fn Pool.held_by(self, holder: NodeId, rack: Int) -> BlockId? {
  first_of(try @by_holder.get((holder, rack)))
}

// Fills a group around `seed` with at most one block from each other rack. Blocks that the encoder
// holds come first, since they cost no traffic. Then come the racks with the longest queues, so
// that the blocks left over aren't all on one rack.
fn Pool.plan(self, seed: Offer, encoder: NodeId, width: Int) -> Plan {
  var companions = List<(BlockId, Bool)>()
  for rack, queue in @by_rack {
    if rack == seed.block.keeper.rack or rack == encoder.rack { continue }
    local = @held_by(encoder, rack)
    block = local else first_of(queue) else continue
    companions.push((block, local is not none))
  }

  companions.sort_by(((block, is_local)) => (not is_local, -@by_rack[block.keeper.rack].size))
  companions.truncate(width - 1)
  Plan {
    encoder,
    blocks: [seed.block] + companions.map(((block, _)) => block),
    local_count: companions.count(((_, is_local)) => is_local)
      + seed.holders.count(holder => holder == encoder),
  }
}

// Returns a node on whichever of these racks has the fewest offers, apart from the seed's own. The
// parity displaces the fewest companions there.
fn Pool.quietest_node(
  self,
  seed: Offer,
  racks: [Int],
  policy: Policy,
  edit rng: random.Rng,
) -> NodeId? {
  var others = racks.filter(rack => rack != seed.block.keeper.rack)
  rng.shuffle(edit others)
  rack = try others.min_by(rack => @by_rack[rack].size)
  NodeId { rack, slot: rng.below(policy.nodes_per_rack) }
}

// Returns an appointment for each group that can be made. A group is narrower than the policy asks
// only if it has an overdue block.
//
// The best place for a parity may be a rack that's down, which always looks quiet. So a stalled
// block's encoder is on a rack that's known to be up, if one will do.
pub fn appointments(
  matchmaker: NodeId,
  offers: Map<BlockId, Offer>,
  policy: Policy,
  now: Int,
) -> List<Message> {
  claim every message in result { message is :appoint(_, _, _) }

  if offers.is_empty() { return [] }
  var pool = Pool { by_rack: List.filled(policy.racks, Set<BlockId>()) }
  for _, offer in offers { pool.add(offer) }
  racks = List.filled_by(policy.racks, rack => rack)
  heard = racks.filter(rack => rack == matchmaker.rack or not pool.by_rack[rack].is_empty())

  // Ties fall differently in each term, so a retry needn't choose the same dead encoder.
  var rng = random.new(now), messages = List<Message>()
  for seed in offers.values().sorted_by(offer => (not offer.is_stalled, not offer.is_overdue)) {
    if not pool.by_rack[seed.block.keeper.rack].has(seed.block) { continue }
    var encoders = copy seed.holders
    if pool.quietest_node(seed, racks, policy, edit rng) is some(node) { encoders.push(node) }
    if seed.is_stalled and pool.quietest_node(seed, heard, policy, edit rng) is some(node) {
      encoders.push(node)
    }

    var plans = encoders.map(encoder => pool.plan(seed, encoder, policy.width))
    plans.retain(plan => seed.is_overdue or plan.blocks.size == policy.width)
    best = plans.max_by(plan => {
      (seed.is_stalled and heard.has(plan.encoder.rack), plan.blocks.size, plan.local_count)
    }) else continue

    for block in best.blocks { pool.remove(offers[block]) }
    is_overdue = best.blocks.any(block => offers[block].is_overdue)
    messages.push(:appoint(best.encoder, best.blocks, is_overdue))
  }

  messages
}
