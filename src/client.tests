import ./network { Faults }
import ./samples { is_share, node_on }

const workload = Workload {
  blocks: 4000,
  block_size: 16,
  ticks: 100,
  hot_percent: 0,
  deleted_percent: 0,
}

const rules = Policy { racks: 5, nodes_per_rack: 2, width: 3 }

// Lets a client act, with no node down, for the ticks before `end`.
fn after_ticks(work: Workload, end: Int) -> (Client, Cluster) {
  var client = Client(random.new(1), work), cluster = Cluster(rules)
  network = Network(random.new(1), Faults {})
  for now in 0..end { client.act(edit cluster, network, now) }
  (client, cluster)
}

test "blocks are written all through the first half of the ticks" {
  expect is_share(after_ticks(workload, 25).1.written.size, workload.blocks, 49)
  expect after_ticks(workload, 50).1.written.size < workload.blocks
  (client, cluster) = after_ticks(workload, 51)
  expect client.is_done() and cluster.written.size == workload.blocks
}

test "one block in eight may be short, and every node keeps its share" {
  (_, cluster) = after_ticks(workload, 51)
  sizes = cluster.written.map((_, bytes) => bytes.size)
  expect sizes.min() == 1 and sizes.max() == 16
  expect is_share(sizes.count(size => size < 16), workload.blocks, 12)
  expect cluster.nodes.all((_, node) => is_share(node.kept.size, workload.blocks, 10))

  // If blocks were alike, a recovery could return the wrong one and pass.
  full = cluster.written.values().filter(bytes => bytes.size == 16)
  expect Set.of(full).size == full.size
}

test "the shares of hot and of deleted blocks are those that were asked for" {
  percent = each(0, 10, 60, 100)
  (reader, whole) = after_ticks(Workload { ..workload, hot_percent: percent }, 101)
  expect is_share(reader.hot.size, workload.blocks, percent) and whole.live.size == workload.blocks

  (deleter, thinned) = after_ticks(Workload { ..workload, deleted_percent: percent }, 101)
  expect is_share(workload.blocks - thinned.live.size, workload.blocks, percent)
  expect deleter.hot.is_empty() and deleter.is_done()
}

test "a hot block that's deleted is no longer read" {
  (client, cluster) =
    after_ticks(Workload { ..workload, hot_percent: 100, deleted_percent: 50 }, 101)
  expect client.hot == cluster.live
}

test "deletions go on to the last tick, so that they find blocks in groups" {
  (client, cluster) = after_ticks(Workload { ..workload, deleted_percent: 100 }, 100)
  expect not client.is_done() and not cluster.live.is_empty()
}

// Some of a rack's nodes go down. A later outage may bring them back sooner, as a rack's loss can.
data Outage { rack: u8, is_whole_rack: Bool, from: u8, ticks: u8 }

type Racks = Int where 3 <= it <= 5

fn racks_up(policy: Policy, network: Network) -> Int {
  nodes = List.filled_by(policy.node_count(), position => policy.node_at(position))
  Set.of(nodes.filter(node => network.is_up(node)).map(node => node.rack)).size
}

fn next_placement(take client: Client) -> [NodeId; 3] { client.placement(rules) }

test "work that has to wait is left alone until it can be done, and no longer" (
  racks: Racks,
  outages: List<Outage>,
) {
  policy = Policy { racks, nodes_per_rack: 2, width: 2 }
  work = Workload { ..workload, blocks: 40, deleted_percent: 60 }
  var client = Client(random.new(1), work), cluster = Cluster(policy)
  var network = Network(random.new(1), Faults {})
  for now in 0..520 {
    for outage in outages.filter(outage => outage.from == now) {
      for slot in 0..if outage.is_whole_rack { 2 } else { 1 } {
        network.take_down(NodeId { rack: Int(outage.rack) % racks, slot }, now + outage.ticks)
      }
    }

    network.advance(edit cluster, now)
    before = copy client
    progress = (cluster.written.size, cluster.asked_at.size, cluster.deleted_at.size)
    client.act(edit cluster, network, now)

    // No deletion waits for a keeper that's up, and no write for a cluster that is.
    expect cluster.asked_at.all(
      (block, _) => not (cluster.live.has(block) and network.is_up(block.keeper))
    )
    is_written = cluster.written.size == work.blocks
    if now >= work.ticks / 2 and network.restarts.is_empty() { expect is_written }

    // If there was nothing new to do and no place to try, the client didn't so much as draw one.
    if now > work.ticks
        and (is_written or racks_up(policy, network) < 3)
        and progress == (cluster.written.size, cluster.asked_at.size, cluster.deleted_at.size) {
      expect client.agenda == before.agenda and next_placement(client) == next_placement(before)
    }
  }

  expect client.is_done()
}

test "a write goes ahead as long as three racks each have a node that's up" {
  var client = Client(random.new(1), Workload { ..workload, blocks: 40 })
  var cluster = Cluster(rules), network = Network(random.new(1), Faults {})
  for rack in 0..5 { network.take_down(node_on(rack), 1_000_000) }
  for rack in 0..2 { network.take_down(NodeId { rack, slot: 1 }, 1_000_000) }
  for now in 0..2000 { client.act(edit cluster, network, now) }
  expect cluster.written.size == 40
}
