import ./network { Faults }
import ./samples { is_share }

const workload = Workload { blocks: 4000, block_size: 16, ticks: 100, hot: 0, deleted: 0 }
const rules = Policy { racks: 5, nodes_per_rack: 2, width: 3 }

// Lets a client act, with no node down, for the ticks before `end`.
fn after_ticks(work: Workload, end: Int) -> (Client, Cluster) {
  var client = Client(random.new(1), work), cluster = Cluster(rules)
  network = Network(random.new(1), Faults {})
  for now in 0..end { client.act(edit cluster, network, now) }
  (client, cluster)
}

test "blocks are written all through the first half of the ticks" {
  expect is_share(after_ticks(workload, 25).1.written.size, workload.blocks, 49)
  expect after_ticks(workload, 50).1.written.size < workload.blocks
  (client, cluster) = after_ticks(workload, 51)
  expect client.is_done() and cluster.written.size == workload.blocks
}

test "one block in eight may be short, and every node keeps its share" {
  (_, cluster) = after_ticks(workload, 51)
  sizes = cluster.written.map((_, bytes) => bytes.size)
  expect sizes.min() == 1 and sizes.max() == 16
  expect is_share(sizes.count(size => size < 16), workload.blocks, 12)
  expect cluster.nodes.all((_, node) => is_share(node.kept.size, workload.blocks, 10))

  // If blocks were alike, a recovery could return the wrong one and pass.
  full = cluster.written.values().filter(bytes => bytes.size == 16)
  expect Set.of(full).size == full.size
}

test "the shares of hot and of deleted blocks are those that were asked for" {
  percent = each(0, 10, 60, 100)
  (reader, whole) = after_ticks(Workload { ..workload, hot: percent }, 101)
  expect is_share(reader.hot.size, workload.blocks, percent) and whole.live.size == workload.blocks

  (deleter, thinned) = after_ticks(Workload { ..workload, deleted: percent }, 101)
  expect is_share(workload.blocks - thinned.live.size, workload.blocks, percent)
  expect deleter.hot.is_empty() and deleter.is_done()
}

test "a hot block that's deleted is no longer read" {
  (client, cluster) = after_ticks(Workload { ..workload, hot: 100, deleted: 50 }, 101)
  expect client.hot == cluster.live
}

test "deletions go on to the last tick, so that they find blocks in groups" {
  (client, cluster) = after_ticks(Workload { ..workload, deleted: 100 }, 100)
  expect not client.is_done() and not cluster.live.is_empty()
}
