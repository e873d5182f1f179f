import ./samples { block_on }
import ./scenes { converted, kept_of, run, run_without, triplicated }

test "a stay runs from the deletion until the last copy goes, and only the longest is kept" {
  var cluster = triplicated()
  expect cluster.longest_stay_by(10) == 0
  cluster.delete(block_on(0), 4)
  run(edit cluster, 20, 40)
  expect cluster.longest_stay_by(40) == 16

  cluster.delete(block_on(1), 39)
  run(edit cluster, 40, 60)
  expect kept_of(cluster) == [2] and cluster.longest_stay_by(1000) == 16
}

test "a block that's still on disk has stayed until now" {
  var cluster = converted()
  cluster.delete(block_on(0), 85)
  run(edit cluster, 100, 200)
  expect cluster.longest_stay_by(1000) == 915
}

test "a stay can end with the loss of its rack" {
  var cluster = triplicated()
  cluster.delete(block_on(0), 4)
  run_without(edit cluster, :discarded, 20, 40)
  cluster.lose_rack(0, 55)
  expect cluster.longest_stay_by(1000) == 51
}

test "a stay can end with the news that its parity was lost" {
  var cluster = converted()
  cluster.delete(block_on(0), 80)
  run(edit cluster, 80, 100)
  cluster.lose_rack(3, 100)
  run(edit cluster, 140, 160)
  expect kept_of(cluster) == [1, 2] and cluster.longest_stay_by(1000) == 60
}

test "a hole that's destroyed stays for as long as its parity does" {
  var cluster = converted()
  cluster.delete(block_on(0), 80)
  run(edit cluster, 80, 100)
  cluster.lose_rack(0, 100)
  for block in cluster.written.keys() { cluster.delete(block, 130) }
  run_without(edit cluster, :survey, 140, 160)
  expect kept_of(cluster).is_empty() and cluster.longest_stay_by(1000) == 60
}

test "a hole that's restored after its parity has gone stays until it goes again" {
  var cluster = converted()
  cluster.delete(block_on(0), 80)
  run(edit cluster, 80, 100)
  cluster.lose_rack(0, 100)
  cluster.delete(block_on(0), 100)
  run_without(edit cluster, :fetched, 100, 160)
  late = cluster.in_flight.keys()
  for block in cluster.live.keys() { cluster.delete(block, 160) }
  for node in cluster.nodes.keys() {
    for packet in cluster.wake(node, 160) {
      if cluster.in_flight[packet].message is :leave(_, _) { _ = cluster.deliver(packet, 160) }
    }
  }

  expect cluster.nodes.all((_, node) => not blocks_on(node).has(block_on(0)))
  for packet in late { _ = cluster.deliver(packet, 170) }
  expect kept_of(cluster).has(0)
  run(edit cluster, 180, 200)
  expect kept_of(cluster).is_empty() and cluster.longest_stay_by(1000) == 100
}
