import ./cluster { Cluster }
import ./messages { Stage }
import ./samples { block_on, node_on }
import ./scenes { converted, groups_of, run, run_without, small, spare_count, triplicated }

// The repair goes on for as long as one kind of message is held up, and ends once that's through.
fn expect_wait_for(edit cluster: Cluster, stage: Stage, from: Int, to: Int) {
  expect not cluster.try_to_end_repair()
  run_without(edit cluster, stage, from, to)
  expect not cluster.try_to_end_repair() and cluster.is_degraded
  run(edit cluster, to, to + 20)
  expect cluster.try_to_end_repair() and not cluster.is_degraded
  expect not cluster.try_to_end_repair()
}

test "a repair hasn't ended while a block lacks its keeper or an extra copy" {
  var cluster = triplicated()
  cluster.lose_rack(each(0, 3), 0)
  expect_wait_for(edit cluster, :fetched, 0, 40)
}

test "a repair hasn't ended while a block lacks its parity" {
  var cluster = converted()
  cluster.lose_rack(3, 80)
  expect_wait_for(edit cluster, :sealed, 80, 160)
}

test "a repair hasn't ended while a parity lacks a hole" {
  var cluster = converted()
  cluster.delete(block_on(0), 80)
  cluster.lose_rack(0, 80)
  cluster.delete(block_on(0), 80)
  expect_wait_for(edit cluster, :fetched, 80, 160)
}

test "a repair hasn't ended while a node might still believe an old message" {
  var cluster = Cluster(small)
  cluster.lose_rack(0, 0)
  expect_wait_for(edit cluster, :survey, 0, 40)
}

test "three copies don't end a repair while their keeper has asked for two to go" {
  var cluster = Cluster(small)
  for rack in 0..3 {
    _ = cluster.write([node_on(rack), node_on((rack + 1) % 3), node_on((rack + 2) % 3)], "x", 0)
  }

  run_without(edit cluster, :discard, 0, 80)
  cluster.lose_rack(3, 80)
  run_without(edit cluster, :discard, 80, 100)
  expect spare_count(cluster) == 6 and groups_of(cluster).is_empty()
  expect not cluster.try_to_end_repair()
}
