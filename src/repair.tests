import ./cluster { Cluster, Packet }
import ./messages { Stage, stage_of }
import ./samples { block_on, node_on }
import ./scenes { converted, expect_tidy, groups_of, kept_of, run, spare_count, triplicated }

// Runs the rounds from one time up to another, but leaves the messages of one kind on their way.
fn run_without(edit cluster: Cluster, stage: Stage, from: Int, to: Int) {
  for now in from..to by 20 {
    for node in cluster.nodes.keys() { _ = cluster.wake(node, now) }
    while first_except(cluster, stage) is some(packet) {
      _ = cluster.deliver(packet, now)
      cluster.drop(packet)
    }
  }
}

fn first_except(cluster: Cluster, stage: Stage) -> Packet? {
  cluster.in_flight.keys()
    .filter(packet => stage_of(cluster.in_flight[packet].message) != stage)
    .min()
}

test "a group that lost its parity is replaced, without waiting for a full one" {
  var cluster = converted()
  cluster.delete(block_on(0))
  cluster.lose_rack(3)
  run(edit cluster, 80, 160)
  expect groups_of(cluster) == [[1, 2]] and kept_of(cluster) == [1, 2]
  expect_tidy(cluster, warm: [])
}

test "a seal from the lost rack is ignored by a keeper that has heard of the loss" {
  var cluster = triplicated()
  run_without(edit cluster, :sealed, 0, 80)
  cluster.lose_rack(3)
  run_without(edit cluster, :sealed, 80, 100)
  for packet in cluster.in_flight.keys() { expect cluster.deliver(packet, 100).is_empty() }
  expect cluster.nodes[node_on(0)].kept[block_on(0)].needs_spares()
  run(edit cluster, 100, 240)
  expect_tidy(cluster, warm: [])
}

test "a keeper that believed a seal from the lost rack finds another group" {
  var cluster = triplicated()
  run_without(edit cluster, :sealed, 0, 80)
  cluster.lose_rack(3)
  run_without(edit cluster, :survey, 80, 100)
  expect spare_count(cluster) == 0 and groups_of(cluster).is_empty()
  run(edit cluster, 100, 240)
  expect_tidy(cluster, warm: [])
}

test "a replacement asks only the nodes that haven't answered" {
  var repair = Repair(Set.of([node_on(1), node_on(2)]))
  repair.on_inventory(Inventory { sender: node_on(1) })
  expect repair.wake(node_on(0)) == [:survey(node_on(0), node_on(2))]
  repair.on_inventory(Inventory { sender: node_on(2) })
  expect not repair.is_surveying() and repair.wake(node_on(0)).is_empty()
}
