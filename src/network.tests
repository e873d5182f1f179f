import ./policy { round_ticks }
import ./scenes { groups_of, spare_count, triplicated }

fn run(edit network: Network, edit cluster: Cluster, from: Int, to: Int) {
  for now in from..to {
    network.advance(edit cluster, now)
    if now % round_ticks != 0 { continue }
    for node in cluster.nodes.keys() {
      if not network.is_up(node) { continue }
      packets = cluster.wake(node, now)
      network.post(cluster, packets, now)
    }
  }
}

test "with no faults, a group costs one message of each kind for each block or copy" {
  var cluster = triplicated(), network = Network(random.new(1), Faults {})
  run(edit network, edit cluster, 0, 200)
  expect network.traffic.by_stage.map(tally => tally.sent)
    == [3, 1, 3, 3, 0, 3, 6, 6, 0, 0, 0, 0, 0]
  expect network.traffic.block_bytes == 0
  expect network.is_idle() and cluster.in_flight.is_empty()
}

test "nothing changes while every message is lost, and the work is done afterward" {
  var cluster = triplicated(), network = Network(random.new(1), Faults { loss: 100 })
  run(edit network, edit cluster, 0, 200)
  expect network.traffic.at(:offer) == Tally { sent: 12, lost: 12 }
  expect spare_count(cluster) == 6

  network.stop_faults()
  run(edit network, edit cluster, 200, 300)
  expect groups_of(cluster) == [[0, 1, 2]] and spare_count(cluster) == 0
}

test "a crash at any stage of a conversion only delays it" (seed: u32) {
  stage = each(Stage.offer, :appoint, :pin, :pinned, :sealed, :discard, :discarded)
  var cluster = triplicated(), network = Network(random.new(seed), Faults {})
  network.crashes_due[stage] = 1
  run(edit network, edit cluster, 0, 600)
  expect network.traffic.at(stage).crashes == 1
  expect groups_of(cluster).flat_map(members => members).sorted() == [0, 1, 2]
  expect spare_count(cluster) == 0 and network.is_idle() and cluster.in_flight.is_empty()
}

test "a network that repeats every message still falls quiet" {
  var cluster = triplicated(), network = Network(random.new(1), Faults { repeat: 100 })
  run(edit network, edit cluster, 0, 200)
  expect network.traffic.by_stage.all(tally => tally.repeated == tally.sent)
  expect groups_of(cluster) == [[0, 1, 2]] and network.is_idle()
}
