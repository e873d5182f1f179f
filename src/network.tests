import ./policy { round_ticks }
import ./samples { is_share, node_on }
import ./scenes { converted, groups_of, small, spare_count, triplicated }

fn run(edit network: Network, edit cluster: Cluster, from: Int, to: Int) {
  for now in from..to {
    network.advance(edit cluster, now)
    if now % round_ticks != 0 { continue }
    for node in cluster.nodes.keys() {
      if not network.is_up(node) { continue }
      packets = cluster.wake(node, now)
      network.post(cluster, packets, now)
    }
  }
}

test "with no faults, a group costs one message of each kind for each block or copy" {
  var cluster = triplicated(), network = Network(random.new(1), Faults {})
  run(edit network, edit cluster, 0, 200)
  expect network.traffic.by_stage.map(tally => tally.sent)
    == [3, 1, 3, 3, 0, 3, 6, 6, 0, 0, 0, 0, 0]
  expect network.traffic.block_bytes == 0
  expect network.is_idle() and cluster.in_flight.is_empty()
}

test "the block bytes are those that the encoder has no copy of" {
  // Only rack 3 can take the parity, and it has a copy of just the first block.
  var cluster = Cluster(small)
  _ = cluster.write([node_on(0), node_on(1), node_on(3)], "ant", 0)
  _ = cluster.write([node_on(1), node_on(0), node_on(2)], "badger", 0)
  _ = cluster.write([node_on(2), node_on(0), node_on(1)], "crane", 0)
  var network = Network(random.new(1), Faults {})
  run(edit network, edit cluster, 0, 200)
  expect groups_of(cluster) == [[0, 1, 2]] and network.traffic.block_bytes == 11
}

test "nothing changes while every message is lost, and the work is done afterward" {
  var cluster = triplicated(), network = Network(random.new(1), Faults { loss: 100 })
  run(edit network, edit cluster, 0, 200)
  expect network.traffic.at(:offer) == Tally { sent: 12, lost: 12 }
  expect spare_count(cluster) == 6

  network.stop_faults()
  run(edit network, edit cluster, 200, 300)
  expect groups_of(cluster) == [[0, 1, 2]] and spare_count(cluster) == 0
}

test "a crash at any stage of a conversion only delays it" (seed: u32) {
  stage = each(Stage.offer, :appoint, :pin, :pinned, :sealed, :discard, :discarded)
  var cluster = triplicated(), network = Network(random.new(seed), Faults {})
  network.crashes_due[stage] = 1
  run(edit network, edit cluster, 0, 600)
  expect network.traffic.at(stage).crashes == 1
  expect groups_of(cluster).flat_map(members => members).sorted() == [0, 1, 2]
  expect spare_count(cluster) == 0 and network.is_idle() and cluster.in_flight.is_empty()
}

test "a network that repeats every message still falls quiet" {
  var cluster = triplicated(), network = Network(random.new(1), Faults { repeat: 100 })
  run(edit network, edit cluster, 0, 200)
  expect network.traffic.by_stage.all(tally => tally.repeated == tally.sent)
  expect groups_of(cluster) == [[0, 1, 2]] and network.is_idle()
}

test "a repeated message is really delivered again" {
  var cluster = triplicated(), network = Network(random.new(1), Faults { repeat: 100 })
  run(edit network, edit cluster, 0, 200)
  expect network.traffic.at(:discarded).sent == 2 * network.traffic.at(:discard).sent
}

const flood_size = 4000

// Sends many offers at once, which get no replies. Returns their tally, and how many were still on
// their way after each tick, starting with the one that they were sent in.
fn flood(faults: Faults) -> (Tally, List<Int>) {
  var cluster = Cluster(small), network = Network(random.new(1), faults)
  for _ in 0..flood_size {
    _ = cluster.write([node_on(0), node_on(1), node_on(2)], "x", 0)
  }

  packets = cluster.wake(node_on(0), 40)
  network.post(cluster, packets, 40)

  var on_their_way = List<Int>()
  while not network.is_idle() {
    network.advance(edit cluster, 40 + on_their_way.size)
    on_their_way.push(cluster.in_flight.size)
  }

  (network.traffic.at(:offer), on_their_way)
}

test "each fault strikes the share of messages that was asked for, and causes no other" {
  percent = each(0, 10, 60, 100)

  (lossy, lossy_way) = flood(Faults { loss: percent })
  expect is_share(lossy.lost, flood_size, percent) and lossy.repeated == 0 and lossy_way[3] == 0

  (echoing, _) = flood(Faults { repeat: percent })
  expect is_share(echoing.repeated, flood_size, percent) and echoing.lost == 0

  // A late message may still be quick, so this counts the half that take over 100 ticks.
  (slow, slow_way) = flood(Faults { late: percent })
  expect is_share(slow_way.get(100) else 0, flood_size, percent / 2)
    and slow == Tally { sent: flood_size }
}

test "a message takes 1 to 3 ticks, or up to 200 if it's late" {
  (late, longest) = each((0, 3), (100, 200))
  (_, on_their_way) = flood(Faults { late })
  expect on_their_way[0] == flood_size > on_their_way[1]
  expect on_their_way.find(0) == longest
}

// What one crash left behind.
data Wreckage { has_written: Bool, replies: Int, outage: Int }

// Crashes the encoder as its appointment arrives.
fn crash_encoder(seed: Int) -> Wreckage {
  var cluster = triplicated(), network = Network(random.new(seed), Faults {}), now = 0
  network.crashes_due[:appoint] = 1
  while network.is_up(node_on(3)) {
    run(edit network, edit cluster, now, now + 1)
    now += 1
  }

  encoder = cluster.nodes[node_on(3)].encoder
  has_written = encoder.next_serial == 1
  replies = network.traffic.at(:pin).sent
  expect encoder.gathering.is_empty() and cluster.in_flight.size == replies
  expect network.traffic.at(:appoint)
    == Tally { sent: 1, lost: if has_written { 0 } else { 1 }, crashes: 1 }

  var outage = 0
  while not network.is_up(node_on(3)) {
    expect network.traffic.at(:gone).sent == 0  // It would answer a keeper so, if it were up.
    expect not network.is_idle()
    network.advance(edit cluster, now + outage)
    outage += 1
  }

  Wreckage { has_written, replies, outage }
}

test "a crash strikes before or after the write, cuts the replies short, and lasts up to 100 ticks" {
  crashes = List.filled_by(1000, seed => crash_encoder(seed))
  expect Set.of(crashes.map(crash => (crash.has_written, crash.replies)))
    == Set.of([(false, 0), (true, 0), (true, 1), (true, 2), (true, 3)])
  outages = crashes.map(crash => crash.outage)
  expect outages.min() == 1 and outages.max() == 100
}

test "crashes are aimed at a repair's messages only in a run with a loss" {
  has_loss = each(true, false)
  var network = Network(random.new(1), Faults {}, has_loss)
  for _ in 0..1000 { network.plan_crash() }
  expect network.crashes_due.size == if has_loss { Stage.all.size } else { 13 }
  expect network.crashes_due.has(:survey) == has_loss
}

test "a repair's bytes are counted on their own, with parities and with blocks that lost theirs" {
  (cluster_before, rack, repair_bytes) = each(
    (triplicated(), 0, 3 + 4),    // "ant", and the extra copy of "crow"
    (converted(), 0, 6 + 6 + 4),  // the parity and the two companions
    (converted(), 3, 3 + 6 + 4),  // all three members, for a new parity
  )
  var cluster = copy cluster_before, network = Network(random.new(1), Faults {}, has_loss: true)
  cluster.lose_rack(rack, 80)
  for block in cluster.live.keys() { cluster.note_read(block, 200) }
  run(edit network, edit cluster, 80, 200)
  expect cluster.try_to_end_repair()
  expect (network.repair_bytes, network.traffic.block_bytes) == (repair_bytes, 0)
}
