import ./samples { block_on, group_on, node_on }
import ./scenes { converted, run, run_watched, small, triplicated }

// Drills on `nodes`, which may be a damaged copy of the cluster's own.
fn expect_drill(cluster: Cluster, nodes: Nodes, outcomes: Outcomes, exposed_blocks: Int = 0) {
  expect drill(cluster, nodes) == Drill { outcomes, exposed_blocks }
}

test "a lost block comes from an extra copy before conversion, and from the parity after it" {
  before = triplicated()
  after = converted()
  expect_drill(before, before.nodes, Outcomes { intact: 9, from_spare: 3 })
  expect_drill(after, after.nodes, Outcomes { intact: 9, from_parity: 3 })
}

test "outcomes add up, each in its own row" {
  first = Outcomes { intact: 1, from_spare: 2, from_parity: 3, failed: 4 }
  second = Outcomes { intact: 10, from_spare: 20, from_parity: 30, failed: 40 }
  expect first.plus(second) == Outcomes { intact: 11, from_spare: 22, from_parity: 33, failed: 44 }
}

test "a source gives nothing without each rack that it needs" {
  (cluster, source, needed_racks) = each(
    (triplicated(), Source.keeper, Set.of([0])),
    (triplicated(), Source.spare(node_on(1)), Set.of([1])),
    (converted(), Source.parity(group_on(3)), Set.of([1, 2, 3])),
  )
  for excluded_rack in 0..small.racks {
    bytes = recover(cluster.nodes, excluded_rack, block_on(0), source)
    expect if needed_racks.has(excluded_rack) { bytes is none } else { bytes == "ant".bytes }
  }
}

test "every block survives any rack after each step of a conversion" {
  var cluster = triplicated()
  run_watched(edit cluster, 0, 80, now => expect drill(now, now.nodes).outcomes.failed == 0)
}

test "a drill notices copies that were discarded too soon" {
  cluster = triplicated()
  var nodes = copy cluster.nodes
  for rack in [1, 3] {
    _ = nodes[node_on(rack)].receive(:discard(node_on(rack), block_on(0)), small, 0)
  }

  expect_drill(cluster, nodes, Outcomes { intact: 9, from_spare: 2, failed: 1 })
}

test "a drill notices one wrong byte, in the block itself and in those rebuilt from it" {
  cluster = converted()
  var nodes = copy cluster.nodes
  nodes[node_on(0)].keep(block_on(0), "art", [], 0)
  expect_drill(cluster, nodes, Outcomes { intact: 6, from_parity: 1, failed: 5 })
}

test "a wrong copy fails the drill, even though a later source has the right bytes" {
  cluster = triplicated()
  var nodes = copy cluster.nodes
  nodes[node_on(1)].hold_spare(block_on(0), "art")
  expect_drill(cluster, nodes, Outcomes { intact: 9, from_spare: 2, failed: 1 })
}

test "a deleted companion's bytes still serve to rebuild the others" {
  var cluster = converted()
  cluster.delete(block_on(1), 80)
  run(edit cluster, 80, 100)
  expect_drill(cluster, cluster.nodes, Outcomes { intact: 6, from_parity: 2 })
}

test "after a real loss, a block with two copies left isn't exposed" {
  var cluster = triplicated()
  cluster.lose_rack(0, 0)
  expect_drill(cluster, cluster.nodes, Outcomes { intact: 8, from_spare: 7 })
  expect count_exposed(cluster) == 0
}

test "a real loss exposes each block of a group once, however many racks could then take it" {
  (rack, outcomes) = each((0, Outcomes { intact: 8, from_parity: 2 }), (3, Outcomes { intact: 12 }))
  var cluster = converted()
  cluster.lose_rack(rack, 80)
  expect_drill(cluster, cluster.nodes, outcomes, exposed_blocks: 3)
  expect count_exposed(cluster) == 3
}

test "during a repair, a block that can't be had from the disks as they are fails the drill" {
  var cluster = converted()
  cluster.lose_rack(0, 80)
  var nodes = copy cluster.nodes
  nodes[node_on(3)] = Node(node_on(3))
  expect_drill(cluster, nodes, Outcomes { intact: 8, failed: 1 }, exposed_blocks: 3)
}

test "during a repair, wrong bytes fail the drill, even if only a second loss would reach them" {
  var cluster = triplicated()
  cluster.lose_rack(0, 0)
  var nodes = copy cluster.nodes
  nodes[node_on(3)].hold_spare(block_on(0), "art")
  expect_drill(cluster, nodes, Outcomes { intact: 8, from_spare: 6, failed: 1 })
}
