import ./node { Node }
import ./samples { block_on, group_on, node_on }
import ./scenes { converted, run, small, triplicated }

test "the census counts copies, parity and holes" {
  expect Census.of(triplicated()) == Census { live_blocks: 3, live_bytes: 13, spare_bytes: 26 }

  var cluster = converted()
  cluster.delete(block_on(0), 80)
  census = Census.of(cluster)
  expect census == Census {
    live_blocks: 2,
    grouped_blocks: 2,
    groups: 1,
    holes: 1,
    live_bytes: 10,
    parity_bytes: 6,
    deleted_bytes: 3,
  }

  expect census.stored_bytes() == 19
}

test "an inspection notices a deleted member that was freed too soon" {
  var cluster = converted(), breaches = Breaches {}
  cluster.delete(block_on(0), 80)
  run(edit cluster, 80, 100)
  breaches.inspect(cluster, cluster.nodes)
  expect breaches == Breaches {}

  var nodes = copy cluster.nodes
  _ = nodes[node_on(0)].receive(:gone(group_on(3), block_on(0)), small, 100)
  breaches.inspect(cluster, nodes)
  expect breaches == Breaches { missing_members: 1 }
}

test "an inspection notices a member whose bytes have changed" {
  cluster = converted()
  var nodes = copy cluster.nodes, breaches = Breaches {}
  nodes[node_on(2)].keep(block_on(2), "crew", [], 0)
  breaches.inspect(cluster, nodes)
  expect breaches == Breaches { missing_members: 1 }
}

// `racks` are the members', and the parity is on rack 0.
fn shared_racks_among(racks: [Int]) -> Int {
  var members = List<Member>(), breaches = Breaches {}
  for number, rack in racks {
    block = BlockId { keeper: NodeId { rack, slot: number + 1 }, number }
    members.push(Member { block, size: 0, bytes: proof_only([]) })
  }

  breaches.inspect_racks(node_on(0), members)
  breaches.shared_racks
}

test shared_racks_among {
  [1, 2, 3] => 0
  [1, 2, 1] => 1
  [1, 0]    => 1
  [0]       => 1
}

test "a group is narrow if it has fewer members than the policy's width" {
  var cluster = triplicated()
  cluster.delete(block_on(0), 0)
  run(edit cluster, 0, 200)
  expect Census.of(cluster) is Census { groups: 1, narrow_groups: 1, grouped_blocks: 2, .. }
}

test "a deleted block that was never in a group takes space, but isn't a hole" {
  var cluster = triplicated()
  cluster.delete(block_on(0), 0)
  census = Census.of(cluster)
  expect census.holes == 0 and census.stored_bytes() == 39
}

test "a block that a rack's loss took is still in the archive, but takes no space" {
  var cluster = converted()
  cluster.lose_rack(1, 80)
  census = Census.of(cluster)
  expect (census.live_blocks, census.archive_bytes(), census.stored_bytes()) == (3, 13, 13)
  expect census.live_bytes == 7
}

test "a rack's loss excuses the members that it destroyed, and nothing else" {
  var cluster = converted(), breaches = Breaches {}
  cluster.lose_rack(0, 80)
  breaches.inspect(cluster, cluster.nodes)
  expect breaches == Breaches {}

  var nodes = copy cluster.nodes
  nodes[node_on(0)].keep(block_on(0), "art", [], 0)
  nodes[node_on(1)] = Node(node_on(1))
  breaches.inspect(cluster, nodes)
  expect breaches == Breaches { missing_members: 2 }
  expect not cluster.may_have_lost(BlockId { keeper: node_on(0), number: 3 })
}
