import ./cluster { Cluster }
import ./samples { block_on, group_on, node_on }
import ./scenes {
  converted, expect_tidy, groups_of, kept_of, run, run_without, small, spare_count, triplicated,
}

test "a group that lost its parity is replaced, without waiting for a full one" {
  var cluster = converted()
  cluster.delete(block_on(0), 80)
  cluster.lose_rack(3, 80)
  run(edit cluster, 80, 160)
  expect groups_of(cluster) == [[1, 2]] and kept_of(cluster) == [1, 2]
  expect_tidy(cluster, warm: [])
}

test "a seal from the lost rack is ignored by a keeper that has heard of the loss" {
  var cluster = triplicated()
  run_without(edit cluster, :sealed, 0, 80)
  cluster.lose_rack(3, 80)
  run_without(edit cluster, :sealed, 80, 100)
  for packet in cluster.in_flight.keys() { expect cluster.deliver(packet, 100).is_empty() }
  expect cluster.nodes[node_on(0)].kept[block_on(0)].needs_spares()
  run(edit cluster, 100, 240)
  expect_tidy(cluster, warm: [])
}

test "a keeper that believed a seal from the lost rack finds another group" {
  var cluster = triplicated()
  run_without(edit cluster, :sealed, 0, 80)
  cluster.lose_rack(3, 80)
  run_without(edit cluster, :survey, 80, 100)
  expect spare_count(cluster) == 0 and groups_of(cluster).is_empty()
  run(edit cluster, 100, 240)
  expect_tidy(cluster, warm: [])
}

test "a replacement asks only the nodes that haven't answered, and takes one answer from each" {
  var repair = Repair.after_loss(
    node_on(0),
    Set.of([node_on(1), node_on(2)]),
    proof_only(SpecMap<BlockId, Kept>()),
  )
  for _ in 0..2 {
    repair.on_inventory(Inventory { sender: node_on(1), copies: [block_on(0)] }, Map(), Map())
  }

  expect repair.wake(0) == [:survey(node_on(0), node_on(2))]
  repair.on_inventory(Inventory { sender: node_on(2), copies: [block_on(0)] }, Map(), Map())

  // Then it asks one holder in each round.
  errand = Errand { asker: node_on(0), block: block_on(0) }
  expect repair.wake(0) == [:fetch(node_on(1), errand)]
  expect repair.wake(20) == [:fetch(node_on(2), errand)]
}

test "warm blocks get their three copies back, whichever rack is lost" {
  before = triplicated()
  var cluster = copy before
  cluster.lose_rack(each(0..4), 0)
  run(edit cluster, 0, 40)
  expect_tidy(cluster, warm: cluster.live.keys())
  for id, node in cluster.nodes {
    expect node.spares == before.nodes[id].spares
    expect node.kept.all((block, kept) => kept.bytes == cluster.written[block])
  }

  run(edit cluster, 40, 240)
  expect_tidy(cluster, warm: [])
}

test "an extra copy that arrives after its discard isn't stored" {
  var cluster = triplicated()
  cluster.lose_rack(3, 0)
  run_without(edit cluster, :fetched, 0, 40)
  for block in cluster.live.keys() { cluster.delete(block, 40) }
  run_without(edit cluster, :fetched, 40, 80)
  expect kept_of(cluster).is_empty() and not cluster.in_flight.is_empty()
  run(edit cluster, 80, 100)
  expect spare_count(cluster) == 0
}

test "a block that's written to a replacement during its survey isn't fetched" {
  var cluster = Cluster(small)
  cluster.lose_rack(0, 0)
  _ = cluster.write([node_on(0), node_on(1), node_on(2)], "kept", 0)
  _ = cluster.write([node_on(1), node_on(0), node_on(2)], "held", 0)
  run_without(edit cluster, :fetch, 0, 40)
  expect cluster.in_flight.is_empty()
}

test "a member with no copy left is rebuilt from the parity, even if a crash loses the pieces" {
  rack = each(0..3)
  var cluster = converted()
  cluster.lose_rack(rack, 80)
  run(edit cluster, 80, 120)
  if each(true, false) {
    cluster.crash(node_on(rack))
    expect cluster.nodes[node_on(rack)].repair.rebuilding.is_empty()
  }

  run(edit cluster, 120, 160)
  expect cluster.nodes[node_on(rack)].kept[block_on(rack)].bytes == cluster.written[block_on(rack)]
  expect_tidy(cluster, warm: [])

  // It has its seat again, so the group can still go.
  for block in cluster.live.keys() { cluster.delete(block, 160) }
  run(edit cluster, 160, 200)
  expect kept_of(cluster).is_empty() and groups_of(cluster).is_empty()
}

test "a member that still has a copy comes from that, and then the copy goes" {
  var cluster = triplicated()
  run_without(edit cluster, :sealed, 0, 80)
  cluster.lose_rack(0, 80)
  run_without(edit cluster, :rebuild, 80, 160)
  expect cluster.in_flight.is_empty() and groups_of(cluster) == [[0, 1, 2]]
  expect_tidy(cluster, warm: [])
}

test "a lost keeper's late answer seals a group only before the survey, which then reports it" {
  var cluster = triplicated()
  run_without(edit cluster, :pinned, 0, 80)
  cluster.lose_rack(0, 80)
  is_late = each(true, false)
  if is_late { run_without(edit cluster, :pinned, 80, 100) }
  for packet in cluster.in_flight.keys() { _ = cluster.deliver(packet, 100) }
  expect groups_of(cluster).is_empty() == is_late

  run(edit cluster, 100, 400)
  expect_tidy(cluster, warm: [])
  for _, sealed in cluster.nodes[node_on(3)].encoder.sealed {
    expect sealed.group.members.all(member => {
      cluster.nodes[member.block.keeper].kept[member.block].pins.has(sealed.group.id)
    })
  }
}

// Loses the rack of a block that has been deleted, and has the client repeat the deletion.
fn lose_deleted(edit cluster: Cluster, block: BlockId, now: Int) {
  cluster.lose_rack(block.keeper.rack, now)
  cluster.delete(block, now)
}

test "a deleted block that no parity needs isn't fetched, and its copies go" {
  var cluster = triplicated()
  cluster.delete(block_on(0), 0)
  lose_deleted(edit cluster, block_on(0), 0)
  run_without(edit cluster, :fetch, 0, 60)
  expect cluster.in_flight.all((_, letter) => {
    letter.message is :fetch(_, errand) and errand.block != block_on(0)
  })

  expect cluster.nodes.all((_, node) => not node.spares.has(block_on(0)))
  expect cluster.nodes[node_on(0)].repair.missing.is_empty() and kept_of(cluster) == [1, 2]
}

test "a hole is restored as a hole, even if only the lost rack knew of the deletion" {
  var cluster = converted()
  cluster.delete(block_on(0), 80)
  if each(true, false) { run(edit cluster, 80, 100) }
  lose_deleted(edit cluster, block_on(0), 100)
  run(edit cluster, 100, 200)
  kept = cluster.nodes[node_on(0)].kept[block_on(0)]
  expect kept.is_deleted() and kept.bytes == "ant".bytes
  expect cluster.nodes[node_on(3)].encoder.sealed[group_on(3)].seats.size == 2
}

test "a block that's deleted while its bytes are on their way leaves nothing behind" {
  var cluster = each(triplicated(), converted())
  cluster.lose_rack(0, 80)
  run_without(edit cluster, :fetched, 0, 60)
  for block in cluster.live.keys() { cluster.delete(block, 60) }
  if each(true, false) { run_without(edit cluster, :fetched, 60, 100) }
  run(edit cluster, 100, 200)
  expect kept_of(cluster).is_empty() and spare_count(cluster) == 0 and groups_of(cluster).is_empty()
}

test "a hole is given up if its group goes while it's being rebuilt" {
  var cluster = converted()
  cluster.delete(block_on(0), 80)
  run(edit cluster, 80, 100)
  lose_deleted(edit cluster, block_on(0), 100)
  run(edit cluster, 100, 140)
  expect cluster.nodes[node_on(0)].repair.rebuilding.size == 1
  for block in cluster.live.keys() { cluster.delete(block, 140) }
  run_without(edit cluster, :fetched, 140, 160)
  run(edit cluster, 160, 180)
  repair = cluster.nodes[node_on(0)].repair
  expect kept_of(cluster).is_empty() and repair.missing.is_empty() and repair.rebuilding.is_empty()
}

test "a block that's deleted after its parity was lost is freed, though no message is due" {
  var cluster = converted()
  cluster.lose_rack(3, 80)
  run(edit cluster, 100, 120)
  expect cluster.has_lost_cover(block_on(0))
  cluster.delete(block_on(0), 120)
  run(edit cluster, 120, 200)
  expect kept_of(cluster) == [1, 2]
}

test "a hole keeps the tick of its first deletion through a crash, a loss and a repeat" {
  var cluster = converted()
  cluster.delete(block_on(0), 85)
  cluster.crash(node_on(0))
  expect cluster.nodes[node_on(0)].kept[block_on(0)].deleted_at == 85

  lose_deleted(edit cluster, block_on(0), 100)
  cluster.crash(node_on(0))
  run(edit cluster, 100, 200)
  expect cluster.nodes[node_on(0)].kept[block_on(0)].deleted_at == 85
}
