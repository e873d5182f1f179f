import ./samples { block_on, node_on }
import ./scenes { converted, groups_of, kept_of, run, small, spare_count, triplicated }

test "warm blocks keep their three copies" {
  var cluster = triplicated()
  run(edit cluster, 0, 40)
  expect groups_of(cluster).is_empty() and spare_count(cluster) == 6
}

test "cold blocks become one group, with its parity on the fourth rack and no extra copies" {
  cluster = converted()
  expect groups_of(cluster) == [[0, 1, 2]] and spare_count(cluster) == 0
  expect cluster.nodes[node_on(3)].encoder.sealed.size == 1
}

test "a block that's still read is left out, and the others settle for a narrower group" {
  var cluster = triplicated()
  for now in 0..200 by 20 {
    cluster.note_read(block_on(1), now)
    run(edit cluster, now, now + 20)
  }

  expect groups_of(cluster) == [[0, 2]] and spare_count(cluster) == 2
}

test "a matchmaker's crash only delays the conversion" {
  var cluster = triplicated()
  run(edit cluster, 0, 60)
  cluster.crash(cluster.policy.matchmaker_at(40))
  run(edit cluster, 60, 80)
  expect groups_of(cluster).is_empty()
  run(edit cluster, 80, 120)
  expect groups_of(cluster) == [[0, 1, 2]]
}

test "a block that's in no group is freed when it's deleted, with its extra copies" {
  var cluster = triplicated()
  cluster.delete(block_on(1), 0)
  run(edit cluster, 0, 20)
  expect kept_of(cluster) == [0, 2] and spare_count(cluster) == 4
}

test "deleted members are kept until the last one goes, and the parity with it" {
  var cluster = converted()
  cluster.delete(block_on(0), 80)
  cluster.delete(block_on(1), 80)
  run(edit cluster, 80, 100)
  expect kept_of(cluster) == [0, 1, 2] and groups_of(cluster) == [[0, 1, 2]]
  cluster.delete(block_on(2), 100)
  run(edit cluster, 100, 120)
  expect kept_of(cluster).is_empty() and groups_of(cluster).is_empty()
  expect cluster.nodes[node_on(3)].encoder.retired.is_empty()
}

test "a group with few holes is left alone" {
  var cluster = converted()
  cluster.delete(block_on(0), 80)
  run(edit cluster, 80, 800)
  expect groups_of(cluster) == [[0, 1, 2]] and kept_of(cluster) == [0, 1, 2]
}

test "a sparse group's survivor joins newly cold blocks, and the holes are freed" {
  var cluster = converted()
  cluster.delete(block_on(0), 80)
  cluster.delete(block_on(1), 80)
  for rack in [0, 3] {
    _ = cluster.write([node_on(rack), node_on(1), node_on(2)], "new", 80)
  }

  run(edit cluster, 80, 160)
  expect groups_of(cluster) == [[2, 3, 4]] and kept_of(cluster) == [2, 3, 4]
}

test "a survivor with no companions ends up with a parity of its own" {
  var cluster = converted()
  cluster.delete(block_on(0), 80)
  cluster.delete(block_on(1), 80)
  run(edit cluster, 80, 240)
  expect groups_of(cluster) == [[2]] and kept_of(cluster) == [2]
}

// Nothing but an erasure would make a group's survivors move.
const unhurried = Policy { ..small, patience: 1_000_000, regroup_at: 100, erase_after: 200 }

test "a hole stays until its time is up, and then goes, however patient its companions are" {
  var cluster = converted(unhurried)
  cluster.delete(block_on(0), 80)
  run(edit cluster, 80, 280)
  expect groups_of(cluster) == [[0, 1, 2]] and kept_of(cluster) == [0, 1, 2]
  for node in cluster.nodes.keys() { cluster.crash(node) }
  run(edit cluster, 280, 360)
  expect groups_of(cluster) == [[1, 2]] and kept_of(cluster) == [1, 2]
}

test "a rack's loss doesn't restart a hole's time" {
  var cluster = converted(unhurried)
  cluster.delete(block_on(0), 80)
  run(edit cluster, 80, 180)
  cluster.lose_rack(each(0, 1), 180)
  cluster.delete(block_on(0), 180)
  run(edit cluster, 180, 280)
  expect groups_of(cluster) == [[0, 1, 2]] and kept_of(cluster) == [0, 1, 2]
  run(edit cluster, 280, 360)
  expect groups_of(cluster) == [[1, 2]] and kept_of(cluster) == [1, 2]
}
