import ./ids { NodeId }
import ./samples { block_on, group_on }

test "the parity is the exclusive-or, and is as long as the longest member" {
  var group = Group(group_on(0))
  expect group.add(block_on(1), [0b1100]) and group.add(block_on(2), [0b1010, 7])
  expect group.parity == [0b0110, 7]
}

test "a rack that has a member or the parity can't have another" {
  var group = Group(group_on(0))
  expect group.add(block_on(1), [1])
  expect not group.add(BlockId { keeper: NodeId { rack: 1, slot: 1 }, number: 9 }, [2])
  expect not group.add(block_on(0), [4])
  expect group.parity == [1] and group.members.size == 1
}

test "any one member is rebuilt from the rest" (blocks: List<List<u8>>) {
  var group = Group(group_on(-1)), all = Map<BlockId, List<u8>>()
  for rack, bytes in blocks {
    expect group.add(block_on(rack), bytes)
    all[block_on(rack)] = bytes
  }

  for rack, bytes in blocks {
    var others = copy all
    _ = others.swap_remove(block_on(rack))
    expect group.rebuild(block_on(rack), others) == bytes
  }
}

test "nothing is rebuilt for a stranger, or with a second member missing" {
  var group = Group(group_on(0))
  expect group.add(block_on(1), [1]) and group.add(block_on(2), [2])
  expect group.rebuild(block_on(3), Map()) is none
  expect group.rebuild(block_on(1), Map()) is none
}
