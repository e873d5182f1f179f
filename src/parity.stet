// A parity group: some blocks on different racks, and their exclusive-or on yet another.
import ./ids { BlockId, GroupId }

// `bytes` is what went into the parity. Only proofs see it, and it takes no space.
pub data Member { block: BlockId, size: Size, bytes: ProofOnly<List<u8>> }

pub type Group {
  pub readonly id: GroupId,
  pub readonly members: List<Member>,
  pub readonly parity: List<u8>,
}
  // A group never has two members on one rack, and its parity has a rack to itself.
  claim every j in 0..@members.size {
    every i in 0..j {
      @members[i].block.keeper.rack != @members[j].block.keeper.rack
    }
  }
  claim every member in @members { member.block.keeper.rack != @id.encoder.rack }
  // The parity is the exclusive-or of the members, with the short ones padded by zeros.
  claim every member in @members { member.size == member.bytes.size <= @parity.size }
  claim every at: Int { padded(@parity, at) == xor_of(@members, at) }

pub spec fn padded(bytes: [u8], at: Int) -> u8 { bytes.get(at) else 0 }

pub spec fn xor_of(members: [Member], at: Int) -> u8 {
  last = members.last() else return 0
  xor_of(members[..members.size - 1], at) ^ padded(last.bytes, at)
}

fn xor_into(edit sum: List<u8>, bytes: [u8]) {
  claim sum.size == max(old sum.size, bytes.size)
  claim every at: Int { padded(sum, at) == padded(old sum, at) ^ padded(bytes, at) }

  sum.grow_to(bytes.size, 0)
  for at, byte in bytes { sum[at] ^= byte }
}

pub fn Group.new(id: GroupId) -> Group { Group { id, members: [], parity: [] } }

pub fn Group.has(self, block: BlockId) -> Bool { @members.any(member => member.block == block) }

pub fn Group.uses_rack(self, rack: Int) -> Bool {
  @id.encoder.rack == rack or @members.any(member => member.block.keeper.rack == rack)
}

// Adds a block to the parity. Returns false, and changes nothing, if the group uses its rack
// already.
pub fn Group.add(edit self, block: BlockId, bytes: [u8]) -> Bool {
  claim result == not (old self).uses_rack(block.keeper.rack)

  if @uses_rack(block.keeper.rack) { return false }
  xor_into(edit @parity, bytes)
  @members.push(Member { block, size: bytes.size, bytes: proof_only(bytes) })
  true
}

// Works out one member's bytes from the parity and all the other members. Returns none if the block
// isn't a member, or if `companions` lacks one of the others.
pub fn Group.rebuild(self, block: BlockId, companions: Map<BlockId, List<u8>>) -> List<u8>? {
  lost = try @members.find_where(member => member.block == block)
  var bytes = copy @parity
  for index, member in @members {
    if index != lost { xor_into(edit bytes, try companions.get(member.block)) }
  }

  bytes.truncate(@members[lost].size)
  bytes
}
