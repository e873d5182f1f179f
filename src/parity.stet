// A parity group: some blocks on different racks, and their exclusive-or on yet another.
import ./ids { BlockId, GroupId }

// `bytes` is what went into the parity. Only proofs see it, and it takes no space.
pub data Member { block: BlockId, size: Size, bytes: ProofOnly<List<u8>> }

pub type Group {
  pub readonly id: GroupId,
  pub readonly members: List<Member>,
  pub readonly parity: List<u8>,
}
  // A group never has two members on one rack, and its parity has a rack to itself.
  claim every j in 0..@members.size {
    every i in 0..j {
      @members[i].block.keeper.rack != @members[j].block.keeper.rack
    }
  }
  claim every member in @members { member.block.keeper.rack != @id.encoder.rack }
  // The parity is the exclusive-or of the members, with the short ones padded by zeros.
  claim every member in @members { member.size == member.bytes.size <= @parity.size }
  claim every at: Int { padded(@parity, at) == xor_of(@members, at) }

// A group as a message carries it. Messages can be compared, which a Group can't be, since code
// can't see its members' bytes.
pub type Parcel { group: Group }

Parcel is Equal {
  fn equals(self, other: Parcel) -> Bool {
    @group.id == other.group.id and @group.parity == other.group.parity
  }
}

pub fn Parcel.new(take group: Group) -> Parcel { Parcel { group } }

pub fn Parcel.contents(self) -> read Group { @group }

pub spec fn padded(bytes: [u8], at: Int) -> u8 { bytes.get(at) else 0 }

pub spec fn xor_of(members: [Member], at: Int) -> u8 {
  last = members.last() else return 0
  xor_of(members[..members.size - 1], at) ^ padded(last.bytes, at)
}

fn xor_into(edit sum: List<u8>, bytes: [u8]) {
  claim sum.size == max(old sum.size, bytes.size)
  claim every at: Int { padded(sum, at) == padded(old sum, at) ^ padded(bytes, at) }

  sum.grow_to(bytes.size, 0)
  for at, byte in bytes { sum[at] ^= byte }
}

pub fn Group.new(id: GroupId) -> Group { Group { id, members: [], parity: [] } }

pub spec fn Group.has(self, block: BlockId) -> Bool {
  any member in @members { member.block == block }
}

// These bytes went into the parity for this block.
pub spec fn Group.is_made_from(self, block: BlockId, bytes: [u8]) -> Bool {
  any member in @members { member.block == block and member.bytes == bytes }
}

pub fn Group.uses_rack(self, rack: Int) -> Bool {
  @id.encoder.rack == rack or @members.any(member => member.block.keeper.rack == rack)
}

// What the client wrote in each block.
pub type Written = Map<BlockId, List<u8>>

pub spec fn Group.is_faithful(self, written: Written) -> Bool {
  every member in @members { written.get(member.block) == member.bytes }
}

// Adds a block to the parity. Returns false, and changes nothing, if the group uses its rack
// already.
pub fn Group.add(edit self, block: BlockId, bytes: [u8]) -> Bool {
  claim result == not (old self).uses_rack(block.keeper.rack)

  if @uses_rack(block.keeper.rack) { return false }
  xor_into(edit @parity, bytes)
  @members.push(Member { block, size: bytes.size, bytes: proof_only(bytes) })
  true
}

// Works out one member's bytes from the parity and all the other members. Returns none if the block
// isn't a member, or if `companions` lacks one of the others.
pub fn Group.rebuild(self, block: BlockId, companions: Map<BlockId, List<u8>>) -> List<u8>? {
  // Given the other members as they went in, it returns this one as it went in.
  claim if every other in @members {
    other.block == block or companions.get(other.block) == other.bytes
  } {
    every member in @members {
      if member.block == block { result == member.bytes }
    }
  }

  claim result is none or @has(block)

  lost = try @members.find_where(member => member.block == block)
  var bytes = copy @parity
  spec is_faithful = every other in @members {
    other.block == block or companions.get(other.block) == other.bytes
  }

  for index, member in @members {
    invariant if is_faithful {
      every at: Int {
        padded(bytes, at) == padded(@parity, at) ^ xor_without(@members[..index], lost, at)
      }
    }

    if index != lost { xor_into(edit bytes, try companions.get(member.block)) }
    prove every at: Int {
      if index != lost {
        (padded(@parity, at) ^ xor_without(@members[..index], lost, at)) ^ padded(member.bytes, at)
          == padded(@parity, at) ^ xor_without(@members[..index + 1], lost, at)
      }
    } by {
      one_more(@members, index, lost, at, padded(@parity, at))
    }
  }

  prove every at: Int {
    if is_faithful { padded(bytes, at) == padded(@members[lost].bytes, at) }
  } by {
    the_rest_cancel(@members, lost, at)
  }

  bytes.truncate(@members[lost].size)
  bytes
}

spec fn xor_without(members: [Member], skipped: Int, at: Int) -> u8 {
  last = members.last() else return 0
  earlier = xor_without(members[..members.size - 1], skipped, at)
  if members.size - 1 == skipped { earlier } else { earlier ^ padded(last.bytes, at) }
}

proof fn the_rest_cancel(members: [Member], skipped: Int, at: Int) {
  require skipped >= 0
  claim xor_of(members, at) ^ xor_without(members, skipped, at)
    == if skipped < members.size { padded(members[skipped].bytes, at) } else { 0 }

  if members.size > 0 { the_rest_cancel(members[..members.size - 1], skipped, at) }
}

proof fn one_more(members: [Member], index: Int, skipped: Int, at: Int, start: u8) {
  require 0 <= index < members.size, index != skipped
  claim (start ^ xor_without(members[..index], skipped, at)) ^ padded(members[index].bytes, at)
    == start ^ xor_without(members[..index + 1], skipped, at)
}
