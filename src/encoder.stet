// The rules that a node follows for the groups that it has been appointed to encode. The encoder
// alone decides whether a group is sealed or gone, and it never takes back "gone".
import ./ids { BlockId, GroupId, NodeId, Seat }
import ./messages { Cause, Message, Place, has_place }
import ./parity { Group }
import ./policy { Policy, is_start_of_term, round_ticks }

// How long an encoder waits for a group's blocks before it gives up.
const gathering_ticks = 4 * round_ticks

// A group whose parity is still being added up. Nothing relies on it, so a crash may lose it.
pub data Gathering {
  group: Group,
  seats: List<Seat>,
  awaited: List<BlockId>,
  deadline: Int,
  is_overdue: Bool,  // One of its blocks won't wait for a full group.
}

// A group whose parity is active, with the seats of the blocks that may rely on it. Its other
// members have been deleted or have moved: they need nothing from the parity, but it still needs
// their bytes.
pub data Sealed {
  group: Group,
  seats: List<Seat>,
  // A live block has left. Then the others move too, so that no block stays in two parities.
  is_deserted: Bool = false,
}

// The extra copies that a node holds, of blocks that other nodes keep.
pub type Spares = Map<BlockId, List<u8>>

pub type Encoder {
  pub readonly node: NodeId,
  pub readonly next_serial: Int = 0,
  pub readonly sealed: Map<GroupId, Sealed> = Map(),
  // The groups whose parity has been dropped, with the members that may not have heard.
  pub readonly retired: Map<GroupId, List<BlockId>> = Map(),
  // This is in memory, and the rest is on disk.
  pub readonly gathering: Map<GroupId, Gathering> = Map(),
}
  claim every id, gathering in @gathering {
    id.encoder == @node
      and id.serial < @next_serial
      and not @sealed.has(id)
      and are_seats_of(id, gathering.group, gathering.seats)
  }
  claim every id, sealed in @sealed {
    id.encoder == @node
      and id.serial < @next_serial
      and are_seats_of(id, sealed.group, sealed.seats)
  }
  claim every id, _ in @retired {
    id.encoder == @node
      and id.serial < @next_serial
      and not @sealed.has(id)
      and not @gathering.has(id)
  }

spec fn are_seats_of(id: GroupId, group: Group, seats: [Seat]) -> Bool {
  group.id == id and every seat in seats { seat.group == id and group.has(seat.block) }
}

pub spec fn Encoder.is_gone(self, id: GroupId) -> Bool {
  id.encoder == @node
    and id.serial < @next_serial
    and not @sealed.has(id)
    and not @gathering.has(id)
}

pub spec fn Encoder.covers(self, seat: Seat) -> Bool {
  @sealed.get(seat.group) is some(sealed) and sealed.seats.has(seat)
}

// These bytes of this block are in the group's parity, whether or not it's sealed yet.
pub spec fn Encoder.depends_on(self, id: GroupId, block: BlockId, bytes: [u8]) -> Bool {
  (@sealed.get(id) is some(sealed) and sealed.group.is_made_from(block, bytes))
    or (@gathering.get(id) is some(gathering) and gathering.group.is_made_from(block, bytes))
}

// What an encoder may say, given its groups.
pub spec fn Encoder.may_send(self, message: Message) -> Bool {
  match message {
    :sealed(seat) => @covers(seat)
    :gone(id, _) => @is_gone(id)
    :pin(_, _, _) | :sparse(_) | :evict(_) | :left(_) => true
    else => false
  }
}

// How one step may change the groups.
pub spec fn Encoder.may_follow(self, earlier: Encoder, cause: Cause, spares: Spares) -> Bool {
  @node == earlier.node
    and every id: GroupId {
      if earlier.is_gone(id) { @is_gone(id) }
    }
    and every id, sealed in earlier.sealed {
      identical(@sealed.get(id)?.group, sealed.group)
        or (cause is :received(:leave(left, _)) and left.group == id)
    }
    and every seat: Seat {
      if earlier.covers(seat) {
        @covers(seat) or (cause is :received(:leave(left, _)) and left == seat)
      }
    }
    and every id: GroupId {
      every block: BlockId {
        every bytes: List<u8> {
          if @depends_on(id, block, bytes) and not earlier.depends_on(id, block, bytes) {
            cause is :received(:pinned(seat, sent))
              and seat.group == id
              and seat.block == block
              and (sent == bytes or spares.get(block) == bytes)
          }
        }
      }
    }
}

pub fn Encoder.new(node: NodeId) -> Encoder { Encoder { node } }

pub fn Encoder.crash(edit self) {
  claim @may_follow(old self, :other, Map())

  @gathering.clear()
}

// A block's bytes cross the network only if the encoder has no copy of its own.
fn pin_requests(group: GroupId, blocks: [BlockId], spares: Spares) -> List<Message> {
  blocks.map(block => Message.pin(group, block, not spares.has(block)))
}

fn gone_notices(group: GroupId, blocks: [BlockId]) -> List<Message> {
  blocks.map(block => Message.gone(group, block))
}

fn Sealed.sparse_notices(self, policy: Policy) -> List<Message> {
  width = @group.members.size
  if not (@is_deserted or policy.is_sparse(width - @seats.size, width)) { return [] }
  @seats.map(seat => Message.sparse(seat))
}

// Gives up on the groups that are out of time, and repeats whatever hasn't been answered.
pub fn Encoder.wake(edit self, spares: Spares, policy: Policy, now: Int) -> List<Message> {
  claim @may_follow(old self, :other, spares)
  claim every message in result { @may_send(message) }

  @gathering.retain((_, gathering) => now < gathering.deadline)
  var messages = List<Message>()
  for id, gathering in @gathering { messages.append(pin_requests(id, gathering.awaited, spares)) }
  for id, blocks in @retired { messages.append(gone_notices(id, blocks)) }

  // This is timed so that a group's survivors are all on offer in the same term.
  if not is_start_of_term(now) {
    for _, sealed in @sealed { messages.append(sealed.sparse_notices(policy)) }
  }

  messages
}

pub fn Encoder.on_appoint(
  edit self,
  blocks: [BlockId],
  is_overdue: Bool,
  spares: Spares,
  now: Int,
) -> List<Message> {
  claim @may_follow(old self, :other, spares)
  claim every message in result { @may_send(message) }

  id = GroupId { encoder: @node, serial: @next_serial }
  @next_serial += 1
  @gathering[id] = Gathering {
    group: Group(id),
    seats: [],
    awaited: blocks,
    deadline: now + gathering_ticks,
    is_overdue,
  }

  pin_requests(id, blocks, spares)
}

// Answers for a group that's neither sealed nor gathering. It's gone only if it was ever begun.
fn Encoder.answer_for_absent(self, seat: Seat) -> List<Message> {
  was_begun = seat.group.encoder == @node and seat.group.serial < @next_serial
  if was_begun { [:gone(seat.group, seat.block)] } else { [] }
}

// Adds a pinned block to its group, or tells a keeper that asks again what became of the group.
pub fn Encoder.on_pinned(edit self, seat: Seat, sent: List<u8>?, spares: Spares) -> List<Message> {
  claim @may_follow(old self, :received(:pinned(seat, sent)), spares)
  claim every message in result { @may_send(message) }

  if @sealed.get(seat.group) is some(sealed) {
    return if sealed.seats.has(seat) { [:sealed(seat)] } else { [] }
  }

  edit gathering = @gathering.get(seat.group) else return @answer_for_absent(seat)
  if not gathering.awaited.has(seat.block) { return [] }
  bytes = sent else spares.get(seat.block) else return []

  // The matchmaker isn't trusted to have chosen different racks.
  if not gathering.group.add(seat.block, bytes) { return @abandon(seat.group) }
  gathering.seats.push(seat)
  gathering.awaited.retain(block => block != seat.block)
  if gathering.awaited.is_empty() { @seal(seat.group) } else { [] }
}

// An overdue group goes on without a deleted block, or steady deletions could put it off for ever.
// Any other refusal ends the group, since a block that's left out mustn't be pinned for it: only
// the members are told when it goes.
pub fn Encoder.on_refused(edit self, id: GroupId, block: BlockId, is_final: Bool) -> List<Message> {
  claim @may_follow(old self, :other, Map())
  claim every message in result { @may_send(message) }

  edit gathering = @gathering.get(id) else return []
  if not (is_final and gathering.is_overdue) { return @abandon(id) }
  gathering.awaited.retain(other => other != block)
  if not gathering.awaited.is_empty() { return [] }
  if gathering.seats.is_empty() { @abandon(id) } else { @seal(id) }
}

// Writes the parity to disk, and only then tells the keepers.
fn Encoder.seal(edit self, id: GroupId) -> List<Message> {
  claim @may_follow(old self, :other, Map())
  claim every message in result { @may_send(message) }

  gathering = @gathering.swap_remove(id) else panic("only a group that's gathering is sealed")
  news = gathering.seats.map(seat => Message.sealed(seat))
  @sealed[id] = Sealed { group: gathering.group, seats: gathering.seats }
  news
}

// Gives up on a group, unless it's sealed. A keeper that misses the news hears it when it next
// asks.
fn Encoder.abandon(edit self, id: GroupId) -> List<Message> {
  claim @may_follow(old self, :other, Map())
  claim every message in result { @may_send(message) }

  gathering = @gathering.swap_remove(id) else return []
  gathering.seats.map(seat => Message.gone(id, seat.block))
}

// Empties the seat. The parity is dropped when no block relies on it any more.
pub fn Encoder.on_leave(edit self, seat: Seat, is_live: Bool) -> List<Message> {
  claim @may_follow(old self, :received(:leave(seat, is_live)), Map())
  claim every message in result { @may_send(message) }

  if @gathering.has(seat.group) { return @abandon(seat.group) }
  edit sealed = @sealed.get(seat.group) else return @answer_for_absent(seat)
  sealed.seats.retain(other => other != seat)
  if is_live { sealed.is_deserted = true }
  if not sealed.seats.is_empty() { return [:left(seat)] }

  blocks = sealed.group.members.map(member => member.block)
  _ = @sealed.swap_remove(seat.group)
  @retired[seat.group] = blocks
  gone_notices(seat.group, blocks)
}

// Tells a group's survivors to move. It notes nothing, since the keeper asks until the group is
// gone.
pub fn Encoder.on_expired(self, id: GroupId) -> List<Message> {
  claim every message in result { @may_send(message) }

  sealed = @sealed.get(id) else return []
  sealed.seats.map(seat => Message.evict(seat))
}

pub fn Encoder.on_unpinned(edit self, id: GroupId, block: BlockId) {
  claim @may_follow(old self, :other, Map())

  edit unaware = @retired.get(id) else return
  unaware.retain(other => other != block)
  if unaware.is_empty() { _ = @retired.swap_remove(id) }
}

fn Sealed.places_of(self, keeper: NodeId) -> List<Place> {
  claim every member in @group.members {
    member.block.keeper != keeper or has_place(result, member.block, @group.id)
  }

  @group.members.filter(member => member.block.keeper == keeper).map(member => {
    seat = @seats.first_where(seat => seat.block == member.block)
    Place { block: member.block, group: @group.id, ticket: seat?.ticket }
  })
}

// These are all the groups that depend on a keeper's blocks.
pub spec fn Encoder.is_listed_in(self, places: [Place], keeper: NodeId) -> Bool {
  every id: GroupId {
    every block: BlockId {
      every bytes: List<u8> {
        if block.keeper == keeper and @depends_on(id, block, bytes) { has_place(places, block, id) }
      }
    }
  }
}

// Tells a replacement which parities depend on its blocks. A group that's still gathering with one
// of them is given up, so the answer stays complete.
pub fn Encoder.on_survey(edit self, asker: NodeId) -> List<Place> {
  claim @may_follow(old self, :other, Map())
  claim @is_listed_in(result, asker)

  @gathering.retain((_, gathering) => {
    gathering.group.members.all(member => member.block.keeper != asker)
  })

  var places = List<Place>()
  for _, sealed in @sealed {
    invariant every id, done in @sealed {
      _rest.has(id) or every member in done.group.members {
        member.block.keeper != asker or has_place(places, member.block, id)
      }
    }

    places.append(sealed.places_of(asker))
  }

  places
}
