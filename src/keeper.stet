// The rules that a node follows for each block that it keeps. The keeper alone decides when a
// block's extra copies go, and it decides from this one record on its disk.
import ./ids { BlockId, GroupId, NodeId, Seat }
import ./messages { Cause, Message, Offer, Place }
import ./policy { Policy, is_start_of_term, stall_ticks }

pub type Kept {
  pub readonly block: BlockId,
  pub readonly bytes: List<u8>,
  pub readonly holders: List<NodeId>,     // the nodes that may still have an extra copy
  pub readonly pins: List<GroupId> = [],  // the groups whose parity may depend on these bytes
  pub readonly last_ticket: Int = 0,
  pub readonly joining: Seat? = none,  // a seat in a group that isn't known to be sealed
  pub readonly cover: Seat? = none,    // the seat in a sealed group that protects the block
  // seats that it has given up, until the encoder notes that
  pub readonly leaving: List<Seat> = [],
  pub readonly deleted_at: Int? = none,
  // Its cover went with a lost rack, and it has no other yet. Its extra copies may have gone too.
  pub readonly has_lost_cover: Bool = false,
  last_read: Int,
  joined_at: Int = 0,         // when it took its latest seat
  sparse_since: Int? = none,  // when it heard that the cover is sparse, so its members should move
  evicted_at: Int? = none,    // when it heard that the cover has a deleted member whose time is up
}
  claim if @joining is some(seat) {
    seat.block == @block
      and seat.ticket <= @last_ticket
      and @pins.has(seat.group)
      and @cover != seat
  }
  claim if @cover is some(seat) { seat.block == @block and seat.ticket <= @last_ticket }
  claim every seat in @leaving {
    seat.block == @block and seat.ticket <= @last_ticket and @joining != seat and @cover != seat
  }
  claim if @is_deleted() { @joining is none and @cover is none }
  claim if @has_lost_cover { @cover is none }

pub fn Kept.is_deleted(self) -> Bool { @deleted_at is not none }

pub fn Kept.needs_spares(self) -> Bool {
  not @is_deleted() and @cover is none and not @has_lost_cover
}

// The block doesn't rely on this seat, and can't come to, since its ticket has been used.
pub spec fn Kept.has_given_up(self, seat: Seat) -> Bool {
  seat.ticket <= @last_ticket and @joining != seat and @cover != seat
}

// What a keeper may say, given its record.
pub spec fn Kept.may_send(self, message: Message) -> Bool {
  match message {
    :pinned(seat, sent) =>
      seat.block == @block and @pins.has(seat.group) and (sent is none or sent == @bytes)
    :leave(seat, _) => seat.block == @block and @has_given_up(seat)
    :discard(_, block) => block == @block and not @needs_spares()
    :offer(_, _) | :refused(_, _, _) | :expired(_) => true
    else => false
  }
}

// How one step may change a record.
pub spec fn Kept.may_follow(self, earlier: Kept, cause: Cause) -> Bool {
  @block == earlier.block
    and @bytes == earlier.bytes
    and (@deleted_at == earlier.deleted_at or (cause is :deleted(block) and block == @block))
    and (@holders == earlier.holders
      or (cause is :received(:discarded(_, block)) and block == @block))
    and (earlier.needs_spares() or not @needs_spares())
    and (earlier.has_lost_cover or not @has_lost_cover or cause is :heard_of_loss(_))
    and (@is_deleted() or not earlier.is_deleted())
    and (@cover is none
      or @cover == earlier.cover
      or (cause is :received(:sealed(seat)) and earlier.joining == seat and @cover == seat))
    and every pin in earlier.pins { @pins.has(pin) or cause.ends(pin) }
    and every seat: Seat {
      if earlier.has_given_up(seat) { @has_given_up(seat) }
    }
}

pub fn Kept.new(
  block: BlockId,
  take bytes: List<u8>,
  take holders: List<NodeId>,
  now: Int,
) -> Kept {
  Kept { block, bytes, holders, last_read: now }
}

// Makes a lost record anew, from what the other racks have of its block. The newest seat becomes
// the cover, and any others are given up.
pub fn Kept.restored(
  block: BlockId,
  take bytes: List<u8>,
  take holders: List<NodeId>,
  places: [Place],
  now: Int,
) -> Kept {
  claim result.block == block and result.bytes == bytes and not result.is_deleted()
  claim every place in places { result.pins.has(place.group) }

  seats = places.filter_map(place => Seat { group: place.group, block, ticket: try place.ticket })
  cover = seats.max_by(seat => seat.ticket)
  Kept {
    block,
    bytes,
    holders,
    pins: places.map(place => place.group),
    last_ticket: cover?.ticket else 0,
    cover,
    leaving: seats.filter(seat => seat != cover),
    last_read: now,
  }
}

pub fn Kept.note_read(edit self, now: Int) {
  claim @may_follow(old self, :other)

  @last_read = now
}

// Gives up the block's seats. Its bytes stay until `can_be_freed`.
pub fn Kept.delete(edit self, deleted_at: Int) {
  claim @may_follow(old self, :deleted(@block))

  @deleted_at = deleted_at
  if @joining.take() is some(seat) { @leaving.push(seat) }
  if @cover.take() is some(seat) { @leaving.push(seat) }
}

pub fn Kept.can_be_freed(self) -> Bool {
  @is_deleted() and @pins.is_empty() and @holders.is_empty()
}

// Why a block wants a group, and since which tick.
type Reason =
  | cold(since: Int)     // It has no group, and is no longer read.
  | sparse(since: Int)   // Its group has too many holes, or a live block has left it.
  | evicted(since: Int)  // Its group has to go, so that a deleted member can be erased.
  | lost_cover           // Its group's parity went with a lost rack.

// Returns none if the block doesn't want a group. If it has several reasons, the first here counts.
fn Kept.reason_to_join(self, policy: Policy, now: Int) -> Reason? {
  if @is_deleted() or @is_counting_on_encoder(now) { return none }
  if @evicted_at is some(tick) { return :evicted(tick) }
  if @has_lost_cover { return :lost_cover }
  if @cover is not none { return :sparse(try @sparse_since) }

  // A block that has just been read is never cold.
  cold_at = @last_read + max(policy.cold_after, 1)
  if now >= cold_at { :cold(cold_at) } else { none }
}

// An encoder that never says how its group got on may be down for good, so the wait has a limit.
fn Kept.is_counting_on_encoder(self, now: Int) -> Bool {
  @joining is not none and now - @joined_at < stall_ticks
}

// An overdue block takes any group, however narrow.
fn Reason.is_overdue(self, policy: Policy, now: Int) -> Bool {
  match self {
    :cold(since) | :sparse(since) => now - since >= policy.patience
    // An erasure is waiting for the block, or one more loss could destroy it.
    :evicted(_) | :lost_cover => true
  }
}

// The same offer has come to nothing for so long that a rack may be down.
fn Reason.is_stalled(self, policy: Policy, now: Int) -> Bool {
  match self {
    :cold(since) | :sparse(since) => {
      // Once it's overdue it makes a different offer, so the count starts anew.
      offered_since = if @is_overdue(policy, now) { since + policy.patience } else { since }
      now - offered_since >= stall_ticks
    }
    :evicted(since) => now - since >= stall_ticks
    // The news of a loss comes from the replacements, so that rack is up again.
    :lost_cover => false
  }
}

// Asks to be rid of extra copies and old seats. They may go only while something else protects the
// block, or it needs no protection.
fn Kept.clean_up_requests(self) -> List<Message> {
  claim every message in result { @may_send(message) }

  if @has_lost_cover and not @is_deleted() { return [] }
  leaves = @leaving.map(seat => Message.leave(seat, not @is_deleted()))
  if @needs_spares() {
    leaves
  } else {
    @holders.map(holder => Message.discard(holder, @block)) + leaves
  }
}

// Asks for the end of every parity that may have a block whose time is up. It goes by the pins,
// since a group that the block left while it was live has its bytes too.
fn Kept.erasure_requests(self, policy: Policy, now: Int) -> List<Message> {
  if @deleted_at is some(tick) and policy.erase_after is some(allowed) and now - tick >= allowed {
    @pins.map(group => Message.expired(group))
  } else {
    []
  }
}

// Returns what the keeper has to say, or say again, at the start of a round.
pub fn Kept.reminders(self, policy: Policy, now: Int) -> List<Message> {
  claim every message in result { @may_send(message) }

  var messages = @clean_up_requests() + @erasure_requests(policy, now)
  if @joining is some(seat) { messages.push(:pinned(seat, none)) }
  if is_start_of_term(now) and @reason_to_join(policy, now) is some(reason) {
    offer = Offer {
      block: @block,
      holders: @holders,
      is_overdue: reason.is_overdue(policy, now),
      is_stalled: reason.is_stalled(policy, now),
    }

    messages.push(:offer(policy.matchmaker_at(now), offer))
  }

  messages
}

// The pin is on disk before the encoder hears of it, so no parity can depend on unpinned bytes.
pub fn Kept.on_pin(
  edit self,
  group: GroupId,
  wants_bytes: Bool,
  policy: Policy,
  now: Int,
) -> Message {
  claim @may_follow(old self, :other) and @may_send(result)

  if not @pins.has(group) and @reason_to_join(policy, now) is not none {
    if @joining.take() is some(unanswered) { @leaving.push(unanswered) }
    @last_ticket += 1
    @joining = Seat { group, block: @block, ticket: @last_ticket }
    @joined_at = now
    @pins.push(group)
  }

  if @joining is some(seat) and seat.group == group {
    :pinned(seat, if wants_bytes { @bytes } else { none })
  } else {
    :refused(group, @block, @is_deleted() and not @pins.has(group))
  }
}

// A live block gives up its cover only here, when the new seat protects it.
pub fn Kept.on_sealed(edit self, seat: Seat) -> List<Message> {
  claim @may_follow(old self, :received(:sealed(seat)))
  claim every message in result { @may_send(message) }

  if @joining != seat { return [] }
  @joining = none
  @sparse_since = none
  @evicted_at = none
  @has_lost_cover = false
  if replace(edit @cover, seat) is some(earlier) { @leaving.push(earlier) }
  @clean_up_requests()
}

pub fn Kept.on_sparse(edit self, seat: Seat, now: Int) {
  claim @may_follow(old self, :other)

  if @cover == seat and @sparse_since is none { @sparse_since = now }
}

pub fn Kept.on_evict(edit self, seat: Seat, now: Int) {
  claim @may_follow(old self, :other)

  if @cover == seat and @evicted_at is none { @evicted_at = now }
}

pub fn Kept.on_discarded(edit self, holder: NodeId) {
  claim @may_follow(old self, :received(:discarded(holder, @block)))

  @holders.retain(other => other != holder)
}

pub fn Kept.on_left(edit self, seat: Seat) {
  claim @may_follow(old self, :other)

  @leaving.retain(other => other != seat)
}

// Only the encoder's word lifts a pin. A timeout couldn't, since the group may have been sealed.
pub fn Kept.on_gone(edit self, group: GroupId) {
  claim @may_follow(old self, :received(:gone(group, @block)))

  @pins.retain(pin => pin != group)
  @leaving.retain(seat => seat.group != group)
  if @joining is some(seat) and seat.group == group { @joining = none }
}

// The groups that were encoded on a lost rack are gone, and no encoder is left to say so.
pub fn Kept.on_rack_lost(edit self, rack: Int) {
  claim @may_follow(old self, :heard_of_loss(rack))

  @pins.retain(pin => pin.encoder.rack != rack)
  @leaving.retain(seat => seat.group.encoder.rack != rack)
  if @joining is some(seat) and seat.group.encoder.rack == rack { @joining = none }
  if @cover is some(seat) and seat.group.encoder.rack == rack {
    @cover = none
    @has_lost_cover = true
  }
}
