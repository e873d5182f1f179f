// The rules that a node follows for each block that it keeps. The keeper alone decides when a
// block's extra copies go, and it decides from this one record on its disk.
import ./ids { BlockId, GroupId, NodeId, Seat }
import ./messages { Message, Offer }
import ./policy { Policy, is_start_of_term }

pub type Kept {
  pub readonly block: BlockId,
  pub readonly bytes: List<u8>,
  pub readonly spares: List<NodeId>,      // the nodes that may still have an extra copy
  pub readonly pins: List<GroupId> = [],  // the groups whose parity may depend on these bytes
  pub readonly last_ticket: Int = 0,
  pub readonly joining: Seat? = none,  // a seat in a group that isn't known to be sealed
  pub readonly cover: Seat? = none,    // the seat in a sealed group that protects the block
  // seats that it has given up, until the encoder notes that
  pub readonly leaving: List<Seat> = [],
  pub readonly is_deleted: Bool = false,
  last_read: Int,
  sparse_since: Int? = none,  // when the keeper heard that the cover has too many holes
}

pub fn Kept.new(block: BlockId, take bytes: List<u8>, take spares: List<NodeId>, now: Int) -> Kept {
  Kept { block, bytes, spares, last_read: now }
}

pub fn Kept.note_read(edit self, now: Int) { @last_read = now }

// Gives up the block's seats. Its bytes stay until `can_be_freed`.
pub fn Kept.delete(edit self) {
  @is_deleted = true
  if @joining.take() is some(seat) { @leaving.push(seat) }
  if @cover.take() is some(seat) { @leaving.push(seat) }
}

pub fn Kept.can_be_freed(self) -> Bool { @is_deleted and @pins.is_empty() and @spares.is_empty() }

// Returns how long the block has wanted a group, or none if it doesn't want one.
fn Kept.time_waiting(self, policy: Policy, now: Int) -> Size? {
  if @is_deleted or @joining is not none { return none }
  if @cover is none {
    Size.of(now - @last_read - policy.cold_after)
  } else {
    Size.of(now - try @sparse_since)
  }
}

// Asks to be rid of extra copies and old seats. They may go only once something else protects the
// block, or it needs no protection.
fn Kept.clean_up_requests(self) -> List<Message> {
  if @cover is none and not @is_deleted { return [] }
  @spares.map(holder => Message.discard(holder, @block)) + @leaving.map(seat => Message.leave(seat))
}

// Returns what the keeper has to say, or say again, at the start of a round.
pub fn Kept.reminders(self, policy: Policy, now: Int) -> List<Message> {
  var messages = @clean_up_requests()
  if @joining is some(seat) { messages.push(:pinned(seat, none)) }
  if is_start_of_term(now) and @time_waiting(policy, now) is some(waited) {
    offer = Offer { block: @block, spares: @spares, is_overdue: waited >= policy.patience }
    messages.push(:offer(policy.matchmaker_at(now), offer))
  }

  messages
}

// The pin is on disk before the encoder hears of it, so no parity can depend on unpinned bytes.
pub fn Kept.on_pin(
  edit self,
  group: GroupId,
  wants_bytes: Bool,
  policy: Policy,
  now: Int,
) -> Message {
  if not @pins.has(group) and @time_waiting(policy, now) is not none {
    @last_ticket += 1
    @joining = Seat { group, block: @block, ticket: @last_ticket }
    @pins.push(group)
  }

  if @joining is some(seat) and seat.group == group {
    :pinned(seat, if wants_bytes { @bytes } else { none })
  } else {
    :refused(group, @block)
  }
}

// A block gives up its old seat only here, when the new one protects it.
pub fn Kept.on_sealed(edit self, seat: Seat) -> List<Message> {
  if @joining != seat { return [] }
  @joining = none
  @sparse_since = none
  if replace(edit @cover, seat) is some(earlier) { @leaving.push(earlier) }
  @clean_up_requests()
}

pub fn Kept.on_sparse(edit self, seat: Seat, now: Int) {
  if @cover == seat and @sparse_since is none { @sparse_since = now }
}

pub fn Kept.on_discarded(edit self, holder: NodeId) { @spares.retain(spare => spare != holder) }

pub fn Kept.on_left(edit self, seat: Seat) { @leaving.retain(other => other != seat) }

// Only the encoder's word lifts a pin. A timeout couldn't, since the group may have been sealed.
pub fn Kept.on_gone(edit self, group: GroupId) {
  @pins.retain(pin => pin != group)
  @leaving.retain(seat => seat.group != group)
  if @joining is some(seat) and seat.group == group { @joining = none }
}
