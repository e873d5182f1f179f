import ./samples { block_on, group_on, node_on }

const rules = Policy { cold_after: 200, patience: 200 }
const block = block_on(0)
const group = group_on(5)
const seat = Seat { group, block, ticket: 1 }

fn triplicated() -> Kept { Kept(block, [7], [node_on(1), node_on(2)], 0) }

fn joining() -> Kept {
  var kept = triplicated()
  _ = kept.on_pin(group, false, rules, 200)
  kept
}

// Its group is sealed, but its extra copies haven't gone yet.
fn covered() -> Kept {
  var kept = joining()
  _ = kept.on_sealed(seat)
  kept
}

fn converted() -> Kept {
  var kept = covered()
  for rack in [1, 2] { kept.on_discarded(node_on(rack)) }
  kept
}

test "a block is offered once it's cold, and is overdue when its patience ends" {
  kept = triplicated()
  expect kept.reminders(rules, 160).is_empty()
  expect kept.reminders(rules, 200) is [:offer(_, Offer { is_overdue: false, .. })]
  expect kept.reminders(rules, 220).is_empty()
  expect kept.reminders(rules, 400) is [:offer(_, Offer { is_overdue: true, .. })]
}

test "an offer is stalled when it has long come to nothing, and that starts anew once it's overdue" {
  patient = Policy { ..rules, patience: 1000 }
  (now, is_stalled) = each((480, false), (520, true), (1200, false), (1480, false), (1520, true))
  expect triplicated().reminders(patient, now) is [:offer(_, offer)]
    and offer.is_stalled == is_stalled
}

test "a read after the offer keeps the block out of the group" {
  var kept = triplicated()
  kept.note_read(201)
  expect kept.on_pin(group, true, rules, 202) == :refused(group, block, false)
  expect kept.pins.is_empty()
}

test "a block joins one group at a time, and a repeated pin gets the same seat" {
  var kept = joining()
  expect kept.on_pin(group, true, rules, 201) == :pinned(seat, [7])
  expect kept.on_pin(group_on(6), true, rules, 201) == :refused(group_on(6), block, false)
  expect kept.pins == [group]
}

test "extra copies go only after the seal, and are asked to until they have" {
  var kept = joining()
  expect kept.reminders(rules, 240) == [:pinned(seat, none)]
  expect kept.on_sealed(seat) == [:discard(node_on(1), block), :discard(node_on(2), block)]
  kept.on_discarded(node_on(1))
  expect kept.reminders(rules, 280) == [:discard(node_on(2), block)]
  kept.on_discarded(node_on(2))
  expect kept.reminders(rules, 320).is_empty()
}

test "a block whose group is given up is offered again" {
  var kept = joining()
  kept.on_gone(group)
  expect kept.pins.is_empty() and kept.reminders(rules, 240) is [:offer(_, _)]
}

test "a block whose encoder is silent is offered again, and keeps its seat until it has another" {
  var kept = joining()
  expect kept.reminders(rules, 480) == [:pinned(seat, none)]
  expect kept.on_pin(group_on(6), false, rules, 519) == :refused(group_on(6), block, false)
  expect kept.reminders(rules, 520) is [:pinned(_, none), :offer(_, _)] and kept.joining == seat

  next = Seat { group: group_on(6), block, ticket: 2 }
  expect kept.on_pin(group_on(6), false, rules, 540) == :pinned(next, none)
  expect kept.on_sealed(seat).is_empty() and kept.pins == [group, group_on(6)]
  expect kept.reminders(rules, 560) == [:leave(seat, true), :pinned(next, none)]
}

test "a late pin and a late seal from a group that's gone discard nothing" {
  var kept = joining()
  kept.on_gone(group)
  _ = kept.on_pin(group, false, rules, 300)
  expect kept.on_sealed(seat).is_empty() and kept.cover is none
}

test "a block that's deleted while it joins stays pinned until the group is gone" {
  var kept = joining()
  kept.delete(220)
  for rack in [1, 2] { kept.on_discarded(node_on(rack)) }
  expect kept.reminders(rules, 240) == [:leave(seat, false)]
  kept.on_left(seat)
  expect kept.reminders(rules, 280).is_empty() and not kept.can_be_freed()
  kept.on_gone(group)
  expect kept.can_be_freed()
}

test "a deleted block's refusal is final, unless it's pinned for that group" {
  var kept = joining()
  kept.delete(220)
  expect kept.on_pin(group, false, rules, 221) == :refused(group, block, false)
  expect kept.on_pin(group_on(6), false, rules, 221) == :refused(group_on(6), block, true)
}

test "a block in a sparse group leaves it only when another is sealed" {
  var kept = converted()
  expect kept.on_pin(group_on(6), false, rules, 300) == :refused(group_on(6), block, false)

  kept.on_sparse(seat, 300)
  expect kept.reminders(rules, 320) is [:offer(_, Offer { is_overdue: false, .. })]
  _ = kept.on_pin(group_on(6), false, rules, 340)
  next = Seat { group: group_on(6), block, ticket: 2 }
  expect kept.reminders(rules, 360) == [:pinned(next, none)]
  expect kept.on_sealed(next) == [:leave(seat, true)]

  // The old group's late notice doesn't unsettle the new one.
  kept.on_sparse(seat, 380)
  expect kept.reminders(rules, 400) == [:leave(seat, true)]
}

test "a pin and a seal that come back from a dropped group don't take the block from its new one" {
  var kept = covered()
  kept.on_sparse(seat, 300)
  :pinned(next, _) = kept.on_pin(group_on(6), false, rules, 340) else panic("it wants a group")
  _ = kept.on_sealed(next)
  kept.on_gone(group)
  kept.on_sparse(next, 400)

  :pinned(again, _) = kept.on_pin(group, false, rules, 440) else panic("it wants a group")
  expect again.ticket > next.ticket > seat.ticket
  expect kept.on_sealed(seat).is_empty() and kept.cover == next
}

test "a block whose parity was lost keeps what copies it has, and is overdue for a group at once" {
  var kept = covered()
  kept.on_rack_lost(4)
  expect kept.cover == seat
  kept.on_rack_lost(5)
  kept.note_read(240)
  expect kept.pins.is_empty()
  expect kept.reminders(rules, 240) is [:offer(_, Offer { is_overdue: true, .. })]

  :pinned(next, _) = kept.on_pin(group_on(6), false, rules, 260) else panic("it wants a group")
  expect kept.on_sealed(next).size == 2 and not kept.has_lost_cover
}

test "a block whose parity was lost stalls only if it had been evicted" {
  var kept = converted()
  is_evicted = each(true, false)
  if is_evicted { kept.on_evict(seat, 310) }
  kept.on_rack_lost(5)
  expect kept.reminders(rules, 2000) is [:offer(_, offer)]
    and offer.is_overdue
    and offer.is_stalled == is_evicted
}

test "a block that was only joining a lost group goes on as if that had been given up" {
  var kept = joining()
  kept.on_rack_lost(5)
  expect kept.needs_spares() and kept.pins.is_empty()
  expect kept.reminders(rules, 240) is [:offer(_, Offer { is_overdue: false, .. })]
}

test "a restored block is covered by its newest seat, leaves the others, and is pinned for all" {
  places = [
    Place { block, group: group_on(4), ticket: none },
    Place { block, group: group_on(6), ticket: 3 },
    Place { block, group, ticket: 1 },
  ]
  kept = Kept.restored(block, [7], [node_on(2)], places, 0)
  expect kept.cover == Seat { group: group_on(6), block, ticket: 3 } and kept.pins.size == 3
  expect kept.reminders(rules, 400) == [:discard(node_on(2), block), :leave(seat, true)]
}

test "a hole's keeper asks for its group to go from the tick that its time is up, until it has" {
  var kept = converted()
  expect kept.reminders(Policy { ..rules, erase_after: 0 }, 240).is_empty()

  kept.delete(250)
  kept.on_left(seat)
  strict = Policy { ..rules, erase_after: 50 }
  expect kept.reminders(strict, 299).is_empty() and kept.reminders(rules, 9000).is_empty()
  for now in [300, 320, 9000] { expect kept.reminders(strict, now) == [:expired(group)] }
  kept.on_gone(group)
  expect kept.reminders(strict, 9020).is_empty() and kept.can_be_freed()
}

test "an evicted block is overdue at once, even if it was holding out, but only until it has moved" {
  var kept = converted()
  if each(true, false) { kept.on_sparse(seat, 300) }
  kept.on_evict(seat, 310)
  expect kept.reminders(rules, 320) is [:offer(_, Offer { is_overdue: true, .. })]

  :pinned(next, _) = kept.on_pin(group_on(6), false, rules, 340) else panic("it wants a group")
  expect kept.on_sealed(next) == [:leave(seat, true)]
  kept.on_evict(seat, 350)
  expect kept.reminders(rules, 360) == [:leave(seat, true)]
}

test "an evicted block's offer stalls in time, however often the eviction is repeated" {
  var kept = converted()
  for now in [310, 590] { kept.on_evict(seat, now) }
  expect kept.reminders(rules, 600) is [:offer(_, Offer { is_stalled: false, .. })]
  expect kept.reminders(rules, 640) is [:offer(_, Offer { is_stalled: true, .. })]
}

test "a block is also erased from a group that it left while it was live" {
  var kept = converted()
  kept.on_sparse(seat, 300)
  :pinned(next, _) = kept.on_pin(group_on(6), false, rules, 340) else panic("it wants a group")
  _ = kept.on_sealed(next)
  kept.on_left(seat)
  kept.delete(360)
  expect kept.reminders(Policy { ..rules, erase_after: 0 }, 360)
    == [:leave(next, false), :expired(group), :expired(group_on(6))]
}
