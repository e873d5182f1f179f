import ./samples { block_on, group_on, node_on }

const id = group_on(0)
const no_spares: Spares = Map()

fn seat_on(rack: Int) -> Seat { Seat { group: id, block: block_on(rack), ticket: 1 } }

// An encoder that has the block on rack 1, and awaits the one on rack 2.
fn half_way(is_overdue: Bool = false) -> Encoder {
  var encoder = Encoder(node_on(0))
  _ = encoder.on_appoint([block_on(1), block_on(2)], is_overdue, no_spares, 0)
  _ = encoder.on_pinned(seat_on(1), [0b1100], no_spares)
  encoder
}

test "the last block seals the group, and a keeper that asks again is told again" {
  var encoder = half_way()
  expect encoder.on_pinned(seat_on(2), [0b1010], no_spares)
    == [:sealed(seat_on(1)), :sealed(seat_on(2))]
  encoder.crash()
  expect encoder.abandon(id).is_empty()
  expect encoder.sealed[id].group.parity == [0b0110]
  expect encoder.on_pinned(seat_on(1), none, no_spares) == [:sealed(seat_on(1))]
}

test "a block that the encoder has a copy of isn't fetched" {
  var encoder = Encoder(node_on(0)), spares: Spares = Map()
  spares[block_on(1)] = [9]
  expect encoder.on_appoint([block_on(1), block_on(2)], false, spares, 0)
    == [:pin(id, block_on(1), false), :pin(id, block_on(2), true)]
  _ = encoder.on_pinned(seat_on(1), none, spares)
  expect encoder.gathering[id].group.parity == [9]
}

test "a repeated block isn't added twice, and one without its bytes is asked for again" {
  var encoder = half_way()
  expect encoder.on_pinned(seat_on(1), [0b1100], no_spares).is_empty()
  expect encoder.on_pinned(seat_on(2), none, no_spares).is_empty()
  expect encoder.gathering[id].group.parity == [0b1100]
  expect encoder.wake(no_spares, Policy {}, 20) == [:pin(id, block_on(2), true)]
}

test "a group is gone after a crash, a refusal or its deadline, and its serial isn't reused" {
  var encoder = half_way()
  match each("crash", "refusal", "deadline") {
    "crash" => encoder.crash()
    "refusal" => expect encoder.on_refused(id, block_on(2), false) == [:gone(id, block_on(1))]
    else => expect encoder.wake(no_spares, Policy {}, gathering_ticks).is_empty()
  }

  expect encoder.on_appoint([block_on(2)], false, no_spares, 99)
    is [:pin(GroupId { serial: 1, .. }, _, _)]
  expect encoder.on_pinned(seat_on(2), [1], no_spares) == [:gone(id, block_on(2))]
}

test "a group goes on after a refusal only if it's overdue and the refusal is final" {
  (is_overdue, is_final) = (each(true, false), each(true, false))
  var encoder = half_way(is_overdue)
  news: Message = if is_overdue and is_final { :sealed(seat_on(1)) } else { :gone(id, block_on(1)) }
  expect encoder.on_refused(id, block_on(2), is_final) == [news]
  expect encoder.gathering.is_empty() and encoder.sealed.has(id) == (is_overdue and is_final)
}

test "an overdue group waits for its other blocks, and isn't sealed if they're all deleted" {
  var encoder = Encoder(node_on(0))
  _ = encoder.on_appoint([block_on(1), block_on(2)], true, no_spares, 0)
  for _ in 0..2 { expect encoder.on_refused(id, block_on(1), true).is_empty() }
  expect encoder.wake(no_spares, Policy {}, 20) == [:pin(id, block_on(2), true)]
  expect encoder.on_refused(id, block_on(2), true).is_empty()
  expect encoder.gathering.is_empty() and encoder.sealed.is_empty()
}

test "an appointment that puts a block on the parity's rack is never sealed" {
  var encoder = Encoder(node_on(0))
  _ = encoder.on_appoint([block_on(0)], false, no_spares, 0)
  _ = encoder.on_pinned(seat_on(0), [1], no_spares)
  expect encoder.sealed.is_empty() and encoder.gathering.is_empty()
}

test "a block that leaves before the seal ends the group" {
  var encoder = half_way()
  expect encoder.on_leave(seat_on(1), false) == [:gone(id, block_on(1))]
  expect encoder.gathering.is_empty()
}

test "the parity stays until all have left, and then each is told until it answers" {
  var encoder = half_way()
  _ = encoder.on_pinned(seat_on(2), [1], no_spares)
  for _ in 0..2 {
    expect encoder.on_leave(seat_on(1), false) == [:left(seat_on(1))]
  }

  expect encoder.on_leave(seat_on(2), false) == [:gone(id, block_on(1)), :gone(id, block_on(2))]
  encoder.crash()
  encoder.on_unpinned(id, block_on(2))
  expect encoder.sealed.is_empty()
    and encoder.wake(no_spares, Policy {}, 20) == [:gone(id, block_on(1))]
}

test "survivors are told to move from the policy's share of holes upward" {
  var encoder = half_way()
  _ = encoder.on_pinned(seat_on(2), [1], no_spares)
  _ = encoder.on_leave(seat_on(1), false)
  expect encoder.wake(no_spares, Policy { regroup_at: 50 }, 20) == [:sparse(seat_on(2))]
  expect encoder.wake(no_spares, Policy { regroup_at: 51 }, 20).is_empty()
}

test "survivors are told to move once a live block has left, however few the holes" {
  var encoder = half_way()
  _ = encoder.on_pinned(seat_on(2), [1], no_spares)
  _ = encoder.on_leave(seat_on(1), true)
  expect encoder.wake(no_spares, Policy { regroup_at: 100 }, 20) == [:sparse(seat_on(2))]
}

test "a group that hasn't been begun isn't called gone" {
  var encoder = Encoder(node_on(0))
  expect encoder.on_leave(seat_on(1), false).is_empty()
  expect encoder.on_pinned(seat_on(1), none, no_spares).is_empty()
}

test "a survey ends the gatherings that have the asker's blocks, and lists its seats and holes" {
  var gathering = half_way()
  expect gathering.on_survey(node_on(2)).is_empty() and gathering.gathering.has(id)
  expect gathering.on_survey(node_on(1)).is_empty() and gathering.gathering.is_empty()

  var encoder = half_way()
  _ = encoder.on_pinned(seat_on(2), [1], no_spares)
  _ = encoder.on_leave(seat_on(1), false)
  expect encoder.on_survey(node_on(1)) == [Place { block: block_on(1), group: id, ticket: none }]
  expect encoder.on_survey(node_on(2)) == [Place { block: block_on(2), group: id, ticket: 1 }]
}

test "when a hole's time is up, the survivors are evicted, however few the holes" {
  var encoder = half_way()
  expect encoder.on_expired(id).is_empty()
  _ = encoder.on_pinned(seat_on(2), [1], no_spares)
  _ = encoder.on_leave(seat_on(1), false)
  expect encoder.on_expired(id) == [:evict(seat_on(2))]
}
