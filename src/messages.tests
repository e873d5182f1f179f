import ./parity { Group }
import ./samples { block_on, group_on, node_on }

test "each kind of message is counted under its own name" {
  (node, block, group) = (node_on(0), block_on(1), group_on(2))
  seat = Seat { group, block, ticket: 1 }
  messages: List<Message> = [
    :offer(node, Offer { block, holders: [], is_overdue: false }),
    :appoint(node, [block], false),
    :pin(group, block, true),
    :pinned(seat, none),
    :refused(group, block, false),
    :sealed(seat),
    :discard(node, block),
    :discarded(node, block),
    :sparse(seat),
    :leave(seat, true),
    :left(seat),
    :gone(group, block),
    :unpinned(group, block),
    :survey(node, node),
    :inventory(node, Inventory { sender: node }),
    :fetch(node, Errand { asker: node, block }),
    :fetched(Errand { asker: node, block }, []),
    :rebuild(group, block),
    :encoded(block, Parcel(Group(group))),
  ]
  expect messages.map(message => stage_of(message)) == Stage.all
}

test "an erasure's messages are counted with those of regrouping" {
  seat = Seat { group: group_on(2), block: block_on(1), ticket: 1 }
  expect stage_of(:expired(seat.group)) == :leave and stage_of(:evict(seat)) == :sparse
}
