import ./samples { block_on, node_on }

const rules = Policy { racks: 6, nodes_per_rack: 1, width: 3 }

fn offer(rack: Int, holder_racks: [Int], is_overdue: Bool = false) -> Offer {
  Offer { block: block_on(rack), holders: holder_racks.map(other => node_on(other)), is_overdue }
}

fn matched(offers: [Offer]) -> List<Message> {
  appointments(node_on(0), Map.of(offers, each_offer => (each_offer.block, each_offer)), rules, 0)
}

test "the encoder and the companions are chosen so that no block has to move" {
  expect matched([offer(0, [4, 5]), offer(1, [2, 3]), offer(2, [1, 5]), offer(3, [5, 0])])
    == [:appoint(node_on(5), [block_on(0), block_on(2), block_on(3)], false)]
}

test "too few blocks wait for more, until one of them is overdue" {
  expect matched([offer(0, [4, 5]), offer(1, [3, 4])]).is_empty()
  expect matched([offer(0, [4, 5]), offer(1, [3, 4], is_overdue: true)])
    == [:appoint(node_on(4), [block_on(1), block_on(0)], true)]
}

test "a full group beats one that saves traffic" {
  expect matched([offer(0, [1, 2]), offer(1, [0, 2]), offer(2, [0, 1])])
      is [:appoint(encoder, blocks, _)]
    and encoder.rack >= 3
    and blocks.size == 3
}

test "companions come from the longest queues, so that no rack is left with too many" {
  var offers = List<Offer>()
  for number, rack in [0, 1, 2, 3, 4, 4] {
    offers.push(Offer { ..offer(rack, []), block: BlockId { keeper: node_on(rack), number } })
  }

  expect matched(offers).size == 2
}

test "a later term may choose another encoder, in case the first is down" {
  offers = Map.of_pairs([(block_on(0), offer(0, [], is_overdue: true))])
  choices =
    List.filled_by(20, term => appointments(node_on(0), offers, rules, 40 * term)[0].recipient())
  expect Set.of(choices).size > 1
}

fn stalled(offer: Offer) -> Offer { Offer { ..offer, is_stalled: true } }

test "a stalled block's encoder is on the matchmaker's rack, or on one that has made an offer" {
  expect matched([stalled(offer(1, [4, 5], is_overdue: true))])
    == [:appoint(node_on(0), [block_on(1)], true)]
  expect matched([stalled(offer(0, [4, 5], is_overdue: true)), offer(1, [4, 5])])
    == [:appoint(node_on(1), [block_on(0)], true)]
}

test "a stalled block that isn't overdue still takes only a full group, wherever that can be" {
  expect matched([stalled(offer(1, [4, 5])), offer(2, [4, 5]), offer(3, [4, 5])])
      is [:appoint(near, [_, _, _], false)]
    and near == node_on(0)
  expect matched([stalled(offer(0, [4, 5])), offer(1, [4, 3]), offer(2, [4, 3])])
      is [:appoint(far, [_, _, _], false)]
    and far == node_on(4)
}

type Rack = Int where 0 <= it < 6

test "racks differ, no block is used twice, and none that could be placed is left" (
  drawn: List<(Rack, Bool, Bool, Bool)>,
) {
  var offers = List<Offer>()
  for number, (rack, has_spares, is_overdue, is_stalled) in drawn {
    holders: List<NodeId> = if has_spares {
      [node_on((rack + 1) % 6), node_on((rack + 3) % 6)]
    } else {
      []
    }

    block = BlockId { keeper: node_on(rack), number }
    offers.push(Offer { block, holders, is_overdue, is_stalled })
  }

  var placed = Set<BlockId>()
  for message in matched(offers) {
    :appoint(encoder, blocks, is_overdue) = message else panic("a matchmaker only appoints")
    expect is_overdue == blocks.any(block => offers[block.number].is_overdue)
    expect Set.of(blocks.map(block => block.keeper.rack) + [encoder.rack]).size == blocks.size + 1
    expect blocks.size == 3 or (blocks.size < 3 and offers[blocks[0].number].is_overdue)
    expect not blocks.any(block => placed.has(block))
    placed.extend(blocks)
  }

  left = offers.filter(waiting => not placed.has(waiting.block))
  expect not left.any(waiting => waiting.is_overdue)
  expect Set.of(left.map(waiting => waiting.block.keeper.rack)).size < 3
}
