import ./ids { BlockId }
import ./simulation { Run }

// A slow model of a run's stays, which reads the client's plans before every tick, and every disk
// after it.
pub data StayModel {
  asked_at: Map<BlockId, Int> = Map(),
  deleted_at: Map<BlockId, Int> = Map(),
  longest: Int = 0,
  longest_since_deletion: Int = 0,  // This leaves out the wait for a keeper, as --erase-after does.
  // It can't see a lost block that's put back and removed within one tick, so this counts those
  // that might be.
  longest_possible: Int = 0,
}

pub fn StayModel.tick(edit self, edit run: Run) {
  tick = run.now
  for action in run.client.agenda.get(tick) else [] {
    if action is :delete(block) { _ = @asked_at.get_or_insert(block, tick) }
  }

  run.tick()
  for block, _ in run.cluster.written {
    if not run.cluster.live.has(block) { _ = @deleted_at.get_or_insert(block, tick) }
  }

  for _, node in run.cluster.nodes {
    for block, _ in node.kept { @see(block, tick) }
    for block, _ in node.spares { @see(block, tick) }
    for _, sealed in node.encoder.sealed {
      for member in sealed.group.members { @see(member.block, tick) }
    }

    if run.findings.damage is not none {
      awaited = node.encoder.gathering.values().flat_map(gathering => gathering.awaited)
      for block in node.repair.missing.keys() + awaited {
        @longest_possible = max(@longest_possible, stay_since(@asked_at.get(block), tick))
      }
    }
  }
}

fn StayModel.see(edit self, block: BlockId, tick: Int) {
  @longest = max(@longest, stay_since(@asked_at.get(block), tick))
  @longest_since_deletion = max(@longest_since_deletion, stay_since(@deleted_at.get(block), tick))
}

// A block that's on a disk after a tick can't go before the next.
fn stay_since(start: Int?, tick: Int) -> Int {
  if start is some(first) { tick + 1 - first } else { 0 }
}
