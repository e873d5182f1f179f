// Carries a cluster's messages, and does the damage: it loses, repeats and delays them, and crashes
// nodes as they handle them.
import random
import ./cluster { Cluster, Packet }
import ./ids { NodeId }
import ./messages { Message, Stage, stage_count, stage_of }
import ./policy { Percent }

const longest_usual_delay = 3
const longest_late_delay = 200
const longest_outage = 100

// The percentage of messages that meet each fault.
pub data Faults { loss: Percent = 0, repeat: Percent = 0, late: Percent = 0 }

// `lost` includes the messages that a crash or an outage swallowed.
pub data Tally { sent: Int = 0, lost: Int = 0, repeated: Int = 0, crashes: Int = 0 }

pub data Traffic {
  by_stage: List<Tally> = List.filled(stage_count(false), Tally {}),
  block_bytes: Int = 0,  // the bytes of blocks that keepers sent to encoders, lost or not
}

pub fn Traffic.new(has_loss: Bool) -> Traffic {
  Traffic { by_stage: List.filled(stage_count(has_loss), Tally {}) }
}

// The kinds of message that this run can have.
pub fn Traffic.stages(self) -> [Stage] { Stage.all[..@by_stage.size] }

pub fn Traffic.at(self, stage: Stage) -> edit Tally { @by_stage[Int(stage)] }

data Arrival { packet: Packet, is_repeat: Bool = false }

pub type Network {
  rng: random.Rng,
  faults: Faults,
  arrivals: Map<Int, List<Arrival>> = Map(),  // by tick
  // The nodes that are down, and the tick when each returns.
  pub readonly restarts: Map<NodeId, Int> = Map(),
  pub readonly crashes_due: Map<Stage, Int> = Map(),
  pub readonly traffic: Traffic,
  // The bytes of blocks and parities that were sent for a repair. They aren't in `block_bytes`.
  pub readonly repair_bytes: Int = 0,
}

pub fn Network.new(take rng: random.Rng, faults: Faults, has_loss: Bool = false) -> Network {
  Network { rng, faults, traffic: Traffic(has_loss) }
}

pub fn Network.is_up(self, node: NodeId) -> Bool { not @restarts.has(node) }

pub fn Network.is_idle(self) -> Bool { @arrivals.is_empty() and @restarts.is_empty() }

// Crashes the next node to receive a message of some kind. Aiming at a kind, and not at a moment,
// gives the rare stages as many crashes as the common ones.
pub fn Network.plan_crash(edit self) {
  stages = @traffic.stages()
  @crashes_due.increment(stages[@rng.below(stages.size)])
}

pub fn Network.stop_faults(edit self) {
  @faults = Faults {}
  @crashes_due.clear()
}

// Keeps a node down until a tick, whenever it was to return from a crash.
pub fn Network.take_down(edit self, node: NodeId, until: Int) { @restarts[node] = until }

fn Network.happens(edit self, chance: Percent) -> Bool { @rng.below(100) < chance }

fn Network.schedule(edit self, arrival: Arrival, now: Int) {
  longest = if @happens(@faults.late) { longest_late_delay } else { longest_usual_delay }
  tick = now + @rng.between(1, longest)
  @arrivals.get_or_insert(tick, []).push(arrival)
}

spec fn block_bytes_in(cluster: Cluster, packet: Packet) -> Int {
  match cluster.in_flight.get(packet)?.message {
    some(:pinned(seat, some(bytes))) if not cluster.has_lost_cover(seat.block) => bytes.size
    else => 0
  }
}

spec fn repair_bytes_in(cluster: Cluster, packet: Packet) -> Int {
  match cluster.in_flight.get(packet)?.message {
    some(:pinned(seat, some(bytes))) if cluster.has_lost_cover(seat.block) => bytes.size
    some(:fetched(_, bytes)) => bytes.size
    some(:encoded(_, parcel)) => parcel.contents().parity.size
    else => 0
  }
}

pub fn Network.post(edit self, cluster: Cluster, packets: [Packet], now: Int) {
  claim @traffic.block_bytes
    == old @traffic.block_bytes + packets.sum(packet => block_bytes_in(cluster, packet))
  claim @repair_bytes == old @repair_bytes + packets.sum(packet => repair_bytes_in(cluster, packet))

  for packet in packets {
    message = cluster.in_flight[packet].message
    @traffic.at(stage_of(message)).sent += 1
    match message {
      :pinned(seat, some(bytes)) => if cluster.has_lost_cover(seat.block) {
        @repair_bytes += bytes.size
      } else {
        @traffic.block_bytes += bytes.size
      }
      :fetched(_, bytes) => @repair_bytes += bytes.size
      :encoded(_, parcel) => @repair_bytes += parcel.contents().parity.size
      else => {}
    }

    @schedule(Arrival { packet }, now)
  }
}

// Restarts the nodes that are due, and delivers what arrives in this tick.
pub fn Network.advance(edit self, edit cluster: Cluster, now: Int) {
  @restarts.retain((_, restart) => restart > now)
  for arrival in @arrivals.swap_remove(now) else [] {
    packet = arrival.packet
    stage = stage_of(cluster.in_flight[packet].message)
    node = cluster.in_flight[packet].message.recipient()
    if not @is_up(node) or @happens(@faults.loss) {
      @traffic.at(stage).lost += 1
    } else if edit @crashes_due.get(stage) is some(due) and due > 0 {
      due -= 1
      @crash_during(edit cluster, packet, now)
    } else {
      replies = cluster.deliver(packet, now)
      @post(cluster, replies, now)

      // A repeat's replies may be repeated, so repeating it too would multiply them without end.
      if not arrival.is_repeat and @happens(@faults.repeat) {
        @traffic.at(stage).repeated += 1
        @schedule(Arrival { packet, is_repeat: true }, now)
        continue
      }
    }

    cluster.drop(packet)
  }
}

// The node dies either before its write to disk, or after it, with only some of its replies sent.
fn Network.crash_during(edit self, edit cluster: Cluster, packet: Packet, now: Int) {
  stage = stage_of(cluster.in_flight[packet].message)
  node = cluster.in_flight[packet].message.recipient()
  if @happens(50) {
    @traffic.at(stage).lost += 1
  } else {
    replies = cluster.deliver(packet, now)
    sent = @rng.between(0, replies.size)
    @post(cluster, replies[..sent], now)
    for unsent in replies[sent..] { cluster.drop(unsent) }
  }

  cluster.crash(node)
  @restarts[node] = now + @rng.between(1, longest_outage)
  @traffic.at(stage).crashes += 1
}
