// What every node is told about the cluster, and when it should act. Time is counted in ticks.
import ./ids { NodeId }

pub type Positive = Int where it >= 1, "must be at least 1"
pub type Percent = Int where 0 <= it <= 100, "must be from 0 to 100"
pub type HoleShare = Int where 1 <= it <= 100, "must be from 1 to 100"

// Each node wakes once a round, and repeats whatever hasn't been answered.
pub const round_ticks = 20

// A term is two rounds. Keepers make offers in the first, and they're matched in the second.
pub const term_ticks = 2 * round_ticks

// A keeper that has asked the same thing for this long stops counting on an answer. That's longer
// than a crash and a late message together, so it seldom happens unless a rack is down.
pub const stall_ticks = 8 * term_ticks

pub data Policy {
  racks: Positive = 8,
  nodes_per_rack: Positive = 3,
  width: Positive = 5,         // the data blocks in a full group
  cold_after: Size = 200,      // how long a block has to go unread
  patience: Size = 200,        // how long a block holds out for a full group
  regroup_at: HoleShare = 40,  // the percentage of holes at which a group is replaced
  erase_after: Size? = none,   // how long a deleted block may stay as a hole
}

pub fn is_start_of_term(now: Int) -> Bool { now % term_ticks < round_ticks }

pub fn Policy.is_sparse(self, holes: Int, members: Int) -> Bool {
  holes * 100 >= members * @regroup_at
}

pub fn Policy.node_count(self) -> Int { @racks * @nodes_per_rack }

// Consecutive positions are on different racks.
pub fn Policy.node_at(self, position: Int) -> NodeId {
  NodeId { rack: position % @racks, slot: position / @racks }
}

// The nodes take turns as the matchmaker, so one that's down only wastes its own term.
pub fn Policy.matchmaker_at(self, now: Int) -> NodeId { @node_at(now / term_ticks % @node_count()) }
