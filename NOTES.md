# Notes

## Open questions about the spec

None.

## Rules that must always hold

1. Whichever one rack I lose, at whatever moment, I get every live block back, byte for byte. If
   it's lost for real, that holds from the disks as they are, all through the repair. Once the repair
   is said to have ended, I can again lose any one rack.
2. A group never has two members on one rack, counting its parity.
3. A deleted block's bytes are kept while any active parity still depends on them. If a rack's loss
   destroys them, they're restored or the group goes.
4. A deleted block never returns to life, even if only the lost rack knew of the deletion.
5. A repair takes bytes only from other nodes' disks, by messages that meet the usual faults.
6. Once the faults stop, the work gets done: a lost rack is repaired, cold blocks lose their extra
   copies, groups with too many holes are replaced, and bytes that nothing depends on are freed. Work
   that needs nothing from a rack that's down doesn't wait for it.
7. With `--erase-after`, a deleted block whose time is up is erased once the faults stop, and a run
   that finishes leaves none on any disk. If `--loss`, `--repeat`, `--late` and `--crashes` are all 0
   and no rack is lost, it's gone within 300 ticks of its time being up.
8. The report is honest: the same options give the same run, the run meets the faults that were asked
   for, a test recovery reads nothing from the rack that it supposes lost, and a failed recovery or an
   unfinished repair fails the command. It never shows a shorter stay than a block had, counted from
   when I asked for its deletion, or fewer exposed blocks than any drill found.

## Other rules that a user would notice

### Groups

- A block isn't cold in the tick that it's written or read, even with `--cold-after 0`. One that's in
  a group stays there if it's read again.
- The copy that stays is always the first one written. Only extra copies and parities move or go.
- A block is *overdue* once it has waited out `--patience`, or at once if it has been evicted or its
  parity was lost. It then takes a narrower group, even a group of one, and there's no way to forbid
  that. Narrow groups aren't merged unless they become sparse.
- If a block is deleted between its offer and its pin, a group with an overdue block is made without it,
  and so is narrower. Any other group is given up, and its blocks are offered again.
- An offer that has come to nothing for 320 ticks is *stalled*, and gets an encoder on a rack that the
  matchmaker has just heard from, or on its own. That count starts anew when the block runs out of
  patience. Nodes can't tell why nothing came, so a rack that's down, other faults or a long
  `--patience` can all stall an offer.
- A block whose encoder has said nothing of its new group for 320 ticks is offered again.
- A group is sparse when the members that have left reach `--regroup-at` percent of those that it
  began with. It's also sparse once a live block has left it, so that no block stays in two parities.
  A `--regroup-at` that wastes space is allowed, and the report shows the waste.

### A run

- Blocks are written in the first half of `--ticks`, and one in eight is short. Faults don't change
  how many bytes are written or deleted.
- A block is live until its deletion reaches its keeper. If that's down, the deletion is made in the
  tick that it returns. A write that draws a node that's down draws again in each tick in which three
  racks are up.
- Nodes wake every 20 ticks, and hot blocks are read as often. A late message takes up to 200 ticks,
  and a message is repeated at most once. A crashed node is down for up to 100 ticks.
- Each crash is aimed at a random kind of message, and strikes its next recipient. If none comes
  before the faults stop, that crash doesn't happen, so the report may show fewer than `--crashes`.
- The faults stop after `--ticks`. If the nodes then fall quiet before tick `--cold-after`, with blocks
  still to group, the clock skips to it. There are no drills on the way, since no disk can change.
- Counts, sizes and times in options are at most a billion, so that their arithmetic can't overflow.

### The report

- Space is measured against three copies of the live blocks, and traffic in messages and in the block
  bytes that go to encoders. Metadata, the client's writes and the drills' reads aren't counted.
- "Stored per live byte" is what's on the disks over what the client has live, so it dips at a loss.
- A deleted block counts as a hole only while an active parity includes it. One that's just waiting
  to be freed counts only towards the bytes stored.
- A repeat isn't counted as sent again, and nor are its block bytes. But it can be lost, and "lost"
  also counts the messages that reach a node that's down.
- Bytes destroyed are all the copies, parities and deleted blocks on the lost rack.
- Repair bytes are the copies and parities sent to replacements, and the blocks sent to replace a lost
  parity, with retries, lost or not.

### When a rack is lost

- `--lose-rack` (1 to `--racks`) and `--lose-at` (below `--ticks`) go together, and `--replace-after`
  needs them. The rack is lost as that tick begins, and returns after just that many ticks, even if
  one of its nodes had crashed.
- Nothing is repaired until the replacement comes, so blocks stay exposed for all of `--replace-after`.
- The repair has ended once the rack is back, every live block has three copies on three racks or a
  place in an active parity, no active parity lacks a member, every node has heard of the loss, and
  each keeper knows what protects its block. So the end can come a little after the disks first look
  whole, and takes one exchange even if the rack was empty. The report gives that tick, or "never".
- There's an extra drill just after the loss, and another when the repair ends. In between, a drill's
  recoveries from the disks as they are count in its rows too, and a member that the loss destroyed
  isn't a breach.
- A drill rebuilds a block only from its companions' keepers. So a block counts as exposed even if a
  destroyed companion still has an extra copy somewhere.
- A block counts as read when it's restored, so one with no group has to go cold again.
- A deleted block is restored only if a parity needs it. Then it's restored even if its time is up,
  since its companions rely on it until they've moved, and it's erased after that.
- A deleted block waits for the replacement if the rack had a copy of it, its parity, or a companion
  that still relies on that parity.
- Only a run with a loss lists the repair's kinds of message. It aims crashes at them from its first
  tick, so it differs from the same run without a loss even before `--lose-at`.

### With `--erase-after`

- Once a block's time is up, its keeper starts to erase it when it next wakes. Every group whose parity
  has the block is then replaced, whatever `--regroup-at` is.
- In the traffic, the keeper's request counts as a `leave`, and the encoder's word to each survivor
  as a `sparse`.
