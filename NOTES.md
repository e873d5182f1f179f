# Notes

## Open questions about the spec

None.

## Rules that must always hold

1. Whichever one rack I lose, at whatever moment, I get every live block back, byte for byte. If
   it's lost for real, that holds from the disks as they are, all through the repair.
2. Once a repair is said to have ended, I can again lose any one rack and get every live block back.
3. A group never has two members on one rack, counting its parity.
4. A deleted block's bytes are kept while any active parity still depends on them. If a rack's loss
   destroys them, they're restored or the group goes.
5. A deleted block never returns to life, even if only the lost rack knew of the deletion.
6. A repair takes bytes only from other nodes' disks, by messages that meet the usual faults.
7. Once the faults stop, the work gets done: a lost rack is repaired, cold blocks lose their extra
   copies, groups with too many holes are replaced, deleted blocks whose time is up are erased, and
   bytes that nothing depends on are freed. Work that needs nothing from a rack that's down doesn't
   wait for it.
8. The report is honest: the same options give the same run, the run meets the faults that were asked
   for, a test recovery reads nothing from the lost rack, and a failed recovery or an unfinished
   repair fails the command.
9. With `--erase-after`, a run that finishes leaves no deleted block on any disk.
10. The report never shows a shorter stay than a block had, counted from when I asked for its deletion.
11. The report never shows fewer exposed blocks than any drill found.
12. With no faults and no lost rack, a deleted block is gone within 300 ticks of its time being up.

## Other rules that a user would notice

- A group's parity has a rack of its own, so a group of N blocks needs N + 1 racks.
- A block that has waited out `--patience` takes a narrower group, even a group of one. There's no
  way to forbid that, and the wait is simulated in full. Narrow groups aren't merged unless they
  become sparse.
- If a block is deleted between its offer and its pin, a group with an overdue block is made without it,
  and so is narrower. Any other group is given up, and its blocks are offered again.
- A `--regroup-at` that wastes space is allowed, and the report shows the waste.
- The copy that stays is always the first one written. Only extra copies and parities move or go.
- A block isn't cold in the tick that it's written or read, even with `--cold-after 0`.
- A block that's in a group stays there if it's read again.
- A group is sparse when the members that have left reach `--regroup-at` percent of those that it
  began with. Below that, its holes stay on disk until their time is up, if they have one.
- Blocks are written in the first half of `--ticks`, and one in eight is short. Faults don't change
  how many bytes are written or deleted. A deletion whose keeper is down is made in the tick that it
  returns. A write that draws a node that's down draws again in each tick in which three racks are up.
- After `--ticks` the faults stop, and the run goes on until any repair has ended, every block that
  isn't hot is in a group and the nodes are quiet. With `--erase-after`, it also waits until every
  deleted block is gone. If the nodes are quiet before tick `--cold-after`, the clock skips to it,
  with no drills on the way, since no disk can change until then.
- Nodes wake every 20 ticks, and hot blocks are read as often. A message takes 1 to 3 ticks, or up
  to 200 if it's late, and is repeated at most once. A crashed node is down for up to 100 ticks.
- Each crash is aimed at a random kind of message, and strikes its next recipient. If none comes
  before the faults stop, that crash doesn't happen, so the report may show fewer than `--crashes`.
- Space is measured against three copies of the live blocks, and traffic in messages and in the block
  bytes that go to encoders. Metadata, the client's writes and the drills' reads aren't counted.
- A deleted block counts as a hole only while an active parity includes it. One that's just waiting
  to be freed counts only towards the bytes stored.
- A repeat isn't counted as sent again, and nor are its block bytes. But it can be lost, and "lost"
  also counts the messages that reach a node that's down.
- Counts, sizes and times in options are at most a billion, so that their arithmetic can't overflow.

### When a rack is lost

- `--lose-rack` (1 to `--racks`) and `--lose-at` (below `--ticks`) go together, and `--replace-after`
  needs them. The rack is lost as that tick begins, and returns after just that many ticks, even if
  one of its nodes had crashed. That wait is simulated in full.
- Nothing is repaired until the replacement comes, since the other racks can't tell a lost rack from
  one that has crashed. So blocks stay exposed for all of `--replace-after`.
- The repair has ended once the rack is back, every live block has three copies on three racks or a
  place in an active parity, no active parity lacks a member, and no old message can undo that. The
  report gives the tick in which that came about, or "never".
- No old message can undo a repair once every node has heard of the loss, and each keeper knows what
  protects its block. So the end can come a little after the disks first look whole, and takes one
  exchange even if the rack was empty.
- There's an extra drill just after the loss, and another when the repair ends. In between, a drill
  first gets every live block from the disks as they are, and those recoveries count in its rows too.
  A block that can't be had without a second rack is exposed, which isn't a failure. Nor is a member
  that the loss destroyed. Wrong bytes always are.
- A drill rebuilds a block only from its companions' keepers. So a block counts as exposed even if a
  destroyed companion still has an extra copy somewhere.
- Bytes destroyed are all the copies, parities and deleted blocks on the rack.
- Exposed blocks are the most that any one count finds, with each block counted once. Every drill from
  the loss until the repair ends is a count. So is one more, as the replacement's tick begins, which
  isn't a drill and adds to no other row.
- A block comes from a surviving copy if there is one, and otherwise from a parity. It counts as read
  when it's restored, so one with no group has to go cold again. A deleted block is restored only
  if a parity needs it.
- While the rack is down, an offer that has come to nothing for 320 ticks is *stalled*, and its encoder
  is then chosen from the racks that are known to be up. That count starts anew when the block runs out
  of patience. Nodes can't tell why nothing came, so other faults or a long `--patience` stall offers too.
- A block whose encoder has said nothing of its new group for as long is offered again. If that group
  turns out to have been sealed, it counts as sparse, so that the block isn't left in two parities.
- A deleted block waits for the replacement if the rack had a copy of it, its parity, or a companion
  that still relies on that parity.
- A group that lost a member or a hole is restored. One that lost its parity is replaced, and its
  blocks don't wait for `--patience`, so some of the new groups may be narrow.
- Repair bytes are the copies and parities sent to replacements, and the blocks sent to replace a lost
  parity, with retries, lost or not. None of them also counts as sent to make parity.
- Only a run with a loss lists the repair's kinds of message. It aims crashes at them from its first
  tick, so it differs from the same run without a loss even before `--lose-at`.
- "Stored per live byte" is what's on the disks over what the client has live, so it dips at the loss.

### With `--erase-after N`

- A deleted block's time is up N ticks after the tick in which its deletion first reached its keeper.
  Until that tick it's live. Neither a crash nor a deletion that's repeated after a rack's loss
  restarts the count.
- The keeper starts to erase the block when it next wakes, so even with no faults a hole outlasts its
  time by a few rounds. The wait for that time is simulated in full.
- Every group whose parity has the block is then replaced, whatever `--regroup-at` is. Its survivors
  don't wait for `--patience`, so some of the new groups may be narrow, and take more space.
- Erasing adds no row to the traffic. The keeper's request counts as a `leave`, and the encoder's word
  to each survivor as a `sparse`.
- A hole that a rack's loss destroyed is restored even if its time is up, since its companions rely
  on it until they've moved. Then it's erased.
- A stay runs from the tick in which the client first asks for the deletion to the tick in which the
  block last leaves a disk. So it includes any wait for a keeper that's down, and any time between a
  loss and the block's being restored. In an unfinished run, a block that's still on disk counts up to
  the run's end.
- A deleted block is still on disk if only a parity has it, since it can be rebuilt from that.
