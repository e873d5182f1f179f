# Notes

## Open questions about the spec

- **Does a rack loss have to be repaired?** The spec asks that blocks stay recoverable, and for test
  recoveries. So a rack is lost only in a drill, which rebuilds every live block from the other
  racks' disks. The nodes don't go on to replace a rack, and a crashed node returns with its disk.
- **Is the parity a member of its group?** Taken as yes: it has a rack of its own too. So a group of
  N blocks needs N + 1 racks.
- **What about a block that finds too few companions?** After a while it takes a narrower group, even
  a group of one, whose parity is a plain second copy. Otherwise the last survivor of a group could
  keep its deleted companions' bytes on disk for ever.
- **Should a run wait for blocks that aren't cold when the faults stop?** Taken as yes, so the final
  saving is that of the finished conversion, however high `--cold-after` is. The other choice is to
  leave those blocks triplicated. The progress table shows how things stood up to `--ticks`.
- **Should narrow groups be merged later?** They aren't, unless they become sparse. So a slow trickle
  of cold blocks saves less: `--blocks 100 --ticks 20000` makes only narrow groups and saves 39%,
  against 48% with `--patience 20000`. Merging them would cost more traffic.
- **Should there be a way to say "never take a narrow group"?** There's none. The last blocks wait out
  all of `--patience`, and the run simulates the wait: a million ticks take most of a minute, and a
  billion would take hours. The other choice is to end the run with those blocks triplicated.
- **Should a `--regroup-at` that wastes space be refused?** It's allowed, as an experiment. With
  `--regroup-at 100 --delete 90`, the archive ends up 63% larger than three copies, as the report says.
- **Should `--crashes` be exact?** It's a number of attempts, each aimed at a kind of message. With
  `--delete 0` some kinds are never sent, and only 37 of the default 60 happen. The other choice is to
  aim those at another kind.

## Rules that must always hold

1. Whichever one rack I lose, at whatever moment, I get every live block back, byte for byte.
2. A group never has two members on one rack, counting its parity.
3. A deleted block's bytes are kept while any active parity still depends on them.
4. Once the faults stop, the work gets done: cold blocks lose their extra copies, groups with too
   many holes are replaced, and bytes that nothing depends on are freed.
5. The report is honest: the same options give the same run, the run meets the faults that were asked
   for, a test recovery reads nothing from the lost rack, and a failed recovery fails the command.

## Other rules that a user would notice

- The copy that stays is always the first one written. Only extra copies and parities move or go.
- A block isn't cold in the tick that it's written or read, even with `--cold-after 0`.
- A block that's in a group stays there if it's read again.
- A group is sparse when the members that have left reach `--regroup-at` percent of those that it
  began with. Below that, its holes stay on disk.
- Blocks are written in the first half of `--ticks`, and one in eight is short. Faults don't change
  how many bytes are written or deleted. A write or a deletion that needs a node that's down is retried.
- After `--ticks` the faults stop, and the run goes on until every block that isn't hot is in a group
  and the nodes are quiet. If they're quiet before tick `--cold-after`, the clock skips to it, with no
  drills on the way, since no disk can change until then.
- Nodes wake every 20 ticks, and hot blocks are read as often. A message takes 1 to 3 ticks, or up
  to 200 if it's late, and is repeated at most once. A crashed node is down for up to 100 ticks.
- Each crash is aimed at a random kind of message, and strikes its next recipient. If none comes
  before the faults stop, that crash doesn't happen, so the report may show fewer than `--crashes`.
- Space is measured against three copies of the live blocks, and traffic in messages and in the block
  bytes that go to encoders. Metadata, the client's writes and the drills' reads aren't counted.
- A deleted block counts as a hole only while an active parity includes it. One that's just waiting
  to be freed counts only towards the bytes stored.
- A repeat isn't counted as sent again, and nor are its block bytes. But it can be lost, and "lost"
  also counts the messages that reach a node that's down.
- Counts, sizes and times in options are at most a billion, so that their arithmetic can't overflow.
