# Notes

## Open questions about the spec

- **Does a rack loss have to be repaired?** The spec asks that blocks stay recoverable, and for test
  recoveries. So a rack is lost only in a drill, which rebuilds every live block from the other
  racks' disks. The nodes don't go on to replace a rack, and a crashed node returns with its disk.
- **Is the parity a member of its group?** Taken as yes: it has a rack of its own too. So a group of
  N blocks needs N + 1 racks.
- **What about a block that finds too few companions?** After a while it takes a narrower group, even
  a group of one, whose parity is a plain second copy. Otherwise the last survivor of a group could
  keep its deleted companions' bytes on disk for ever.

## Rules that must always hold

1. Whichever one rack I lose, at whatever moment, I get every live block back, byte for byte.
2. A group never has two members on one rack, counting its parity.
3. A deleted block's bytes are kept while any active parity still depends on them.
4. Once the faults stop, the work gets done: cold blocks lose their extra copies, groups with too
   many holes are replaced, and bytes that nothing depends on are freed.
5. The report is honest: the same options give the same run, and a failed recovery fails the command.
