# Reviews

## 2027-01-09, at 1a7c704

Two bugs. Neither loses data or fails a drill. Below, CALM is `--loss 0 --repeat 0 --late 0 --crashes 0`.

### Bugs, worst first

**1. With no faults and no rack down, `--width` and `--delete` put an erasure off by hundreds of ticks.**

- Input: `CALM --erase-after 0 --racks 30 --width 29 --delete 90`
- Right answer: a longest stay of a few rounds, as NOTES.md gives for a run with no faults (about 100
  ticks, by README.md). TICKET.md lets faults or a rack that's down delay an erasure, "but no other
  option's setting puts it off". README.md admits that further deletions can, but the ticket doesn't
  allow for that.
- What it did: a longest stay of 722. The overdue holes pile up for as long as the client deletes, from
  65 at tick 1,000 to 411 at tick 2,000. Widths of 2, 5, 10 and 17 give 143, 245, 318 and 467, and four
  other seeds are alike. With `--racks 60 --blocks 20000 --block-size 8`, width 50 gives 1,235 and
  width 5 gives 252. The test "no other option puts an erasure off" checks nothing until the client is done.

**2. On three racks, waiting for a replacement takes minutes where seconds would do.**

- Input: `--racks 3 --width 2 --lose-rack 1 --lose-at 0 --replace-after 1000000 --drill-every 1000000000`
- Right answer: the report in a few seconds. The cluster is empty for the whole wait, and the same
  command with `--racks 4`, which also simulates it in full, takes 1.4 s.
- What it did: a sound report after 211 s. README.md's advice for a long run, to raise `--drill-every`,
  is already taken.

### For the owner to decide

- **The longest stay leaves out the time that a deletion waits for a keeper that's down.** This is
  NOTES.md's second open question. Take `CALM --racks 3 --nodes 1 --width 2 --blocks 1 --ticks 1000
  --hot 100 --delete 100 --erase-after 0 --lose-rack 1 --lose-at 400 --replace-after 50000`. The client
  asks for the deletion before tick 700, and two copies stay on disk until after tick 50,400, but the
  report says 23. Losing rack 2 or 3 instead gives 49,808. A customer would count from the request. The
  ticket starts a block's time when the deletion reaches its keeper, but its stay at "the tick of its
  deletion". If those differ, this breaks its second "must hold".
- **A rack that's down holds up erasures that have nothing to do with it.** The ticket allows a delay,
  but this one is large. `CALM --erase-after 0 --lose-rack 1 --lose-at 0 --replace-after 20000` loses an
  empty rack, and seven healthy ones are enough for full groups. The longest stay is 7,271, against 143
  with no loss, and 15,423 of 15,962 appointments go to the rack that's down. With `--blocks 20000
  --block-size 8` it's 19,783, which is nearly the whole outage.
- **A long `--erase-after` is slow,** as the ticket allows. A million ticks took 47 s, or 1 s without
  the drills, so the limit of a billion would take about half a day with the default options.

### What was tried, and held

- 30,000 drawn sets of options, with 3 to 60 racks, up to 1,500 blocks, runs as short as one tick, fault
  rates up to 100%, and losses in the first and last ticks, replaced after 0 to 2,500. Each was run with
  and without `--erase-after`, and with no faults or loss. All exited with 0, and the three agreed on the
  live data and extra copies. Without the option, each matched the program at 3f57dfe byte for byte.
  With it, no deleted bytes were left, and only the new line differed if the longest stay was within N.
- The given cases; malformed and out-of-range values of `--erase-after`; extreme seeds; a full disk.
- Large inputs: 10,000 nodes, groups of 200, 200,000 blocks, a block of a billion bytes, a billion
  crashes, and `--cold-after` of a billion.

## 2027-01-09, at ef4e778 (second review)

No new bug. The code hasn't changed, so the two above still stand. This review looked at the repair, the
report's own figures, and large inputs in combination. CALM is as above.

### For the owner to decide

- **"Blocks exposed by the loss" can be 0 when many blocks are at risk for the whole outage.** It counts
  only the drill just after the loss, as NOTES.md says and the ticket for a rack's loss asked. But
  conversions that were under way go on discarding extra copies after that drill, and README.md offers the
  figure as "how many blocks were at risk meanwhile". `CALM --hot 0 --delete 0 --ticks 80 --cold-after 0
  --lose-rack 1 --lose-at 67 --replace-after 1000` reports 0. A copy of the program that traces each drill
  shows 962 of the 2,000 blocks exposed in every later drill until the repair, and 78 of them down to one
  copy and no parity. The committed program's only sign of this is that its recoveries add up to 505,546,
  and not 524,000. With the default workload the gap is smaller: `--lose-rack 1 --lose-at 386
  --replace-after 300` reports 82 where a later drill finds 135, and 349 of 600 ticks of loss showed some
  gap. Should the report give the most that any drill found, or README.md say "just after the loss"?
- **A repair writes an overdue deleted block to a new disk, even if no live block relies on it.** NOTES.md
  has such a hole restored "since its companions rely on it", but it's restored with none too. `CALM --racks
  3 --nodes 1 --width 2 --blocks 1 --hot 0 --delete 100 --ticks 10000 --cold-after 0 --patience 0
  --erase-after 0 --lose-rack 1 --lose-at 5100 --replace-after 10000` sends the only block's 1,024 bytes to
  the replacement after that node has been told of the deletion. It's then erased, and its stay counts
  that time. But a customer might not expect deleted data to be copied once its time is up.

### What was tried, and held

- 100,000 drawn sets of options with one-byte blocks, so that the report's rows can be checked against each
  other. They had up to 40 nodes a rack, 12,000 ticks, a patience of 7,000, an outage of 8,000 and 20,000
  crashes. All exited with 0. Bytes matched the counts of blocks, groups and holes, the totals added up, no
  hot block was offered with `--hot 100`, and no fault appeared that wasn't asked for. Runs with one drill
  had just the recoveries that their blocks called for. No run came within 1,600 ticks of being given up.
- 20,000 runs with no faults that lose a rack in the middle of a round's messages. Whatever `--patience`,
  `--cold-after` and `--erase-after` were, the repair ended within 274 ticks of the replacement.
- The four cases that the ticket for a rack's loss gave "for any seed", on 500 seeds. On the same seeds,
  `--drill-every` changed nothing but the test recoveries.
- Size: 400,000 blocks with a loss and erasure, or all written at once on three nodes, take about five times
  as long as 100,000. A loss among 40,000 nodes, or with groups of 199, takes under 20 s without the drills.
  README.md's million blocks took 147 s and 1.9 GB, a little over its "minute or two".
- Options that are repeated, misspelled, joined by `=`, empty or oddly written, and a closed standard output.
