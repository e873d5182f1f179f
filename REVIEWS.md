# Reviews

## 2027-01-09, at 1a7c704

Two bugs. Neither loses data or fails a drill. Below, CALM is `--loss 0 --repeat 0 --late 0 --crashes 0`.

### Bugs, worst first

**1. With no faults and no rack down, `--width` and `--delete` put an erasure off by hundreds of ticks.**

- Input: `CALM --erase-after 0 --racks 30 --width 29 --delete 90`
- Right answer: a longest stay of a few rounds, as NOTES.md gives for a run with no faults (about 100
  ticks, by README.md). TICKET.md lets faults or a rack that's down delay an erasure, "but no other
  option's setting puts it off". README.md admits that further deletions can, but the ticket doesn't
  allow for that.
- What it did: a longest stay of 722. The overdue holes pile up for as long as the client deletes, from
  65 at tick 1,000 to 411 at tick 2,000. Widths of 2, 5, 10 and 17 give 143, 245, 318 and 467, and four
  other seeds are alike. With `--racks 60 --blocks 20000 --block-size 8`, width 50 gives 1,235 and
  width 5 gives 252. The test "no other option puts an erasure off" checks nothing until the client is done.

**2. On three racks, waiting for a replacement takes minutes where seconds would do.**

- Input: `--racks 3 --width 2 --lose-rack 1 --lose-at 0 --replace-after 1000000 --drill-every 1000000000`
- Right answer: the report in a few seconds. The cluster is empty for the whole wait, and the same
  command with `--racks 4`, which also simulates it in full, takes 1.4 s.
- What it did: a sound report after 211 s. README.md's advice for a long run, to raise `--drill-every`,
  is already taken.

### For the owner to decide

- **The longest stay leaves out the time that a deletion waits for a keeper that's down.** This is
  NOTES.md's second open question. Take `CALM --racks 3 --nodes 1 --width 2 --blocks 1 --ticks 1000
  --hot 100 --delete 100 --erase-after 0 --lose-rack 1 --lose-at 400 --replace-after 50000`. The client
  asks for the deletion before tick 700, and two copies stay on disk until after tick 50,400, but the
  report says 23. Losing rack 2 or 3 instead gives 49,808. A customer would count from the request. The
  ticket starts a block's time when the deletion reaches its keeper, but its stay at "the tick of its
  deletion". If those differ, this breaks its second "must hold".
- **A rack that's down holds up erasures that have nothing to do with it.** The ticket allows a delay,
  but this one is large. `CALM --erase-after 0 --lose-rack 1 --lose-at 0 --replace-after 20000` loses an
  empty rack, and seven healthy ones are enough for full groups. The longest stay is 7,271, against 143
  with no loss, and 15,423 of 15,962 appointments go to the rack that's down. With `--blocks 20000
  --block-size 8` it's 19,783, which is nearly the whole outage.
- **A long `--erase-after` is slow,** as the ticket allows. A million ticks took 47 s, or 1 s without
  the drills, so the limit of a billion would take about half a day with the default options.

### What was tried, and held

- 30,000 drawn sets of options, with 3 to 60 racks, up to 1,500 blocks, runs as short as one tick, fault
  rates up to 100%, and losses in the first and last ticks, replaced after 0 to 2,500. Each was run with
  and without `--erase-after`, and with no faults or loss. All exited with 0, and the three agreed on the
  live data and extra copies. Without the option, each matched the program at 3f57dfe byte for byte.
  With it, no deleted bytes were left, and only the new line differed if the longest stay was within N.
- The given cases; malformed and out-of-range values of `--erase-after`; extreme seeds; a full disk.
- Large inputs: 10,000 nodes, groups of 200, 200,000 blocks, a block of a billion bytes, a billion
  crashes, and `--cold-after` of a billion.
