# From Copies to Parity

This program simulates an archive that saves space without putting its data at risk. You can use it
to see how much space a cluster would save, what that costs in traffic, and what happens when things
go wrong. It runs in memory, and stores no real files.

The archive's machines, or *nodes*, stand in *racks*, and a whole rack can be lost at once. So each
*block* of data starts as three copies on three racks. A block that's still being read is *hot*, and
keeps them. One that has gone unread for a while is *cold*. The nodes gather cold blocks from
different racks into a *group*, and store its *parity*, the exclusive-or of those blocks, on yet
another rack. Any one block can be rebuilt from the parity and the rest of its group, so its two
extra copies can go.

A deleted block has to stay on disk for as long as a parity depends on it, and is then called a
*hole*. When a group has too many holes, its live blocks move to new groups, and the holes are freed.

## Running it

    stet build
    tmp/main

This has a simulated client write 2,000 blocks to 8 racks, and delete some of them. Time is counted
in *ticks*, and a message usually takes 1 to 3. For the first 2,000 ticks there are *faults*: the
network loses, repeats and delays messages, and nodes crash. Then the faults stop, and the nodes
finish their work. Every 50 ticks there's a *drill*, which supposes that each rack in turn is lost,
gets every live block from the other racks' disks, and compares it with what was written.

The same options always give the same run, so you'll see just this:

    8 racks of 3 nodes, groups of 5 + 1 parity, seed 1
    Until tick 2000, messages are lost (5%), repeated (2%) and late (2%)

    Progress
       tick   live  grouped  groups  holes  stored per live byte
        200    381        0       0      0  3.01 ##############################
        400    766      118      24      2  2.75 ###########################
        600  1,138      477      97      8  2.29 #######################
        800  1,486      850     177     31  2.03 ####################
      1,000  1,825    1,099     233     63  1.99 ####################
      1,200  1,735    1,327     291    117  1.73 #################
      1,400  1,646    1,455     329    160  1.55 ###############
      1,600  1,555    1,392     323    187  1.55 ################
      1,800  1,480    1,322     306    182  1.56 ################
      2,000  1,403    1,252     291    184  1.57 ################
      2,197  1,403    1,252     276    124  1.51 ###############

    Space at the end, in bytes
      live data                1,346,458  1,403 blocks
      extra copies               288,312  151 blocks not in a group
      parity                     282,624  276 groups, 4 narrow
      deleted but kept           117,520  124 holes
      stored                   2,034,914
      three copies would take  4,039,374
      saved                    2,004,460  49.6%

    Traffic
      message      sent   lost  repeated  crashes  meaning
      offer       4,140    354        76        4  a block wants a group
      appoint       694     89        10        4  the matchmaker picks an encoder
      pin         3,669    500        65        2  the encoder asks for a block
      pinned      5,624    621       100        8  the keeper agrees, or asks for news
      refused       285     18         5        3  the keeper declines
      sealed      2,560    181        49        4  the parity is on disk
      discard     4,903    856        91        9  an extra copy may go
      discarded   4,134    251        60        4  it has gone
      sparse      1,430    127        27        4  a group has too many holes
      leave       1,104    155        21        0  a block gives up its seat
      left          798     63        19        7  the encoder notes the hole
      gone        1,652    137        34        6  a group has no parity any more
      unpinned    1,547     67        26        4  the keeper has heard that
      all        32,540  3,419       583       59
      Block bytes sent between racks to make parity: 898,114

    Test recoveries: 44 drills, losing each rack in turn
      read from a surviving keeper           400,582
      recovered from an extra copy            17,549
      rebuilt from parity                     39,677
      lost or wrong                                0
      groups with two members on a rack            0
      members missing from an active parity        0

    OK: every live block came back byte for byte in every drill.

## Reading the report

- **The last line** is the verdict. It begins with `FAILED` if a drill failed or work was left undone.
- **Progress** shows the archive as time passes. `live` counts the blocks that haven't been deleted,
  and `grouped` those of them that a parity protects. The last column starts at about 3, for three
  copies, and falls as groups are made.
- **Space at the end** is the main answer. Here the archive takes 49.6% less space than three copies
  would. The extra copies that are left belong to hot blocks. A *narrow* group has fewer blocks than
  `--width`, and so saves less.
- **Traffic** is what the saving cost. It counts each kind of message that the nodes sent, and the
  faults that those met.
- **Test recoveries** adds up all the drills. The first three rows say where the blocks came from: a
  block's *keeper* is the node with the one copy that always stays. The last three should be 0.

The exit code is 0 if every drill passed, 1 if one failed or a repair or the nodes' other work never
finished, 2 for a wrong option, and 3 if the report couldn't be written.

## Other things to try

`tmp/main --help` lists every option. The first run below saves nearly 60%, which is the most that
five blocks and a parity can. The second makes wider groups, and replaces them sooner. The third has
heavy faults, and a drill in every tick.

    tmp/main --hot 0 --delete 0
    tmp/main --racks 12 --width 10 --regroup-at 20
    tmp/main --blocks 300 --loss 40 --crashes 500 --drill-every 1

A run has *no faults* if `--loss`, `--repeat`, `--late` and `--crashes` are all 0.

### Losing a rack for real

    tmp/main --lose-rack 2 --lose-at 1500 --replace-after 100

This destroys a rack's disks. Its nodes are replaced by empty ones 100 ticks later, and those *repair*
the loss from the other racks. The report gains this section:

    Rack 2 was lost at tick 1,500 and replaced at tick 1,600
      bytes destroyed                290,620
      blocks exposed by the loss       1,110
      block bytes sent for repair  1,463,148
      repair ended at tick             2,030

Until the repair has ended, a drill first gets every live block from the disks as they are. A block
that it then can't get without a second rack is *exposed*, which isn't a failure. Each of those drills
counts the exposed blocks, each block once, and the report shows the most that any one count finds.
There's one more count as the replacement's tick begins, which isn't a drill and adds to no other
row. A brief peak between counts can be missed, so lower `--drill-every` to look more closely.

### Erasing deleted blocks

    tmp/main --erase-after 500

Without this option, a hole may stay for good. With it, a deleted block's time is up 500 ticks after
its keeper hears of the deletion, and its group is then replaced so that it can go. The report gains
this line, which gives the longest *stay*:

    Most ticks that a deleted block stayed on disk: 1,015

A stay runs from the tick in which the client first asks for the deletion to the tick in which the
block last leaves a disk, as a copy or in a parity. So it includes any wait for a keeper that's down,
and any time between a rack's loss and the block's being restored. In an unfinished run, a block
that's still on disk counts up to the run's end.

Erasing a block takes up to about 100 ticks, and longer if there are faults or a rack is down. So the
longest stay is usually more than the time that was set. With no faults and no lost rack, a block is
gone within 300 ticks of its time being up.

## Limits

A million blocks of 256 bytes take about 2 GB of memory and a minute or two. Most of that time goes on
drills, which try every block without every rack, so raise `--drill-every` for a large or a long run.

The waits for `--patience`, `--replace-after` and `--erase-after` are simulated in full. With the
default options, a million ticks of either of the last two take about half a minute.

## How it works

1. When a block goes cold, its keeper **offers** it to the matchmaker, a role that rotates.
2. The matchmaker picks blocks whose keepers are on different racks, and **appoints** a node on yet
   another as the group's *encoder*. It prefers one that holds extra copies of them, since those
   needn't be sent.
3. The encoder asks each keeper to **pin** its block, adds up the parity, and **seals** the group by
   writing it to disk, which makes the parity *active*. After a refusal, a timeout or a crash before
   that, the group is **gone**.
4. Only when it hears of the seal does a keeper have the extra copies **discarded**.
5. A deleted block **leaves** its group, but stays pinned, as a hole. When a group is **sparse**,
   its survivors are offered again, and each leaves once its new group is sealed. When all have
   left, the parity is dropped, the pins are lifted and the holes are freed.

With `--erase-after`, a hole's keeper tells each of its groups that it has **expired** when its time
is up, and repeats that until they're gone. The encoder **evicts** the survivors, which move as in
step 5.

No node can tell that a rack is down, but work that comes to nothing is tried again elsewhere. So the
other racks' work is only delayed, by a few hundred ticks. When a lost rack's replacements come, the
client repeats its deletions to them, and the repair begins.

1. Each replacement **surveys** the nodes on the other racks, and does nothing else until each has
   sent an **inventory** of the copies and parities that concern it.
2. Every message says whether its sender has heard of the loss. A node that has heard ignores those
   sent by one that hadn't, so no old message can make an inventory untrue.
3. The replacement **fetches** each block from a surviving copy. If there's none, it asks for a
   parity to **rebuild** from, which comes **encoded**, and fetches the group's other members.
4. A block whose parity was lost is offered again at once, for a new group.

The nodes' rules are in src/keeper.stet, encoder.stet, matchmaker.stet, repair.stet and node.stet,
which do no input or output. src/simulation.stet drives them, wholeness.stet tells when a repair has
ended, and stays.stet times deleted blocks. NOTES.md has the rules that must always hold, and the
finer ones that this page leaves out.

## What's proved

`stet prove` checks these for every case, and not just for some examples. They say nothing of a run
that panics, runs out of memory or never ends.

### The data is safe

These hold for the nodes' real code, in a cluster of any size, after any sequence of writes,
deletions and crashes, with one rack lost for real at any moment, and however messages are lost,
repeated or delayed. They're stated in src/guarantees.stet and cluster.stet, and src/safety.stet
says why.

- Whichever one rack is lost, every live block can be recovered byte for byte, from a surviving copy
  or parity group.
- At every step of a repair, every live block can be recovered from the disks as they are. A second
  loss before the repair ends may destroy some.
- From when a repair is said to have ended, every live block would again survive the loss of any one
  rack, whatever old messages arrive. The end is found by checking the disks.
- A recovery reads nothing from the rack that it supposes lost. From any source, its answer is the
  same whatever that rack's disks hold.
- A group never has two members on one rack, or one on the rack of its parity.
- Every member of an active parity, deleted or not, is on its keeper's disk as it was written. The
  only ones that can be missing are the lost rack's, until the repair ends.
- A keeper that has been told of a deletion never takes that block for live again, and nor does a
  replacement that has been told.
- No deleted block stays on a disk, as a copy or in a parity, for longer than the longest stay that's
  recorded, even if its keeper was down when the client asked.

They rest on the simulation's model: a node's change to its disk is atomic and survives a crash,
nothing else corrupts a disk, nothing forges a message, and a new block reaches its three nodes at
once. That those are on three racks is checked on every write. A second repair is neither simulated
nor proved.

### The command would notice if it weren't

Since the nodes are safe, no run can show this. It's stated in src/recovery.stet, audit.stet,
simulation.stet, network.stet and main.stet.

- However the disks are damaged, a drill counts a failure if some live block can't be had, byte for
  byte, without some rack. During a repair, it counts one if the block can't be had from the disks
  as they are.
- Unless a recovery fails, a drill in a repair counts at least the blocks that a second loss could
  destroy, and a run never ends with a lower figure than any drill's.
- Each drill that a run counts did try the recoveries and check every active group's racks, and the
  run drops no failure or *breach* (a group that breaks a rule) that a drill found.
- A run is called finished only if, in its last tick, the network and the client were idle, no repair
  was under way and an active parity covered every live block that isn't hot. With `--erase-after`,
  no disk had a deleted block either, as a copy or in a parity. The run checks these before it stops.
- A run exits with 3 if its report can't be written. Otherwise it exits with 0 if it finished with
  no failure, breach or unended repair, and with 1 if not. The report is made from those same
  findings.
- The network starts with the rates of faults that the run was given. The block bytes in each message
  that's sent are counted once, either for making parity or for repair.

## What's only tested

`stet test --scripts` tries these on examples. Many of the tests draw their options at random, with up
to 100 blocks, 17 racks and a width of 12. Others run the nodes under a hostile scheduler, which may
deliver any old message again at any time.

### The work gets done

- Once the faults stop, cold blocks are grouped, hot ones aren't, extra copies go, sparse groups are
  replaced, and holes are freed with their group. All that has happened by the time a run finishes.
- The matchmaker makes full groups and saves traffic.
- Work that needs nothing from a lost rack is done while it's down, in runs with no other faults.
- A repair ends, and promptly. Hot blocks then have three copies again, a copy is preferred to a
  parity, and nothing unneeded is left. The client tells a replacement of its deletions in time.
- Deleted blocks do get erased. A keeper counts from the first deletion, even after a crash or a
  loss, and nothing changes before a block's time is up.
- With no faults (`--loss`, `--repeat`, `--late` and `--crashes` all 0) and no lost rack, a block goes
  well within 300 ticks of its time being up, at widths up to 40 and while deletions go on. Nothing is
  proved about how soon a block goes.
- A write or a deletion that waits for a node is made when it can be, and costs nothing meanwhile.

### The rest of the report is right

- A drill is given the run's own cluster, and its search finds the copy or parity that survived.
- A drill notices a breach, of racks or of members. During a repair, it counts wrong bytes as a
  failure even if only a second loss would reach them.
- The figure for exposed blocks is no higher than some count found, and the count at the replacement
  is made.
- A run has the client act in every tick, gives each step its true tick, and prints the longest stay
  that was recorded. That figure is exact, by a model that reads the client's plans and every disk in
  every tick.
- Each option reaches the run. Faults, crashes and drills come as often as was asked, and a node
  that's down does nothing.
- The report's wording and its other numbers are right, a seed repeats its run, and nothing panics.
