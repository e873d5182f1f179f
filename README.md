# From Copies to Parity

Simulated storage nodes turn cold triplicated blocks into parity groups, and regroup them as
deletions leave holes. Meanwhile the network loses, repeats and delays messages, and nodes crash.
The command reports the space saved, the traffic and the results of test recoveries. It can also
lose a rack for real, and report what the repair cost and the most blocks that were seen at risk.
And it can erase deleted blocks after a set time, and report the longest that one stayed on disk.

    stet build
    tmp/main                                       # 2,000 blocks on 8 racks, with mild faults
    tmp/main --hot 0 --delete 0                    # saves nearly 60%, the most that 5 + 1 can
    tmp/main --racks 12 --width 10 --regroup-at 20 # wider groups, replaced sooner
    tmp/main --blocks 300 --loss 40 --crashes 500 --drill-every 1
    tmp/main --lose-rack 2 --lose-at 1500 --replace-after 100
    tmp/main --erase-after 500                     # no deleted block is kept for good
    tmp/main --help

The same options always give the same run. The exit code is 0 if every drill passed, 1 if one failed
or a repair or the nodes' other work never finished, 2 for a wrong option, and 3 if the report
couldn't be written.
Everything is in memory: a million blocks of 256 bytes take about 2 GB and a minute or two. Most of
that time goes on drills, which try every block without every rack, so raise `--drill-every` for a
large or a long run. The waits for a replacement and for `--erase-after` are simulated in full: with
the default options, a million ticks of either take about half a minute.

## How it works

A block starts on three racks. One of its nodes is its *keeper*, and the other copies are extra.

1. When a block goes cold, its keeper **offers** it to the matchmaker, a role that rotates.
2. The matchmaker picks blocks whose keepers are on different racks, and **appoints** an encoder on
   yet another. It prefers one that holds extra copies of them, since those needn't be sent.
3. The encoder asks each keeper to **pin** its block, adds up the parity, and **seals** the group by
   writing it to disk. After a refusal, a timeout or a crash before that, the group is **gone**.
4. Only when it hears of the seal does a keeper have the extra copies **discarded**.
5. A deleted block **leaves** its group, but stays pinned, as a *hole*. When a group is **sparse**,
   its survivors are offered again, and each leaves once its new group is sealed. When all have
   left, the parity is dropped, the pins are lifted and the holes are freed.

No node can tell that a rack is down. But a block that has long been offered in vain is *stalled*, and
gets an encoder on a rack that the matchmaker has just heard from, or on its own. A block whose
encoder falls silent before the seal is offered again. So the other racks' work is only delayed, by a
few hundred ticks.

With `--erase-after`, a hole's keeper tells each of its groups that it has **expired** when its time
is up, and repeats that until they're gone. The encoder **evicts** the survivors, which move as in
step 5 but take any group at once, and that group goes on without any block that's deleted meanwhile.
That takes up to about 100 ticks, and longer if there are faults or a rack is down. So the longest stay
is usually more than the time that was set.

A *drill* supposes that each rack in turn is lost, gets every live block from the other racks'
disks, and compares it with what was written.

When a rack is lost for real, its nodes return empty, and the client repeats its deletions to them.

1. Each replacement **surveys** the nodes on the other racks, and does nothing else until each has
   sent an **inventory** of the copies and parities that concern it.
2. Every message says whether its sender has heard of the loss. A node that has heard ignores those
   sent by one that hadn't, so no old message can make an inventory untrue.
3. The replacement **fetches** each block from a surviving copy. If there's none, it asks for a
   parity to **rebuild** from, which comes **encoded**, and fetches the group's other members.
4. A block whose parity was lost is offered again at once, for a new group.

Until the repair has ended, a drill first gets every live block from the disks as they are. A block
that it then can't get without a second rack is *exposed*, which isn't a failure. The report shows the
most that any one count finds. Each of those drills is a count, and there's one more as the
replacement's tick begins. A brief peak between counts can be missed, so lower `--drill-every` to look
more closely.

The nodes' rules are in src/keeper.stet, encoder.stet, matchmaker.stet, repair.stet and node.stet,
which do no input or output. src/simulation.stet drives them, wholeness.stet tells when a repair has
ended, and stays.stet times deleted blocks. NOTES.md has the choices that the spec left open.

## What's proved

These hold for the nodes' real code, in a cluster of any size, after any sequence of writes,
deletions and crashes, with one rack lost for real at any moment, and however messages are lost,
repeated or delayed. They're stated in src/guarantees.stet and cluster.stet, and src/safety.stet
says why.

- Whichever one rack is lost, every live block can be recovered byte for byte, from a surviving copy
  or parity group. That a drill's search finds that source is only tested.
- At every step of a repair, every live block can be recovered from the disks as they are. A second
  loss before the repair ends may destroy some.
- From when a repair is said to have ended, every live block would again survive the loss of any one
  rack, whatever old messages arrive. The end is found by checking the disks, and that it ever comes
  is only tested. A second repair is neither simulated nor proved.
- A recovery reads nothing from the lost rack: from any source, its answer is the same whatever
  that rack's disks hold.
- A group never has two members on one rack, or one on the rack of its parity.
- Every member of an active parity, deleted or not, is on its keeper's disk as it was written. The
  only ones that can be missing are the lost rack's, until the repair ends.
- A keeper that has been told of a deletion never takes that block for live again, and nor does a
  replacement that has been told. That the client tells a replacement in time is only tested.
- No deleted block stays on a disk, as a copy or in a parity, for longer than the longest stay that's
  recorded. A stay counts from when the client first asks for the deletion, even if the keeper is down.
  That a run has the client act in every tick, gives each step its true tick, and prints the recorded
  figure, is only tested.

They rest on the simulation's model: a node's change to its disk is atomic and survives a crash,
nothing else corrupts a disk, nothing forges a message, and a new block reaches its three nodes at once. That
those are on three racks is checked on every write.

Since the nodes are safe, no run can show whether the command would notice if they weren't. So that's
proved as well, in src/recovery.stet, audit.stet, simulation.stet and main.stet.

- However the disks are damaged, a drill counts a failure if some live block can't be had, byte for
  byte, without some rack. During a repair, it counts one if the block can't be had from the disks
  as they are. That wrong bytes after a second loss count too is only tested.
- Unless a recovery fails, a drill counts at least the blocks that a second loss could destroy, and a
  run never ends with a lower figure than any drill's. That the figure is no higher than some count
  found, and that the count at the replacement is made, is only tested.
- Each drill that a run counts did try the recoveries and check every active group's racks, and the
  run drops no failure or breach (a group that breaks a rule) that a drill found. It's only tested that
  a drill is given the run's own cluster, and that the checks of racks and of members notice a breach.
- A run is called finished only if, in its last tick, the network and the client were idle, no repair
  was under way and an active parity covered every live block that isn't hot. The run checks that
  before it stops. That the extra copies and sparse groups had gone by then is only tested.
- With `--erase-after`, a run is called finished only if no disk has a deleted block, as a copy or in
  a parity. The run checks that before it stops, too. Nothing is proved about how soon a block goes.
- A run exits with 3 if its report can't be written. Otherwise it exits with 0 if it finished with
  no failure, breach or unended repair, and with 1 if not. The report is made from those same
  findings, though its wording is only tested.
- The network starts with the rates of faults that the run was given. The block bytes in each message
  that's sent are counted once, either for making parity or for repair.

These say nothing of a run that panics, runs out of memory or never ends.

## What's only tested

- That the work gets done once the faults stop: cold blocks are grouped, hot ones aren't, extra
  copies go, sparse groups are replaced, and holes are freed with their group. This is tried under a
  hostile scheduler, and in runs with drawn options, of up to 100 blocks, 17 racks and a width of 12.
- That work that needs nothing from a lost rack is done while it's down, in drawn runs with no other
  faults.
- That a repair ends, promptly, under the same scheduler and in the same drawn runs. That hot blocks
  have three copies again, that a copy is preferred to a parity, and that nothing unneeded is left.
- That deleted blocks do get erased, under the same scheduler and in the same drawn runs. That a
  keeper counts from the first deletion, even after a crash or a loss, that nothing changes before a
  block's time is up, and that with no faults and no lost rack it goes well within 300 ticks of that,
  at widths up to 40 and while deletions go on.
- That the longest stay is exact, against a model that reads the client's plans and every disk in
  every tick.
- That a write or a deletion that waits for a node is made when it can be, and costs nothing meanwhile.
- That the matchmaker makes full groups and saves traffic.
- That each option reaches the run, that faults, crashes and drills come as often as was asked, and
  that a node that's down does nothing.
- The report's other numbers, that a seed repeats its run, and that nothing panics.
