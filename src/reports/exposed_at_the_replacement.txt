3 racks of 1 node, groups of 2 + 1 parity, seed 1
Until tick 80, messages are lost (0%), repeated (0%) and late (0%)

Progress
  tick  live  grouped  groups  holes  stored per live byte
     8     0        0       0      0  -
    16     0        0       0      0  -
    24     2        0       0      0  3.00 ##############################
    32     2        0       0      0  3.00 ##############################
    40     2        0       0      0  3.00 ##############################
    48     2        0       0      0  3.00 ##############################
    56     2        0       0      0  3.00 ##############################
    64     2        0       0      0  3.00 ##############################
    72     2        2       1      0  1.00 ##########
    80     2        2       1      0  1.00 ##########
   363     2        2       1      0  1.50 ###############

Space at the end, in bytes
  live data                2  2 blocks
  extra copies             0  0 blocks not in a group
  parity                   1  1 group, 0 narrow
  deleted but kept         0  0 holes
  stored                   3
  three copies would take  6
  saved                    3  50.0%

Traffic
  message    sent  lost  repeated  crashes  meaning
  offer         2     0         0        0  a block wants a group
  appoint       1     0         0        0  the matchmaker picks an encoder
  pin           2     0         0        0  the encoder asks for a block
  pinned        2     0         0        0  the keeper agrees, or asks for news
  refused       0     0         0        0  the keeper declines
  sealed        2     0         0        0  the parity is on disk
  discard      16    11         0        0  an extra copy may go
  discarded     4     2         0        0  it has gone
  sparse        0     0         0        0  a group has too many holes
  leave         0     0         0        0  a block gives up its seat
  left          0     0         0        0  the encoder notes the hole
  gone          0     0         0        0  a group has no parity any more
  unpinned      0     0         0        0  the keeper has heard that
  survey        2     0         0        0  a replacement asks what it had
  inventory     2     0         0        0  another node tells it
  fetch         1     0         0        0  the replacement asks for a block
  fetched       1     0         0        0  a node sends its copy
  rebuild       1     0         0        0  a block with no copy needs a parity
  encoded       1     0         0        0  the encoder sends it
  all          37    13         0        0
  Block bytes sent between racks to make parity: 0

Rack 1 was lost at tick 69 and replaced at tick 269
  bytes destroyed                2
  blocks exposed by the loss     2
  block bytes sent for repair    2
  repair ended at tick         322

Test recoveries: 3 drills, losing each rack in turn
  read from a surviving keeper           11
  recovered from an extra copy            5
  rebuilt from parity                     4
  lost or wrong                           0
  groups with two members on a rack       0
  members missing from an active parity   0

OK: every live block came back byte for byte in every drill.
