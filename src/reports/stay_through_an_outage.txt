3 racks of 1 node, groups of 2 + 1 parity, seed 1
Until tick 100, messages are lost (0%), repeated (0%) and late (0%)

Progress
   tick  live  grouped  groups  holes  stored per live byte
     10     2        0       0      0  3.00 ##############################
     20     4        0       0      0  3.00 ##############################
     30     7        0       0      0  3.00 ##############################
     40     8        0       0      0  3.00 ##############################
     50    11        0       0      0  3.00 ##############################
     60     8        0       0      0  4.13 ########################################
     70     7        0       0      0  3.43 ##################################
     80     4        0       0      0  4.00 ########################################
     90     4        0       0      0  3.75 ######################################
    100     2        0       0      0  7.50 ########################################
  1,347     0        0       0      0  -

Space at the end, in bytes
  live data                0  0 blocks
  extra copies             0  0 blocks not in a group
  parity                   0  0 groups, 0 narrow
  deleted but kept         0  0 holes
  stored                   0
  three copies would take  0
  saved                    0
  Most ticks that a deleted block stayed on disk: 1,241

Traffic
  message    sent  lost  repeated  crashes  meaning
  offer         0     0         0        0  a block wants a group
  appoint       0     0         0        0  the matchmaker picks an encoder
  pin           0     0         0        0  the encoder asks for a block
  pinned        0     0         0        0  the keeper agrees, or asks for news
  refused       0     0         0        0  the keeper declines
  sealed        0     0         0        0  the parity is on disk
  discard     205   178         0        0  an extra copy may go
  discarded    24     0         0        0  it has gone
  sparse        0     0         0        0  a group has too many holes
  leave         0     0         0        0  a block gives up its seat
  left          0     0         0        0  the encoder notes the hole
  gone          0     0         0        0  a group has no parity any more
  unpinned      0     0         0        0  the keeper has heard that
  survey        2     0         0        0  a replacement asks what it had
  inventory     2     0         0        0  another node tells it
  fetch         0     0         0        0  the replacement asks for a block
  fetched       0     0         0        0  a node sends its copy
  rebuild       0     0         0        0  a block with no copy needs a parity
  encoded       0     0         0        0  the encoder sends it
  all         233   178         0        0
  Block bytes sent between racks to make parity: 0

Rack 1 was lost at tick 79 and replaced at tick 1,279
  bytes destroyed                  8
  blocks exposed by the loss       0
  block bytes sent for repair      0
  repair ended at tick         1,283

Test recoveries: 29 drills, losing each rack in turn
  read from a surviving keeper            28
  recovered from an extra copy           213
  rebuilt from parity                      0
  lost or wrong                            0
  groups with two members on a rack        0
  members missing from an active parity    0

OK: every live block came back byte for byte in every drill.
