4 racks of 1 node, groups of 3 + 1 parity, seed 1
Until tick 1500, messages are lost (0%), repeated (0%) and late (0%)

Progress
   tick  live  grouped  groups  holes  stored per live byte
    150     2        0       0      0  3.00 ##############################
    300     4        0       0      0  3.00 ##############################
    450     7        2       1      0  2.57 ##########################
    600     8        4       2      0  2.25 #######################
    750    12        6       3      0  2.58 ##########################
    900    12        8       4      0  2.00 ####################
  1,050    12       12       7      0  1.58 ################
  1,200    12       12       7      0  1.58 ################
  1,350    12       12       7      0  1.58 ################
  1,500    12       12       7      0  1.58 ################
  3,046    12       12       7      0  1.58 ################

Space at the end, in bytes
  live data                12  12 blocks
  extra copies              0  0 blocks not in a group
  parity                    7  7 groups, 7 narrow
  deleted but kept          0  0 holes
  stored                   19
  three copies would take  36
  saved                    17  47.2%

Traffic
  message    sent  lost  repeated  crashes  meaning
  offer        80    21         0        0  a block wants a group
  appoint      14     7         0        0  the matchmaker picks an encoder
  pin          12     0         0        0  the encoder asks for a block
  pinned       12     0         0        0  the keeper agrees, or asks for news
  refused       0     0         0        0  the keeper declines
  sealed       12     0         0        0  the parity is on disk
  discard      24     0         0        0  an extra copy may go
  discarded    24     0         0        0  it has gone
  sparse        0     0         0        0  a group has too many holes
  leave         0     0         0        0  a block gives up its seat
  left          0     0         0        0  the encoder notes the hole
  gone          0     0         0        0  a group has no parity any more
  unpinned      0     0         0        0  the keeper has heard that
  survey        3     0         0        0  a replacement asks what it had
  inventory     3     0         0        0  another node tells it
  fetch         0     0         0        0  the replacement asks for a block
  fetched       0     0         0        0  a node sends its copy
  rebuild       0     0         0        0  a block with no copy needs a parity
  encoded       0     0         0        0  the encoder sends it
  all         184    28         0        0
  Block bytes sent between racks to make parity: 0

Rack 1 was lost at tick 0 and replaced at tick 3,000
  bytes destroyed                  0
  blocks exposed by the loss       0
  block bytes sent for repair      0
  repair ended at tick         3,003

Test recoveries: 63 drills, losing each rack in turn
  read from a surviving keeper           2,548
  recovered from an extra copy              73
  rebuilt from parity                      570
  lost or wrong                              0
  groups with two members on a rack          0
  members missing from an active parity      0

OK: every live block came back byte for byte in every drill.
