4 racks of 2 nodes, groups of 3 + 1 parity, seed 1
Until tick 600, messages are lost (30%), repeated (2%) and late (2%)

Progress
  tick  live  grouped  groups  holes  stored per live byte
    60     7        0       0      0  3.00 ##############################
   120    16        0       0      0  3.00 ##############################
   180    24        0       0      0  3.13 ###############################
   240    29        0       0      0  3.16 ################################
   300    37        0       0      0  3.03 ##############################
   360    35        0       0      0  3.09 ###############################
   420    32        0       0      0  3.20 ################################
   480    30        0       0      0  3.17 ################################
   540    29        0       0      0  3.00 ##############################
   600    27        0       0      0  3.22 ################################
   646    26        0       0      0  3.00 ##############################

Space at the end, in bytes
  live data                  416  26 blocks
  extra copies               832  26 blocks not in a group
  parity                       0  0 groups, 0 narrow
  deleted but kept             0  0 holes
  stored                   1,248
  three copies would take  1,248
  saved                        0  0.0%
  Most ticks that a deleted block stayed on disk: 125

Traffic
  message    sent  lost  repeated  crashes  meaning
  offer         0     0         0        0  a block wants a group
  appoint       0     0         0        0  the matchmaker picks an encoder
  pin           0     0         0        0  the encoder asks for a block
  pinned        0     0         0        0  the keeper agrees, or asks for news
  refused       0     0         0        0  the keeper declines
  sealed        0     0         0        0  the parity is on disk
  discard      49    16         0        2  an extra copy may go
  discarded    32     4         0        1  it has gone
  sparse        0     0         0        0  a group has too many holes
  leave         0     0         0        0  a block gives up its seat
  left          0     0         0        0  the encoder notes the hole
  gone          0     0         0        0  a group has no parity any more
  unpinned      0     0         0        0  the keeper has heard that
  all          81    20         0        3
  Block bytes sent between racks to make parity: 0

Test recoveries: 13 drills, losing each rack in turn
  read from a surviving keeper           1,032
  recovered from an extra copy             344
  rebuilt from parity                        0
  lost or wrong                              0
  groups with two members on a rack          0
  members missing from an active parity      0

OK: every live block came back byte for byte in every drill.
