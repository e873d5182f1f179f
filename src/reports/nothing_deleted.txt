4 racks of 2 nodes, groups of 3 + 1 parity, seed 1
Until tick 600, messages are lost (5%), repeated (2%) and late (2%)

Progress
  tick  live  grouped  groups  holes  stored per live byte
    60     7        0       0      0  3.00 ##############################
   120    16        0       0      0  3.00 ##############################
   180    25        0       0      0  3.00 ##############################
   240    31        0       0      0  3.00 ##############################
   300    40        0       0      0  3.00 ##############################
   360    40        0       0      0  3.00 ##############################
   420    40        0       0      0  3.00 ##############################
   480    40        6       2      0  2.95 ##############################
   540    40       15       5      0  2.33 #######################
   600    40       27       9      0  1.88 ###################
   794    40       37      15      0  1.56 ################

Space at the end, in bytes
  live data                  595  40 blocks
  extra copies                96  3 blocks not in a group
  parity                     238  15 groups, 6 narrow
  deleted but kept             0  0 holes
  stored                     929
  three copies would take  1,785
  saved                      856  48.0%
  Most ticks that a deleted block stayed on disk: 0

Traffic
  message    sent  lost  repeated  crashes  meaning
  offer       128    31         2        1  a block wants a group
  appoint      25     5         0        2  the matchmaker picks an encoder
  pin          60     9         1        2  the encoder asks for a block
  pinned      111    36         1        4  the keeper agrees, or asks for news
  refused       3     1         0        1  the keeper declines
  sealed       47     6         0        1  the parity is on disk
  discard      94    14         0        2  an extra copy may go
  discarded    79     3         0        0  it has gone
  sparse        0     0         0        0  a group has too many holes
  leave         0     0         0        0  a block gives up its seat
  left          0     0         0        0  the encoder notes the hole
  gone         11     2         0        1  a group has no parity any more
  unpinned      9     1         0        0  the keeper has heard that
  all         567   108         4       14
  Block bytes sent between racks to make parity: 218

Test recoveries: 16 drills, losing each rack in turn
  read from a surviving keeper           1,614
  recovered from an extra copy             353
  rebuilt from parity                      185
  lost or wrong                              0
  groups with two members on a rack          0
  members missing from an active parity      0

OK: every live block came back byte for byte in every drill.
