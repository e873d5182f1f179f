4 racks of 2 nodes, groups of 3 + 1 parity, seed 1
Until tick 600, messages are lost (5%), repeated (2%) and late (2%)

Progress
  tick  live  grouped  groups  holes  stored per live byte
    60     7        0       0      0  3.00 ##############################
   120    16        0       0      0  3.00 ##############################
   180    24        0       0      0  3.09 ###############################
   240    30        0       0      0  3.04 ##############################
   300    38        0       0      0  3.00 ##############################
   360    35        0       0      0  3.25 ################################
   420    32        0       0      0  3.34 #################################
   480    32        0       0      0  3.10 ###############################
   540    31        3       1      0  2.96 ##############################
   600    29       15       6      1  2.47 #########################
   790    28       25      13      1  1.71 #################

Space at the end, in bytes
  live data                  403  28 blocks
  extra copies                70  3 blocks not in a group
  parity                     201  13 groups, 8 narrow
  deleted but kept            16  1 hole
  stored                     690
  three copies would take  1,209
  saved                      519  42.9%

Traffic
  message    sent  lost  repeated  crashes  meaning
  offer       120    33         1        0  a block wants a group
  appoint      25     7         0        2  the matchmaker picks an encoder
  pin          51    17         0        3  the encoder asks for a block
  pinned       73    13         0        2  the keeper agrees, or asks for news
  refused       0     0         0        0  the keeper declines
  sealed       28     0         0        1  the parity is on disk
  discard     103    22         0        2  an extra copy may go
  discarded    80     2         2        0  it has gone
  sparse        0     0         0        0  a group has too many holes
  leave         1     0         0        0  a block gives up its seat
  left          1     0         0        0  the encoder notes the hole
  gone          8     1         0        1  a group has no parity any more
  unpinned      7     0         0        0  the keeper has heard that
  all         497    95         3       11
  Block bytes sent between racks to make parity: 111

Test recoveries: 16 drills, losing each rack in turn
  read from a surviving keeper           1,320
  recovered from an extra copy             333
  rebuilt from parity                      107
  lost or wrong                              0
  groups with two members on a rack          0
  members missing from an active parity      0

OK: every live block came back byte for byte in every drill.
