4 racks of 1 node, groups of 3 + 1 parity, seed 1
Until tick 1000, messages are lost (0%), repeated (0%) and late (0%)

Progress
   tick  live  grouped  groups  holes  stored per live byte
    100     2        0       0      0  3.00 ##############################
    200     4        0       0      0  3.00 ##############################
    300     6        3       1      0  2.67 ###########################
    400     6        5       2      1  1.83 ##################
    500     9        4       2      2  2.56 ##########################
    600     8        5       3      2  2.38 ########################
    700     7        5       3      1  2.14 #####################
    800     6        4       3      2  2.50 #########################
    900     4        3       3      2  2.75 ############################
  1,000     4        4       3      0  1.75 ##################
  1,041     4        4       3      0  1.75 ##################

Space at the end, in bytes
  live data                 4  4 blocks
  extra copies              0  0 blocks not in a group
  parity                    3  3 groups, 3 narrow
  deleted but kept          0  0 holes
  stored                    7
  three copies would take  12
  saved                     5  41.7%
  Most ticks that a deleted block stayed on disk: 190

Traffic
  message    sent  lost  repeated  crashes  meaning
  offer        49     0         0        0  a block wants a group
  appoint       7     0         0        0  the matchmaker picks an encoder
  pin          15     0         0        0  the encoder asks for a block
  pinned       15     0         0        0  the keeper agrees, or asks for news
  refused       0     0         0        0  the keeper declines
  sealed       15     0         0        0  the parity is on disk
  discard      24     0         0        0  an extra copy may go
  discarded    24     0         0        0  it has gone
  sparse       20     0         0        0  a group has too many holes
  leave        28     0         0        0  a block gives up its seat
  left          7     0         0        0  the encoder notes the hole
  gone         11     0         0        0  a group has no parity any more
  unpinned     11     0         0        0  the keeper has heard that
  all         226     0         0        0
  Block bytes sent between racks to make parity: 8

Test recoveries: 21 drills, losing each rack in turn
  read from a surviving keeper           330
  recovered from an extra copy            46
  rebuilt from parity                     64
  lost or wrong                            0
  groups with two members on a rack        0
  members missing from an active parity    0

OK: every live block came back byte for byte in every drill.
