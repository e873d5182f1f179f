4 racks of 1 node, groups of 3 + 1 parity, seed 1
Until tick 1000, messages are lost (0%), repeated (0%) and late (0%)

Progress
   tick  live  grouped  groups  holes  stored per live byte
    100     2        0       0      0  3.00 ##############################
    200     4        0       0      0  3.00 ##############################
    300     6        3       1      0  2.67 ###########################
    400     7        5       2      0  1.86 ###################
    500    10        4       2      1  2.50 #########################
    600     9        6       2      0  1.89 ###################
    700     8        6       3      1  2.00 ####################
    800     7        7       4      1  1.71 #################
    900     5        5       3      2  2.00 ####################
  1,000     5        5       3      2  2.00 ####################
  1,041     5        5       3      2  2.00 ####################

Space at the end, in bytes
  live data                 5  5 blocks
  extra copies              0  0 blocks not in a group
  parity                    3  3 groups, 1 narrow
  deleted but kept          2  2 holes
  stored                   10
  three copies would take  15
  saved                     5  33.3%

Traffic
  message    sent  lost  repeated  crashes  meaning
  offer        39     0         0        0  a block wants a group
  appoint       6     0         0        0  the matchmaker picks an encoder
  pin          11     0         0        0  the encoder asks for a block
  pinned       11     0         0        0  the keeper agrees, or asks for news
  refused       0     0         0        0  the keeper declines
  sealed       11     0         0        0  the parity is on disk
  discard      24     0         0        0  an extra copy may go
  discarded    24     0         0        0  it has gone
  sparse        1     0         0        0  a group has too many holes
  leave         6     0         0        0  a block gives up its seat
  left          3     0         0        0  the encoder notes the hole
  gone          4     0         0        0  a group has no parity any more
  unpinned      4     0         0        0  the keeper has heard that
  all         144     0         0        0
  Block bytes sent between racks to make parity: 2

Test recoveries: 21 drills, losing each rack in turn
  read from a surviving keeper           375
  recovered from an extra copy            43
  rebuilt from parity                     82
  lost or wrong                            0
  groups with two members on a rack        0
  members missing from an active parity    0

OK: every live block came back byte for byte in every drill.
