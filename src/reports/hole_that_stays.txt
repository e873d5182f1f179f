4 racks of 1 node, groups of 3 + 1 parity, seed 1
Until tick 1000, messages are lost (0%), repeated (0%) and late (0%)

Progress
   tick  live  grouped  groups  holes  stored per live byte
    100     2        0       0      0  3.00 ##############################
    200     4        0       0      0  3.00 ##############################
    300     6        3       1      0  2.67 ###########################
    400     6        5       2      1  1.83 ##################
    500     9        4       2      2  2.56 ##########################
    600     8        3       2      3  2.88 #############################
    700     7        2       1      1  2.71 ###########################
    800     6        2       1      1  2.67 ###########################
    900     4        2       1      1  2.50 #########################
  1,000     4        2       1      1  2.50 #########################
  2,594     4        4       3      1  2.00 ####################

Space at the end, in bytes
  live data                 4  4 blocks
  extra copies              0  0 blocks not in a group
  parity                    3  3 groups, 2 narrow
  deleted but kept          1  1 hole
  stored                    8
  three copies would take  12
  saved                     4  33.3%

Traffic
  message    sent  lost  repeated  crashes  meaning
  offer       145     0         0        0  a block wants a group
  appoint       4     0         0        0  the matchmaker picks an encoder
  pin           8     0         0        0  the encoder asks for a block
  pinned        8     0         0        0  the keeper agrees, or asks for news
  refused       0     0         0        0  the keeper declines
  sealed        8     0         0        0  the parity is on disk
  discard      24     0         0        0  an extra copy may go
  discarded    24     0         0        0  it has gone
  sparse        0     0         0        0  a group has too many holes
  leave         4     0         0        0  a block gives up its seat
  left          3     0         0        0  the encoder notes the hole
  gone          3     0         0        0  a group has no parity any more
  unpinned      3     0         0        0  the keeper has heard that
  all         234     0         0        0
  Block bytes sent between racks to make parity: 2

Test recoveries: 52 drills, losing each rack in turn
  read from a surviving keeper           702
  recovered from an extra copy           126
  rebuilt from parity                    108
  lost or wrong                            0
  groups with two members on a rack        0
  members missing from an active parity    0

OK: every live block came back byte for byte in every drill.
