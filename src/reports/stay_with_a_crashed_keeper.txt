3 racks of 1 node, groups of 2 + 1 parity, seed 327
Until tick 200, messages are lost (0%), repeated (0%) and late (0%)

Progress
  tick  live  grouped  groups  holes  stored per live byte
    20     0        0       0      0  -
    40     3        0       0      0  3.00 ##############################
    60     3        0       0      0  3.00 ##############################
    80     3        0       0      0  3.00 ##############################
   100     2        0       0      0  4.50 ########################################
   120     2        0       0      0  3.00 ##############################
   140     2        0       0      0  3.00 ##############################
   160     2        0       0      0  3.00 ##############################
   180     1        0       0      0  6.00 ########################################
   200     0        0       0      0  -
   246     0        0       0      0  -

Space at the end, in bytes
  live data                0  0 blocks
  extra copies             0  0 blocks not in a group
  parity                   0  0 groups, 0 narrow
  deleted but kept         0  0 holes
  stored                   0
  three copies would take  0
  saved                    0
  Most ticks that a deleted block stayed on disk: 58

Traffic
  message    sent  lost  repeated  crashes  meaning
  offer         0     0         0        0  a block wants a group
  appoint       0     0         0        0  the matchmaker picks an encoder
  pin           0     0         0        0  the encoder asks for a block
  pinned        0     0         0        0  the keeper agrees, or asks for news
  refused       0     0         0        0  the keeper declines
  sealed        0     0         0        0  the parity is on disk
  discard       7     0         0        2  an extra copy may go
  discarded     6     0         0        0  it has gone
  sparse        0     0         0        0  a group has too many holes
  leave         0     0         0        0  a block gives up its seat
  left          0     0         0        0  the encoder notes the hole
  gone          0     0         0        0  a group has no parity any more
  unpinned      0     0         0        0  the keeper has heard that
  all          13     0         0        2
  Block bytes sent between racks to make parity: 0

Test recoveries: 5 drills, losing each rack in turn
  read from a surviving keeper           14
  recovered from an extra copy            7
  rebuilt from parity                     0
  lost or wrong                           0
  groups with two members on a rack       0
  members missing from an active parity   0

OK: every live block came back byte for byte in every drill.
