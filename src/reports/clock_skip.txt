4 racks of 1 node, groups of 3 + 1 parity, seed 1
Until tick 1000, messages are lost (0%), repeated (0%) and late (0%)

Progress
           tick  live  grouped  groups  holes  stored per live byte
            100     2        0       0      0  3.00 ##############################
            200     4        0       0      0  3.00 ##############################
            300     7        0       0      0  3.00 ##############################
            400     8        0       0      0  3.00 ##############################
            500    12        0       0      0  3.00 ##############################
            600    12        0       0      0  3.00 ##############################
            700    12        0       0      0  3.00 ##############################
            800    12        0       0      0  3.00 ##############################
            900    12        0       0      0  3.00 ##############################
          1,000    12        0       0      0  3.00 ##############################
  1,000,000,754    12       12       7      0  1.58 ################

Space at the end, in bytes
  live data                12  12 blocks
  extra copies              0  0 blocks not in a group
  parity                    7  7 groups, 5 narrow
  deleted but kept          0  0 holes
  stored                   19
  three copies would take  36
  saved                    17  47.2%

Traffic
  message    sent  lost  repeated  crashes  meaning
  offer        44     0         0        0  a block wants a group
  appoint       7     0         0        0  the matchmaker picks an encoder
  pin          12     0         0        0  the encoder asks for a block
  pinned       12     0         0        0  the keeper agrees, or asks for news
  refused       0     0         0        0  the keeper declines
  sealed       12     0         0        0  the parity is on disk
  discard      24     0         0        0  an extra copy may go
  discarded    24     0         0        0  it has gone
  sparse        0     0         0        0  a group has too many holes
  leave         0     0         0        0  a block gives up its seat
  left          0     0         0        0  the encoder notes the hole
  gone          0     0         0        0  a group has no parity any more
  unpinned      0     0         0        0  the keeper has heard that
  all         135     0         0        0
  Block bytes sent between racks to make parity: 4

Test recoveries: 36 drills, losing each rack in turn
  read from a surviving keeper           1,107
  recovered from an extra copy             275
  rebuilt from parity                       94
  lost or wrong                              0
  groups with two members on a rack          0
  members missing from an active parity      0

OK: every live block came back byte for byte in every drill.
