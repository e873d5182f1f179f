8 racks of 3 nodes, groups of 5 + 1 parity, seed 1
Until tick 1, messages are lost (5%), repeated (2%) and late (2%)

Progress
  tick  live  grouped  groups  holes  stored per live byte
     1     0        0       0      0  -
    42     0        0       0      0  -

Space at the end, in bytes
  live data                0  0 blocks
  extra copies             0  0 blocks not in a group
  parity                   0  0 groups, 0 narrow
  deleted but kept         0  0 holes
  stored                   0
  three copies would take  0
  saved                    0

Traffic
  message    sent  lost  repeated  crashes  meaning
  offer         0     0         0        0  a block wants a group
  appoint       0     0         0        0  the matchmaker picks an encoder
  pin           0     0         0        0  the encoder asks for a block
  pinned        0     0         0        0  the keeper agrees, or asks for news
  refused       0     0         0        0  the keeper declines
  sealed        0     0         0        0  the parity is on disk
  discard       0     0         0        0  an extra copy may go
  discarded     0     0         0        0  it has gone
  sparse        0     0         0        0  a group has too many holes
  leave         0     0         0        0  a block gives up its seat
  left          0     0         0        0  the encoder notes the hole
  gone          0     0         0        0  a group has no parity any more
  unpinned      0     0         0        0  the keeper has heard that
  all           0     0         0        0
  Block bytes sent between racks to make parity: 0

Test recoveries: 1 drill, losing each rack in turn
  read from a surviving keeper           0
  recovered from an extra copy           0
  rebuilt from parity                    0
  lost or wrong                          0
  groups with two members on a rack      0
  members missing from an active parity  0

OK: every live block came back byte for byte in every drill.
