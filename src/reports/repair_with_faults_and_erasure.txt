5 racks of 2 nodes, groups of 4 + 1 parity, seed 1
Until tick 1500, messages are lost (5%), repeated (2%) and late (2%)

Progress
   tick  live  grouped  groups  holes  stored per live byte
    150    12        0       0      0  3.00 ##############################
    300    31        0       0      0  3.00 ##############################
    450    57        0       0      0  3.00 ##############################
    600    67        3       2      0  3.02 ##############################
    750    90       11       4      0  2.89 #############################
    900    84       17       6      2  2.89 #############################
  1,050    79       38      14      3  2.01 ####################
  1,200    77       52      23      4  1.87 ###################
  1,350    75       58      30      5  1.79 ##################
  1,500    73       56      30      7  1.84 ##################
  2,037    73       67      38      0  1.67 #################

Space at the end, in bytes
  live data                1,084  73 blocks
  extra copies               150  6 blocks not in a group
  parity                     579  38 groups, 37 narrow
  deleted but kept             0  0 holes
  stored                   1,813
  three copies would take  3,252
  saved                    1,439  44.2%
  Most ticks that a deleted block stayed on disk: 745

Traffic
  message     sent  lost  repeated  crashes  meaning
  offer        585   212        10        4  a block wants a group
  appoint       92    33         0        4  the matchmaker picks an encoder
  pin          169    56         3        5  the encoder asks for a block
  pinned       239    37         3        4  the keeper agrees, or asks for news
  refused        4     1         0        1  the keeper declines
  sealed       113    16         3        6  the parity is on disk
  discard      800   479         6        3  an extra copy may go
  discarded    204     8         3        2  it has gone
  sparse       155    55         2        2  a group has too many holes
  leave        132    25         1        8  a block gives up its seat
  left          16     1         0        0  the encoder notes the hole
  gone          45     4         0        1  a group has no parity any more
  unpinned      40     2         0        2  the keeper has heard that
  survey        39    20         2        2  a replacement asks what it had
  inventory     20     0         0        0  another node tells it
  fetch         25     0         0        0  the replacement asks for a block
  fetched       25     0         0        0  a node sends its copy
  rebuild        3     0         0        0  a block with no copy needs a parity
  encoded        3     0         0        0  the encoder sends it
  all        2,709   949        33       44
  Block bytes sent between racks to make parity: 725

Rack 2 was lost at tick 900 and replaced at tick 1,400
  bytes destroyed                730
  blocks exposed by the loss      15
  block bytes sent for repair    425
  repair ended at tick         1,545

Test recoveries: 43 drills, losing each rack in turn
  read from a surviving keeper           11,290
  recovered from an extra copy            2,370
  rebuilt from parity                     1,217
  lost or wrong                               0
  groups with two members on a rack           0
  members missing from an active parity       0

OK: every live block came back byte for byte in every drill.
