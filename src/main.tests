// These tests run the real main on a simulated machine.
import server/scenarios { CommandResult, run_command, start_command }

fn with_tool(scene: fn()) { scenarios.run(main, autostart: false, scene) }

const small_run = "--blocks 20 --block-size 16 --ticks 400"

test "a run reports space, traffic and recoveries, and its seed decides it" with scenarios {
  with_tool(() => {
    result = run_command(small_run)
    expect result.exit_code == 0 and result.stderr == ""
    expect ["saved", "Traffic", "rebuilt from parity", "\nOK: "].all(
      part => result.stdout.contains(part)
    )
    expect run_command(small_run) == result
    expect run_command("{small_run} --seed 2").stdout.lines()[3..] != result.stdout.lines()[3..]
  })
}

// No two values are the same, and none is a default, so an option that goes astray shows.
test "each option sets its own part of the run" with scenarios {
  arguments = "--seed 7 --racks 6 --nodes 2 --width 4 --blocks 50 --block-size 9 --ticks 500"
    + " --hot 15 --delete 45 --cold-after 35 --patience 90 --regroup-at 26"
    + " --loss 11 --repeat 22 --late 33 --crashes 13 --drill-every 70"
  scenario = Scenario {
    seed: 7,
    policy: Policy {
      racks: 6,
      nodes_per_rack: 2,
      width: 4,
      cold_after: 35,
      patience: 90,
      regroup_at: 26,
    },
    workload: Workload { blocks: 50, block_size: 9, ticks: 500, hot: 15, deleted: 45 },
    faults: Faults { loss: 11, repeat: 22, late: 33 },
    crashes: 13,
    drill_every: 70,
  }

  with_tool(() => {
    result = run_command(arguments)
    expect result == CommandResult { stdout: report.render(scenario, scenario.run()) }
    expect result.stdout.lines()[..2] == [
      "6 racks of 2 nodes, groups of 4 + 1 parity, seed 7",
      "Until tick 500, messages are lost (11%), repeated (22%) and late (33%)",
    ]
  })
}

test "an empty archive saves nothing" with scenarios {
  with_tool(() => {
    result = run_command("--blocks 0 --ticks 1")
    expect result.exit_code == 0 and result.stdout.contains("  saved                    0\n")
  })
}

test "options that can't work are refused" with scenarios {
  (arguments, reason) = each(
    ("--racks 2 --width 1", "--racks must be at least 3"),
    ("--racks 5 --width 5", "--width must be below --racks"),
    ("--loss 101", "must be from 0 to 100"),
    ("--regroup-at 0", "must be from 1 to 100"),
    ("--drill-every 0", "--drill-every"),
    ("--blocks -1", "--blocks"),
    ("--lose-rack 9 --lose-at 100", "--lose-rack must be"),
    ("--lose-rack 0 --lose-at 100", "--lose-rack"),
    ("--lose-rack 8 --lose-at 2000", "--lose-at must be"),
    ("--lose-rack 8 --lose-at -1", "--lose-at"),
    ("--lose-rack 1 --replace-after 50", "needs --lose-at"),
    ("--lose-at 1", "needs --lose-rack"),
    ("--replace-after 100", "--replace-after needs --lose-rack and --lose-at"),
    ("--lose-rack 1 --lose-at 1 --replace-after -1", "--replace-after"),
    ("--lose-rack 1 --lose-at 1 --replace-after 1000000001", "--replace-after"),
    ("--erase-after -1", "--erase-after"),
    ("--erase-after 1000000001", "--erase-after"),
    ("--erase-after soon", "--erase-after"),
  )
  with_tool(() => {
    result = run_command(arguments)
    expect result is CommandResult { exit_code: 2, stdout: "", .. }
      and result.stderr.contains(reason)
  })
}

test "a report that can't be written fails the command" with scenarios {
  with_tool(() => {
    process = start_command(small_run)
    process.close_output()
    expect process.wait_for_exit(1m) == 3
  })
}

test "a run with no loss prints what it did before a rack could be lost" with scenarios {
  arguments = "--racks 4 --nodes 2 --width 3 --blocks 40 --block-size 16 --ticks 600 --crashes 20"
  with_tool(() => {
    expect run_command(arguments).stdout == """
      4 racks of 2 nodes, groups of 3 + 1 parity, seed 1
      Until tick 600, messages are lost (5%), repeated (2%) and late (2%)

      Progress
        tick  live  grouped  groups  holes  stored per live byte
          60     7        0       0      0  3.00 ##############################
         120    16        0       0      0  3.00 ##############################
         180    24        0       0      0  3.09 ###############################
         240    30        0       0      0  3.04 ##############################
         300    38        0       0      0  3.00 ##############################
         360    35        0       0      0  3.25 ################################
         420    32        0       0      0  3.34 #################################
         480    32        0       0      0  3.10 ###############################
         540    31        3       1      0  2.96 ##############################
         600    29       15       6      1  2.47 #########################
         790    28       25      13      1  1.71 #################

      Space at the end, in bytes
        live data                  403  28 blocks
        extra copies                70  3 blocks not in a group
        parity                     201  13 groups, 8 narrow
        deleted but kept            16  1 hole
        stored                     690
        three copies would take  1,209
        saved                      519  42.9%

      Traffic
        message    sent  lost  repeated  crashes  meaning
        offer       120    33         1        0  a block wants a group
        appoint      25     7         0        2  the matchmaker picks an encoder
        pin          51    17         0        3  the encoder asks for a block
        pinned       73    13         0        2  the keeper agrees, or asks for news
        refused       0     0         0        0  the keeper declines
        sealed       28     0         0        1  the parity is on disk
        discard     103    22         0        2  an extra copy may go
        discarded    80     2         2        0  it has gone
        sparse        0     0         0        0  a group has too many holes
        leave         1     0         0        0  a block gives up its seat
        left          1     0         0        0  the encoder notes the hole
        gone          8     1         0        1  a group has no parity any more
        unpinned      7     0         0        0  the keeper has heard that
        all         497    95         3       11
        Block bytes sent between racks to make parity: 111

      Test recoveries: 16 drills, losing each rack in turn
        read from a surviving keeper           1,320
        recovered from an extra copy             333
        rebuilt from parity                      107
        lost or wrong                              0
        groups with two members on a rack          0
        members missing from an active parity      0

      OK: every live block came back byte for byte in every drill.

      """
  })
}

// Returns the report of a run that has to pass.
fn report_of(arguments: Str) -> Text {
  result = run_command(arguments)
  expect result.exit_code == 0 and result.stderr == ""
  result.stdout
}

// The first number in the row with this label.
fn figure(printed: Str, label: Str) -> Int {
  row = printed.lines().filter_map(line => line.strip_prefix("  {label}  ")).last()
    else panic("no such row")
  row.trim().cut(' ').0.replace(",", "").to_int() else panic("not a number")
}

// Bytes destroyed, blocks exposed, and bytes sent for repair.
fn price(printed: Str) -> List<Int> {
  labels = ["bytes destroyed", "blocks exposed by the loss", "block bytes sent for repair"]
  labels.map(label => figure(printed, label))
}

fn calm_report(seed: Int, rack: Int, arguments: Str) -> Text {
  printed = report_of(
    "--racks 3 --nodes 1 --block-size 1 --delete 0 --loss 0 --repeat 0 --late 0 --crashes 0"
      + " --lose-at 1500 --seed {seed} --lose-rack {rack} {arguments}"
  )
  expect printed.contains("\n\nRack {rack} was lost at tick 1,500 and replaced at tick 1,600\n")
  expect printed.lines()
    .filter(line => line.starts_with("Rack") or line.starts_with("Test"))[0]
    .starts_with("Rack")
  expect 1600 <= figure(printed, "repair ended at tick") < 2000
  printed
}

test "hot blocks get their three copies back, and each byte is sent once" with scenarios {
  seed = each(1..=5)
  with_tool(() => {
    printed = calm_report(seed, 1, "--width 2 --blocks 100 --hot 100")
    expect price(printed) == [100, 0, 100]
    expect figure(printed, "stored") == 300 and printed.contains("0 groups, 0 narrow")
    expect figure(printed, "fetched") == 100 and figure(printed, "encoded") == 0
  })
}

test "a block in a group of one is exposed by the loss of either of its racks" with scenarios {
  seed = each(1..=5)
  with_tool(() => {
    reports = [1, 2, 3].map(rack => calm_report(seed, rack, "--width 2 --blocks 1 --hot 0"))
    expect reports.map(printed => price(printed)).sorted() == [[0, 0, 0], [1, 1, 1], [1, 1, 1]]
    expect reports.all(printed => figure(printed, "stored") == 2)
  })
}

test "a loss in a storm leaves nothing behind once all is deleted" with scenarios {
  set_time_limit(120s)
  arguments = "--blocks 300 --delete 100 --loss 40 --late 30 --crashes 500 --drill-every 1"
    + " --lose-rack 8 --lose-at 1200 --replace-after 0 --seed {each(1, 2)}"
  with_tool(() => expect figure(report_of(arguments), "stored") == 0)
}

test "a run waits for a rack that's replaced long after the faults stop" with scenarios {
  set_time_limit(120s)
  with_tool(() => {
    printed = report_of("--lose-rack 3 --lose-at 700 --replace-after 5000")
    expect printed.contains("Rack 3 was lost at tick 700 and replaced at tick 5,700\n")
    expect figure(printed, "repair ended at tick") >= 5700

    unharmed = report_of("")
    for row in ["live data", "extra copies"] {
      expect figure(printed, row) == figure(unharmed, row)
    }
  })
}

test "a stay runs from the tick of the deletion to that in which the last copy goes"
    with scenarios {
  arguments = "--racks 3 --nodes 1 --width 2 --blocks 1 --block-size 1 --ticks 10 --hot 100"
    + " --delete 100 --loss 0 --repeat 0 --late 0 --crashes 0 --erase-after 30"
  with_tool(() => {
    expect report_of(arguments) == """
      3 racks of 1 node, groups of 2 + 1 parity, seed 1
      Until tick 10, messages are lost (0%), repeated (0%) and late (0%)

      Progress
        tick  live  grouped  groups  holes  stored per live byte
           1     0        0       0      0  -
           2     0        0       0      0  -
           3     0        0       0      0  -
           4     1        0       0      0  3.00 ##############################
           5     0        0       0      0  -
           6     0        0       0      0  -
           7     0        0       0      0  -
           8     0        0       0      0  -
           9     0        0       0      0  -
          10     0        0       0      0  -
          67     0        0       0      0  -

      Space at the end, in bytes
        live data                0  0 blocks
        extra copies             0  0 blocks not in a group
        parity                   0  0 groups, 0 narrow
        deleted but kept         0  0 holes
        stored                   0
        three copies would take  0
        saved                    0
        Most ticks that a deleted block stayed on disk: 22

      Traffic
        message    sent  lost  repeated  crashes  meaning
        offer         0     0         0        0  a block wants a group
        appoint       0     0         0        0  the matchmaker picks an encoder
        pin           0     0         0        0  the encoder asks for a block
        pinned        0     0         0        0  the keeper agrees, or asks for news
        refused       0     0         0        0  the keeper declines
        sealed        0     0         0        0  the parity is on disk
        discard       2     0         0        0  an extra copy may go
        discarded     2     0         0        0  it has gone
        sparse        0     0         0        0  a group has too many holes
        leave         0     0         0        0  a block gives up its seat
        left          0     0         0        0  the encoder notes the hole
        gone          0     0         0        0  a group has no parity any more
        unpinned      0     0         0        0  the keeper has heard that
        all           4     0         0        0
        Block bytes sent between racks to make parity: 0

      Test recoveries: 2 drills, losing each rack in turn
        read from a surviving keeper           0
        recovered from an extra copy           0
        rebuilt from parity                    0
        lost or wrong                          0
        groups with two members on a rack      0
        members missing from an active parity  0

      OK: every live block came back byte for byte in every drill.

      """
  })
}

test "a run whose deleted blocks all go before their time only gains a line" with scenarios {
  arguments = "--racks 4 --nodes 2 --width 3 --blocks 40 --block-size 16 --ticks 600 --hot 100"
    + " --delete 50 --loss 30 --crashes 20 --erase-after 1000000000"
  with_tool(() => {
    expect report_of(arguments) == """
      4 racks of 2 nodes, groups of 3 + 1 parity, seed 1
      Until tick 600, messages are lost (30%), repeated (2%) and late (2%)

      Progress
        tick  live  grouped  groups  holes  stored per live byte
          60     7        0       0      0  3.00 ##############################
         120    16        0       0      0  3.00 ##############################
         180    24        0       0      0  3.13 ###############################
         240    29        0       0      0  3.16 ################################
         300    37        0       0      0  3.03 ##############################
         360    35        0       0      0  3.09 ###############################
         420    32        0       0      0  3.20 ################################
         480    30        0       0      0  3.17 ################################
         540    29        0       0      0  3.00 ##############################
         600    27        0       0      0  3.22 ################################
         646    26        0       0      0  3.00 ##############################

      Space at the end, in bytes
        live data                  416  26 blocks
        extra copies               832  26 blocks not in a group
        parity                       0  0 groups, 0 narrow
        deleted but kept             0  0 holes
        stored                   1,248
        three copies would take  1,248
        saved                        0  0.0%
        Most ticks that a deleted block stayed on disk: 125

      Traffic
        message    sent  lost  repeated  crashes  meaning
        offer         0     0         0        0  a block wants a group
        appoint       0     0         0        0  the matchmaker picks an encoder
        pin           0     0         0        0  the encoder asks for a block
        pinned        0     0         0        0  the keeper agrees, or asks for news
        refused       0     0         0        0  the keeper declines
        sealed        0     0         0        0  the parity is on disk
        discard      49    16         0        2  an extra copy may go
        discarded    32     4         0        1  it has gone
        sparse        0     0         0        0  a group has too many holes
        leave         0     0         0        0  a block gives up its seat
        left          0     0         0        0  the encoder notes the hole
        gone          0     0         0        0  a group has no parity any more
        unpinned      0     0         0        0  the keeper has heard that
        all          81    20         0        3
        Block bytes sent between racks to make parity: 0

      Test recoveries: 13 drills, losing each rack in turn
        read from a surviving keeper           1,032
        recovered from an extra copy             344
        rebuilt from parity                        0
        lost or wrong                              0
        groups with two members on a rack          0
        members missing from an active parity      0

      OK: every live block came back byte for byte in every drill.

      """
  })
}

test "a stay goes on while a rack is down, and a repeated deletion doesn't restart it"
    with scenarios {
  arguments = "--racks 3 --nodes 1 --width 2 --blocks 12 --block-size 1 --ticks 100 --hot 100"
    + " --delete 100 --loss 0 --repeat 0 --late 0 --crashes 0 --lose-rack 1 --lose-at 79"
    + " --replace-after 1200 --erase-after 2000"
  with_tool(() => {
    expect report_of(arguments) == """
      3 racks of 1 node, groups of 2 + 1 parity, seed 1
      Until tick 100, messages are lost (0%), repeated (0%) and late (0%)

      Progress
         tick  live  grouped  groups  holes  stored per live byte
           10     2        0       0      0  3.00 ##############################
           20     4        0       0      0  3.00 ##############################
           30     7        0       0      0  3.00 ##############################
           40     8        0       0      0  3.00 ##############################
           50    11        0       0      0  3.00 ##############################
           60     8        0       0      0  4.13 ########################################
           70     7        0       0      0  3.43 ##################################
           80     4        0       0      0  4.00 ########################################
           90     4        0       0      0  3.75 ######################################
          100     2        0       0      0  7.50 ########################################
        1,347     0        0       0      0  -

      Space at the end, in bytes
        live data                0  0 blocks
        extra copies             0  0 blocks not in a group
        parity                   0  0 groups, 0 narrow
        deleted but kept         0  0 holes
        stored                   0
        three copies would take  0
        saved                    0
        Most ticks that a deleted block stayed on disk: 1,241

      Traffic
        message    sent  lost  repeated  crashes  meaning
        offer         0     0         0        0  a block wants a group
        appoint       0     0         0        0  the matchmaker picks an encoder
        pin           0     0         0        0  the encoder asks for a block
        pinned        0     0         0        0  the keeper agrees, or asks for news
        refused       0     0         0        0  the keeper declines
        sealed        0     0         0        0  the parity is on disk
        discard     205   178         0        0  an extra copy may go
        discarded    24     0         0        0  it has gone
        sparse        0     0         0        0  a group has too many holes
        leave         0     0         0        0  a block gives up its seat
        left          0     0         0        0  the encoder notes the hole
        gone          0     0         0        0  a group has no parity any more
        unpinned      0     0         0        0  the keeper has heard that
        survey        2     0         0        0  a replacement asks what it had
        inventory     2     0         0        0  another node tells it
        fetch         0     0         0        0  the replacement asks for a block
        fetched       0     0         0        0  a node sends its copy
        rebuild       0     0         0        0  a block with no copy needs a parity
        encoded       0     0         0        0  the encoder sends it
        all         233   178         0        0
        Block bytes sent between racks to make parity: 0

      Rack 1 was lost at tick 79 and replaced at tick 1,279
        bytes destroyed                  8
        blocks exposed by the loss       0
        block bytes sent for repair      0
        repair ended at tick         1,283

      Test recoveries: 29 drills, losing each rack in turn
        read from a surviving keeper            28
        recovered from an extra copy           213
        rebuilt from parity                      0
        lost or wrong                            0
        groups with two members on a rack        0
        members missing from an active parity    0

      OK: every live block came back byte for byte in every drill.

      """
  })
}

test "the longest stay is 0 if nothing was deleted" with scenarios {
  arguments = "--racks 4 --nodes 2 --width 3 --blocks 40 --block-size 16 --ticks 600 --delete 0"
    + " --crashes 20 --erase-after 0"
  with_tool(() => {
    expect report_of(arguments) == """
      4 racks of 2 nodes, groups of 3 + 1 parity, seed 1
      Until tick 600, messages are lost (5%), repeated (2%) and late (2%)

      Progress
        tick  live  grouped  groups  holes  stored per live byte
          60     7        0       0      0  3.00 ##############################
         120    16        0       0      0  3.00 ##############################
         180    25        0       0      0  3.00 ##############################
         240    31        0       0      0  3.00 ##############################
         300    40        0       0      0  3.00 ##############################
         360    40        0       0      0  3.00 ##############################
         420    40        0       0      0  3.00 ##############################
         480    40        6       2      0  2.95 ##############################
         540    40       15       5      0  2.33 #######################
         600    40       27       9      0  1.88 ###################
         794    40       37      15      0  1.56 ################

      Space at the end, in bytes
        live data                  595  40 blocks
        extra copies                96  3 blocks not in a group
        parity                     238  15 groups, 6 narrow
        deleted but kept             0  0 holes
        stored                     929
        three copies would take  1,785
        saved                      856  48.0%
        Most ticks that a deleted block stayed on disk: 0

      Traffic
        message    sent  lost  repeated  crashes  meaning
        offer       128    31         2        1  a block wants a group
        appoint      25     5         0        2  the matchmaker picks an encoder
        pin          60     9         1        2  the encoder asks for a block
        pinned      111    36         1        4  the keeper agrees, or asks for news
        refused       3     1         0        1  the keeper declines
        sealed       47     6         0        1  the parity is on disk
        discard      94    14         0        2  an extra copy may go
        discarded    79     3         0        0  it has gone
        sparse        0     0         0        0  a group has too many holes
        leave         0     0         0        0  a block gives up its seat
        left          0     0         0        0  the encoder notes the hole
        gone         11     2         0        1  a group has no parity any more
        unpinned      9     1         0        0  the keeper has heard that
        all         567   108         4       14
        Block bytes sent between racks to make parity: 218

      Test recoveries: 16 drills, losing each rack in turn
        read from a surviving keeper           1,614
        recovered from an extra copy             353
        rebuilt from parity                      185
        lost or wrong                              0
        groups with two members on a rack          0
        members missing from an active parity      0

      OK: every live block came back byte for byte in every drill.

      """
  })
}

test "the default run's holes are erased when their time is up" with scenarios {
  set_time_limit(120s)
  with_tool(() => {
    printed = report_of("--erase-after 3000")
    expect figure(printed, "deleted but kept") == 0 and printed.contains("  0 holes\n")
    expect printed.contains("\n  Most ticks that a deleted block stayed on disk: 3,")
    expect figure(printed, "live data") == figure(report_of(""), "live data")
  })
}

test "a stay includes the wait for a keeper whose rack is lost" with scenarios {
  arguments = "--loss 0 --repeat 0 --late 0 --crashes 0 --racks 3 --nodes 1 --width 2 --blocks 1"
    + " --ticks 1000 --hot 100 --delete 100 --erase-after 0 --lose-rack 1 --lose-at 400"
    + " --replace-after 50000"
  with_tool(() => {
    expect report_of(arguments) == """
      3 racks of 1 node, groups of 2 + 1 parity, seed 1
      Until tick 1000, messages are lost (0%), repeated (0%) and late (0%)

      Progress
          tick  live  grouped  groups  holes  stored per live byte
           100     0        0       0      0  -
           200     0        0       0      0  -
           300     1        0       0      0  3.00 ##############################
           400     1        0       0      0  3.00 ##############################
           500     1        0       0      0  2.00 ####################
           600     1        0       0      0  2.00 ####################
           700     1        0       0      0  2.00 ####################
           800     1        0       0      0  2.00 ####################
           900     1        0       0      0  2.00 ####################
         1,000     1        0       0      0  2.00 ####################
        50,465     0        0       0      0  -

      Space at the end, in bytes
        live data                0  0 blocks
        extra copies             0  0 blocks not in a group
        parity                   0  0 groups, 0 narrow
        deleted but kept         0  0 holes
        stored                   0
        three copies would take  0
        saved                    0
        Most ticks that a deleted block stayed on disk: 49,806

      Traffic
        message    sent  lost  repeated  crashes  meaning
        offer         0     0         0        0  a block wants a group
        appoint       0     0         0        0  the matchmaker picks an encoder
        pin           0     0         0        0  the encoder asks for a block
        pinned        0     0         0        0  the keeper agrees, or asks for news
        refused       0     0         0        0  the keeper declines
        sealed        0     0         0        0  the parity is on disk
        discard       2     0         0        0  an extra copy may go
        discarded     2     0         0        0  it has gone
        sparse        0     0         0        0  a group has too many holes
        leave         0     0         0        0  a block gives up its seat
        left          0     0         0        0  the encoder notes the hole
        gone          0     0         0        0  a group has no parity any more
        unpinned      0     0         0        0  the keeper has heard that
        survey        2     0         0        0  a replacement asks what it had
        inventory     2     0         0        0  another node tells it
        fetch         0     0         0        0  the replacement asks for a block
        fetched       0     0         0        0  a node sends its copy
        rebuild       0     0         0        0  a block with no copy needs a parity
        encoded       0     0         0        0  the encoder sends it
        all           8     0         0        0
        Block bytes sent between racks to make parity: 0

      Rack 1 was lost at tick 400 and replaced at tick 50,400
        bytes destroyed               1,024
        blocks exposed by the loss        0
        block bytes sent for repair       0
        repair ended at tick         50,403

      Test recoveries: 1,012 drills, losing each rack in turn
        read from a surviving keeper               6
        recovered from an extra copy           4,007
        rebuilt from parity                        0
        lost or wrong                              0
        groups with two members on a rack          0
        members missing from an active parity      0

      OK: every live block came back byte for byte in every drill.

      """
  })
}

test "a stay includes the wait for a keeper that has crashed" with scenarios {
  arguments = "--seed 327 --racks 3 --nodes 1 --width 2 --blocks 3 --block-size 1 --ticks 200"
    + " --hot 100 --delete 100 --loss 0 --repeat 0 --late 0 --crashes 20 --erase-after 0"
  with_tool(() => {
    expect report_of(arguments) == """
      3 racks of 1 node, groups of 2 + 1 parity, seed 327
      Until tick 200, messages are lost (0%), repeated (0%) and late (0%)

      Progress
        tick  live  grouped  groups  holes  stored per live byte
          20     0        0       0      0  -
          40     3        0       0      0  3.00 ##############################
          60     3        0       0      0  3.00 ##############################
          80     3        0       0      0  3.00 ##############################
         100     2        0       0      0  4.50 ########################################
         120     2        0       0      0  3.00 ##############################
         140     2        0       0      0  3.00 ##############################
         160     2        0       0      0  3.00 ##############################
         180     1        0       0      0  6.00 ########################################
         200     0        0       0      0  -
         246     0        0       0      0  -

      Space at the end, in bytes
        live data                0  0 blocks
        extra copies             0  0 blocks not in a group
        parity                   0  0 groups, 0 narrow
        deleted but kept         0  0 holes
        stored                   0
        three copies would take  0
        saved                    0
        Most ticks that a deleted block stayed on disk: 58

      Traffic
        message    sent  lost  repeated  crashes  meaning
        offer         0     0         0        0  a block wants a group
        appoint       0     0         0        0  the matchmaker picks an encoder
        pin           0     0         0        0  the encoder asks for a block
        pinned        0     0         0        0  the keeper agrees, or asks for news
        refused       0     0         0        0  the keeper declines
        sealed        0     0         0        0  the parity is on disk
        discard       7     0         0        2  an extra copy may go
        discarded     6     0         0        0  it has gone
        sparse        0     0         0        0  a group has too many holes
        leave         0     0         0        0  a block gives up its seat
        left          0     0         0        0  the encoder notes the hole
        gone          0     0         0        0  a group has no parity any more
        unpinned      0     0         0        0  the keeper has heard that
        all          13     0         0        2
        Block bytes sent between racks to make parity: 0

      Test recoveries: 5 drills, losing each rack in turn
        read from a surviving keeper           14
        recovered from an extra copy            7
        rebuilt from parity                     0
        lost or wrong                           0
        groups with two members on a rack       0
        members missing from an active parity   0

      OK: every live block came back byte for byte in every drill.

      """
  })
}

test "a stay that ends with a rack's loss isn't lengthened by the repeated deletion"
    with scenarios {
  arguments = "--loss 0 --repeat 0 --late 0 --crashes 0 --racks 3 --nodes 1 --width 2 --blocks 1"
    + " --ticks 1000 --hot 100 --delete 100 --erase-after 0 --lose-rack 1 --lose-at 626"
    + " --replace-after 500"
  with_tool(() => {
    expect report_of(arguments) == """
      3 racks of 1 node, groups of 2 + 1 parity, seed 1
      Until tick 1000, messages are lost (0%), repeated (0%) and late (0%)

      Progress
         tick  live  grouped  groups  holes  stored per live byte
          100     0        0       0      0  -
          200     0        0       0      0  -
          300     1        0       0      0  3.00 ##############################
          400     1        0       0      0  3.00 ##############################
          500     1        0       0      0  3.00 ##############################
          600     1        0       0      0  3.00 ##############################
          700     0        0       0      0  -
          800     0        0       0      0  -
          900     0        0       0      0  -
        1,000     0        0       0      0  -
        1,185     0        0       0      0  -

      Space at the end, in bytes
        live data                0  0 blocks
        extra copies             0  0 blocks not in a group
        parity                   0  0 groups, 0 narrow
        deleted but kept         0  0 holes
        stored                   0
        three copies would take  0
        saved                    0
        Most ticks that a deleted block stayed on disk: 9

      Traffic
        message    sent  lost  repeated  crashes  meaning
        offer         0     0         0        0  a block wants a group
        appoint       0     0         0        0  the matchmaker picks an encoder
        pin           0     0         0        0  the encoder asks for a block
        pinned        0     0         0        0  the keeper agrees, or asks for news
        refused       0     0         0        0  the keeper declines
        sealed        0     0         0        0  the parity is on disk
        discard       2     0         0        0  an extra copy may go
        discarded     2     1         0        0  it has gone
        sparse        0     0         0        0  a group has too many holes
        leave         0     0         0        0  a block gives up its seat
        left          0     0         0        0  the encoder notes the hole
        gone          0     0         0        0  a group has no parity any more
        unpinned      0     0         0        0  the keeper has heard that
        survey        2     0         0        0  a replacement asks what it had
        inventory     2     0         0        0  another node tells it
        fetch         0     0         0        0  the replacement asks for a block
        fetched       0     0         0        0  a node sends its copy
        rebuild       0     0         0        0  a block with no copy needs a parity
        encoded       0     0         0        0  the encoder sends it
        all           8     1         0        0
        Block bytes sent between racks to make parity: 0

      Rack 1 was lost at tick 626 and replaced at tick 1,126
        bytes destroyed              1,024
        blocks exposed by the loss       0
        block bytes sent for repair      0
        repair ended at tick         1,143

      Test recoveries: 26 drills, losing each rack in turn
        read from a surviving keeper           14
        recovered from an extra copy            7
        rebuilt from parity                     0
        lost or wrong                           0
        groups with two members on a rack       0
        members missing from an active parity   0

      OK: every live block came back byte for byte in every drill.

      """
  })
}

test "blocks that are exposed after the loss's drill are counted as the replacement comes"
    with scenarios {
  arguments = "--loss 0 --repeat 0 --late 0 --crashes 0 --racks 3 --nodes 1 --width 2 --blocks 2"
    + " --block-size 1 --hot 0 --cold-after 0 --lose-rack 1 --replace-after 200"
    + " --ticks 80 --delete 0 --lose-at 69 --drill-every 1000000000"
  with_tool(() => {
    expect report_of(arguments) == """
      3 racks of 1 node, groups of 2 + 1 parity, seed 1
      Until tick 80, messages are lost (0%), repeated (0%) and late (0%)

      Progress
        tick  live  grouped  groups  holes  stored per live byte
           8     0        0       0      0  -
          16     0        0       0      0  -
          24     2        0       0      0  3.00 ##############################
          32     2        0       0      0  3.00 ##############################
          40     2        0       0      0  3.00 ##############################
          48     2        0       0      0  3.00 ##############################
          56     2        0       0      0  3.00 ##############################
          64     2        0       0      0  3.00 ##############################
          72     2        2       1      0  1.00 ##########
          80     2        2       1      0  1.00 ##########
         363     2        2       1      0  1.50 ###############

      Space at the end, in bytes
        live data                2  2 blocks
        extra copies             0  0 blocks not in a group
        parity                   1  1 group, 0 narrow
        deleted but kept         0  0 holes
        stored                   3
        three copies would take  6
        saved                    3  50.0%

      Traffic
        message    sent  lost  repeated  crashes  meaning
        offer         2     0         0        0  a block wants a group
        appoint       1     0         0        0  the matchmaker picks an encoder
        pin           2     0         0        0  the encoder asks for a block
        pinned        2     0         0        0  the keeper agrees, or asks for news
        refused       0     0         0        0  the keeper declines
        sealed        2     0         0        0  the parity is on disk
        discard      16    11         0        0  an extra copy may go
        discarded     4     2         0        0  it has gone
        sparse        0     0         0        0  a group has too many holes
        leave         0     0         0        0  a block gives up its seat
        left          0     0         0        0  the encoder notes the hole
        gone          0     0         0        0  a group has no parity any more
        unpinned      0     0         0        0  the keeper has heard that
        survey        2     0         0        0  a replacement asks what it had
        inventory     2     0         0        0  another node tells it
        fetch         1     0         0        0  the replacement asks for a block
        fetched       1     0         0        0  a node sends its copy
        rebuild       1     0         0        0  a block with no copy needs a parity
        encoded       1     0         0        0  the encoder sends it
        all          37    13         0        0
        Block bytes sent between racks to make parity: 0

      Rack 1 was lost at tick 69 and replaced at tick 269
        bytes destroyed                2
        blocks exposed by the loss     2
        block bytes sent for repair    2
        repair ended at tick         322

      Test recoveries: 3 drills, losing each rack in turn
        read from a surviving keeper           11
        recovered from an extra copy            5
        rebuilt from parity                     4
        lost or wrong                           0
        groups with two members on a rack       0
        members missing from an active parity   0

      OK: every live block came back byte for byte in every drill.

      """
  })
}

test "blocks that are exposed for only part of an outage are counted by its drills" with scenarios {
  arguments = "--seed 6 --loss 0 --repeat 0 --late 0 --crashes 0 --racks 3 --nodes 1 --width 2"
    + " --blocks 2 --block-size 1 --hot 0 --cold-after 0 --lose-rack 1"
    + " --replace-after 200 --ticks 160 --delete 50 --lose-at 110 --drill-every 10"
  with_tool(() => {
    expect report_of(arguments) == """
      3 racks of 1 node, groups of 2 + 1 parity, seed 6
      Until tick 160, messages are lost (0%), repeated (0%) and late (0%)

      Progress
        tick  live  grouped  groups  holes  stored per live byte
          16     0        0       0      0  -
          32     0        0       0      0  -
          48     0        0       0      0  -
          64     0        0       0      0  -
          80     2        0       0      0  3.00 ##############################
          96     2        0       0      0  3.00 ##############################
         112     2        0       0      0  2.00 ####################
         128     2        0       0      0  1.00 ##########
         144     1        0       0      0  2.00 ####################
         160     0        0       0      0  -
         386     0        0       0      0  -

      Space at the end, in bytes
        live data                0  0 blocks
        extra copies             0  0 blocks not in a group
        parity                   0  0 groups, 0 narrow
        deleted but kept         0  0 holes
        stored                   0
        three copies would take  0
        saved                    0

      Traffic
        message    sent  lost  repeated  crashes  meaning
        offer         2     0         0        0  a block wants a group
        appoint       1     0         0        0  the matchmaker picks an encoder
        pin           2     0         0        0  the encoder asks for a block
        pinned        2     0         0        0  the keeper agrees, or asks for news
        refused       0     0         0        0  the keeper declines
        sealed        2     0         0        0  the parity is on disk
        discard      28    22         0        0  an extra copy may go
        discarded     4     0         0        0  it has gone
        sparse        0     0         0        0  a group has too many holes
        leave        18    16         0        0  a block gives up its seat
        left          0     0         0        0  the encoder notes the hole
        gone          0     0         0        0  a group has no parity any more
        unpinned      0     0         0        0  the keeper has heard that
        survey        2     0         0        0  a replacement asks what it had
        inventory     2     0         0        0  another node tells it
        fetch         0     0         0        0  the replacement asks for a block
        fetched       0     0         0        0  a node sends its copy
        rebuild       0     0         0        0  a block with no copy needs a parity
        encoded       0     0         0        0  the encoder sends it
        all          63    38         0        0
        Block bytes sent between racks to make parity: 0

      Rack 1 was lost at tick 110 and replaced at tick 310
        bytes destroyed                3
        blocks exposed by the loss     2
        block bytes sent for repair    0
        repair ended at tick         323

      Test recoveries: 41 drills, losing each rack in turn
        read from a surviving keeper           40
        recovered from an extra copy           10
        rebuilt from parity                     0
        lost or wrong                           0
        groups with two members on a rack       0
        members missing from an active parity   0

      OK: every live block came back byte for byte in every drill.

      """
  })
}

const calm = "--loss 0 --repeat 0 --late 0 --crashes 0"

test "conversions that end just after a loss expose their blocks" with scenarios {
  set_time_limit(120s)
  arguments = "{calm} --hot 0 --delete 0 --ticks 80 --cold-after 0"
    + " --lose-rack 1 --lose-at 67 --replace-after 1000"
  with_tool(() => expect figure(report_of(arguments), "blocks exposed by the loss") == 962)
}

// The number of grouped blocks in the row of progress for a tick.
fn grouped_at(printed: Str, tick: Str) -> Int {
  rows = printed.lines().map(line => line.words().list())
  row = rows.first_where(cells => cells.first() == tick) else panic("no such row")
  row[2].replace(",", "").to_int() else panic("not a number")
}

fn longest_stay(printed: Str) -> Int {
  label = "  Most ticks that a deleted block stayed on disk: "
  ticks =
    printed.lines().filter_map(line => line.strip_prefix(label)).first() else panic("no such line")
  ticks.replace(",", "").to_int() else panic("not a number")
}

// Having few drills only makes these runs quicker.
fn long_outage(seed: Int, rack: Int) -> Text {
  "{calm} --seed {seed} --lose-rack {rack} --lose-at 0 --replace-after 20000"
    + " --drill-every 5000"
}

test "blocks take narrower groups while a rack that full ones need is down" with scenarios {
  set_time_limit(120s)
  (seed, rack) = each((1, 1), (2, 4), (3, 6))
  with_tool(() => {
    printed = report_of("{long_outage(seed, rack)} --racks 6")
    expect grouped_at(printed, "2,000") >= 1200
  })
}

test "an empty rack that's down doesn't hold up erasures" with scenarios {
  set_time_limit(120s)
  (seed, rack) = each((1, 1), (2, 5), (3, 8))
  with_tool(() => {
    expect longest_stay(report_of("{long_outage(seed, rack)} --erase-after 0")) < 1000
  })
}

fn saves_over(printed: Str, percent: Int) -> Bool {
  100 * figure(printed, "saved") > percent * figure(printed, "three copies would take")
}

test "wide groups don't put an erasure off, and still save space" with scenarios {
  set_time_limit(120s)
  with_tool(() => {
    printed = report_of("{calm} --erase-after 0 --racks 30 --width 29 --delete 90")
    expect longest_stay(printed) <= 300
    expect saves_over(printed, 54)
  })
}

test "the default run saves over 48%, and one with no hot or deleted block over 59%"
    with scenarios {
  set_time_limit(120s)
  with_tool(() => {
    expect saves_over(report_of(""), 48) and saves_over(report_of("--hot 0 --delete 0"), 59)
  })
}

test "writes that wait out a long outage are all made as it ends" with scenarios {
  arguments = "--racks 3 --nodes 1 --width 2 --block-size 1 --hot 100 --delete 0 --loss 0"
    + " --repeat 0 --late 0 --crashes 0 --lose-rack 1 --lose-at 0"
    + " --replace-after 1000000 --drill-every 1000000000"
  with_tool(() => {
    expect report_of(arguments) == """
      3 racks of 1 node, groups of 2 + 1 parity, seed 1
      Until tick 2000, messages are lost (0%), repeated (0%) and late (0%)

      Progress
             tick   live  grouped  groups  holes  stored per live byte
              200      0        0       0      0  -
              400      0        0       0      0  -
              600      0        0       0      0  -
              800      0        0       0      0  -
            1,000      0        0       0      0  -
            1,200      0        0       0      0  -
            1,400      0        0       0      0  -
            1,600      0        0       0      0  -
            1,800      0        0       0      0  -
            2,000      0        0       0      0  -
        1,000,047  2,000        0       0      0  3.00 ##############################

      Space at the end, in bytes
        live data                2,000  2,000 blocks
        extra copies             4,000  2,000 blocks not in a group
        parity                       0  0 groups, 0 narrow
        deleted but kept             0  0 holes
        stored                   6,000
        three copies would take  6,000
        saved                        0  0.0%

      Traffic
        message    sent  lost  repeated  crashes  meaning
        offer         0     0         0        0  a block wants a group
        appoint       0     0         0        0  the matchmaker picks an encoder
        pin           0     0         0        0  the encoder asks for a block
        pinned        0     0         0        0  the keeper agrees, or asks for news
        refused       0     0         0        0  the keeper declines
        sealed        0     0         0        0  the parity is on disk
        discard       0     0         0        0  an extra copy may go
        discarded     0     0         0        0  it has gone
        sparse        0     0         0        0  a group has too many holes
        leave         0     0         0        0  a block gives up its seat
        left          0     0         0        0  the encoder notes the hole
        gone          0     0         0        0  a group has no parity any more
        unpinned      0     0         0        0  the keeper has heard that
        survey        2     0         0        0  a replacement asks what it had
        inventory     2     0         0        0  another node tells it
        fetch         0     0         0        0  the replacement asks for a block
        fetched       0     0         0        0  a node sends its copy
        rebuild       0     0         0        0  a block with no copy needs a parity
        encoded       0     0         0        0  the encoder sends it
        all           4     0         0        0
        Block bytes sent between racks to make parity: 0

      Rack 1 was lost at tick 0 and replaced at tick 1,000,000
        bytes destroyed                      0
        blocks exposed by the loss           0
        block bytes sent for repair          0
        repair ended at tick         1,000,003

      Test recoveries: 3 drills, losing each rack in turn
        read from a surviving keeper           8,000
        recovered from an extra copy           4,000
        rebuilt from parity                        0
        lost or wrong                              0
        groups with two members on a rack          0
        members missing from an active parity      0

      OK: every live block came back byte for byte in every drill.

      """
  })
}
