// These tests run the real main on a simulated machine. After the helpers come the command line,
// conversions, a rack's loss, erasure and long outages.
import server/scenarios { CommandResult, run_command, start_command }

// ---- Running the command ----

// The options for a run with no faults.
const calm = "--loss 0 --repeat 0 --late 0 --crashes 0"

// The smallest cluster that there can be.
const three_nodes = "--racks 3 --nodes 1 --width 2"

// A run that's quick, but has enough blocks to make several groups.
const forty_blocks = "--racks 4 --nodes 2 --width 3 --blocks 40 --block-size 16 --ticks 600"

// A calm run that's small enough to follow by hand, in which every block goes cold.
const twelve_blocks = "{calm} --racks 4 --nodes 1 --width 3 --blocks 12 --block-size 1 --hot 0"

// Most of those are deleted, and only an erasure would make a group's survivors move.
const unhurried =
  "{twelve_blocks} --ticks 1000 --cold-after 20 --delete 80 --regroup-at 100 --patience 2000"

// Each file is the whole of what one run prints.
const saved_reports: [(Str, Str)] = embed "reports/"

const readme: Str = embed "../README.md"

fn with_tool(scene: fn()) { scenarios.run(main, autostart: false, scene) }

// Returns the report of a run that has to pass.
fn report_of(arguments: Str) -> Text {
  result = run_command(arguments)
  expect result.exit_code == 0 and result.stderr == ""
  result.stdout
}

// The run has to pass, and print just what's in reports/NAME.txt.
fn expect_report(name: Str, arguments: Str) {
  (_, saved) =
    saved_reports.first_where(((file, _)) => file == "{name}.txt") else panic("no such report")
  with_tool(() => expect report_of(arguments) == saved)
}

// Returns the report of a calm run on three nodes, whose lost rack has to be repaired in good time.
fn report_of_repair(seed: Int, rack: Int, arguments: Str) -> Text {
  printed = report_of(
    "{calm} {three_nodes} --block-size 1 --delete 0"
      + " --lose-at 1500 --seed {seed} --lose-rack {rack} {arguments}"
  )
  expect printed.contains("\n\nRack {rack} was lost at tick 1,500 and replaced at tick 1,600\n")
  expect printed.lines()
    .filter(line => line.starts_with("Rack") or line.starts_with("Test"))[0]
    .starts_with("Rack")
  expect 1600 <= figure(printed, "repair ended at tick") < 2000
  printed
}

// The options for a rack that's down from the start. Having few drills only makes the run quicker.
fn long_outage(seed: Int, rack: Int) -> Text {
  "{calm} --seed {seed} --lose-rack {rack} --lose-at 0 --replace-after 20000 --drill-every 5000"
}

// ---- Reading a report ----

fn number_in(cell: Str) -> Int { cell.replace(",", "").to_int() else panic("not a number") }

// The first number in the row with this label.
fn figure(printed: Str, label: Str) -> Int {
  row = printed.lines().filter_map(line => line.strip_prefix("  {label}  ")).last()
    else panic("no such row")
  number_in(row.trim().cut(' ').0)
}

// The number of grouped blocks in the row of progress for a tick.
fn grouped_at(printed: Str, tick: Str) -> Int {
  rows = printed.lines().map(line => line.words().list())
  row = rows.first_where(cells => cells.first() == tick) else panic("no such row")
  number_in(row[2])
}

fn saves_over(printed: Str, percent: Int) -> Bool {
  100 * figure(printed, "saved") > percent * figure(printed, "three copies would take")
}

// Bytes destroyed, blocks exposed, and bytes sent for repair.
fn price(printed: Str) -> List<Int> {
  labels = ["bytes destroyed", "blocks exposed by the loss", "block bytes sent for repair"]
  labels.map(label => figure(printed, label))
}

fn longest_stay(printed: Str) -> Int {
  label = "  Most ticks that a deleted block stayed on disk: "
  ticks =
    printed.lines().filter_map(line => line.strip_prefix(label)).first() else panic("no such line")
  number_in(ticks)
}

// ---- The command line ----

const small_run = "--blocks 20 --block-size 16 --ticks 400"

test "a run reports space, traffic and recoveries, and its seed decides it" with scenarios {
  with_tool(() => {
    result = run_command(small_run)
    expect result.exit_code == 0 and result.stderr == ""
    expect ["saved", "Traffic", "rebuilt from parity", "\nOK: "].all(
      part => result.stdout.contains(part)
    )
    expect run_command(small_run) == result
    expect run_command("{small_run} --seed 2").stdout.lines()[3..] != result.stdout.lines()[3..]
  })
}

// No two values are the same, and none is a default, so an option that goes astray shows.
test "each option sets its own part of the run" with scenarios {
  arguments = "--seed 7 --racks 6 --nodes 2 --width 4 --blocks 50 --block-size 9 --ticks 500"
    + " --hot 15 --delete 45 --cold-after 35 --patience 90 --regroup-at 26"
    + " --loss 11 --repeat 22 --late 33 --crashes 13 --drill-every 70"
  scenario = Scenario {
    seed: 7,
    policy: Policy {
      racks: 6,
      nodes_per_rack: 2,
      width: 4,
      cold_after: 35,
      patience: 90,
      regroup_at: 26,
    },
    workload: Workload {
      blocks: 50,
      block_size: 9,
      ticks: 500,
      hot_percent: 15,
      deleted_percent: 45,
    },
    faults: Faults { loss: 11, repeat: 22, late: 33 },
    crashes: 13,
    drill_every: 70,
  }

  with_tool(() => {
    result = run_command(arguments)
    expect result == CommandResult { stdout: report.render(scenario, scenario.run()) }
    expect result.stdout.lines()[..2] == [
      "6 racks of 2 nodes, groups of 4 + 1 parity, seed 7",
      "Until tick 500, messages are lost (11%), repeated (22%) and late (33%)",
    ]
  })
}

test "options that can't work are refused" with scenarios {
  (arguments, reason) = each(
    ("--racks 2 --width 1", "--racks must be at least 3"),
    ("--racks 5 --width 5", "--width must be below --racks"),
    ("--loss 101", "must be from 0 to 100"),
    ("--regroup-at 0", "must be from 1 to 100"),
    ("--drill-every 0", "--drill-every"),
    ("--blocks -1", "--blocks"),
    ("--lose-rack 9 --lose-at 100", "--lose-rack must be"),
    ("--lose-rack 0 --lose-at 100", "--lose-rack"),
    ("--lose-rack 8 --lose-at 2000", "--lose-at must be"),
    ("--lose-rack 8 --lose-at -1", "--lose-at"),
    ("--lose-rack 1 --replace-after 50", "needs --lose-at"),
    ("--lose-at 1", "needs --lose-rack"),
    ("--replace-after 100", "--replace-after needs --lose-rack and --lose-at"),
    ("--lose-rack 1 --lose-at 1 --replace-after -1", "--replace-after"),
    ("--lose-rack 1 --lose-at 1 --replace-after 1000000001", "--replace-after"),
    ("--erase-after -1", "--erase-after"),
    ("--erase-after 1000000001", "--erase-after"),
    ("--erase-after soon", "--erase-after"),
  )
  with_tool(() => {
    result = run_command(arguments)
    expect result is CommandResult { exit_code: 2, stdout: "", .. }
      and result.stderr.contains(reason)
  })
}

test "README.md shows what its examples print" with scenarios {
  set_time_limit(120s)
  shown = readme.replace("\n    ", "\n")
  with_tool(() => {
    expect shown.contains(report_of(""))

    repaired = report_of("--lose-rack 2 --lose-at 1500 --replace-after 100")
    expect repaired.split_text("\n\n")
      .any(part => part.starts_with("Rack") and shown.contains(part))

    stay = longest_stay(report_of("--erase-after 500"))
    expect shown.contains("stayed on disk: {stay.with_commas()}\n")
  })
}

test "a report that can't be written fails the command" with scenarios {
  with_tool(() => {
    process = start_command(small_run)
    process.close_output()
    expect process.wait_for_exit(1m) == 3
  })
}

// ---- Conversions ----

test "an empty archive saves nothing" with scenarios {
  expect_report("empty_archive", "--blocks 0 --ticks 1")
}

test "cold blocks are grouped in spite of faults, and the report has no word of a loss or a stay"
    with scenarios {
  expect_report("mild_faults", "{forty_blocks} --crashes 20")
}

test "a sparse group's survivors are regrouped" with scenarios {
  expect_report("regrouping", "{twelve_blocks} --ticks 1000 --cold-after 20 --delete 50")
}

test "a hole stays for good in a group that isn't sparse" with scenarios {
  expect_report("hole_that_stays", unhurried)
}

test "the clock skips to when blocks can go cold" with scenarios {
  expect_report("clock_skip", "{twelve_blocks} --ticks 1000 --cold-after 1000000000 --delete 0")
}

test "the default run saves over 48%, and one with no hot or deleted block over 59%"
    with scenarios {
  set_time_limit(120s)
  with_tool(() => {
    expect saves_over(report_of(""), 48) and saves_over(report_of("--hot 0 --delete 0"), 59)
  })
}

// ---- A rack's loss ----

test "hot blocks get their three copies back, and each byte is sent once" with scenarios {
  seed = each(1..=5)
  with_tool(() => {
    printed = report_of_repair(seed, 1, "--blocks 100 --hot 100")
    expect price(printed) == [100, 0, 100]
    expect figure(printed, "stored") == 300 and printed.contains("0 groups, 0 narrow")
    expect figure(printed, "fetched") == 100 and figure(printed, "encoded") == 0
  })
}

test "a rack is repaired amid faults and erasures" with scenarios {
  arguments = "--racks 5 --nodes 2 --width 4 --blocks 100 --block-size 16 --ticks 1500"
    + " --lose-rack 2 --lose-at 900 --replace-after 500 --erase-after 200"
  expect_report("repair_with_faults_and_erasure", arguments)
}

test "a loss in a storm leaves nothing behind once all is deleted" with scenarios {
  set_time_limit(120s)
  arguments = "--blocks 300 --delete 100 --loss 40 --late 30 --crashes 500 --drill-every 1"
    + " --lose-rack 8 --lose-at 1200 --replace-after 0 --seed {each(1, 2)}"
  with_tool(() => expect figure(report_of(arguments), "stored") == 0)
}

test "a block in a group of one is exposed by the loss of either of its racks" with scenarios {
  seed = each(1..=5)
  with_tool(() => {
    reports = [1, 2, 3].map(rack => report_of_repair(seed, rack, "--blocks 1 --hot 0"))
    expect reports.map(printed => price(printed)).sorted() == [[0, 0, 0], [1, 1, 1], [1, 1, 1]]
    expect reports.all(printed => figure(printed, "stored") == 2)
  })
}

test "conversions that end just after a loss expose their blocks" with scenarios {
  set_time_limit(120s)
  arguments = "{calm} --hot 0 --delete 0 --ticks 80 --cold-after 0"
    + " --lose-rack 1 --lose-at 67 --replace-after 1000"
  with_tool(() => expect figure(report_of(arguments), "blocks exposed by the loss") == 962)
}

test "blocks that are exposed after the loss's drill are counted as the replacement comes"
    with scenarios {
  arguments = "{calm} {three_nodes} --blocks 2 --block-size 1 --hot 0 --cold-after 0 --lose-rack 1"
    + " --replace-after 200 --ticks 80 --delete 0 --lose-at 69 --drill-every 1000000000"
  expect_report("exposed_at_the_replacement", arguments)
}

test "blocks that are exposed for only part of an outage are counted by its drills" with scenarios {
  arguments = "--seed 6 {calm} {three_nodes} --blocks 2 --block-size 1 --hot 0 --cold-after 0"
    + " --lose-rack 1 --replace-after 200 --ticks 160 --delete 50 --lose-at 110 --drill-every 10"
  expect_report("exposed_for_part_of_an_outage", arguments)
}

// ---- Erasure ----

test "holes that would stay for good are erased" with scenarios {
  expect_report("holes_erased", "{unhurried} --erase-after 100")
}

test "the default run's holes are erased when their time is up" with scenarios {
  set_time_limit(120s)
  with_tool(() => {
    printed = report_of("--erase-after 3000")
    expect figure(printed, "deleted but kept") == 0 and printed.contains("  0 holes\n")
    expect printed.contains("\n  Most ticks that a deleted block stayed on disk: 3,")
    expect figure(printed, "live data") == figure(report_of(""), "live data")
  })
}

test "wide groups don't put an erasure off, and still save space" with scenarios {
  set_time_limit(120s)
  with_tool(() => {
    printed = report_of("{calm} --erase-after 0 --racks 30 --width 29 --delete 90")
    expect longest_stay(printed) <= 300
    expect saves_over(printed, 54)
  })
}

test "a run whose deleted blocks all go before their time only gains a line" with scenarios {
  arguments = "{forty_blocks} --hot 100 --delete 50 --loss 30 --crashes 20 --erase-after 1000000000"
  expect_report("deletions_gone_before_their_time", arguments)
}

test "the longest stay is 0 if nothing was deleted" with scenarios {
  expect_report("nothing_deleted", "{forty_blocks} --delete 0 --crashes 20 --erase-after 0")
}

test "a stay runs from the tick of the deletion to that in which the last copy goes"
    with scenarios {
  arguments = "{calm} {three_nodes} --blocks 1 --block-size 1 --ticks 10 --hot 100 --delete 100"
    + " --erase-after 30"
  expect_report("stay_of_one_block", arguments)
}

test "a stay includes the wait for a keeper that has crashed" with scenarios {
  arguments = "--seed 327 {three_nodes} --blocks 3 --block-size 1 --ticks 200 --hot 100"
    + " --delete 100 --loss 0 --repeat 0 --late 0 --crashes 20 --erase-after 0"
  expect_report("stay_with_a_crashed_keeper", arguments)
}

test "a stay includes the wait for a keeper whose rack is lost" with scenarios {
  arguments = "{calm} {three_nodes} --blocks 1 --ticks 1000 --hot 100 --delete 100 --erase-after 0"
    + " --lose-rack 1 --lose-at 400 --replace-after 50000"
  expect_report("stay_with_a_lost_keeper", arguments)
}

test "a stay that ends with a rack's loss isn't lengthened by the repeated deletion"
    with scenarios {
  arguments = "{calm} {three_nodes} --blocks 1 --ticks 1000 --hot 100 --delete 100 --erase-after 0"
    + " --lose-rack 1 --lose-at 626 --replace-after 500"
  expect_report("stay_ended_by_a_loss", arguments)
}

test "a stay goes on while a rack is down, and a repeated deletion doesn't restart it"
    with scenarios {
  arguments = "{calm} {three_nodes} --blocks 12 --block-size 1 --ticks 100 --hot 100 --delete 100"
    + " --lose-rack 1 --lose-at 79 --replace-after 1200 --erase-after 2000"
  expect_report("stay_through_an_outage", arguments)
}

// ---- Long outages ----

test "a run waits for a rack that's replaced long after the faults stop" with scenarios {
  set_time_limit(120s)
  with_tool(() => {
    printed = report_of("--lose-rack 3 --lose-at 700 --replace-after 5000")
    expect printed.contains("Rack 3 was lost at tick 700 and replaced at tick 5,700\n")
    expect figure(printed, "repair ended at tick") >= 5700

    unharmed = report_of("")
    for row in ["live data", "extra copies"] {
      expect figure(printed, row) == figure(unharmed, row)
    }
  })
}

test "every block is grouped while a rack is down" with scenarios {
  arguments = "{twelve_blocks} --delete 0 --ticks 1500 --cold-after 20"
    + " --lose-rack 1 --lose-at 0 --replace-after 3000"
  expect_report("grouping_in_an_outage", arguments)
}

test "blocks take narrower groups while a rack that full ones need is down" with scenarios {
  set_time_limit(120s)
  (seed, rack) = each((1, 1), (2, 4), (3, 6))
  with_tool(() => {
    printed = report_of("{long_outage(seed, rack)} --racks 6")
    expect grouped_at(printed, "2,000") >= 1200
  })
}

test "an empty rack that's down doesn't hold up erasures" with scenarios {
  set_time_limit(120s)
  (seed, rack) = each((1, 1), (2, 5), (3, 8))
  with_tool(() => {
    expect longest_stay(report_of("{long_outage(seed, rack)} --erase-after 0")) < 1000
  })
}

test "writes that wait out a long outage are all made as it ends" with scenarios {
  arguments = "{calm} {three_nodes} --block-size 1 --hot 100 --delete 0 --lose-rack 1 --lose-at 0"
    + " --replace-after 1000000 --drill-every 1000000000"
  expect_report("writes_after_an_outage", arguments)
}
