// Words a run's findings for a person.
import unicode
import ./audit { Census }
import ./network { Traffic }
import ./simulation { Damage, Findings, RackLoss, Scenario, Snapshot }

// The length of a bar that stands for one copy of every live block.
const bar_per_copy = 10

fn ratio(part: Int, whole: Int) -> F64? {
  if whole == 0 { none } else { F64(part) / F64(whole) }
}

fn indented_table(rows: [List<Text>], alignments: [unicode.Align]) -> Text {
  unicode.format_table(rows, alignments).lines().map(line => "  {line.trim_end()}\n").join("")
}

fn heading(scenario: Scenario) -> Text {
  policy = scenario.policy
  faults = scenario.faults
  """
    {policy.racks} racks of {policy.nodes_per_rack.with_noun("node", "nodes")}, groups of {policy.width} + 1 parity, seed {scenario.seed}
    Until tick {scenario.workload.ticks}, messages are lost ({faults.loss}%), repeated ({faults.repeat}%) and late ({faults.late}%)

    """
}

fn timeline_row(snapshot: Snapshot) -> List<Text> {
  census = snapshot.census
  counts = [snapshot.tick, census.live_blocks, census.grouped_blocks, census.groups, census.holes]
  cells = counts.map(count => count.with_commas())
  copies = ratio(census.stored_bytes(), census.archive_bytes()) else return cells + ["-"]

  // When nearly all is deleted, the holes can outweigh the rest by any amount.
  length = (copies * F64(bar_per_copy)).round().to_int_clamped(0, 4 * bar_per_copy)
  cells + ["{copies.to_fixed(2)} {"#".repeat(length)}"]
}

fn timeline(snapshots: [Snapshot]) -> Text {
  header: List<Text> = ["tick", "live", "grouped", "groups", "holes", "stored per live byte"]
  rows = [header] + snapshots.map(snapshot => timeline_row(snapshot))
  "Progress\n" + indented_table(rows, [:right, :right, :right, :right, :right, :left])
}

fn space(census: Census) -> Text {
  triplicated = 3 * census.archive_bytes()
  saved = triplicated - census.stored_bytes()
  share = ratio(saved, triplicated).map(part => "{(100.0 * part).to_fixed(1)}%") else ""
  ungrouped = census.live_blocks - census.grouped_blocks
  rows: List<List<Text>> = [
    ["live data", census.live_bytes.with_commas(), census.live_blocks.with_noun("block", "blocks")],
    [
      "extra copies",
      census.spare_bytes.with_commas(),
      "{ungrouped.with_noun("block", "blocks")} not in a group",
    ],
    [
      "parity",
      census.parity_bytes.with_commas(),
      "{census.groups.with_noun("group", "groups")}, {census.narrow_groups.with_commas()} narrow",
    ],
    [
      "deleted but kept",
      census.deleted_bytes.with_commas(),
      census.holes.with_noun("hole", "holes"),
    ],
    ["stored", census.stored_bytes().with_commas(), ""],
    ["three copies would take", triplicated.with_commas(), ""],
    ["saved", saved.with_commas(), share],
  ]
  "Space at the end, in bytes\n" + indented_table(rows, [:left, :right, :left])
}

fn stay_line(longest_stay: Int?) -> Text {
  ticks = longest_stay else return ""
  "  Most ticks that a deleted block stayed on disk: {ticks.with_commas()}\n"
}

fn traffic_table(traffic: Traffic) -> Text {
  var rows: List<List<Text>> = [["message", "sent", "lost", "repeated", "crashes", "meaning"]]
  var totals = [0; 4]
  for stage in traffic.stages() {
    tally = traffic.at(stage)
    counts = [tally.sent, tally.lost, tally.repeated, tally.crashes]
    for column, count in counts { totals[column] += count }
    rows.push(["{stage.name}"] + counts.map(count => count.with_commas()) + ["{stage.meaning}"])
  }

  rows.push(["all"] + totals.map(total => total.with_commas()) + [""])
  "Traffic\n"
    + indented_table(rows, [:left, :right, :right, :right, :right, :left])
    + "  Block bytes sent between racks to make parity: {traffic.block_bytes.with_commas()}\n"
}

fn repair(loss: RackLoss, damage: Damage) -> Text {
  rows: List<List<Text>> = [
    ["bytes destroyed", damage.destroyed_bytes.with_commas()],
    ["blocks exposed by the loss", damage.exposed_blocks.with_commas()],
    ["block bytes sent for repair", damage.repair_bytes.with_commas()],
    ["repair ended at tick", damage.repaired_at?.with_commas() else "never"],
  ]
  "Rack {loss.rack + 1} was lost at tick {loss.at.with_commas()}"
    + " and replaced at tick {loss.replaced_at().with_commas()}\n"
    + indented_table(rows, [:left, :right])
}

fn recoveries(findings: Findings) -> Text {
  rows: List<List<Text>> = [
    ["read from a surviving keeper", findings.recoveries.intact.with_commas()],
    ["recovered from an extra copy", findings.recoveries.from_spare.with_commas()],
    ["rebuilt from parity", findings.recoveries.from_parity.with_commas()],
    ["lost or wrong", findings.recoveries.failed.with_commas()],
    ["groups with two members on a rack", findings.breaches.shared_racks.with_commas()],
    ["members missing from an active parity", findings.breaches.missing_members.with_commas()],
  ]
  "Test recoveries: {findings.drills.with_noun("drill", "drills")}, losing each rack in turn\n"
    + indented_table(rows, [:left, :right])
}

fn verdict(findings: Findings) -> Text {
  if findings.is_sound() {
    return "OK: every live block came back byte for byte in every drill.\n"
  }

  var text = ""
  if findings.has_broken_rule() { text.add("FAILED: a drill found a rule broken.\n") }
  if findings.is_unrepaired() { text.add("FAILED: the lost rack's repair never ended.\n") }
  if not findings.has_settled {
    text.add("FAILED: the nodes didn't finish after the faults stopped.\n")
  }

  text
}

pub fn render(scenario: Scenario, findings: Findings) -> Text {
  var sections: List<Text> = [
    heading(scenario),
    timeline(findings.timeline),
    space(findings.last_snapshot().census) + stay_line(findings.longest_stay),
    traffic_table(findings.traffic),
  ]
  if scenario.rack_loss is some(loss) and findings.damage is some(damage) {
    sections.push(repair(loss, damage))
  }

  sections.append([recoveries(findings), verdict(findings)])
  sections.join("\n")
}
