import ./audit { Breaches }
import ./recovery { Outcomes }

const census = Census {
  live_blocks: 11,
  grouped_blocks: 10,
  groups: 3,
  narrow_groups: 1,
  holes: 2,
  live_bytes: 1100,
  spare_bytes: 200,
  parity_bytes: 300,
  hole_bytes: 160,
}

test "the saving is measured against three copies of the live blocks" {
  expect space(census) == """
    Space at the end, in bytes
      live data                1,100  11 blocks
      extra copies               200  1 block not in a group
      parity                     300  3 groups, 1 narrow
      deleted but needed         160  2 holes
      stored                   1,760
      three copies would take  3,300
      saved                    1,540  46.7%

    """
  expect timeline_row(Snapshot { tick: 9, census })
    == ["9", "11", "10", "3", "2", "1.60 ################"]
}

test "each count of the drills has its own line, and a failure is called one" {
  findings = Findings {
    drills: 1,
    recoveries: Outcomes { intact: 6, from_spare: 5, from_parity: 4, failed: 3 },
    breaches: Breaches { shared_racks: 2, missing_members: 1 },
    has_settled: true,
  }

  expect recoveries(findings) == """
    Test recoveries: 1 drill, losing each rack in turn
      read from a surviving keeper           6
      recovered from an extra copy           5
      rebuilt from parity                    4
      lost or wrong                          3
      groups with two members on a rack      2
      members missing from an active parity  1

    """
  expect verdict(findings) == "FAILED: a drill found a rule broken.\n"
  expect verdict(Findings {}) == "FAILED: the nodes didn't finish after the faults stopped.\n"
}
