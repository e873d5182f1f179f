import ./audit { Breaches }
import ./client { Workload }
import ./network { Faults, Tally }
import ./policy { Policy }
import ./recovery { Outcomes }

const census = Census {
  live_blocks: 11,
  grouped_blocks: 10,
  groups: 3,
  narrow_groups: 1,
  holes: 2,
  live_bytes: 1100,
  spare_bytes: 200,
  parity_bytes: 300,
  deleted_bytes: 160,
}

test "the saving is measured against three copies of the live blocks" {
  expect space(census) == """
    Space at the end, in bytes
      live data                1,100  11 blocks
      extra copies               200  1 block not in a group
      parity                     300  3 groups, 1 narrow
      deleted but kept           160  2 holes
      stored                   1,760
      three copies would take  3,300
      saved                    1,540  46.7%

    """
  expect timeline_row(Snapshot { tick: 9, census })
    == ["9", "11", "10", "3", "2", "1.60 ################"]
}

test "each count of the traffic has its own cell, and the last row adds them up" {
  var traffic = Traffic { block_bytes: 54_321 }
  traffic.at(:offer) = Tally { sent: 4000, lost: 300, repeated: 20, crashes: 1 }
  traffic.at(:pinned) = Tally { sent: 8, lost: 7, repeated: 6, crashes: 5 }
  traffic.at(:unpinned) = Tally { sent: 90, lost: 70, repeated: 50, crashes: 30 }
  expect traffic_table(traffic) == """
    Traffic
      message     sent  lost  repeated  crashes  meaning
      offer      4,000   300        20        1  a block wants a group
      appoint        0     0         0        0  the matchmaker picks an encoder
      pin            0     0         0        0  the encoder asks for a block
      pinned         8     7         6        5  the keeper agrees, or asks for news
      refused        0     0         0        0  the keeper declines
      sealed         0     0         0        0  the parity is on disk
      discard        0     0         0        0  an extra copy may go
      discarded      0     0         0        0  it has gone
      sparse         0     0         0        0  a group has too many holes
      leave          0     0         0        0  a block gives up its seat
      left           0     0         0        0  the encoder notes the hole
      gone           0     0         0        0  a group has no parity any more
      unpinned      90    70        50       30  the keeper has heard that
      all        4,098   377        76       36
      Block bytes sent between racks to make parity: 54,321

    """
}

test "each count of the drills has its own line, and a failure is called one" {
  findings = Findings {
    drills: 1,
    recoveries: Outcomes { intact: 6, from_spare: 5, from_parity: 4, failed: 3 },
    breaches: Breaches { shared_racks: 2, missing_members: 1 },
    has_settled: true,
  }

  expect recoveries(findings) == """
    Test recoveries: 1 drill, losing each rack in turn
      read from a surviving keeper           6
      recovered from an extra copy           5
      rebuilt from parity                    4
      lost or wrong                          3
      groups with two members on a rack      2
      members missing from an active parity  1

    """
  expect verdict(findings) == "FAILED: a drill found a rule broken.\n"
  expect verdict(Findings {}) == "FAILED: the nodes didn't finish after the faults stopped.\n"
}

test "any one broken rule is enough for the verdict" {
  settled = Findings { has_settled: true }
  findings = each(
    Findings { ..settled, recoveries: Outcomes { failed: 1 } },
    Findings { ..settled, breaches: Breaches { shared_racks: 1 } },
    Findings { ..settled, breaches: Breaches { missing_members: 1 } },
  )
  expect verdict(findings) == "FAILED: a drill found a rule broken.\n"
}

test "a report has each section in turn, and its space is that of the last snapshot" {
  scenario = Scenario {
    seed: 1,
    policy: Policy {},
    workload: Workload {
      blocks: 11,
      block_size: 100,
      ticks: 5,
      hot_percent: 0,
      deleted_percent: 0,
    },
    faults: Faults {},
    crashes: 0,
    drill_every: 1,
  }

  findings = Findings {
    timeline: [Snapshot { tick: 5, census: Census {} }, Snapshot { tick: 9, census }],
    traffic: Traffic { block_bytes: 7 },
    recoveries: Outcomes { failed: 1 },
    has_settled: true,
  }

  progress = """
    Progress
      tick  live  grouped  groups  holes  stored per live byte
         5     0        0       0      0  -
         9    11       10       3      2  1.60 ################

    """
  expect render(scenario, findings)
    == "{heading(scenario)}\n{progress}\n{space(census)}\n{traffic_table(findings.traffic)}\n"
      + "{recoveries(findings)}\nFAILED: a drill found a rule broken.\n"
}

test "a lost block isn't hidden by a run's not finishing" {
  expect verdict(Findings { recoveries: Outcomes { failed: 1 } })
    == "FAILED: a drill found a rule broken.\nFAILED: the nodes didn't finish after the faults stopped.\n"
}

test "the verdict says all that went wrong, and nothing that didn't" {
  (failed, shared_racks, missing_members) = (each(0, 1), each(0, 1), each(0, 1))
  has_settled = each(true, false)
  text = verdict(Findings {
    recoveries: Outcomes { failed },
    breaches: Breaches { shared_racks, missing_members },
    has_settled,
  })

  is_broken = failed + shared_racks + missing_members > 0
  expect text.contains("a rule broken") == is_broken
  expect text.contains("didn't finish") != has_settled
  expect text.contains("OK") == (has_settled and not is_broken)
}

test "blocks that are missing after a loss still count as what the client has" {
  damaged = Census { ..census, missing_bytes: 660 }
  expect timeline_row(Snapshot { tick: 9, census: damaged })[5] == "1.00 ##########"
  expect space(damaged).contains("three copies would take  5,280")
}

test "a loss has its own section, and a repair that never ended fails the verdict" {
  loss = RackLoss { rack: 1, at: 1500, replace_after: 100 }
  damage = Damage { destroyed_bytes: 250_112, exposed_blocks: 903, repair_bytes: 1_020_416 }
  expect repair(loss, Damage { ..damage, repaired_at: 1712 }) == """
    Rack 2 was lost at tick 1,500 and replaced at tick 1,600
      bytes destroyed                250,112
      blocks exposed by the loss         903
      block bytes sent for repair  1,020,416
      repair ended at tick             1,712

    """
  expect repair(loss, damage).ends_with("  repair ended at tick             never\n")
  expect verdict(Findings { damage, has_settled: true })
    == "FAILED: the lost rack's repair never ended.\n"
}
