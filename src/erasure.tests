// Whole runs in which deleted blocks have to be erased.
import ./audit { Census }
import ./client { Workload }
import ./network { Faults }
import ./policy { Percent, Policy, round_ticks, term_ticks }
import ./runs { Draw, DrawnLoss, DrawnTime, calm, calm_deletions, erasing_after }
import ./scenes { expect_no_revival, expect_tidy }
import ./simulation { Run, Scenario }
import ./stay_model { StayModel }
import ./stays { blocks_on }

// With no faults, a hole goes in at most a round for its keeper to wake, a term for the survivors'
// offers, a round for the match, and another for the messages.
const erasure_ticks = 3 * round_ticks + term_ticks

// A survivor that's deleted as it moves leaves its old group a round later. That's still well
// within the 300 ticks that are promised.
const busy_erasure_ticks = erasure_ticks + round_ticks

type WideWidth = Int where 1 <= it <= 40

fn expect_erasure_with_true_stay(scenario: Scenario) {
  var run = Run(scenario), model = StayModel {}
  while not run.is_over() {
    model.tick(edit run)
    expect_no_revival(run.cluster)
  }

  run.finish()
  expect run.findings.is_sound() and run.cluster.deleted_at == model.deleted_at
  expect run.cluster.asked_at == model.asked_at
  expect_tidy(run.cluster, run.client.hot.keys())
  expect run.findings.longest_stay is some(stay)
    and model.longest <= stay <= max(model.longest, model.longest_possible)
}

fn expect_same_until_time_is_up(scenario: Scenario, erase_after: Size) {
  var plain = Run(scenario), erasing = Run(erasing_after(scenario, erase_after))
  var model = StayModel {}
  while not plain.is_over() {
    plain.tick()
    model.tick(edit erasing)
    if model.longest_since_deletion > erase_after { return }
    expect erasing.network.traffic == plain.network.traffic
    expect erasing.network.repair_bytes == plain.network.repair_bytes
    if plain.is_over() and Census.of(plain.cluster).holes > 0 {
      expect not erasing.is_over()
      return
    }

    expect erasing.now == plain.now and erasing.findings == plain.findings
  }
}

// ---- Every block goes, and its stay is reported ----

test "with any options, every deleted block is erased, and the longest stay is the true one" (
  draw: Draw,
  loss: DrawnLoss?,
  erase_after: DrawnTime,
) {
  set_time_limit(120s)
  expect_erasure_with_true_stay(draw.scenario(loss, erase_after))
}

// With few blocks and much trouble, the longest stay is often one that waited for its keeper.
test "the longest stay counts from the client's request, whatever has become of the keeper" (
  seed: Int,
  hot_percent: Percent,
  loss: DrawnLoss?,
) {
  set_time_limit(120s)
  expect_erasure_with_true_stay(Scenario {
    ..calm,
    seed,
    policy: Policy { ..calm.policy, nodes_per_rack: 1, erase_after: 0 },
    workload: Workload { ..calm.workload, blocks: 8, hot_percent, deleted_percent: 100 },
    crashes: 100,
    rack_loss: loss.map(drawn => drawn.fitted_to(calm)),
  })
}

// ---- Nothing changes until a block's time is up ----

test "until a block's time is up, a run goes just as it does with no erasure" (
  draw: Draw,
  loss: DrawnLoss?,
  erase_after: DrawnTime,
) {
  set_time_limit(120s)
  expect_same_until_time_is_up(draw.scenario(loss), erase_after)
}

test "a run goes just as it does with no erasure up to where that would end, and then waits" (
  seed: Int,
) {
  expect_same_until_time_is_up(Scenario { ..calm_deletions, seed, crashes: 9 }, 5000)
}

// ---- Then it goes promptly ----

test "no other option puts an erasure off" (draw: Draw, erase_after: DrawnTime) {
  set_time_limit(120s)
  var run = Run(Draw { ..draw, faults: Faults {}, crashes: 0 }.scenario(erase_after: erase_after))
  while not run.is_over() {
    run.tick()

    is_busy = run.now <= draw.ticks + 1 + erasure_ticks
    for _, node in run.cluster.nodes {
      for block in blocks_on(node) {
        if run.cluster.deleted_at.get(block) is some(tick) {
          expect run.now
            <= tick + erase_after + if is_busy { busy_erasure_ticks } else { erasure_ticks }
        }
      }
    }
  }
}

// There are enough blocks here that a deletion spoils many a group as it's being made.
test "with no faults, a deleted block goes soon after its time is up, even amid deletions" (
  draw: Draw,
  width: WideWidth,
  erase_after: DrawnTime,
) {
  set_time_limit(120s)
  drawn = draw.scenario()
  findings = Scenario {
    ..drawn,
    policy: Policy {
      ..drawn.policy,
      racks: max(3, width + 1 + draw.extra_racks),
      width,
      erase_after,
    },
    workload: Workload {
      ..drawn.workload,
      blocks: 150 + 2 * draw.blocks,
      ticks: 600 + draw.ticks,
      hot_percent: draw.hot_percent / 2,
      deleted_percent: 100 - draw.deleted_percent / 2,
    },
    faults: Faults {},
    crashes: 0,
    drill_every: 500,
  }.run()

  expect findings.is_sound()
  expect findings.longest_stay is some(stay) and stay <= erase_after + busy_erasure_ticks
}

test "an erasure doesn't wait for a sparse group, for patience or for the client to be done" {
  policy = Policy { ..calm.policy, patience: 3000, regroup_at: each(1, 40, 100) }
  workload = Workload { ..calm_deletions.workload, ticks: 2000 }
  erase_after = each(0, 300)
  findings = erasing_after(Scenario { ..calm, policy, workload }, erase_after).run()
  expect findings.longest_stay is some(stay) and erase_after < stay <= erase_after + erasure_ticks
}

test "a run waits for a time that's up long after all else is done" {
  policy = Policy { ..calm.policy, regroup_at: 100 }
  findings = erasing_after(Scenario { ..calm_deletions, policy }, 9000).run()
  expect findings.is_sound() and findings.last_snapshot().census.deleted_bytes == 0
  expect findings.longest_stay is some(stay) and 9000 < stay <= 9000 + erasure_ticks
}

test "a long wait for the first cold block doesn't lengthen a stay" {
  policy = Policy { ..calm.policy, cold_after: 1_000_000_000 }
  findings = erasing_after(Scenario { ..calm_deletions, policy }, each(0, 5000)).run()
  expect findings.is_sound() and findings.longest_stay is some(stay) and stay <= round_ticks + 6
}
