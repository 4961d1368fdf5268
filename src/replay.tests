import random
import ./burst { Burst }
import ./fixtures { car, random_car, random_drive, second, steering }

test "short slices in a row make one stretch, and a full one ends it" {
  var replay = Replay.new(car([steering()]), 7000)
  for watts in [50, 95, 160, 160, 90, 91] { _ = replay.settle(second([watts, 10])) }

  expect replay.stretches.map(stretch => (stretch.start_ms, stretch.end_ms))
    == [(8000, 11_000), (12_000, 13_000)]
  first = replay.stretches[0]
  expect (first.worst.at_ms, first.worst.demand_w, first.worst.grant_w) == (9000, 160, 90)
  expect first.asked_mj == 415_000 and first.total_missed_mj() == 145_000
  expect first.missed_mj.get(:battery_limit) == 20_000
  expect first.missed_mj.get(:burst_spent) == 100_000
  expect first.missed_mj.get(:load(1, :essential)) == 25_000
  expect replay.totals == [
    Totals { asked_mj: 646_000, granted_mj: 500_000, short_ms: 4000 },
    Totals { asked_mj: 60_000, granted_mj: 60_000 },
  ]
}

test "the stretches cover just the short slices, and explain all that was missed" (seed: u32) {
  var rng = random.new(seed)
  policy = random_car(edit rng)
  drive = random_drive(edit rng, policy)
  driver = policy.driver_index()
  var replay = Replay.new(policy), missed = List<(Int, Int)>()
  for slice in drive {
    settled = replay.settle(slice)
    missed.push(
      (settled.start_ms, (slice.demands_w[driver] - settled.grants_w[driver]) * slice.duration_ms)
    )

    // A load is only blamed for power that it had, and for a reason that it could have had.
    for loss in settled.losses {
      :load(index, reason) = loss.cause else continue
      load = policy.loads[index]
      expect index != driver and loss.watts <= settled.grants_w[index]
      expect match reason {
        :essential => load.class == :essential
        :priority => load.priority >= policy.loads[driver].priority
        :urgency => load.urgency is not none
        :minimum_run => load.min_run_ms > 0
      }
    }
  }

  stretches = replay.stretches
  expect every i in 1..stretches.size { stretches[i - 1].end_ms < stretches[i].start_ms }
  for (at_ms, missed_mj) in missed {
    expect stretches.any(stretch => stretch.start_ms <= at_ms < stretch.end_ms) == (missed_mj > 0)
  }

  for stretch in stretches {
    inside = missed.filter(((at_ms, _)) => stretch.start_ms <= at_ms < stretch.end_ms)
    expect stretch.total_missed_mj() == inside.sum(((_, missed_mj)) => missed_mj)
  }
}

test "refilling takes nothing off what the loads have spent" {
  var replay = Replay.new(car([steering()], Burst { capacity_j: 50, refill_w: 50 }))
  for watts in [130, 0, 130, 0, 95] { _ = replay.settle(second([watts, 10])) }
  expect replay.totals.map(totals => totals.burst_spent_mj) == [60_000, 25_000]
}

test "the least allowance left is remembered after a refill" {
  var replay = Replay.new(car([], Burst { capacity_j: 50, refill_w: 50 }))
  expect replay.least_burst_mj == 50_000
  for (watts, least_j) in [(0, 50), (130, 20), (0, 20), (120, 20), (120, 10)] {
    _ = replay.settle(second([watts]))
    expect replay.least_burst_mj == least_j * 1000
  }
}

// Each pair is the driver's demand, and the watts that the battery allows.
fn sharpest_drop_of(seconds: [(Watts, Percent)]) -> Drop? {
  var replay = Replay.new(car([]), 7000)
  for (demand_w, charge) in seconds { _ = replay.settle(second([demand_w], charge)) }
  replay.sharpest_drop
}

test "a short first slice, a lifted pedal and an unmet rise are no drops" {
  expect sharpest_drop_of([(90, 50)]) is none
  expect sharpest_drop_of([(90, 100), (10, 100), (0, 0)]) is none
  expect sharpest_drop_of([(10, 50), (90, 50), (150, 50)]) is none
}

test "the sharpest drop counts only what's still asked for, and the earliest wins a tie" {
  expect sharpest_drop_of([(90, 100), (60, 50)]) == Drop { at_ms: 8000, watts: 10 }
  expect sharpest_drop_of([(90, 100), (150, 60), (150, 60), (150, 45), (150, 30)])
    == Drop { at_ms: 8000, watts: 30 }
}

test "a drop spans two slices, and no more" {
  expect sharpest_drop_of([(90, 100), (150, 80), (150, 50), (150, 20), (150, 19)])
    == Drop { at_ms: 10_000, watts: 60 }
}

test "a drop over two slices counts only what was asked for in both" {
  expect sharpest_drop_of([(90, 100), (70, 60), (90, 50)]) == Drop { at_ms: 9000, watts: 20 }
  expect sharpest_drop_of([(90, 100), (90, 80), (70, 50)]) == Drop { at_ms: 9000, watts: 20 }
}
