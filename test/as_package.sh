#!/bin/sh
# Adds the library to a program of someone else's, which then uses each of its ways in.
set -e

library=$(cd "$(dirname "$0")/.." && pwd)
stet new user tool empty
cd user
stet add "$library" team/powershare
cp "$library"/examples/* src/

cat > src/main.tests <<'END'
import team/powershare { Arbiter, Drop, Loss, OutsideTables, Replay, Slice }

const policy_json: Str = embed "policy.json"
const recording: Str = embed "cold-climb.csv"
const report: Str = embed "cold-climb.txt"

test "slices can be settled one at a time" {
  policy = powershare.parse_policy(policy_json)
  slice = Slice { duration_ms: 100, charge: 50, temperature: 0, demands_w: [300, 0, 90_000, 0] }
  var arbiter = Arbiter.new(policy), replay = Replay.new(policy)
  settled = arbiter.settle(slice)
  expect settled.grants_w == [300, 0, 79_700, 0]
  expect settled.losses[1] == Loss { cause: :load(0, :essential), watts: 300 }
  expect replay.settle(slice) == settled and replay.stretches[0].total_missed_mj() == 1_030_000
  expect arbiter.settle(Slice { ..slice, temperature: 61 }) fails OutsideTables.temperature(61)
}

test "a whole drive can be played and explained" {
  var slices = 0
  replay = powershare.play(powershare.parse_policy(policy_json), recording, 100, _ => slices += 1)
  expect slices == 1200 and powershare.describe(replay) == report
}

test "the burst's figures come as data, and in the longer report" {
  var policy = powershare.parse_policy(policy_json)
  policy.burst.reserve_j = 20_000
  policy.burst.taper_ms = 10_000
  var replay = Replay.new(policy)
  slice = Slice { duration_ms: 1000, charge: 50, temperature: 0, demands_w: [300, 0, 90_000, 0] }
  settled = replay.settle(slice)
  expect settled.open_w == 68_000 and settled.burst_spent_w == [300, 0, 17_700, 0]
  expect replay.settle(slice).burst_before_mj == 182_000_000

  worst = replay.stretches[0].worst
  expect (worst.available_w, worst.open_w, worst.burst_before_mj) == (80_000, 66_200, 182_000_000)
  expect replay.totals[2].burst_spent_mj == 33_600_000 and replay.least_burst_mj == 165_800_000
  expect replay.sharpest_drop == Drop { at_ms: 1000, watts: 1800 }
  expect powershare.describe(replay, with_burst: true).ends_with("drop was 1,800 W, at 1 s.\n")
}

test "a load can be given a step-up delay" {
  var policy = powershare.parse_policy(policy_json)
  policy.loads[3].step_up_delay_ms = 2000
  var arbiter = Arbiter.new(policy)
  for (drive_w, heater_w) in [(0, 5000), (47_000, 2000), (0, 2000), (0, 5000)] {
    slice = Slice { duration_ms: 1000, charge: 50, temperature: 0, demands_w: [0, 0, drive_w, 5000] }
    expect arbiter.settle(slice).grants_w[3] == heater_w
  }
}
END

stet test
