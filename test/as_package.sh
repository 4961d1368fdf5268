#!/bin/sh
# Adds the library to a program of someone else's, which then uses each of its ways in.
set -e

library=$(cd "$(dirname "$0")/.." && pwd)
stet new user tool empty
cd user
stet add "$library" team/powershare
cp "$library"/examples/* src/

cat > src/main.tests <<'END'
import team/powershare { Arbiter, Loss, OutsideTables, Replay, Slice }

const policy_json: Str = embed "policy.json"
const recording: Str = embed "cold-climb.csv"
const report: Str = embed "cold-climb.txt"

test "slices can be settled one at a time" {
  policy = powershare.parse_policy(policy_json)
  slice = Slice { duration_ms: 100, charge: 50, temperature: 0, demands_w: [300, 0, 90_000, 0] }
  var arbiter = Arbiter.new(policy), replay = Replay.new(policy)
  settled = arbiter.settle(slice)
  expect settled.grants_w == [300, 0, 79_700, 0]
  expect settled.losses[1] == Loss { cause: :load(0, :essential), watts: 300 }
  expect replay.settle(slice) == settled and replay.stretches[0].total_missed_mj() == 1_030_000
  expect arbiter.settle(Slice { ..slice, temperature: 61 }) fails OutsideTables.temperature(61)
}

test "a whole drive can be played and explained" {
  var slices = 0
  replay = powershare.play(powershare.parse_policy(policy_json), recording, 100, _ => slices += 1)
  expect slices == 1200 and powershare.describe(replay) == report
}
END

stet test
