// Divides an electric car battery's power among its loads, one time slice at a time. This is what
// other programs import, and the code is in src/.

pub module

import json
import ./src/arbiter
import ./src/battery
import ./src/burst
import ./src/causes
import ./src/drive
import ./src/loads
import ./src/policy
import ./src/replay
import ./src/report
import ./src/units

// Quantities
pub type Watts = units.Watts
pub type Millis = units.Millis
pub type SliceMs = units.SliceMs
pub type Joules = burst.Joules
pub type TaperMs = burst.TaperMs
pub type Reading = units.Reading
pub type Percent = units.Percent
pub type Celsius = units.Celsius

// A policy
pub type Policy = policy.Policy
pub type Battery = battery.Battery
pub type Burst = burst.Burst
pub type Load = loads.Load
pub type Class = loads.Class
pub type Priority = loads.Priority
pub type Steps = loads.Steps
pub type Urgency = loads.Urgency

// Settling slices
pub type Arbiter = arbiter.Arbiter
pub type Slice = arbiter.Slice
pub type Settlement = arbiter.Settlement
pub type Limits = battery.Limits
pub type OutsideTables = battery.OutsideTables
pub type Loss = causes.Loss
pub type Cause = causes.Cause
pub type Reason = causes.Reason

// Replaying a drive
pub type Replay = replay.Replay
pub type Stretch = replay.Stretch
pub type Snapshot = replay.Snapshot
pub type Totals = replay.Totals
pub type Drop = replay.Drop
pub type BadDrive = drive.BadDrive
pub type Problem = drive.Problem

// Reads a policy from JSON.
pub fn parse_policy(source: [u8]) -> Policy fails json.Error { policy.parse(source) }

// Replays a whole CSV recording in slices of at most `slice_ms`, and passes on each settlement.
pub fn play<E>(
  rules: Policy,
  recording: Str,
  slice_ms: SliceMs,
  on_settled: fn(Settlement) fails E,
) -> Replay fails BadDrive | E {
  drive.play(rules, recording, slice_ms, on_settled)
}

// Explains each stretch in which the driver got less than requested, and gives each load's totals.
// `with_burst` adds who spent the allowance, how low it fell, and the driver's sharpest drop.
pub fn describe(played: Replay, with_burst: Bool = false) -> Text {
  report.describe(played, with_burst)
}
