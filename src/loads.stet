// Describes one consumer of power.
import json { Json }
import ./units { Millis, Watts }

// Essential loads are served first. Comfort loads get nothing while an essential load is short, and
// only take what's left of the sustained power at their turn.
pub type Class = essential | normal | comfort

pub type Priority = i32  // A higher number is served first.

// The levels that a load can run at, apart from off. With none, it can run at any level.
pub type Steps = List<Watts> where are_steps(it), "must be above 0, and in rising order"

// A load that's kept waiting gains a point of priority for each `every_ms`, until it has `up_to`.
pub data Urgency { every_ms: Millis, up_to: Priority } where every_ms > 0, "every_ms can't be 0"

pub data Load {
  name: Text,
  class: Class,
  priority: Priority,
  steps_w: Steps = [],
  min_run_ms: Millis = 0,   // Once it's switched on, it keeps running this long, if power allows.
  min_rest_ms: Millis = 0,  // Once it's switched off, it stays off this long.
  // Once it has moved down a step, it doesn't move up for this long.
  step_up_delay_ms: Millis = 0,
  urgency: Urgency? = none,
}
  where (urgency?.up_to else priority) >= priority, "urgency's up_to can't be below the priority",
    step_up_delay_ms == 0 or not steps_w.is_empty(),
    "step_up_delay_ms can't be above 0 for a load with no steps"

pub Load is Json

pub fn are_steps(steps: [Watts]) -> Bool {
  steps.all(step => step > 0) and every i in 1..steps.size { steps[i - 1] < steps[i] }
}

pub spec fn is_level(steps: [Watts], watts: Int) -> Bool {
  watts == 0 or steps.is_empty() or any step in steps { step == watts }
}

// Returns the lowest level that meets a demand, or the top step if none does.
pub fn level_covering(steps: [Watts], demand_w: Watts) -> Watts {
  claim is_level(steps, result)
  claim if demand_w == 0 or steps.is_empty() { result == demand_w }
  claim result >= demand_w or every step in steps { step <= result }
  claim if are_steps(steps) {
    every step in steps { step < demand_w or step >= result }
  }

  if demand_w == 0 { return 0 }
  steps.first_where(step => step >= demand_w) else steps.max() else demand_w
}

// Returns the highest level that's no more than `limit_w`, which may be off.
pub fn level_within(steps: [Watts], limit_w: Watts) -> Watts {
  claim result <= limit_w and is_level(steps, result)
  claim if is_level(steps, limit_w) { result == limit_w }
  claim every step in steps { step <= result or step > limit_w }

  if steps.is_empty() { return limit_w }
  var level_w: Watts = 0
  for step in steps {
    if step <= limit_w { level_w = max(level_w, step) }
  }

  level_w
}

test "a demand is rounded up to a step, and a limit down" {
  steps: Steps = [1500, 3000]
  for (watts, covering, within) in [
    (0, 0, 0),
    (1, 1500, 0),
    (1500, 1500, 1500),
    (2999, 3000, 1500),
    (9000, 3000, 3000),
  ] {
    expect level_covering(steps, watts) == covering and level_within(steps, watts) == within
  }
}

test "a load with no steps can run at any level" (watts: Watts) {
  expect level_covering([], watts) == watts and level_within([], watts) == watts
}
