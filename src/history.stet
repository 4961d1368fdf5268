// Reads the state off the record of the slices so far, for claims to use. Nothing here looks
// at the arbiter's own timers, so a claim doesn't share their mistakes.
import ./arbiter { Settlement, Slice }
import ./burst { Burst }
import ./loads { Load, level_covering }
import ./requests { Supply }
import ./units { Watts }

// A slice, and how it was settled.
pub spec data Turn { slice: Slice, settled: Settlement }

pub spec fn Turn.demand_w(self, i: Int) -> Watts { @slice.demands_w.get(i) else 0 }

pub spec fn Turn.grant_w(self, i: Int) -> Watts { @settled.grants_w.get(i) else 0 }

pub spec fn Turn.spent_w(self, i: Int) -> Watts { @settled.burst_spent_w.get(i) else 0 }

// What the allowance paid for this slice, going by how far it fell.
pub spec fn Turn.paid_mj(self) -> Int { max(@settled.burst_before_mj - @settled.burst_left_mj, 0) }

pub spec fn Turn.is_short(self, i: Int) -> Bool { @grant_w(i) < @demand_w(i) }

pub spec fn Turn.missing_w(self, i: Int) -> Int { @demand_w(i) - @grant_w(i) }

pub spec fn Turn.end_ms(self) -> Int { @settled.start_ms + @slice.duration_ms }

pub spec fn Turn.supply(self) -> Supply {
  Supply {
    sustained_w: @settled.limits.sustained_w,
    open_w: @settled.open_w,
    available_w: @settled.available_w,
  }
}

// The allowance starts full.
pub spec fn burst_left_mj(past: [Turn], burst: Burst) -> Int {
  if past.last() is some(latest) { latest.settled.burst_left_mj } else { burst.capacity_j * 1000 }
}

// Whether load `i` had power in the slice before `at`, and none in that slice.
pub spec fn is_switched_off(past: [Turn], at: Int, i: Int) -> Bool {
  past[at - 1].grant_w(i) > 0 and past[at].grant_w(i) == 0
}

// Whether load `i` was switched off less than its minimum rest ago.
pub spec fn is_resting(past: [Turn], i: Int, load: Load, now_ms: Int) -> Bool {
  any stop in 1..past.size {
    is_switched_off(past, stop, i) and now_ms - past[stop].settled.start_ms < load.min_rest_ms
  }
}

// How long load `i` has had power without a break.
pub spec fn running_ms(past: [Turn], i: Int) -> Int {
  claim result >= 0

  latest = past.last() else return 0
  if latest.grant_w(i) == 0 { return 0 }
  running_ms(past[..past.size - 1], i) + latest.slice.duration_ms
}

// What load `i` was granted in the slice that switched it on, or 0 if it's off.
pub spec fn starting_w(past: [Turn], i: Int) -> Watts {
  latest = past.last() else return 0
  earlier_w = starting_w(past[..past.size - 1], i)
  if latest.grant_w(i) > 0 and earlier_w > 0 { earlier_w } else { latest.grant_w(i) }
}

pub spec fn is_in_minimum_run(past: [Turn], i: Int, load: Load) -> Bool {
  0 < running_ms(past, i) < load.min_run_ms
}

// The level that load `i`'s minimum run keeps: its lowest step, or with no steps the lesser of its
// demand and what it started with.
pub spec fn kept_w(past: [Turn], i: Int, load: Load, demand_w: Watts) -> Watts {
  if not is_in_minimum_run(past, i, load) { return 0 }
  if load.steps_w.is_empty() { min(demand_w, starting_w(past, i)) } else { load.steps_w[0] }
}

pub spec fn last_grant_w(past: [Turn], i: Int) -> Watts {
  if past.last() is some(latest) { latest.grant_w(i) } else { 0 }
}

// How long ago the slice began in which load `i` last moved down a step, or 0 if it hasn't done so
// since it was last off.
pub spec fn moved_down_ms(past: [Turn], i: Int) -> Int {
  claim result >= 0

  // No move down is forgotten, or counted from before its slice, while the load stays on.
  claim every at in 1..past.size {
    if past[at].grant_w(i) < past[at - 1].grant_w(i)
        and (every later in at..past.size { past[later].grant_w(i) > 0 }) {
      0 < result <= past[at..].sum(turn => turn.slice.duration_ms)
    }
  }

  latest = past.last() else return 0
  earlier = past[..past.size - 1]
  if latest.grant_w(i) == 0 { return 0 }
  if latest.grant_w(i) < last_grant_w(earlier, i) { return latest.slice.duration_ms }
  earlier_ms = moved_down_ms(earlier, i)
  if earlier_ms == 0 { 0 } else { earlier_ms + latest.slice.duration_ms }
}

pub spec fn is_delayed(past: [Turn], i: Int, load: Load) -> Bool {
  0 < moved_down_ms(past, i) < load.step_up_delay_ms
}

spec fn Turn.keeps_waiting(self, i: Int, load: Load) -> Bool {
  @grant_w(i) < level_covering(load.steps_w, @demand_w(i))
}

// How long load `i` has asked for power and been served in full, without a break.
pub spec fn served_ms(past: [Turn], i: Int, load: Load) -> Int {
  claim result >= 0

  latest = past.last() else return 0
  if latest.demand_w(i) == 0 or latest.keeps_waiting(i, load) { return 0 }
  served_ms(past[..past.size - 1], i, load) + latest.slice.duration_ms
}

// How long load `i` has been kept waiting, since its demand last stopped or it was last served in
// full for the length of its minimum run, or with none, for its urgency's `every_ms`.
pub spec fn waited_ms(past: [Turn], i: Int, load: Load) -> Int {
  claim result >= 0

  latest = past.last() else return 0
  earlier_ms = waited_ms(past[..past.size - 1], i, load)
  if latest.keeps_waiting(i, load) { return earlier_ms + latest.slice.duration_ms }
  enough_ms = match load.urgency {
    some(urgency) if load.min_run_ms == 0 => urgency.every_ms
    else => load.min_run_ms
  }

  if latest.demand_w(i) == 0 or served_ms(past, i, load) >= enough_ms { 0 } else { earlier_ms }
}

// Load `i`'s priority, with a point for each `every_ms` that it has waited.
pub spec fn priority_now(past: [Turn], i: Int, load: Load, demand_w: Watts) -> Int {
  claim load.priority <= result <= (load.urgency?.up_to else load.priority)

  if demand_w > 0 and load.urgency is some(urgency) {
    min(load.priority + waited_ms(past, i, load) / urgency.every_ms, urgency.up_to)
  } else {
    load.priority
  }
}
