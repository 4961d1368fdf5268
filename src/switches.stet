// Remembers when a load was last switched on or off, and the grant that switched it on. A load is
// on while it's granted any power.
import ./history { Turn, is_switched_off, last_grant_w, running_ms }
import ./loads { Load }
import ./units { Watts }

pub type Switch = never_on | on(since_ms: Int, starting_w: Watts) | off(since_ms: Int)

// Returns the switch as a slice that starts at `now_ms` leaves it.
pub fn Switch.after(self, grant_w: Watts, now_ms: Int) -> Switch {
  match self {
    :on(_, _) => if grant_w > 0 { self } else { :off(now_ms) }
    :never_on | :off(_) => if grant_w > 0 { :on(now_ms, grant_w) } else { self }
  }
}

pub fn Switch.is_resting(self, load: Load, now_ms: Int) -> Bool {
  self is :off(since_ms) and now_ms - since_ms < load.min_rest_ms
}

// Returns the level that the load's minimum run keeps, or 0 if it isn't in one. That's its lowest
// step even if the demand has stopped, or with no steps its demand, up to what it started with.
pub fn Switch.kept_w(self, load: Load, demand_w: Watts, now_ms: Int) -> Watts {
  :on(since_ms, starting_w) = self else return 0
  if now_ms - since_ms >= load.min_run_ms { return 0 }
  load.steps_w.first() else min(demand_w, starting_w)
}

// Whether this is load `i`'s switch, going by its grants so far.
pub spec fn Switch.agrees_with(self, past: [Turn], i: Int, load: Load, now_ms: Int) -> Bool {
  @has_run_of(past, i, now_ms) and @has_rest_of(past, i, load, now_ms)
}

// A run is counted from when it began, and remembers the grant that began it.
spec fn Switch.has_run_of(self, past: [Turn], i: Int, now_ms: Int) -> Bool {
  if self is :on(since_ms, starting_w) {
    last_grant_w(past, i) > 0
      and running_ms(past, i) == now_ms - since_ms
      and history.starting_w(past, i) == starting_w
  } else {
    last_grant_w(past, i) == 0 and running_ms(past, i) == 0 and history.starting_w(past, i) == 0
  }
}

// A rest that isn't over is remembered, and none is made up, or counted from later than it began.
spec fn Switch.has_rest_of(self, past: [Turn], i: Int, load: Load, now_ms: Int) -> Bool {
  :off(since_ms) = self else return not history.is_resting(past, i, load, now_ms)
  since_ms <= now_ms
    and (any stop in 1..past.size {
      is_switched_off(past, stop, i) and past[stop].settled.start_ms == since_ms
    })
    and every stop in 1..past.size {
      stop_ms = past[stop].settled.start_ms
      if is_switched_off(past, stop, i) and now_ms - stop_ms < load.min_rest_ms {
        since_ms >= stop_ms
      }
    }
}
