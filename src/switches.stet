// Remembers when a load was last switched on or off, and the grant that switched it on. A load is
// on while it's granted any power.
import ./loads { Load }
import ./units { Watts }

pub type Switch = never_on | on(since_ms: Int, starting_w: Watts) | off(since_ms: Int)

// Returns the switch as a slice that starts at `now_ms` leaves it.
pub fn Switch.after(self, grant_w: Watts, now_ms: Int) -> Switch {
  match self {
    :on(_, _) => if grant_w > 0 { self } else { :off(now_ms) }
    :never_on | :off(_) => if grant_w > 0 { :on(now_ms, grant_w) } else { self }
  }
}

pub fn Switch.is_resting(self, load: Load, now_ms: Int) -> Bool {
  self is :off(since_ms) and now_ms - since_ms < load.min_rest_ms
}

// Returns the level that the load's minimum run keeps, or 0 if it isn't in one. That's its lowest
// step even if the demand has stopped, or with no steps its demand, up to what it started with.
pub fn Switch.kept_w(self, load: Load, demand_w: Watts, now_ms: Int) -> Watts {
  :on(since_ms, starting_w) = self else return 0
  if now_ms - since_ms >= load.min_run_ms { return 0 }
  load.steps_w.first() else min(demand_w, starting_w)
}
