// Remembers when a load was last switched on or off. A load is on while it's granted any power.
import ./loads { Load }
import ./units { Watts }

pub type Switch = never_on | on(since_ms: Int) | off(since_ms: Int)

// Returns the switch as a slice that starts at `now_ms` leaves it.
pub fn Switch.after(self, grant_w: Watts, now_ms: Int) -> Switch {
  match self {
    :on(_) => if grant_w > 0 { self } else { :off(now_ms) }
    :never_on | :off(_) => if grant_w > 0 { :on(now_ms) } else { self }
  }
}

pub fn Switch.is_resting(self, load: Load, now_ms: Int) -> Bool {
  self is :off(since_ms) and now_ms - since_ms < load.min_rest_ms
}

pub fn Switch.is_in_minimum_run(self, load: Load, now_ms: Int) -> Bool {
  self is :on(since_ms) and now_ms - since_ms < load.min_run_ms
}
