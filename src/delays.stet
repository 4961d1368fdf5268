// Remembers when a load last moved down a step, which keeps it from moving up for a while.
import ./history { Turn, last_grant_w, moved_down_ms }
import ./loads { Load }
import ./units { Watts }

pub type Delay {
  pub readonly level_w: Watts = 0,     // The load's grant in the slice before.
  pub readonly since_ms: Int? = none,  // When it last moved down, unless it has been off since.
}

pub fn Delay.new() -> Delay { Delay {} }

// Returns the delay as a slice that starts at `now_ms` leaves it.
pub fn Delay.after(self, grant_w: Watts, now_ms: Int) -> Delay {
  if grant_w == 0 { return Delay {} }
  Delay { level_w: grant_w, since_ms: if grant_w < @level_w { now_ms } else { @since_ms } }
}

// Returns as much of `wanted_w` as the delay lets the load run at.
pub fn Delay.allowed_w(self, load: Load, wanted_w: Watts, now_ms: Int) -> Watts {
  since_ms = @since_ms else return wanted_w
  if now_ms - since_ms < load.step_up_delay_ms { min(wanted_w, @level_w) } else { wanted_w }
}

// Whether this is load `i`'s delay, going by its grants so far.
pub spec fn Delay.agrees_with(self, past: [Turn], i: Int, now_ms: Int) -> Bool {
  @level_w == last_grant_w(past, i)
    and if @since_ms is some(since_ms) {
      since_ms < now_ms and moved_down_ms(past, i) == now_ms - since_ms
    } else {
      moved_down_ms(past, i) == 0
    }
}
