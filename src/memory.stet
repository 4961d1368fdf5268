// All that one load remembers of the slices so far, and the request that it makes because of it.
import ./delays { Delay }
import ./history { Turn }
import ./loads { Load, is_level, level_covering }
import ./requests { Request }
import ./rules { held_request }
import ./switches { Switch }
import ./units { SliceMs, Watts }
import ./waits { Wait }

pub type Memory { switch: Switch, wait: Wait, delay: Delay }

// The load is off and rested.
pub fn Memory.new() -> Memory {
  Memory { switch: :never_on, wait: Wait.new(), delay: Delay.new() }
}

// Returns the load's request for the slice that starts at `now_ms`.
pub fn Memory.request(self, load: Load, demand_w: Watts, now_ms: Int) -> Request {
  kept_w = @switch.kept_w(load, demand_w, now_ms)
  wanted_w = if @switch.is_resting(load, now_ms) {
    0
  } else {
    max(kept_w, @delay.allowed_w(load, level_covering(load.steps_w, demand_w), now_ms))
  }

  Request {
    class: load.class,
    steps_w: load.steps_w,
    priority: @wait.priority(load, demand_w),
    demand_w,
    wanted_w,
    kept_w,
  }
}

// Returns the memory as a slice that starts at `now_ms` leaves it.
pub fn Memory.after(
  self,
  load: Load,
  demand_w: Watts,
  grant_w: Watts,
  now_ms: Int,
  duration_ms: SliceMs,
) -> Memory {
  Memory {
    switch: @switch.after(grant_w, now_ms),
    wait: @wait.after(load, demand_w, grant_w, duration_ms),
    delay: @delay.after(grant_w, now_ms),
  }
}

// Whether this is load `i`'s memory, going by its demands and grants so far.
pub spec fn Memory.agrees_with(self, past: [Turn], i: Int, load: Load, now_ms: Int) -> Bool {
  @switch.agrees_with(past, i, load, now_ms)
    and @wait.agrees_with(past, i, load)
    and @delay.agrees_with(past, i, now_ms)
    and is_level(load.steps_w, @delay.level_w)
}

// A memory that agrees with the slices so far makes the request that the rules work out from them.
pub proof fn requests_rightly(
  memory: Memory,
  past: [Turn],
  i: Int,
  load: Load,
  demand_w: Watts,
  now_ms: Int,
) {
  require memory.agrees_with(past, i, load, now_ms)

  claim memory.request(load, demand_w, now_ms) == held_request(past, i, load, demand_w, now_ms)
}
