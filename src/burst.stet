// Keeps the allowance of energy that the battery may give above its sustained power.
import json { Json }
import ./battery { Limits }
import ./units { SliceMs, Watts }

// The upper limit only keeps the millijoules within 64 bits.
pub type Joules = Int where 0 <= it <= 1_000_000_000_000_000

pub type TaperMs = Int where 0 <= it <= 1_000_000_000

pub data Burst {
  capacity_j: Joules,
  refill_w: Watts,        // The fastest that it refills, out of sustained power that nobody used.
  reserve_j: Joules = 0,  // This much is kept for essential loads that ask for power.
  taper_ms: TaperMs = 0,  // The other loads get the rest as if it had to last this long.
} where reserve_j <= capacity_j, "reserve_j can't be above capacity_j"

pub Burst is Json

// Whether an allowance took in all of a slice's spare energy, as far as its rate and capacity
// permit.
pub spec fn Burst.refills(
  self,
  before_mj: Int,
  after_mj: Int,
  spare_mj: Int,
  duration_ms: Int,
) -> Bool {
  after_mj - before_mj
    == min(min(spare_mj, @refill_w * duration_ms), @capacity_j * 1000 - before_mj)
}

pub type Allowance { pub readonly burst: Burst, pub readonly left_mj: Int }
  // The allowance never goes negative, or above its capacity.
  claim 0 <= @left_mj <= @burst.capacity_j * 1000

pub fn Allowance.full(burst: Burst) -> Allowance {
  claim result.burst == burst and result.left_mj == burst.capacity_j * 1000

  Allowance { burst, left_mj: burst.capacity_j * 1000 }
}

// Whether the allowance can pay for `watts` until the end of a slice.
pub spec fn Allowance.covers(self, watts: Int, limits: Limits, duration_ms: Int) -> Bool {
  (watts - limits.sustained_w) * duration_ms <= @left_mj
}

// Returns the most power that the battery can give for the whole of a slice.
pub fn Allowance.available_w(self, limits: Limits, duration_ms: SliceMs) -> Watts {
  claim result <= limits.peak_w and @covers(result, limits, duration_ms)
  claim result == limits.peak_w or not @covers(result + 1, limits, duration_ms)

  min(limits.peak_w, limits.sustained_w + @left_mj / duration_ms)
}

// Returns how much of the available power is open to loads that may not use the reserve.
pub fn Allowance.open_w(self, limits: Limits, duration_ms: SliceMs) -> Watts {
  claim result <= @available_w(limits, duration_ms)

  // A slice that draws all of it spends none of the reserve.
  claim (result - limits.sustained_w) * duration_ms <= max(@left_mj - @burst.reserve_j * 1000, 0)

  above_reserve_mj = max(@left_mj - @burst.reserve_j * 1000, 0)
  min(limits.peak_w, limits.sustained_w + above_reserve_mj / max(@burst.taper_ms, duration_ms))
}

// Pays for what a slice drew above the sustained power, or refills from what it left unused.
pub fn Allowance.record(edit self, drawn_w: Watts, limits: Limits, duration_ms: SliceMs) {
  proved require @covers(drawn_w, limits, duration_ms)

  spec before_mj = old @left_mj
  spec spare_mj = (limits.sustained_w - drawn_w) * duration_ms

  claim @burst == old @burst
  claim if spare_mj <= 0 { @left_mj == before_mj + spare_mj }
  claim if spare_mj >= 0 { @burst.refills(before_mj, @left_mj, spare_mj, duration_ms) }

  gain_w = min(limits.sustained_w - drawn_w, @burst.refill_w)
  @left_mj = min(@left_mj + gain_w * duration_ms, @burst.capacity_j * 1000)
}
