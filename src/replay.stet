// Runs a policy over a drive. It gathers the stretches in which the driver got less than requested,
// totals for each load, and the worst that the allowance and the driver fared. Energies are i128s,
// so that no drive is too long to add up.
part ledger, lemmas/replay

import ./arbiter { Arbiter, Settlement, Slice }
import ./battery { Limits, OutsideTables }
import ./burst { Burst }
import ./causes { Cause, Loss, lost_w }
import ./history { Turn }
import ./policy { Policy }
import ./rules { keeps_rules }
import ./units { Celsius, Percent, SliceMs, Watts }

// An unbroken run of slices in which the driver got less than requested.
pub data Stretch {
  start_ms: Int,
  end_ms: Int,
  worst: Snapshot,  // The first slice in which the most power was missing.
  asked_mj: i128 = 0,
  missed_mj: Map<Cause, i128> = Map(),
}

// The driver's side of one slice.
pub data Snapshot {
  at_ms: Int,
  demand_w: Watts,
  grant_w: Watts,
  charge: Percent,
  temperature: Celsius,
  limits: Limits,
  available_w: Watts,
  open_w: Watts,
  burst_before_mj: Int,  // The whole allowance at the start of the slice.
}

// How one load fared over the whole drive.
pub data Totals {
  asked_mj: i128 = 0,
  granted_mj: i128 = 0,
  short_ms: Int = 0,
  burst_spent_mj: i128 = 0,  // Refilling takes nothing off.
}

// Power that the driver had one or two slices before, and has asked for ever since, but didn't get.
pub data Drop { at_ms: Int, watts: Watts }

// The two heights that the driver's power could drop from. They start at 0, so that the first slice
// has no drop, and the second has none that spans two slices.
type RecentGrants {
  one_ago_w: Watts = 0,  // The grant in the latest slice.
  two_ago_w: Watts = 0,  // As much of the grant before that as they asked for in the latest slice.
}

pub type Replay {
  pub readonly arbiter: Arbiter,
  pub readonly start_ms: Int,
  pub readonly stretches: List<Stretch>,  // The last one grows until the driver is served in full.
  pub readonly totals: List<Totals>,      // One for each load, in the policy's order.
  // The least allowance left at the end of a slice, or all of it before the first.
  pub readonly least_burst_mj: Int,
  pub readonly sharpest_drop: Drop?,  // The earliest of the greatest, if any was above 0.
  recent: RecentGrants,
}
  // Every stretch in which the driver got less is reported, with causes that add up to what was
  // missed.
  claim explains_shortfalls(@stretches, @arbiter.past, @arbiter.driver, @arbiter.now_ms)

  claim @totals.size == @arbiter.policy.loads.size
  claim every i, totals in @totals { totals.adds_up(@arbiter.past, i) }
  claim @totals.sum(totals => totals.burst_spent_mj) == @arbiter.past.sum(turn => turn.paid_mj())
  claim @arbiter.now_ms - @start_ms == @arbiter.past.sum(turn => turn.slice.duration_ms)

  claim is_least_left(@least_burst_mj, @arbiter.past, @arbiter.policy.burst)
  claim is_sharpest(@sharpest_drop, @arbiter.past, @arbiter.driver)
  claim covers_falls(@sharpest_drop?.watts else 0, @arbiter.past, @arbiter.driver)
  claim if @sharpest_drop is some(drop) { drop.was_missed(@arbiter.past, @arbiter.driver) }
  claim @recent.agrees_with(@arbiter.past, @arbiter.driver)

pub fn Replay.new(take policy: Policy, start_ms: Int = 0) -> Replay {
  claim identical(result.arbiter.policy, policy) and result.arbiter.past.is_empty()
  claim result.start_ms == start_ms == result.arbiter.now_ms

  totals = List.filled(policy.loads.size, Totals {})
  least_burst_mj = policy.burst.capacity_j * 1000
  Replay {
    arbiter: Arbiter.new(policy, start_ms),
    start_ms,
    stretches: [],
    totals,
    least_burst_mj,
    sharpest_drop: none,
    recent: RecentGrants {},
  }
}

// Settles the drive's next slice. It fails, and changes nothing, when `Arbiter.settle` does.
pub fn Replay.settle(edit self, slice: Slice) -> Settlement fails OutsideTables {
  spec before = old @arbiter

  claim identical(@arbiter.policy, before.policy) and @start_ms == old @start_ms
  claim succeeds == before.policy.battery.covers(slice.charge, slice.temperature)
  claim if fails { identical(self, old self) }
  claim if succeeds {
    @arbiter.past == before.past + [Turn { slice, settled: result }]
  }

  claim if succeeds { result.start_ms == before.now_ms }
  claim if succeeds {
    keeps_rules(before.policy, before.past, Turn { slice, settled: result })
  }

  past = @arbiter.past
  settled = @arbiter.settle(slice)
  driver = @arbiter.driver

  add_to_totals(edit @totals, past, slice, settled)
  add_to_stretches(edit @stretches, past, slice, settled, driver)
  @least_burst_mj = min(@least_burst_mj, settled.burst_left_mj)

  (demand_w, grant_w) = (slice.demands_w[driver], settled.grants_w[driver])
  drop_w = @recent.drop_w(demand_w, grant_w)
  @recent = @recent.after(demand_w, grant_w)
  if drop_w > (@sharpest_drop?.watts else 0) {
    @sharpest_drop = Drop { at_ms: settled.start_ms, watts: drop_w }
  }

  spec turn = Turn { slice, settled }
  proof stays_sharpest(turn, past, driver, old @sharpest_drop, @sharpest_drop)
  settled
}

// Returns the driver's drop in the next slice, which is 0 or less if there's none.
//
// A drop is the greater of README.md's two figures: a fall over one slice, and a fall over two.
// They differ only in the height that they start from, and a greater height never gives a smaller
// fall. So it's enough to work out the fall from the greater height.
fn RecentGrants.drop_w(self, demand_w: Watts, grant_w: Watts) -> Int {
  claim result == max(min(@one_ago_w, demand_w) - grant_w, min(@two_ago_w, demand_w) - grant_w)

  height_w = max(@one_ago_w, @two_ago_w)
  min(height_w, demand_w) - grant_w
}

fn RecentGrants.after(self, demand_w: Watts, grant_w: Watts) -> RecentGrants {
  RecentGrants { one_ago_w: grant_w, two_ago_w: min(@one_ago_w, demand_w) }
}

// Adds the slice that follows `past` to each load's totals.
fn add_to_totals(
  edit all_totals: List<Totals>,
  past: ProofOnly<List<Turn>>,
  slice: Slice,
  settled: Settlement,
) {
  proved require all_totals.size == settled.burst_spent_w.size
  proved require every i, totals in all_totals { totals.adds_up(past, i) }

  spec spent_before_mj = (old all_totals).sum(totals => totals.burst_spent_mj)

  claim every i, totals in all_totals { totals.adds_up(past + [Turn { slice, settled }], i) }
  claim all_totals.sum(totals => totals.burst_spent_mj)
    == spent_before_mj + settled.burst_spent_w.sum() * slice.duration_ms

  for i, edit totals in all_totals {
    invariant all_totals.sum(each => each.burst_spent_mj)
      == spent_before_mj + settled.burst_spent_w[..i].sum() * slice.duration_ms

    totals.asked_mj += slice.demands_w[i] * slice.duration_ms
    totals.granted_mj += settled.grants_w[i] * slice.duration_ms
    totals.burst_spent_mj += settled.burst_spent_w[i] * slice.duration_ms
    if settled.grants_w[i] < slice.demands_w[i] { totals.short_ms += slice.duration_ms }
  }
}

// If the driver is short in the slice that follows `past`, this adds it to the last stretch, or
// begins a new one.
fn add_to_stretches(
  edit stretches: List<Stretch>,
  past: ProofOnly<List<Turn>>,
  slice: Slice,
  settled: Settlement,
  driver: Size,
) {
  spec turn = Turn { slice, settled }

  proved require explains_shortfalls(stretches, past, driver, settled.start_ms)
  proved require every earlier in past { earlier.end_ms() <= settled.start_ms }
  proved require settled.losses.sum(loss => loss.watts) == turn.missing_w(driver)

  claim explains_shortfalls(stretches, past + [turn], driver, turn.end_ms())

  prove every stretch in stretches { identical(stretch.turns(past + [turn]), stretch.turns(past)) }
  if settled.grants_w[driver] == slice.demands_w[driver] { return }

  snapshot = snapshot_of(slice, settled, driver)
  if stretches.last()?.end_ms != settled.start_ms {
    stretches.push(Stretch { start_ms: snapshot.at_ms, end_ms: snapshot.at_ms, worst: snapshot })
    prove stretches[stretches.size - 1].turns(past).is_empty()
  }

  edit stretch = stretches[stretches.size - 1]
  spec shorter = stretch
  prove shorter.adds_up(shorter.turns(past), driver)
  prove shorter.names_causes(shorter.turns(past))
  stretch.extend(snapshot, slice.duration_ms, settled.losses)
  proof takes_in_only(turn, past, shorter, stretch)
  prove stretch.adds_up(shorter.turns(past) + [turn], driver)
  prove stretch.names_causes(shorter.turns(past) + [turn])
  prove stretch.worst.is_worst_of(shorter.turns(past) + [turn], driver)
}

fn snapshot_of(slice: Slice, settled: Settlement, driver: Size) -> Snapshot {
  Snapshot {
    at_ms: settled.start_ms,
    demand_w: slice.demands_w[driver],
    grant_w: settled.grants_w[driver],
    charge: slice.charge,
    temperature: slice.temperature,
    limits: settled.limits,
    available_w: settled.available_w,
    open_w: settled.open_w,
    burst_before_mj: settled.burst_before_mj,
  }
}

fn Stretch.extend(edit self, snapshot: Snapshot, duration_ms: SliceMs, losses: [Loss]) {
  claim @start_ms == old @start_ms and @end_ms == old @end_ms + duration_ms
  claim @asked_mj == old @asked_mj + snapshot.demand_w * duration_ms
  claim @missed_mj.values().sum()
    == (old @missed_mj).values().sum() + losses.sum(loss => loss.watts) * duration_ms

  claim every cause: Cause {
    (@missed_mj.get(cause) else 0)
      == ((old @missed_mj).get(cause) else 0) + lost_w(losses, cause) * duration_ms
  }

  claim @worst
    == if snapshot.missing_w() > (old @worst).missing_w() { snapshot } else { old @worst }

  @end_ms += duration_ms
  @asked_mj += snapshot.demand_w * duration_ms
  if snapshot.missing_w() > @worst.missing_w() { @worst = snapshot }
  for at, loss in losses {
    invariant @missed_mj.values().sum()
      == (old @missed_mj).values().sum() + losses[..at].sum(each => each.watts) * duration_ms

    invariant every cause: Cause {
      (@missed_mj.get(cause) else 0)
        == ((old @missed_mj).get(cause) else 0) + lost_w(losses[..at], cause) * duration_ms
    }

    @missed_mj.get_or_insert(loss.cause, 0) += loss.watts * duration_ms
  }
}

pub fn Snapshot.missing_w(self) -> Int { @demand_w - @grant_w }

pub fn Stretch.total_missed_mj(self) -> i128 { @missed_mj.values().sum() }
