// Runs a policy over a drive. It gathers the stretches in which the driver got less than requested,
// totals for each load, and the worst that the allowance and the driver fared. Energies are i128s,
// so that no drive is too long to add up.
part ledger

import ./arbiter { Arbiter, Settlement, Slice }
import ./battery { Limits, OutsideTables }
import ./burst { Burst }
import ./causes { Cause, Loss, lost_w }
import ./history { Turn }
import ./policy { Policy }
import ./rules { keeps_rules }
import ./units { Celsius, Percent, SliceMs, Watts }

// An unbroken run of slices in which the driver got less than requested.
pub data Stretch {
  start_ms: Int,
  end_ms: Int,
  worst: Snapshot,  // The first slice in which the most power was missing.
  asked_mj: i128 = 0,
  missed_mj: Map<Cause, i128> = Map(),
}

// The driver's side of one slice.
pub data Snapshot {
  at_ms: Int,
  demand_w: Watts,
  grant_w: Watts,
  charge: Percent,
  temperature: Celsius,
  limits: Limits,
  available_w: Watts,
  open_w: Watts,
  burst_before_mj: Int,  // The whole allowance at the start of the slice.
}

// How one load fared over the whole drive.
pub data Totals {
  asked_mj: i128 = 0,
  granted_mj: i128 = 0,
  short_ms: Int = 0,
  burst_spent_mj: i128 = 0,  // Refilling takes nothing off.
}

// Power that the driver had one or two slices before, and has asked for ever since, but didn't get.
pub data Drop { at_ms: Int, watts: Watts }

pub type Replay {
  pub readonly arbiter: Arbiter,
  pub readonly start_ms: Int,
  pub readonly stretches: List<Stretch>,  // The last one grows until the driver is served in full.
  pub readonly totals: List<Totals>,      // One for each load, in the policy's order.
  // The least allowance left at the end of a slice, or all of it before the first.
  pub readonly least_burst_mj: Int,
  pub readonly sharpest_drop: Drop?,  // The earliest of the greatest, if any was above 0.
  last_grant_w: Watts,  // The driver's. It starts at 0, so that the first slice has no drop.
  earlier_w: Watts,  // As much of the grant before that as the driver still asked for then.
}
  // Every stretch in which the driver got less is reported, with causes that add up to what was
  // missed.
  claim covers_shortfalls(@stretches, @arbiter.past, @arbiter.driver)
  claim every stretch in @stretches { stretch.start_ms < stretch.end_ms <= @arbiter.now_ms }
  claim every stretch in @stretches {
    stretch.adds_up(stretch.turns(@arbiter.past), @arbiter.driver)
  }
  claim every stretch in @stretches { stretch.names_causes(stretch.turns(@arbiter.past)) }
  claim every stretch in @stretches {
    stretch.worst.is_worst_of(stretch.turns(@arbiter.past), @arbiter.driver)
  }

  claim @totals.size == @arbiter.policy.loads.size
  claim every i, totals in @totals { totals.adds_up(@arbiter.past, i) }
  claim @totals.sum(totals => totals.burst_spent_mj) == @arbiter.past.sum(turn => turn.paid_mj())
  claim @arbiter.now_ms - @start_ms == @arbiter.past.sum(turn => turn.slice.duration_ms)

  claim is_least_left(@least_burst_mj, @arbiter.past, @arbiter.policy.burst)
  claim is_sharpest(@sharpest_drop, @arbiter.past, @arbiter.driver)
  claim covers_falls(@sharpest_drop?.watts else 0, @arbiter.past, @arbiter.driver)
  claim if @sharpest_drop is some(drop) { drop.was_missed(@arbiter.past, @arbiter.driver) }
  claim @last_grant_w
    == if @arbiter.past.last() is some(latest) { latest.grant_w(@arbiter.driver) } else { 0 }
  claim @earlier_w
    == if @arbiter.past.size < 2 {
      0
    } else {
      still_asked_w(@arbiter.past, @arbiter.past.size - 1, @arbiter.driver)
    }

pub fn Replay.new(take policy: Policy, start_ms: Int = 0) -> Replay {
  claim identical(result.arbiter.policy, policy) and result.arbiter.past.is_empty()
  claim result.start_ms == start_ms == result.arbiter.now_ms

  totals = List.filled(policy.loads.size, Totals {})
  least_burst_mj = policy.burst.capacity_j * 1000
  Replay {
    arbiter: Arbiter.new(policy, start_ms),
    start_ms,
    stretches: [],
    totals,
    least_burst_mj,
    sharpest_drop: none,
    last_grant_w: 0,
    earlier_w: 0,
  }
}

// Settles the drive's next slice. It fails, and changes nothing, when `Arbiter.settle` does.
pub fn Replay.settle(edit self, slice: Slice) -> Settlement fails OutsideTables {
  spec before = old @arbiter

  claim identical(@arbiter.policy, before.policy) and @start_ms == old @start_ms
  claim succeeds == before.policy.battery.covers(slice.charge, slice.temperature)
  claim if fails { identical(self, old self) }
  claim if succeeds {
    @arbiter.past == before.past + [Turn { slice, settled: result }]
  }

  claim if succeeds { result.start_ms == before.now_ms }
  claim if succeeds {
    keeps_rules(before.policy, before.past, Turn { slice, settled: result })
  }

  settled = @arbiter.settle(slice)
  for i, edit totals in @totals {
    invariant @totals.sum(each => each.burst_spent_mj)
      == (old @totals).sum(each => each.burst_spent_mj)
        + settled.burst_spent_w[..i].sum() * slice.duration_ms

    totals.asked_mj += slice.demands_w[i] * slice.duration_ms
    totals.granted_mj += settled.grants_w[i] * slice.duration_ms
    totals.burst_spent_mj += settled.burst_spent_w[i] * slice.duration_ms
    if settled.grants_w[i] < slice.demands_w[i] { totals.short_ms += slice.duration_ms }
  }

  snapshot = Snapshot {
    at_ms: settled.start_ms,
    demand_w: slice.demands_w[@arbiter.driver],
    grant_w: settled.grants_w[@arbiter.driver],
    charge: slice.charge,
    temperature: slice.temperature,
    limits: settled.limits,
    available_w: settled.available_w,
    open_w: settled.open_w,
    burst_before_mj: settled.burst_before_mj,
  }

  @least_burst_mj = min(@least_burst_mj, settled.burst_left_mj)
  drop_w = min(max(@last_grant_w, @earlier_w), snapshot.demand_w) - snapshot.grant_w
  if drop_w > (@sharpest_drop?.watts else 0) {
    @sharpest_drop = Drop { at_ms: settled.start_ms, watts: drop_w }
  }

  @earlier_w = min(@last_grant_w, snapshot.demand_w)
  @last_grant_w = snapshot.grant_w

  spec turn = Turn { slice, settled }
  spec past = before.past
  proof stays_sharpest(turn, past, before.driver, old @sharpest_drop, @sharpest_drop)
  prove every stretch in @stretches { identical(stretch.turns(past + [turn]), stretch.turns(past)) }
  if snapshot.missing_w() == 0 { return settled }

  if @stretches.last()?.end_ms != settled.start_ms {
    @stretches.push(Stretch {
      start_ms: settled.start_ms,
      end_ms: settled.start_ms,
      worst: snapshot,
    })

    prove @stretches[@stretches.size - 1].turns(past).is_empty()
  }

  edit stretch = @stretches[@stretches.size - 1]
  spec shorter = stretch
  prove shorter.adds_up(shorter.turns(past), before.driver)
  prove shorter.names_causes(shorter.turns(past))
  stretch.extend(snapshot, slice.duration_ms, settled.losses)
  proof takes_in_only(turn, past, shorter, stretch)
  prove stretch.adds_up(shorter.turns(past) + [turn], before.driver)
  prove stretch.names_causes(shorter.turns(past) + [turn])
  prove stretch.worst.is_worst_of(shorter.turns(past) + [turn], before.driver)
  settled
}

fn Stretch.extend(edit self, snapshot: Snapshot, duration_ms: SliceMs, losses: [Loss]) {
  claim @start_ms == old @start_ms and @end_ms == old @end_ms + duration_ms
  claim @asked_mj == old @asked_mj + snapshot.demand_w * duration_ms
  claim @missed_mj.values().sum()
    == (old @missed_mj).values().sum() + losses.sum(loss => loss.watts) * duration_ms

  claim every cause: Cause {
    (@missed_mj.get(cause) else 0)
      == ((old @missed_mj).get(cause) else 0) + lost_w(losses, cause) * duration_ms
  }

  claim @worst
    == if snapshot.missing_w() > (old @worst).missing_w() { snapshot } else { old @worst }

  @end_ms += duration_ms
  @asked_mj += snapshot.demand_w * duration_ms
  if snapshot.missing_w() > @worst.missing_w() { @worst = snapshot }
  for at, loss in losses {
    invariant @missed_mj.values().sum()
      == (old @missed_mj).values().sum() + losses[..at].sum(each => each.watts) * duration_ms

    invariant every cause: Cause {
      (@missed_mj.get(cause) else 0)
        == ((old @missed_mj).get(cause) else 0) + lost_w(losses[..at], cause) * duration_ms
    }

    @missed_mj.get_or_insert(loss.cause, 0) += loss.watts * duration_ms
  }
}

pub fn Snapshot.missing_w(self) -> Int { @demand_w - @grant_w }

pub fn Stretch.total_missed_mj(self) -> i128 { @missed_mj.values().sum() }
