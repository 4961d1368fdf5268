// The rules that every slice is proved to keep. Each is stated by what a caller can see: the
// policy, the slices so far, and the settlements that were returned for them. Words such as kept,
// held and protected are defined in requests.stet.
part lemmas/rules

import ./causes { Reason, lost_w }
import ./history {
  Turn, burst_left_mj, is_delayed, is_in_minimum_run, is_resting, is_switched_off, last_grant_w,
  priority_now, starting_w,
}
import ./loads { Load, is_level, level_covering }
import ./policy { Policy }
import ./requests { Request }
import ./rounds {
  are_raised_by_rank, are_runs_kept, could_rise, goes_before, had_to_give_way, is_comfort_sustained,
  is_contested, is_protected, is_shared_in_order, is_won_by_rank, leaves_only_unused, protected_w,
}
import ./spending { is_put_down_by_rank }
import ./units { Watts }

// Whether each of these slices keeps the rules, given those before it.
pub spec fn always_keeps_rules(policy: Policy, past: [Turn]) -> Bool {
  latest = past.last() else return true
  earlier = past[..past.size - 1]
  always_keeps_rules(policy, earlier) and keeps_rules(policy, earlier, latest)
}

// Whether `turn` keeps the rules, when it comes after `past`.
pub spec fn keeps_rules(policy: Policy, past: [Turn], turn: Turn) -> Bool {
  turn.slice.demands_w.size == turn.settled.grants_w.size == policy.loads.size
    and stays_within_battery(policy, past, turn)
    and accounts_for_burst(policy, past, turn)
    and spreads_burst(policy, past, turn)
    and spares_reserve(policy, past, turn)
    and cuts_comfort(policy, turn)
    and keeps_to_levels(policy, turn)
    and gives_no_excess(policy, past, turn)
    and protects_essentials(policy, past, turn)
    and protects_delayed_essentials(policy, past, turn)
    and keeps_delays(policy, past, turn)
    and gives_way_by_rank(policy, past, turn)
    and follows_priority(policy, past, turn)
    and keeps_minimum_runs(policy, past, turn)
    and limits_minimum_runs(policy, past, turn)
    and keeps_comfort_off_burst(policy, past, turn)
    and serves_driver(policy, turn)
    and names_true_causes(policy, past, turn)
    and names_spenders(policy, past, turn)
}

// The grants stay within the available power, which is all that the tables and the allowance
// permit.
pub spec fn stays_within_battery(policy: Policy, past: [Turn], turn: Turn) -> Bool {
  Turn { slice, settled } = turn
  limits = settled.limits
  affordable_w = limits.sustained_w + burst_left_mj(past, policy.burst) / slice.duration_ms
  policy.battery.gives(slice.charge, slice.temperature, limits)
    and settled.available_w == min(limits.peak_w, affordable_w)
    and limits.sustained_w <= settled.available_w
    and settled.grants_w.sum() <= settled.available_w
}

// The allowance pays for just what's drawn above the sustained power, refills from what's left
// unused, and never goes negative.
pub spec fn accounts_for_burst(policy: Policy, past: [Turn], turn: Turn) -> Bool {
  Turn { slice, settled } = turn
  before_mj = burst_left_mj(past, policy.burst)
  spare_mj = (settled.limits.sustained_w - settled.grants_w.sum()) * slice.duration_ms
  settled.burst_before_mj == before_mj
    and 0 <= settled.burst_left_mj <= policy.burst.capacity_j * 1000
    and if spare_mj < 0 {
      settled.burst_left_mj == before_mj + spare_mj
    } else {
      policy.burst.refills(before_mj, settled.burst_left_mj, spare_mj, slice.duration_ms)
    }
}

// The open power spreads what's left above the reserve over the taper, or a longer slice. With no
// reserve or taper, it's all of the available power.
pub spec fn spreads_burst(policy: Policy, past: [Turn], turn: Turn) -> Bool {
  Turn { slice, settled } = turn
  burst = policy.burst
  above_mj = burst_left_mj(past, burst) - burst.reserve_j * 1000
  extra_w = if above_mj > 0 { above_mj / max(burst.taper_ms, slice.duration_ms) } else { 0 }
  settled.open_w == min(settled.limits.sustained_w + extra_w, settled.limits.peak_w)
    and settled.limits.sustained_w <= settled.open_w <= settled.available_w
    and (burst.reserve_j > 0 or burst.taper_ms > 0 or settled.open_w == settled.available_w)
}

// If a slice's grants exceed the open power, or spend any of the reserve, then they all go to
// protected loads.
pub spec fn spares_reserve(policy: Policy, past: [Turn], turn: Turn) -> Bool {
  settled = turn.settled
  reserve_mj = min(burst_left_mj(past, policy.burst), policy.burst.reserve_j * 1000)
  every i, request in due_requests(policy, past, turn) {
    if turn.grant_w(i) > 0 and not is_protected(request) {
      settled.grants_w.sum() <= settled.open_w and settled.burst_left_mj >= reserve_mj
    }
  }
}

// Comfort loads get nothing while an essential load gets less than it asked for.
pub spec fn cuts_comfort(policy: Policy, turn: Turn) -> Bool {
  every i, essential in policy.loads {
    every j, comfort in policy.loads {
      if essential.class == :essential and turn.is_short(i) and comfort.class == :comfort {
        turn.grant_w(j) == 0
      }
    }
  }
}

// A load that has been switched off stays off for its minimum rest.
pub spec fn keeps_rests(policy: Policy, past: [Turn]) -> Bool {
  every i, load in policy.loads {
    every stop in 1..past.size {
      every later in stop..past.size {
        if is_switched_off(past, stop, i) and past[later].grant_w(i) > 0 {
          past[later].settled.start_ms - past[stop].settled.start_ms >= load.min_rest_ms
        }
      }
    }
  }
}

// A load with steps is on one of them, or off.
pub spec fn keeps_to_levels(policy: Policy, turn: Turn) -> Bool {
  every i, load in policy.loads { is_level(load.steps_w, turn.grant_w(i)) }
}

// A load gets more than it asks for only on the lowest step that covers its demand, and gets power
// with no demand only during its minimum run.
pub spec fn gives_no_excess(policy: Policy, past: [Turn], turn: Turn) -> Bool {
  every i, load in policy.loads {
    if turn.grant_w(i) > turn.demand_w(i) {
      not load.steps_w.is_empty()
        and (turn.demand_w(i) > 0 or is_in_minimum_run(past, i, load))
        and every step in load.steps_w { step < turn.demand_w(i) or step >= turn.grant_w(i) }
    }
  }
}

// Unless it's resting, an essential load couldn't get closer to its demand even with all that the
// other classes, and the loads that ask for nothing, were given. During a delay this covers the
// steps up to the one that it was on, and the next rule covers those above.
pub spec fn protects_essentials(policy: Policy, past: [Turn], turn: Turn) -> Bool {
  settled = turn.settled
  requests = due_requests(policy, past, turn)
  spare_w = settled.available_w - protected_w(requests, settled.grants_w)
  every i, load in policy.loads {
    if load.class == :essential and not is_resting(past, i, load, settled.start_ms) {
      level_w = level_covering(load.steps_w, turn.demand_w(i))
      wanted_w = if is_delayed(past, i, load) {
        min(level_w, last_grant_w(past, i))
      } else {
        level_w
      }

      not could_rise(load.steps_w, turn.grant_w(i), wanted_w, spare_w)
    }
  }
}

// What a delay keeps from an essential load never goes to the other classes, or to a load that asks
// for nothing.
pub spec fn protects_delayed_essentials(policy: Policy, past: [Turn], turn: Turn) -> Bool {
  requests = due_requests(policy, past, turn)
  every i, load in policy.loads {
    if load.class == :essential and is_delayed(past, i, load) {
      leaves_only_unused(requests, turn.supply(), turn.settled.grants_w, i)
    }
  }
}

// No load moves up during its delay, except an essential one in a slice where power is scarce:
// another load is cut, or holding them all would have given it what one of them could use.
pub spec fn keeps_delays(policy: Policy, past: [Turn], turn: Turn) -> Bool {
  grants = turn.settled.grants_w
  is_scarce = is_contested(due_requests(policy, past, turn), grants)
    or had_to_give_way(held_requests(policy, past, turn), turn.supply(), grants)
  every i, load in policy.loads {
    if is_delayed(past, i, load) and turn.grant_w(i) > last_grant_w(past, i) {
      load.class == :essential and is_scarce
    }
  }
}

// When delays give way, each held essential load moves up as far as it can, and none does so on
// power that one of higher rank could have used.
pub spec fn gives_way_by_rank(policy: Policy, past: [Turn], turn: Turn) -> Bool {
  are_raised_by_rank(held_requests(policy, past, turn), turn.supply(), turn.settled.grants_w)
}

// The loads are served in order of their priority as waiting has raised it, with what minimum runs
// keep going ahead of all but the essential loads. With `keeps_to_levels`, this leaves just one
// answer for each grant, apart from how far an essential load's delay gives way.
pub spec fn follows_priority(policy: Policy, past: [Turn], turn: Turn) -> Bool {
  is_shared_in_order(due_requests(policy, past, turn), turn.supply(), turn.settled.grants_w)
}

// No priority or urgency cuts a minimum run short for a load that's neither essential nor in its
// own.
pub spec fn keeps_minimum_runs(policy: Policy, past: [Turn], turn: Turn) -> Bool {
  are_runs_kept(due_requests(policy, past, turn), turn.supply(), turn.settled.grants_w)
}

// A load with no steps gets more than it started with only by its rank.
pub spec fn limits_minimum_runs(policy: Policy, past: [Turn], turn: Turn) -> Bool {
  requests = due_requests(policy, past, turn)
  every i, load in policy.loads {
    if load.steps_w.is_empty() {
      is_won_by_rank(requests, turn.supply(), turn.settled.grants_w, i, starting_w(past, i))
    }
  }
}

// Comfort loads together take no more than the essential loads left of the sustained power.
pub spec fn keeps_comfort_off_burst(policy: Policy, past: [Turn], turn: Turn) -> Bool {
  is_comfort_sustained(due_requests(policy, past, turn), turn.supply(), turn.settled.grants_w)
}

// What each load is due in a slice, going by the slices before it.
pub spec fn due_requests(policy: Policy, past: [Turn], turn: Turn) -> [Request] {
  now_ms = turn.settled.start_ms
  range_list(0, policy.loads.size).map(i => {
    due_request(past, i, policy.loads[i], turn.demand_w(i), now_ms, turn.grant_w(i))
  })
}

// The same, if no delay gives way.
pub spec fn held_requests(policy: Policy, past: [Turn], turn: Turn) -> [Request] {
  range_list(0, policy.loads.size).map(i => {
    held_request(past, i, policy.loads[i], turn.demand_w(i), turn.settled.start_ms)
  })
}

// An essential load whose delay gave way was due the step that it moved up to.
pub spec fn due_request(
  past: [Turn],
  i: Int,
  load: Load,
  demand_w: Watts,
  now_ms: Int,
  grant_w: Watts,
) -> Request {
  due = held_request(past, i, load, demand_w, now_ms)
  may_give_way = load.class == :essential and is_delayed(past, i, load)
  Request { ..due, wanted_w: if may_give_way { max(due.wanted_w, grant_w) } else { due.wanted_w } }
}

// A load's request, going by the slices before it, if its delay doesn't give way.
pub spec fn held_request(
  past: [Turn],
  i: Int,
  load: Load,
  demand_w: Watts,
  now_ms: Int,
) -> Request {
  kept_w = history.kept_w(past, i, load, demand_w)
  level_w = if demand_w == 0 { kept_w } else { level_covering(load.steps_w, demand_w) }
  allowed_w = if is_delayed(past, i, load) { min(level_w, last_grant_w(past, i)) } else { level_w }
  Request {
    class: load.class,
    steps_w: load.steps_w,
    priority: priority_now(past, i, load, demand_w),
    demand_w,
    wanted_w: if is_resting(past, i, load, now_ms) { 0 } else { allowed_w },
    kept_w,
  }
}

// A delay only keeps a load from moving up. Up to the step that it's on, it's due just what it
// would be with no delay.
pub proof fn delay_only_stops_rising(
  past: [Turn],
  i: Int,
  load: Load,
  demand_w: Watts,
  now_ms: Int,
) {
  spec due = held_request(past, i, load, demand_w, now_ms)
  spec free = held_request(past, i, Load { ..load, step_up_delay_ms: 0 }, demand_w, now_ms)

  claim min(free.wanted_w, last_grant_w(past, i)) <= due.wanted_w <= free.wanted_w
  claim due.kept_w == free.kept_w
}

// The driver never gets more than requested, and gets less only when no open power is left. Every
// watt that's missed has a cause.
pub spec fn serves_driver(policy: Policy, turn: Turn) -> Bool {
  settled = turn.settled
  every i, load in policy.loads {
    if load.name == policy.driver {
      turn.grant_w(i) <= turn.demand_w(i)
        and (not turn.is_short(i) or settled.grants_w.sum() >= settled.open_w)
        and settled.losses.sum(loss => loss.watts) == turn.demand_w(i) - turn.grant_w(i)
    }
  }
}

// The tables and the allowance answer for just what the driver would have missed with no other
// load. A load is named only for power that it was given, and for a reason that's true of it.
pub spec fn names_true_causes(policy: Policy, past: [Turn], turn: Turn) -> Bool {
  settled = turn.settled
  requests = due_requests(policy, past, turn)
  every driver, load in policy.loads {
    if load.name == policy.driver {
      within_peak_w = min(turn.demand_w(driver), settled.limits.peak_w)
      lost_w(settled.losses, :battery_limit) == turn.demand_w(driver) - within_peak_w
        and lost_w(settled.losses, :burst_spent) == max(within_peak_w - settled.open_w, 0)
        and every loss in settled.losses {
          if loss.cause is :load(i, reason) {
            i < policy.loads.size
              and 0 < loss.watts <= turn.grant_w(i)
              and is_true_reason(reason, policy.loads[i], requests, i, driver, turn.grant_w(i))
          }
        }
    }
  }
}

// A rank ahead of the driver explains a grant only if the load asked for power.
pub spec fn is_true_reason(
  reason: Reason,
  load: Load,
  requests: [Request],
  i: Int,
  driver: Int,
  grant_w: Int,
) -> Bool {
  won_by_rank = requests[i].demand_w > 0 and goes_before(requests, i, driver)
  is_essential = load.class == :essential

  // Whether it would be ahead even if it hadn't waited.
  unhurried = Request { ..requests[i], priority: load.priority }
  is_ahead_anyway = goes_before(requests.with_item_at(i, unhurried), i, driver)
  match reason {
    :essential => won_by_rank and is_essential
    :priority => won_by_rank and not is_essential and is_ahead_anyway
    :urgency => won_by_rank and not is_ahead_anyway and requests[i].priority > load.priority
    :minimum_run => not won_by_rank and i != driver and grant_w <= requests[i].kept_w
  }
}

// What the loads spent adds up to exactly what the allowance paid, and is put down to them by rank.
pub spec fn names_spenders(policy: Policy, past: [Turn], turn: Turn) -> Bool {
  settled = turn.settled
  requests = due_requests(policy, past, turn)
  spent_w = settled.burst_spent_w
  spent_w.size == policy.loads.size
    and spent_w.sum() * turn.slice.duration_ms == turn.paid_mj()
    and every driver, load in policy.loads {
      if load.name == policy.driver {
        is_put_down_by_rank(requests, settled.grants_w, driver, settled.limits.sustained_w, spent_w)
      }
    }
}
