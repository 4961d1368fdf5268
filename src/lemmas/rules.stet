// Shows why a slice keeps the rules.
part of rules

// Drawing all of the open power spends none of the reserve.
pub proof fn open_power_spares_reserve(policy: Policy, past: [Turn], turn: Turn) {
  spec (settled, duration_ms) = (turn.settled, turn.slice.duration_ms)

  require settled.grants_w.size == policy.loads.size
  require accounts_for_burst(policy, past, turn) and spreads_burst(policy, past, turn)
  require rounds.is_reserve_spared(
    due_requests(policy, past, turn),
    turn.supply(),
    settled.grants_w,
  )

  claim spares_reserve(policy, past, turn)

  above_mj = max(settled.burst_before_mj - policy.burst.reserve_j * 1000, 0)
  extra_w = settled.open_w - settled.limits.sustained_w
  prove extra_w * max(policy.burst.taper_ms, duration_ms) <= above_mj
  prove extra_w * duration_ms <= above_mj
}

// The rests are still kept after a slice in which no resting load gets power.
pub proof fn resting_keeps_rests(policy: Policy, past: [Turn], turn: Turn) {
  require keeps_rests(policy, past)
  require every i, load in policy.loads {
    if is_resting(past, i, load, turn.settled.start_ms) { turn.grant_w(i) == 0 }
  }

  claim keeps_rests(policy, past + [turn])
}

// A grant that's within a minimum run's level, or the one that covers the demand, is no excess.
pub proof fn covering_is_no_excess(policy: Policy, past: [Turn], turn: Turn) {
  require every i, load in policy.loads {
    demand_w = turn.demand_w(i)
    turn.grant_w(i)
      <= max(history.kept_w(past, i, load, demand_w), level_covering(load.steps_w, demand_w))
  }

  claim gives_no_excess(policy, past, turn)
}

// The order of turns is what protects the essential loads.
pub proof fn order_protects_essentials(policy: Policy, past: [Turn], turn: Turn) {
  require turn.settled.grants_w.size == policy.loads.size and follows_priority(policy, past, turn)

  claim protects_essentials(policy, past, turn)

  requests = due_requests(policy, past, turn)
  grants = turn.settled.grants_w
  rounds.protected_loads_go_first(requests, turn.supply(), grants)
}
