// Shows why each slice that the arbiter settles keeps the rules.
part of arbiter

// What each part of `settle` claims adds up to the rules.
proof fn Arbiter.turn_keeps_rules(
  self,
  turn: Turn,
  held_requests: [Request],
  requests: [Request],
  order: [Size],
) {
  spec settled = turn.settled
  spec contest = Contest {
    loads: @policy.loads,
    requests,
    order,
    grants_w: settled.grants_w,
    driver: @driver,
    peak_w: settled.limits.peak_w,
    supply: turn.supply(),
  }

  require settled.start_ms == @now_ms and turn.slice.demands_w.size == @policy.loads.size
  require rules.stays_within_battery(@policy, @past, turn)
  require rules.accounts_for_burst(@policy, @past, turn)
  require rules.spreads_burst(@policy, @past, turn)

  require held_requests == rules.held_requests(@policy, @past, turn)
  require rounds.is_well_shared(requests, turn.supply(), settled.grants_w)
  require rounds.gives_way_rightly(held_requests, requests, turn.supply(), settled.grants_w)

  require contest.is_explained_by(settled.losses)
  require settled.burst_spent_w.sum() == max(settled.grants_w.sum() - settled.limits.sustained_w, 0)
  require spending.is_put_down_by_rank(
    requests, settled.grants_w, @driver, settled.limits.sustained_w, settled.burst_spent_w,
  )

  claim keeps_rules(@policy, @past, turn) and keeps_rests(@policy, @past + [turn])

  prove every i, load in @policy.loads { load.name != @policy.driver or i == @driver }
  prove every i, load in @policy.loads {
    if history.is_resting(@past, i, load, @now_ms) { history.last_grant_w(@past, i) == 0 }
  }

  prove every i, load in @policy.loads {
    requests[i] == rules.due_request(@past, i, load, turn.demand_w(i), @now_ms, turn.grant_w(i))
  }

  prove requests == rules.due_requests(@policy, @past, turn)
  rounds.order_wastes_nothing(requests, turn.supply(), settled.grants_w)

  // These take the rules one at a time, which is quicker, and shows which one a change has broken.
  rules.open_power_spares_reserve(@policy, @past, turn)
  prove rules.cuts_comfort(@policy, turn)
  prove rules.keeps_to_levels(@policy, turn)
  rules.covering_is_no_excess(@policy, @past, turn)
  prove rules.serves_driver(@policy, turn)
  prove rules.follows_priority(@policy, @past, turn)
  rules.order_protects_essentials(@policy, @past, turn)
  prove rules.protects_delayed_essentials(@policy, @past, turn)
  prove rules.keeps_delays(@policy, @past, turn)
  prove rules.gives_way_by_rank(@policy, @past, turn)
  prove rules.keeps_minimum_runs(@policy, @past, turn)
  prove rules.limits_minimum_runs(@policy, @past, turn) by {
    rounds.more_than_kept_takes_rank(requests, turn.supply(), settled.grants_w)
  }

  prove rules.keeps_comfort_off_burst(@policy, @past, turn)
  prove rules.names_true_causes(@policy, @past, turn)
  prove rules.names_spenders(@policy, @past, turn)
  rules.resting_keeps_rests(@policy, @past, turn)
}
