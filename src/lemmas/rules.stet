// Shows why a slice keeps the rules.
part of rules

// The rests are still kept after a slice in which no resting load gets power.
pub proof fn resting_keeps_rests(policy: Policy, past: [Turn], turn: Turn) {
  require keeps_rests(policy, past)
  require every i, load in policy.loads {
    if is_resting(past, i, load, turn.settled.start_ms) { turn.grant_w(i) == 0 }
  }

  claim keeps_rests(policy, past + [turn])
}

// A grant that's within a minimum run's level, or the one that covers the demand, is no excess.
pub proof fn covering_is_no_excess(policy: Policy, past: [Turn], turn: Turn) {
  require every i, load in policy.loads {
    demand_w = turn.demand_w(i)
    turn.grant_w(i)
      <= max(history.kept_w(past, i, load, demand_w), level_covering(load.steps_w, demand_w))
  }

  claim gives_no_excess(policy, past, turn)
}

// The order of turns is what protects the essential loads.
pub proof fn order_protects_essentials(policy: Policy, past: [Turn], turn: Turn) {
  require turn.settled.grants_w.size == policy.loads.size and follows_priority(policy, past, turn)

  claim protects_essentials(policy, past, turn)

  requests = due_requests(policy, past, turn)
  grants = turn.settled.grants_w
  rounds.protected_loads_go_first(requests, turn.supply(), grants)
}
