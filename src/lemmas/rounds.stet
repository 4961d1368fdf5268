// Shows what follows from the order of turns.
part of rounds

pub proof fn raise_keeps_comfort_sustained(
  requests: [Request],
  supply: Supply,
  grants: [Watts],
  at: Int,
  level_w: Watts,
) {
  require 0 <= at < requests.size == grants.size
  require grants.sum() + level_w - grants[at] <= ceiling_w(supply, requests[at])

  spec raised = grants.with_item_at(at, level_w)

  claim if requests[at].class != :essential and is_comfort_sustained(requests, supply, grants) {
    is_comfort_sustained(requests, supply, raised)
  }

  prove class_total_w(requests, raised, :essential) + class_total_w(requests, raised, :comfort)
    <= raised.sum()
}

// The order of turns leaves no load wanting power that it could use and that lies idle, or for an
// essential load, that went to the other classes.
pub proof fn order_wastes_nothing(requests: [Request], supply: Supply, grants: [Watts]) {
  require requests.size == grants.size and is_shared_in_order(requests, supply, grants)

  claim every i, request in requests {
    spare_w = ceiling_w(supply, request) - grants.sum()
    (request.class == :comfort and has_short_essential(requests, grants))
      or not could_rise(request.steps_w, grants[i], request.wanted_w, spare_w)
  }

  claim every i, request in requests {
    spare_w = ceiling_w(supply, request) - essential_grants(requests, grants).sum()
    request.class != :essential
      or not could_rise(request.steps_w, grants[i], request.wanted_w, spare_w)
  }
}

// Once a load that can use any level is left short, those behind it get only what minimum runs
// keep.
pub proof fn short_load_leaves_nothing(
  requests: [Request],
  supply: Supply,
  grants: [Watts],
  short: Int,
) {
  require 0 <= short < requests.size == grants.size and grants.sum() <= supply.available_w
  require is_shared_in_order(requests, supply, grants)
    and is_reserve_spared(requests, supply, grants)
  require requests[short].steps_w.is_empty() and requests[short].class != :comfort
  require grants[short] < requests[short].wanted_w and requests[short].demand_w > 0

  claim every i, request in requests {
    if i != short and not goes_before(requests, i, short) {
      grants[i] <= if requests[short].class == :essential { 0 } else { request.kept_w }
    }
  }

  if requests[short].class == :essential {
    nothing = requests.map(_ => 0)
    gains_behind_were_left(requests, nothing, grants, short)
  } else {
    gains_behind_were_left(requests, kept_grants(requests, grants), grants, short)
  }
}

// A protected load loses power only to other protected loads, whatever the open power.
pub proof fn protected_loads_go_first(requests: [Request], supply: Supply, grants: [Watts]) {
  require requests.size == grants.size and is_shared_in_order(requests, supply, grants)

  spec spare_w = supply.available_w - protected_w(requests, grants)

  claim every i, request in requests {
    if is_protected(request) {
      not could_rise(request.steps_w, grants[i], request.wanted_w, spare_w)
    }
  }
}

// Whatever a load has beyond what its minimum run keeps, it won by its rank.
pub proof fn more_than_kept_takes_rank(requests: [Request], supply: Supply, grants: [Watts]) {
  require requests.size == grants.size and is_shared_in_order(requests, supply, grants)

  claim every i, request in requests { is_won_by_rank(requests, supply, grants, i, request.kept_w) }

  prove every j, ahead in requests {
    every i, request in requests {
      spare_w = ceiling_w(supply, ahead) - grants.sum() + max(grants[i] - request.kept_w, 0)
      not goes_before(requests, j, i)
        or (ahead.class == :comfort and has_short_essential(requests, grants))
        or not could_rise(ahead.steps_w, grants[j], ahead.wanted_w, spare_w)
    }
  } by {
    essential = essential_grants(requests, grants)
    nothing = requests.map(_ => 0)
    prove if ahead.class == :essential {
      taken_w(requests, nothing, essential, j) == taken_w(requests, nothing, grants, j)
    }

    gains_behind_were_left(requests, nothing, grants, j)
    gains_behind_were_left(requests, kept_grants(requests, grants), grants, j)
  }
}

// What a round gave to any load behind load `at` was still left after that load's turn.
proof fn gains_behind_were_left(requests: [Request], before: [Int], after: [Int], at: Int) {
  require 0 <= at < requests.size and before.size == after.size == requests.size
  require every i in 0..requests.size { before[i] <= after[i] }

  spec later_w = after.sum() - taken_w(requests, before, after, at) - after[at]

  claim every i in 0..requests.size {
    i == at or goes_before(requests, i, at) or after[i] - before[i] <= later_w
  }

  // The gains behind it add up to all that was given later, and none of them is negative.
  prove later_w
    == range_list(0, requests.size)
      .map(i => {
        if i == at or goes_before(requests, i, at) { 0 } else { after[i] - before[i] }
      })
      .sum()
}
