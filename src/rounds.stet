// States how one slice's power has to be shared, for claims to use. It calls none of the code that
// does the sharing. Words such as kept, held and protected are defined in requests.stet.
part lemmas/rounds

import ./loads { Class, is_level, level_covering }
import ./requests { Request, Supply }
import ./units { Watts }

// All that sharing promises. The levels and the order of turns leave just one answer for each
// grant. The lines after those rule out harms, and would catch a mistake in that order.
pub spec fn is_well_shared(requests: [Request], supply: Supply, grants: [Watts]) -> Bool {
  grants.size == requests.size
    and (every i, request in requests {
      grants[i] <= request.wanted_w and is_level(request.steps_w, grants[i])
    })
    and is_shared_in_order(requests, supply, grants)
    and grants.sum() <= supply.available_w
    and is_reserve_spared(requests, supply, grants)
    and is_comfort_sustained(requests, supply, grants)
    and are_runs_kept(requests, supply, grants)
}

// Whether it's an essential load that asks for power.
pub spec fn is_protected(request: Request) -> Bool {
  request.class == :essential and request.demand_w > 0
}

// Essential loads go first, and among them the protected ones. Then it's the higher priority, and
// then the load that's listed first.
pub spec fn goes_before(requests: [Request], a: Int, b: Int) -> Bool {
  if (requests[a].class == :essential) != (requests[b].class == :essential) {
    return requests[a].class == :essential
  }

  if is_protected(requests[a]) != is_protected(requests[b]) { return is_protected(requests[a]) }
  if requests[a].priority == requests[b].priority {
    a < b
  } else {
    requests[a].priority > requests[b].priority
  }
}

// Whether `order` has each request's position once, and is in order of rank.
pub spec fn is_ranking(requests: [Request], order: [Size]) -> Bool {
  is_permutation(order, range_list(0, requests.size))
    and (every i in 0..requests.size { order.has(i) })
    and (every i in order { i < requests.size })
    and every later in 0..order.size {
      every earlier in 0..later { goes_before(requests, order[earlier], order[later]) }
    }
}

// Only a protected load goes beyond the open power, and comfort loads don't draw on a burst.
pub spec fn ceiling_w(supply: Supply, request: Request) -> Int {
  if is_protected(request) { return supply.available_w }
  if request.class == :comfort { min(supply.sustained_w, supply.open_w) } else { supply.open_w }
}

// Whether `spare_w` more would let a load run at a higher level, without going over `target_w`.
pub spec fn could_rise(steps: [Watts], grant_w: Int, target_w: Int, spare_w: Int) -> Bool {
  reach_w = min(target_w, grant_w + spare_w)
  if steps.is_empty() {
    grant_w < reach_w
  } else {
    any step in steps { grant_w < step <= reach_w }
  }
}

// What the other loads have when load `i` has its turn, in a round that raises the grants from
// `before` to `after`.
pub spec fn taken_w(requests: [Request], before: [Int], after: [Int], i: Int) -> Int {
  range_list(0, requests.size).sum(j => {
    if j == i { 0 } else if goes_before(requests, j, i) { after[j] } else { before[j] }
  })
}

// Whether a round raised load `i` as far toward `target_w` as the power left at its turn allowed.
pub spec fn had_its_turn(
  requests: [Request],
  supply: Supply,
  before: [Int],
  after: [Int],
  i: Int,
  target_w: Int,
) -> Bool {
  left_w = ceiling_w(supply, requests[i]) - taken_w(requests, before, after, i)
  (after[i] == before[i] or before[i] < after[i] <= min(target_w, left_w))
    and not could_rise(requests[i].steps_w, after[i], target_w, left_w - after[i])
}

pub spec fn has_short_essential(requests: [Request], grants: [Watts]) -> Bool {
  any i in 0..requests.size {
    requests[i].class == :essential and grants[i] < requests[i].demand_w
  }
}

// The grants, with 0 for each load that isn't essential.
pub spec fn essential_grants(requests: [Request], grants: [Watts]) -> [Int] {
  range_list(0, requests.size).map(i => if requests[i].class == :essential { grants[i] } else { 0 })
}

// The essential loads' grants, and as much of each other grant as a minimum run keeps.
pub spec fn kept_grants(requests: [Request], grants: [Watts]) -> [Int] {
  range_list(0, requests.size).map(i => {
    if requests[i].class == :essential { grants[i] } else { min(grants[i], requests[i].kept_w) }
  })
}

// Whether the grants are those of three rounds, each in order of rank: the essential loads, then
// what the others' minimum runs keep, and then the rest of what they want.
pub spec fn is_shared_in_order(requests: [Request], supply: Supply, grants: [Watts]) -> Bool {
  nothing = requests.map(_ => 0)
  essential = essential_grants(requests, grants)
  kept = kept_grants(requests, grants)
  every i, request in requests {
    if request.class == :essential {
      had_its_turn(requests, supply, nothing, essential, i, request.wanted_w)
    } else if request.class == :comfort and has_short_essential(requests, grants) {
      grants[i] == 0
    } else {
      had_its_turn(requests, supply, essential, kept, i, request.kept_w)
        and had_its_turn(requests, supply, kept, grants, i, request.wanted_w)
    }
  }
}

// All that the loads of one class were given.
pub spec fn class_total_w(requests: [Request], grants: [Watts], class: Class) -> Int {
  range_list(0, requests.size).sum(i => if requests[i].class == class { grants[i] } else { 0 })
}

// Whether the comfort loads fit in the sustained power that the essential loads left.
pub spec fn is_comfort_sustained(requests: [Request], supply: Supply, grants: [Watts]) -> Bool {
  left_w = supply.sustained_w - class_total_w(requests, grants, :essential)
  class_total_w(requests, grants, :comfort) <= max(left_w, 0)
}

// Whether the grants are within the open power, or else all go to protected loads.
pub spec fn is_reserve_spared(requests: [Request], supply: Supply, grants: [Watts]) -> Bool {
  grants.sum() <= supply.open_w
    or every i, request in requests { grants[i] == 0 or is_protected(request) }
}

// Whether each load has what its minimum run keeps, unless the essential loads and the other
// minimum runs leave too little, or it's a comfort load and an essential load is short.
pub spec fn are_runs_kept(requests: [Request], supply: Supply, grants: [Watts]) -> Bool {
  every i, request in requests {
    spare_w = ceiling_w(supply, request) - kept_grants(requests, grants).sum()
    grants[i] >= request.kept_w
      or grants[i] + spare_w < request.kept_w
      or (request.class == :comfort and has_short_essential(requests, grants))
  }
}

// Whether load `i` has more than `level_w` only where no load ranked ahead of it could use that.
pub spec fn is_won_by_rank(
  requests: [Request],
  supply: Supply,
  grants: [Watts],
  i: Int,
  level_w: Int,
) -> Bool {
  every j, ahead in requests {
    spare_w = ceiling_w(supply, ahead) - grants.sum() + max(grants[i] - level_w, 0)
    not goes_before(requests, j, i)
      or (ahead.class == :comfort and has_short_essential(requests, grants))
      or not could_rise(ahead.steps_w, grants[j], ahead.wanted_w, spare_w)
  }
}

// The grants, with 0 for all but the protected loads.
pub spec fn protected_grants(requests: [Request], grants: [Watts]) -> [Int] {
  range_list(0, requests.size).map(i => if is_protected(requests[i]) { grants[i] } else { 0 })
}

// All that the protected loads were given.
pub spec fn protected_w(requests: [Request], grants: [Watts]) -> Int {
  protected_grants(requests, grants).sum()
}

// All that's promised of the step-up delays. `raised_requests` are those that the power was shared
// among in the end, which are just the held ones if no delay gave way.
pub spec fn gives_way_rightly(
  held_requests: [Request],
  raised_requests: [Request],
  supply: Supply,
  grants: [Watts],
) -> Bool {
  are_raised_to(raised_requests, held_requests, grants)
    and (every i, request in held_requests { may_reach(request, grants[i]) })
    and are_raised_by_rank(held_requests, supply, grants)
    // A delay gives way only when power is scarce.
    and (every i, request in held_requests {
      grants[i] <= request.wanted_w
        or is_contested(raised_requests, grants)
        or had_to_give_way(held_requests, supply, grants)
    })
    // Unless it's resting, only protected loads get what an essential load goes without.
    and every i, request in held_requests {
      if request.class == :essential and (request.wanted_w > 0 or request.demand_w == 0) {
        leaves_only_unused(raised_requests, supply, grants, i)
      }
    }
}

// Whether it's an essential load that its delay holds below the step that covers its demand.
pub spec fn is_held_essential(request: Request) -> Bool {
  covering_w = level_covering(request.steps_w, request.demand_w)
  request.class == :essential
    and not request.steps_w.is_empty()
    and 0 < request.wanted_w < min(request.demand_w, covering_w)
}

// Whether the requests differ only in that each raised one wants at least its level.
pub spec fn are_raised_to(
  raised_requests: [Request],
  held_requests: [Request],
  levels: [Watts],
) -> Bool {
  raised_requests.size == held_requests.size == levels.size and every i, request in held_requests {
    raised_requests[i] == Request { ..request, wanted_w: max(request.wanted_w, levels[i]) }
  }
}

// Only a held essential load gets more than it wanted, and no more than covers its demand.
pub spec fn may_reach(request: Request, level_w: Int) -> Bool {
  level_w <= request.wanted_w
    or (is_held_essential(request) and level_w <= level_covering(request.steps_w, request.demand_w))
}

// Whether `spare_w` more would let a load step toward its demand by no more than `most_w`.
pub spec fn gains_at_most(request: Request, grant_w: Int, spare_w: Int, most_w: Int) -> Bool {
  reach_w = min(level_covering(request.steps_w, request.demand_w), grant_w + spare_w)
  every step in request.steps_w { step > reach_w or step - grant_w <= most_w }
}

// Whether what load `i` goes without was given to nobody but protected loads: either only they have
// power, or each step that they left room for would fit in the open power that's unused.
pub spec fn leaves_only_unused(
  requests: [Request],
  supply: Supply,
  grants: [Watts],
  i: Int,
) -> Bool {
  spare_w = supply.available_w - protected_w(requests, grants)
  unused_w = supply.open_w - grants.sum()
  grants.sum() == protected_w(requests, grants)
    or gains_at_most(requests[i], grants[i], spare_w, unused_w)
}

// The grants, less what each load gained by its delay giving way.
pub spec fn unraised_grants(held_requests: [Request], grants: [Watts]) -> [Watts] {
  require grants.size == held_requests.size

  claim result.size == held_requests.size
  claim every i, request in held_requests { result[i] == min(grants[i], request.wanted_w) }

  range_list(0, held_requests.size).map(i => {
    if grants[i] > held_requests[i].wanted_w { held_requests[i].wanted_w } else { grants[i] }
  })
}

// Whether, if any delay gave way, each protected load that isn't resting is as near its demand as
// the others leave room for, even with all that those behind it gained by moving up.
pub spec fn are_raised_by_rank(held_requests: [Request], supply: Supply, grants: [Watts]) -> Bool {
  gave_way = any i, request in held_requests { grants[i] > request.wanted_w }
  before = protected_grants(held_requests, unraised_grants(held_requests, grants))
  every i, request in held_requests {
    if gave_way and is_protected(request) and request.wanted_w > 0 {
      left_w = supply.available_w
        - taken_w(held_requests, before, protected_grants(held_requests, grants), i)
      gains_at_most(request, grants[i], left_w - grants[i], 0)
    }
  }
}

// Whether, had no load moved up, the others would have been given what a held essential load left.
pub spec fn had_to_give_way(held_requests: [Request], supply: Supply, grants: [Watts]) -> Bool {
  any i, request in held_requests {
    request.class == :essential
      and 0 < request.wanted_w < request.demand_w
      and not leaves_only_unused(held_requests, supply, unraised_grants(held_requests, grants), i)
  }
}

// Whether a normal load, or an essential one that asks for nothing, has less than it wants.
pub spec fn is_contested(requests: [Request], grants: [Watts]) -> Bool {
  any i, request in requests {
    (request.class == :normal or (request.class == :essential and request.demand_w == 0))
      and grants[i] < request.wanted_w
  }
}
