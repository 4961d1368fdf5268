// An essential load never goes without power that the other loads are given. So its step-up delay
// gives way in a slice where they would take what it leaves.
part lemmas/giving_way

import ./loads { are_steps, is_level, level_covering, level_within }
import ./requests { Request, Supply }
import ./rounds {
  are_raised_by_rank, essential_grants, gains_at_most, goes_before, had_to_give_way, is_contested,
  is_protected, is_ranking, is_reserve_spared, is_shared_in_order, is_well_shared,
  leaves_only_unused, protected_grants, protected_w, taken_w, unraised_grants,
}
import ./sharing { share }
import ./units { Watts }

// Returns each request's grant. If the delays give way, it raises what the held loads want.
pub fn share_with_delays(
  edit requests: List<Request>,
  order: [Size],
  supply: Supply,
) -> List<Watts> {
  proved require is_ranking(requests, order) and supply.open_w <= supply.available_w
  proved require every request in requests {
    are_steps(request.steps_w)
      and request.kept_w <= request.wanted_w
      and is_level(request.steps_w, request.kept_w)
      and is_level(request.steps_w, request.wanted_w)
  }

  spec held_requests = old requests

  claim is_well_shared(requests, supply, result)
  claim are_raised_to(requests, held_requests, result)
  claim every i, request in held_requests { may_reach(request, result[i]) }

  // The delays give way only when power is scarce, and no other load gets what a held one leaves.
  claim every i, request in held_requests {
    result[i] <= request.wanted_w
      or is_contested(requests, result)
      or had_to_give_way(held_requests, supply, result)
  }

  claim every i, request in held_requests {
    if request.class == :essential and (request.wanted_w > 0 or request.demand_w == 0) {
      leaves_only_unused(requests, supply, result, i)
    }
  }

  claim are_raised_by_rank(held_requests, supply, result)

  held_grants = share(requests, order, supply)
  proof rounds.protected_loads_go_first(requests, supply, held_grants)
  if not requests.any(is_held_essential) { return held_grants }
  raised_grants =
    levels_after_giving_way(requests, order, supply, held_grants) else return held_grants

  for i, edit request in requests { request.wanted_w = max(request.wanted_w, raised_grants[i]) }
  grants = share(requests, order, supply)
  proof steps_are_granted(
    held_requests, requests, order, supply, held_grants, raised_grants, grants, order.size,
  )
  prove protected_grants(requests, grants) == raised_grants
  prove protected_grants(held_requests, grants) == raised_grants
  prove grants.sum() <= supply.open_w or grants == raised_grants
  proof only_steps_were_gained(held_requests, supply, held_grants, grants)
  proof turns_follow_rank(held_requests, supply, held_grants, grants)
  prove if not is_contested(requests, grants) {
    had_to_give_way(held_requests, supply, grants)
  } by {
    others_keep_power(held_requests, requests, supply, held_grants, grants)
  }

  grants
}

// Returns the levels of the protected loads, with 0 for the rest, or none if the delays
// hold. `held_grants` has the grants with every load held to its delay.
fn levels_after_giving_way(
  requests: [Request],
  order: [Size],
  supply: Supply,
  held_grants: [Watts],
) -> List<Watts>? {
  proved require held_grants.size == requests.size and held_grants.sum() <= supply.available_w
  proved require is_ranking(requests, order) and is_reserve_spared(requests, supply, held_grants)

  spec before = protected_grants(requests, held_grants)

  claim if result is none { can_each_be_held(requests, supply, held_grants) }
  claim if result is some(levels) {
    levels.size == requests.size
      and levels.sum() <= supply.available_w
      and is_power_taken(requests, supply, held_grants, levels.sum())
  }

  claim if result is some(levels) {
    every i, request in requests {
      is_stepped_up(request, before[i], levels[i])
        and rose_at_its_turn(requests, supply.available_w, before, levels, i)
    }
  }

  var raised_grants = List<Watts>.filled_by(requests.size, i => {
    if requests[i].is_protected() { held_grants[i] } else { 0 }
  })

  prove raised_grants == before
  held_w = total_w(raised_grants)
  if held_w == total_w(held_grants) { return none }

  // The delays hold if the unused power covers each load's step up alone, and all of them together.
  unused_w = supply.open_w - total_w(held_grants)
  does_each_fit = does_each_step_fit(requests, raised_grants, supply.available_w - held_w, unused_w)
  prove does_each_fit == can_each_be_held(requests, supply, held_grants)
  step_up(edit raised_grants, requests, order, supply.available_w)
  if does_each_fit and total_w(raised_grants) - held_w <= unused_w { return none }
  raised_grants
}

// Whether no held essential load would gain more than `unused_w`, if it alone had `spare_w` more.
fn does_each_step_fit(
  requests: [Request],
  grants: [Watts],
  spare_w: Watts,
  unused_w: Watts,
) -> Bool {
  proved require grants.size == requests.size

  claim result == every i, request in requests {
    not is_held_essential(request) or gains_at_most(request, grants[i], spare_w, unused_w)
  }

  every i, request in requests {
    not is_held_essential(request)
      or stepped_up_w(request, grants[i], spare_w) - grants[i] <= unused_w
  }
}

// Raises each held essential load in order of rank.
fn step_up(edit grants: List<Watts>, requests: [Request], order: [Size], available_w: Watts) {
  proved require grants.size == requests.size and grants.sum() <= available_w
  proved require is_ranking(requests, order)

  claim grants.size == requests.size and grants.sum() <= available_w
  claim every i, request in requests { is_stepped_up(request, (old grants)[i], grants[i]) }
  claim every i in 0..requests.size {
    rose_at_its_turn(requests, available_w, old grants, grants, i)
  }

  for done, at in order {
    invariant every i in order[done..] { grants[i] == (old grants)[i] }
    invariant every i in order[..done] {
      rose_at_its_turn(requests, available_w, old grants, grants, i)
    }

    if not is_held_essential(requests[at]) { continue }
    prove taken_w(requests, old grants, grants, at) == grants.sum() - grants[at]
    grants[at] = stepped_up_w(requests[at], grants[at], available_w - total_w(grants))
  }
}

// Returns the level nearest its demand that a load can reach with `spare_w` more.
fn stepped_up_w(request: Request, grant_w: Watts, spare_w: Watts) -> Watts {
  reach_w = min(level_covering(request.steps_w, request.demand_w), grant_w + spare_w)
  max(grant_w, level_within(request.steps_w, reach_w))
}

// Only a delay makes a load want some power, but less than the level that covers its demand.
fn is_held_essential(request: Request) -> Bool {
  request.class == :essential
    and not request.steps_w.is_empty()
    and 0 < request.wanted_w < request.demand_w
    and request.wanted_w < level_covering(request.steps_w, request.demand_w)
}

fn total_w(grants: [Watts]) -> Int { grants.sum(watts => Int(watts)) }

// Whether the requests are those that were asked, but each wants at least its level.
spec fn are_raised_to(requests: [Request], held_requests: [Request], levels: [Watts]) -> Bool {
  requests.size == held_requests.size == levels.size and every i, request in held_requests {
    requests[i] == Request { ..request, wanted_w: max(request.wanted_w, levels[i]) }
  }
}

// Only a held essential load gets more than it wanted, and no more than covers its demand.
spec fn may_reach(request: Request, level_w: Int) -> Bool {
  level_w <= request.wanted_w
    or (is_held_essential(request) and level_w <= level_covering(request.steps_w, request.demand_w))
}

// Whether a grant was left alone, or is a held essential load's and was raised to one of its steps.
spec fn is_stepped_up(request: Request, before_w: Int, after_w: Int) -> Bool {
  after_w == before_w
    or (before_w < after_w
      and is_held_essential(request)
      and may_reach(request, after_w)
      and is_level(request.steps_w, after_w))
}

// Whether no held essential load, taken alone, leaves power that the others were given.
spec fn can_each_be_held(requests: [Request], supply: Supply, held_grants: [Watts]) -> Bool {
  every i, request in requests {
    not is_held_essential(request) or leaves_only_unused(requests, supply, held_grants, i)
  }
}

// Whether the others were given what one held load leaves, or what the protected loads
// would need to reach `raised_w` together.
spec fn is_power_taken(
  requests: [Request],
  supply: Supply,
  held_grants: [Watts],
  raised_w: Int,
) -> Bool {
  held_w = protected_w(requests, held_grants)
  held_w < held_grants.sum()
    and (raised_w - held_w > supply.open_w - held_grants.sum()
      or not can_each_be_held(requests, supply, held_grants))
}

// Whether load `i`, if it's held, rose as far as the power left at its turn allowed.
spec fn rose_at_its_turn(
  requests: [Request],
  available_w: Int,
  before: [Int],
  after: [Int],
  i: Int,
) -> Bool {
  left_w = available_w - taken_w(requests, before, after, i)
  not is_held_essential(requests[i]) or gains_at_most(requests[i], after[i], left_w - after[i], 0)
}
