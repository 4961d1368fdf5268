// An essential load never goes without power that the other loads are given. So its step-up delay
// gives way in a slice where they would take what it leaves. Words such as held, raised and
// protected are defined in requests.stet.
part lemmas/giving_way

import ./loads { are_steps, is_level, level_covering, level_within }
import ./requests { Request, Supply }
import ./rounds {
  are_raised_by_rank, are_raised_to, essential_grants, gains_at_most, gives_way_rightly,
  goes_before, had_to_give_way, is_contested, is_held_essential, is_protected, is_ranking,
  is_reserve_spared, is_well_shared, leaves_only_unused, may_reach, protected_grants, protected_w,
  taken_w,
}
import ./sharing { share }
import ./units { Watts }

// Returns each request's grant. If the delays give way, it raises what the held loads want.
pub fn share_with_delays(
  edit requests: List<Request>,
  order: [Size],
  supply: Supply,
) -> List<Watts> {
  proved require is_ranking(requests, order) and supply.open_w <= supply.available_w
  proved require every request in requests {
    are_steps(request.steps_w)
      and request.kept_w <= request.wanted_w
      and is_level(request.steps_w, request.kept_w)
      and is_level(request.steps_w, request.wanted_w)
  }

  spec held_requests = old requests

  claim is_well_shared(requests, supply, result)
  claim gives_way_rightly(held_requests, requests, supply, result)

  held_grants = share(requests, order, supply)
  proof rounds.protected_loads_go_first(requests, supply, held_grants)
  if not requests.any(request => request.is_held_essential()) { return held_grants }
  raised_levels =
    levels_after_giving_way(requests, order, supply, held_grants) else return held_grants

  for i, edit request in requests { request.wanted_w = max(request.wanted_w, raised_levels[i]) }
  raised_grants = share(requests, order, supply)
  spec shares = TwoShares {
    order,
    supply,
    held_requests,
    held_grants,
    raised_levels,
    raised_requests: requests,
    raised_grants,
  }

  proof shares.give_way_rightly()
  raised_grants
}

// Returns the levels that giving way brings the protected loads to, with 0 for the other loads, or
// none if the delays hold.
fn levels_after_giving_way(
  requests: [Request],
  order: [Size],
  supply: Supply,
  held_grants: [Watts],
) -> List<Watts>? {
  proved require held_grants.size == requests.size and held_grants.sum() <= supply.available_w
  proved require is_ranking(requests, order) and is_reserve_spared(requests, supply, held_grants)

  spec before = protected_grants(requests, held_grants)

  claim if result is none { can_each_be_held(requests, supply, held_grants) }
  claim if result is some(levels) {
    levels.size == requests.size
      and levels.sum() <= supply.available_w
      and is_power_taken(requests, supply, held_grants, levels.sum())
  }

  claim if result is some(levels) {
    every i, request in requests {
      is_stepped_up(request, before[i], levels[i])
        and rose_at_its_turn(requests, supply.available_w, before, levels, i)
    }
  }

  var levels = List<Watts>.filled_by(requests.size, i => {
    if requests[i].is_protected() { held_grants[i] } else { 0 }
  })

  prove levels == before
  before_w = total_w(levels)
  if before_w == total_w(held_grants) { return none }

  // The delays hold if the unused power covers each load's step up alone, and all of them together.
  unused_w = supply.open_w - total_w(held_grants)
  does_each_fit = does_each_step_fit(requests, levels, supply.available_w - before_w, unused_w)
  prove does_each_fit == can_each_be_held(requests, supply, held_grants)
  step_up(edit levels, requests, order, supply.available_w)
  if does_each_fit and total_w(levels) - before_w <= unused_w { return none }
  levels
}

// Whether no held essential load would gain more than `unused_w`, if it alone had `spare_w` more.
fn does_each_step_fit(
  requests: [Request],
  grants: [Watts],
  spare_w: Watts,
  unused_w: Watts,
) -> Bool {
  proved require grants.size == requests.size

  claim result == every i, request in requests {
    not is_held_essential(request) or gains_at_most(request, grants[i], spare_w, unused_w)
  }

  every i, request in requests {
    not request.is_held_essential()
      or stepped_up_w(request, grants[i], spare_w) - grants[i] <= unused_w
  }
}

// Raises each held essential load in order of rank.
fn step_up(edit grants: List<Watts>, requests: [Request], order: [Size], available_w: Watts) {
  proved require grants.size == requests.size and grants.sum() <= available_w
  proved require is_ranking(requests, order)

  claim grants.size == requests.size and grants.sum() <= available_w
  claim every i, request in requests { is_stepped_up(request, (old grants)[i], grants[i]) }
  claim every i in 0..requests.size {
    rose_at_its_turn(requests, available_w, old grants, grants, i)
  }

  for done, at in order {
    invariant every i in order[done..] { grants[i] == (old grants)[i] }
    invariant every i in order[..done] {
      rose_at_its_turn(requests, available_w, old grants, grants, i)
    }

    if not requests[at].is_held_essential() { continue }
    prove taken_w(requests, old grants, grants, at) == grants.sum() - grants[at]
    grants[at] = stepped_up_w(requests[at], grants[at], available_w - total_w(grants))
  }
}

// Returns the level nearest its demand that a load can reach with `spare_w` more.
fn stepped_up_w(request: Request, grant_w: Watts, spare_w: Watts) -> Watts {
  reach_w = min(level_covering(request.steps_w, request.demand_w), grant_w + spare_w)
  max(grant_w, level_within(request.steps_w, reach_w))
}

fn total_w(grants: [Watts]) -> Int { grants.sum(watts => Int(watts)) }

// Whether a grant was left alone, or is a held essential load's and was raised to one of its steps.
spec fn is_stepped_up(request: Request, before_w: Int, after_w: Int) -> Bool {
  after_w == before_w
    or (before_w < after_w
      and is_held_essential(request)
      and may_reach(request, after_w)
      and is_level(request.steps_w, after_w))
}

// Whether no held essential load, taken alone, leaves power that the others were given.
spec fn can_each_be_held(requests: [Request], supply: Supply, held_grants: [Watts]) -> Bool {
  every i, request in requests {
    not is_held_essential(request) or leaves_only_unused(requests, supply, held_grants, i)
  }
}

// Whether the others were given what one held load leaves, or what the protected loads would need
// to reach `raised_w` together.
spec fn is_power_taken(
  requests: [Request],
  supply: Supply,
  held_grants: [Watts],
  raised_w: Int,
) -> Bool {
  before_w = protected_w(requests, held_grants)
  before_w < held_grants.sum()
    and (raised_w - before_w > supply.open_w - held_grants.sum()
      or not can_each_be_held(requests, supply, held_grants))
}

// Whether load `i`, if it's held, rose as far as the power left at its turn allowed.
spec fn rose_at_its_turn(
  requests: [Request],
  available_w: Int,
  before: [Int],
  after: [Int],
  i: Int,
) -> Bool {
  left_w = available_w - taken_w(requests, before, after, i)
  not is_held_essential(requests[i]) or gains_at_most(requests[i], after[i], left_w - after[i], 0)
}
