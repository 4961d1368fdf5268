// Shows why sharing a second time, with the held loads wanting more, keeps the rules for delays.
part of giving_way

// Sharing again gives the protected loads just the levels that they were stepped up to.
// This covers the first `count` in order of rank.
proof fn steps_are_granted(
  held_requests: [Request],
  raised_requests: [Request],
  order: [Size],
  supply: Supply,
  held_grants: [Watts],
  raised_grants: [Watts],
  grants: [Watts],
  count: Int,
) {
  require are_raised_to(raised_requests, held_requests, raised_grants)
    and held_grants.size == grants.size == held_requests.size
  require is_ranking(raised_requests, order) and raised_grants.sum() <= supply.available_w
  require is_shared_in_order(held_requests, supply, held_grants)
    and is_shared_in_order(raised_requests, supply, grants)
  require every i, request in held_requests {
    is_stepped_up(request, protected_grants(held_requests, held_grants)[i], raised_grants[i])
      and is_level(request.steps_w, held_grants[i])
      and is_level(request.steps_w, grants[i])
  }

  require 0 <= count <= order.size

  claim every i in order[..count] {
    not is_protected(raised_requests[i]) or grants[i] == raised_grants[i]
  }

  if count == 0 { return }
  steps_are_granted(
    held_requests,
    raised_requests,
    order,
    supply,
    held_grants,
    raised_grants,
    grants,
    count - 1,
  )
  at = order[count - 1]
  if is_protected(raised_requests[at]) {
    step_is_granted(held_requests, raised_requests, supply, held_grants, raised_grants, grants, at)
  }
}

// The same for load `at`, once it holds for those ahead of it.
proof fn step_is_granted(
  held_requests: [Request],
  raised_requests: [Request],
  supply: Supply,
  held_grants: [Watts],
  raised_grants: [Watts],
  grants: [Watts],
  at: Int,
) {
  require are_raised_to(raised_requests, held_requests, raised_grants)
    and held_grants.size == grants.size == held_requests.size
  require 0 <= at < held_requests.size
    and is_protected(held_requests[at])
    and raised_grants.sum() <= supply.available_w
  require is_shared_in_order(held_requests, supply, held_grants)
    and is_shared_in_order(raised_requests, supply, grants)
  require held_grants[at] <= raised_grants[at]
    and is_level(held_requests[at].steps_w, raised_grants[at])
    and is_level(held_requests[at].steps_w, grants[at])
  require every i in 0..held_requests.size {
    if goes_before(raised_requests, i, at) {
      held_grants[i] <= raised_grants[i] and grants[i] == raised_grants[i]
    }
  }

  claim grants[at] == raised_grants[at]

  // Those ahead of it take no less than they did, and still leave room for its level.
  before_w = taken_w(
    held_requests,
    held_requests.map(_ => 0),
    essential_grants(held_requests, held_grants),
    at,
  )
  after_w = taken_w(
    raised_requests,
    raised_requests.map(_ => 0),
    essential_grants(raised_requests, grants),
    at,
  )
  prove before_w <= after_w
  prove after_w <= raised_grants.with_item_at(at, 0).sum()
}

// If the protected loads gain more than was unused, another load has lost some power.
proof fn others_give_up_power(
  held_requests: [Request],
  raised_requests: [Request],
  supply: Supply,
  held_grants: [Watts],
  grants: [Watts],
) {
  require are_raised_to(raised_requests, held_requests, grants)
    and held_grants.size == held_requests.size
  require is_reserve_spared(raised_requests, supply, grants)
  require every i, request in held_requests {
    held_grants[i] <= if request.class == :comfort { 0 } else { request.wanted_w }
  }

  require protected_w(held_requests, held_grants) < held_grants.sum()
  require protected_w(raised_requests, grants) - protected_w(held_requests, held_grants)
    > supply.open_w - held_grants.sum()

  claim is_contested(raised_requests, grants)

  before = range_list(0, held_requests.size)
    .map(i => if is_protected(held_requests[i]) { 0 } else { held_grants[i] })
  after = range_list(0, held_requests.size)
    .map(i => if is_protected(raised_requests[i]) { 0 } else { grants[i] })
  prove before.sum() == held_grants.sum() - protected_w(held_requests, held_grants)
  prove after.sum() == grants.sum() - protected_w(raised_requests, grants)
  prove grants.sum() <= supply.open_w or after.sum() == 0
  prove is_contested(raised_requests, grants) or before.sum() <= after.sum()
}

// A load that moved up had all that its delay allowed, so without their gains the essential loads
// that ask have just what they had with the delays.
proof fn only_steps_were_gained(
  held_requests: [Request],
  supply: Supply,
  held_grants: [Watts],
  grants: [Watts],
) {
  require held_grants.size == grants.size == held_requests.size
    and is_shared_in_order(held_requests, supply, held_grants)

  spec before = protected_grants(held_requests, held_grants)
  spec after = protected_grants(held_requests, grants)

  require after.sum() <= supply.available_w
  require every i, request in held_requests {
    is_stepped_up(request, before[i], after[i])
      and held_grants[i] <= request.wanted_w
      and is_level(request.steps_w, request.wanted_w)
  }

  claim protected_grants(held_requests, unraised_grants(held_requests, grants)) == before

  rounds.protected_loads_go_first(held_requests, supply, held_grants)
  gains = range_list(0, held_requests.size)
    .map(i => if is_protected(held_requests[i]) { grants[i] - held_grants[i] } else { 0 })
  prove gains.sum() == after.sum() - before.sum()
  prove every i in 0..held_requests.size { gains[i] <= supply.available_w - before.sum() }
}

// If each held load rose at its turn, no protected load was passed over.
proof fn turns_follow_rank(
  held_requests: [Request],
  supply: Supply,
  held_grants: [Watts],
  grants: [Watts],
) {
  require held_grants.size == grants.size == held_requests.size
    and is_shared_in_order(held_requests, supply, held_grants)

  spec before = protected_grants(held_requests, held_grants)
  spec after = protected_grants(held_requests, grants)

  require protected_grants(held_requests, unraised_grants(held_requests, grants)) == before
  require every i, request in held_requests {
    are_steps(request.steps_w)
      and is_level(request.steps_w, request.wanted_w)
      and is_stepped_up(request, before[i], after[i])
      and rose_at_its_turn(held_requests, supply.available_w, before, after, i)
  }

  claim are_raised_by_rank(held_requests, supply, grants)
  claim every i, request in held_requests {
    if is_protected(request) and request.wanted_w > 0 {
      gains_at_most(request, grants[i], supply.available_w - after.sum(), 0)
    }
  } by {
    prove taken_w(held_requests, before, after, i) + after[i] <= after.sum()
    prove before.sum() <= after.sum()
    cases is_held_essential(request)
  }

  rounds.protected_loads_go_first(held_requests, supply, held_grants)
  prove every i in 0..held_requests.size {
    before.with_item_at(i, 0).sum()
      <= taken_w(held_requests, before, after, i)
      <= after.with_item_at(i, 0).sum()
  }
}

// If the delays gave way and no other load was cut, it was for a step that wouldn't fit alone.
proof fn others_keep_power(
  held_requests: [Request],
  raised_requests: [Request],
  supply: Supply,
  held_grants: [Watts],
  grants: [Watts],
) {
  require are_raised_to(raised_requests, held_requests, grants)
    and held_grants.size == held_requests.size
  require not is_contested(raised_requests, grants)
  require every i, request in held_requests {
    held_grants[i] <= if request.class == :comfort { 0 } else { request.wanted_w }
  }

  require protected_grants(held_requests, unraised_grants(held_requests, grants))
    == protected_grants(held_requests, held_grants)
  require is_power_taken(held_requests, supply, held_grants, protected_w(raised_requests, grants))
  require is_reserve_spared(raised_requests, supply, grants)

  claim had_to_give_way(held_requests, supply, grants)

  // If it was for their steps together, another load would have been cut.
  if can_each_be_held(held_requests, supply, held_grants) {
    others_give_up_power(held_requests, raised_requests, supply, held_grants, grants)
  }

  unraised = unraised_grants(held_requests, grants)
  prove every i in 0..held_requests.size { held_grants[i] <= unraised[i] }
  prove protected_w(held_requests, held_grants) <= held_grants.sum() <= unraised.sum()
  prove every i, request in held_requests {
    if is_protected(request) {
      protected_grants(held_requests, unraised)[i] == unraised[i] == held_grants[i]
    }
  }
}
