// Shows why sharing a second time, with the held loads wanting more, keeps the rules for delays.
part of giving_way

// Sharing again gives the essential loads that ask just the levels that they were stepped up to.
// This covers the first `count` in order of rank.
proof fn steps_are_granted(
  asked: [Request],
  requests: [Request],
  order: [Size],
  supply: Supply,
  delayed: [Watts],
  needed: [Watts],
  grants: [Watts],
  count: Int,
) {
  require are_raised_to(requests, asked, needed) and delayed.size == grants.size == asked.size
  require is_ranking(requests, order) and needed.sum() <= supply.available_w
  require is_shared_in_order(asked, supply, delayed)
    and is_shared_in_order(requests, supply, grants)
  require every i, request in asked {
    is_stepped_up(request, needed_grants(asked, delayed)[i], needed[i])
      and is_level(request.steps_w, delayed[i])
      and is_level(request.steps_w, grants[i])
  }

  require 0 <= count <= order.size

  claim every i in order[..count] {
    not is_asking_essential(requests[i]) or grants[i] == needed[i]
  }

  if count == 0 { return }
  steps_are_granted(asked, requests, order, supply, delayed, needed, grants, count - 1)
  at = order[count - 1]
  if is_asking_essential(requests[at]) {
    step_is_granted(asked, requests, supply, delayed, needed, grants, at)
  }
}

// The same for load `at`, once it holds for those ahead of it.
proof fn step_is_granted(
  asked: [Request],
  requests: [Request],
  supply: Supply,
  delayed: [Watts],
  needed: [Watts],
  grants: [Watts],
  at: Int,
) {
  require are_raised_to(requests, asked, needed) and delayed.size == grants.size == asked.size
  require 0 <= at < asked.size
    and is_asking_essential(asked[at])
    and needed.sum() <= supply.available_w
  require is_shared_in_order(asked, supply, delayed)
    and is_shared_in_order(requests, supply, grants)
  require delayed[at] <= needed[at]
    and is_level(asked[at].steps_w, needed[at])
    and is_level(asked[at].steps_w, grants[at])
  require every i in 0..asked.size {
    if goes_before(requests, i, at) { delayed[i] <= needed[i] and grants[i] == needed[i] }
  }

  claim grants[at] == needed[at]

  // Those ahead of it take no less than they did, and still leave room for its level.
  before_w = taken_w(asked, asked.map(_ => 0), essential_grants(asked, delayed), at)
  after_w = taken_w(requests, requests.map(_ => 0), essential_grants(requests, grants), at)
  prove before_w <= after_w
  prove after_w <= needed.with_item_at(at, 0).sum()
}

// If the essential loads that ask gain more than was unused, another load has lost some power.
proof fn others_give_up_power(
  asked: [Request],
  requests: [Request],
  supply: Supply,
  delayed: [Watts],
  grants: [Watts],
) {
  require are_raised_to(requests, asked, grants) and delayed.size == asked.size
  require is_reserve_kept(requests, supply, grants)
  require every i, request in asked {
    delayed[i] <= if request.class == :comfort { 0 } else { request.wanted_w }
  }

  require needed_grants(asked, delayed).sum() < delayed.sum()
  require needed_grants(requests, grants).sum() - needed_grants(asked, delayed).sum()
    > supply.open_w - delayed.sum()

  claim is_contested(requests, grants)

  before =
    range_list(0, asked.size).map(i => if is_asking_essential(asked[i]) { 0 } else { delayed[i] })
  after =
    range_list(0, asked.size).map(i => if is_asking_essential(requests[i]) { 0 } else { grants[i] })
  prove before.sum() == delayed.sum() - needed_grants(asked, delayed).sum()
  prove after.sum() == grants.sum() - needed_grants(requests, grants).sum()
  prove grants.sum() <= supply.open_w or after.sum() == 0
  prove is_contested(requests, grants) or before.sum() <= after.sum()
}

// A load that moved up had all that its delay allowed, so without their gains the essential loads
// that ask have just what they had with the delays.
proof fn only_steps_were_gained(
  asked: [Request],
  supply: Supply,
  delayed: [Watts],
  grants: [Watts],
) {
  require delayed.size == grants.size == asked.size and is_shared_in_order(asked, supply, delayed)

  spec before = needed_grants(asked, delayed)
  spec after = needed_grants(asked, grants)

  require after.sum() <= supply.available_w
  require every i, request in asked {
    is_stepped_up(request, before[i], after[i])
      and delayed[i] <= request.wanted_w
      and is_level(request.steps_w, request.wanted_w)
  }

  claim needed_grants(asked, unraised_grants(asked, grants)) == before

  rounds.asking_essentials_go_first(asked, supply, delayed)
  gains = range_list(0, asked.size)
    .map(i => if is_asking_essential(asked[i]) { grants[i] - delayed[i] } else { 0 })
  prove gains.sum() == after.sum() - before.sum()
  prove every i in 0..asked.size { gains[i] <= supply.available_w - before.sum() }
}

// If each held load rose at its turn, no essential load that asks was passed over.
proof fn turns_follow_rank(asked: [Request], supply: Supply, delayed: [Watts], grants: [Watts]) {
  require delayed.size == grants.size == asked.size and is_shared_in_order(asked, supply, delayed)

  spec before = needed_grants(asked, delayed)
  spec after = needed_grants(asked, grants)

  require needed_grants(asked, unraised_grants(asked, grants)) == before
  require every i, request in asked {
    are_steps(request.steps_w)
      and is_level(request.steps_w, request.wanted_w)
      and is_stepped_up(request, before[i], after[i])
      and rose_at_its_turn(asked, supply.available_w, before, after, i)
  }

  claim are_raised_by_rank(asked, supply, grants)
  claim every i, request in asked {
    if is_asking_essential(request) and request.wanted_w > 0 {
      gains_at_most(request, grants[i], supply.available_w - after.sum(), 0)
    }
  } by {
    prove taken_w(asked, before, after, i) + after[i] <= after.sum()
    prove before.sum() <= after.sum()
    cases is_held_essential(request)
  }

  rounds.asking_essentials_go_first(asked, supply, delayed)
  prove every i in 0..asked.size {
    before.with_item_at(i, 0).sum()
      <= taken_w(asked, before, after, i)
      <= after.with_item_at(i, 0).sum()
  }
}

// If the delays gave way and no other load was cut, it was for a step that wouldn't fit alone.
proof fn others_keep_power(
  asked: [Request],
  requests: [Request],
  supply: Supply,
  delayed: [Watts],
  grants: [Watts],
) {
  require are_raised_to(requests, asked, grants) and delayed.size == asked.size
  require not is_contested(requests, grants)
  require every i, request in asked {
    delayed[i] <= if request.class == :comfort { 0 } else { request.wanted_w }
  }

  require needed_grants(asked, unraised_grants(asked, grants)) == needed_grants(asked, delayed)
  require is_power_taken(asked, supply, delayed, needed_grants(requests, grants).sum())
  require is_reserve_kept(requests, supply, grants)

  claim had_to_give_way(asked, supply, grants)

  // If it was for their steps together, another load would have been cut.
  if can_each_be_held(asked, supply, delayed) {
    others_give_up_power(asked, requests, supply, delayed, grants)
  }

  unraised = unraised_grants(asked, grants)
  prove every i in 0..asked.size { delayed[i] <= unraised[i] }
  prove needed_grants(asked, delayed).sum() <= delayed.sum() <= unraised.sum()
  prove every i, request in asked {
    if is_asking_essential(request) {
      needed_grants(asked, unraised)[i] == unraised[i] == delayed[i]
    }
  }
}
