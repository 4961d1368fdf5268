// Shows why sharing a second time, with the held loads wanting more, keeps the rules for delays.
part of giving_way

// What `share_with_delays` works out, in this order, in a slice where the delays give way.
spec data TwoShares {
  order: [Size],
  supply: Supply,
  held_requests: [Request],
  held_grants: [Watts],
  raised_levels: [Watts],
  raised_requests: [Request],
  raised_grants: [Watts],
}

// What's known of them from the claims of the calls that made them.
spec fn TwoShares.is_as_claimed(self) -> Bool {
  is_well_shared(@held_requests, @supply, @held_grants)
    and are_raised_to(@raised_requests, @held_requests, @raised_levels)
    and is_ranking(@raised_requests, @order)
    and is_well_shared(@raised_requests, @supply, @raised_grants)
    and @raised_levels.sum() <= @supply.available_w
    and is_power_taken(@held_requests, @supply, @held_grants, @raised_levels.sum())
    and every i, request in @held_requests {
      are_steps(request.steps_w)
        and is_level(request.steps_w, request.wanted_w)
        and is_stepped_up(request, @held_levels()[i], @raised_levels[i])
        and rose_at_its_turn(@held_requests, @supply.available_w, @held_levels(), @raised_levels, i)
    }
}

// The levels that the protected loads were raised from.
spec fn TwoShares.held_levels(self) -> [Int] { protected_grants(@held_requests, @held_grants) }

spec fn TwoShares.unraised_grants(self) -> [Watts] {
  rounds.unraised_grants(@held_requests, @raised_grants)
}

proof fn TwoShares.give_way_rightly(self) {
  require @is_as_claimed()

  claim gives_way_rightly(@held_requests, @raised_requests, @supply, @raised_grants)

  @steps_are_granted(@order.size)
  prove protected_grants(@raised_requests, @raised_grants) == @raised_levels
  prove protected_grants(@held_requests, @raised_grants) == @raised_levels
  prove @raised_grants.sum() <= @supply.open_w or @raised_grants == @raised_levels
  @only_steps_were_gained()
  @turns_follow_rank()
  if not is_contested(@raised_requests, @raised_grants) { @others_keep_power() }
}

// Sharing again gives the protected loads just the levels that they were stepped up to. This covers
// the first `count` in order of rank.
proof fn TwoShares.steps_are_granted(self, count: Int) {
  require @is_as_claimed() and 0 <= count <= @order.size

  claim every i in @order[..count] {
    not is_protected(@raised_requests[i]) or @raised_grants[i] == @raised_levels[i]
  }

  if count == 0 { return }
  @steps_are_granted(count - 1)
  at = @order[count - 1]
  if is_protected(@raised_requests[at]) { @step_is_granted(at) }
}

// The same for load `at`, once it's true of those ahead of it.
proof fn TwoShares.step_is_granted(self, at: Int) {
  require @is_as_claimed() and 0 <= at < @held_requests.size and is_protected(@held_requests[at])
  require every i, level_w in @raised_levels {
    if goes_before(@raised_requests, i, at) { @held_grants[i] <= level_w == @raised_grants[i] }
  }

  claim @raised_grants[at] == @raised_levels[at]

  // Those ahead of it take no less than they did, and still leave room for its level.
  before_w = essential_ahead_w(@held_requests, @held_grants, at)
  after_w = essential_ahead_w(@raised_requests, @raised_grants, at)
  prove before_w <= after_w
  prove after_w <= @raised_levels.with_item_at(at, 0).sum()
}

// What the first round has given out when load `at` has its turn.
spec fn essential_ahead_w(requests: [Request], grants: [Watts], at: Int) -> Int {
  taken_w(requests, requests.map(_ => 0), essential_grants(requests, grants), at)
}

// A load that moved up had all that its delay allowed, so without their gains the protected loads
// have just what they had while held.
proof fn TwoShares.only_steps_were_gained(self) {
  require @is_as_claimed() and protected_grants(@held_requests, @raised_grants) == @raised_levels

  claim protected_grants(@held_requests, @unraised_grants()) == @held_levels()

  rounds.protected_loads_go_first(@held_requests, @supply, @held_grants)
  gains = range_list(0, @held_requests.size).map(i => {
    if is_protected(@held_requests[i]) { @raised_grants[i] - @held_grants[i] } else { 0 }
  })

  prove gains.sum() == protected_w(@held_requests, @raised_grants) - @held_levels().sum()
  prove every i in 0..gains.size { gains[i] <= @supply.available_w - @held_levels().sum() }
}

// If each held load rose at its turn, no protected load was passed over.
proof fn TwoShares.turns_follow_rank(self) {
  require @is_as_claimed() and protected_grants(@held_requests, @raised_grants) == @raised_levels
  require protected_grants(@held_requests, @unraised_grants()) == @held_levels()

  spec (before, after) = (@held_levels(), @raised_levels)

  claim are_raised_by_rank(@held_requests, @supply, @raised_grants)
  claim every i, request in @held_requests {
    if is_protected(request) and request.wanted_w > 0 {
      gains_at_most(request, @raised_grants[i], @supply.available_w - after.sum(), 0)
    }
  } by {
    prove taken_w(@held_requests, before, after, i) + after[i] <= after.sum()
    prove before.sum() <= after.sum()
  }

  rounds.protected_loads_go_first(@held_requests, @supply, @held_grants)
  prove every i in 0..@held_requests.size {
    before.with_item_at(i, 0).sum()
      <= taken_w(@held_requests, before, after, i)
      <= after.with_item_at(i, 0).sum()
  }
}

// If the delays gave way and no other load was cut, it was for a step that wouldn't fit alone.
proof fn TwoShares.others_keep_power(self) {
  require @is_as_claimed() and protected_grants(@raised_requests, @raised_grants) == @raised_levels
  require protected_grants(@held_requests, @unraised_grants()) == @held_levels()
  require not is_contested(@raised_requests, @raised_grants)

  claim had_to_give_way(@held_requests, @supply, @raised_grants)

  // If it was for their steps together, another load would have been cut.
  if can_each_be_held(@held_requests, @supply, @held_grants) { @others_give_up_power() }

  unraised = @unraised_grants()
  prove every i in 0..unraised.size { @held_grants[i] <= unraised[i] }
  prove protected_w(@held_requests, @held_grants) <= @held_grants.sum() <= unraised.sum()
}

// If the protected loads gain more than was unused, another load has lost some power.
proof fn TwoShares.others_give_up_power(self) {
  require @is_as_claimed() and protected_grants(@raised_requests, @raised_grants) == @raised_levels
  require @raised_levels.sum() - @held_levels().sum() > @supply.open_w - @held_grants.sum()

  claim is_contested(@raised_requests, @raised_grants)

  // Some load was held, so the comfort loads had nothing to lose.
  prove @raised_levels != @held_levels()
  prove rounds.has_short_essential(@held_requests, @held_grants)

  before = unprotected_grants(@held_requests, @held_grants)
  after = unprotected_grants(@raised_requests, @raised_grants)
  prove before.sum() == @held_grants.sum() - protected_w(@held_requests, @held_grants)
  prove after.sum() == @raised_grants.sum() - protected_w(@raised_requests, @raised_grants)
  prove @raised_grants.sum() <= @supply.open_w or after.sum() == 0
  prove is_contested(@raised_requests, @raised_grants) or before.sum() <= after.sum()
}

spec fn unprotected_grants(requests: [Request], grants: [Watts]) -> [Int] {
  range_list(0, requests.size).map(i => if is_protected(requests[i]) { 0 } else { grants[i] })
}
