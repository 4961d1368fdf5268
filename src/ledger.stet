// States what a replay has to say about the slices so far, for claims to use.
part of replay

// Whether the stretches give a full and true account of what the driver has missed up to `now_ms`.
spec fn explains_shortfalls(stretches: [Stretch], past: [Turn], driver: Int, now_ms: Int) -> Bool {
  covers_shortfalls(stretches, past, driver)
    and (every stretch in stretches { stretch.start_ms < stretch.end_ms <= now_ms })
    and (every stretch in stretches { stretch.adds_up(stretch.turns(past), driver) })
    and (every stretch in stretches { stretch.names_causes(stretch.turns(past)) })
    and every stretch in stretches { stretch.worst.is_worst_of(stretch.turns(past), driver) }
}

// Whether the stretches are in order, with a gap between any two, and hold just the slices in which
// the driver was short.
spec fn covers_shortfalls(stretches: [Stretch], past: [Turn], driver: Int) -> Bool {
  (every later in 0..stretches.size {
    every earlier in 0..later { stretches[earlier].end_ms < stretches[later].start_ms }
  })
    and every turn in past {
      turn.is_short(driver) == any stretch in stretches { stretch.holds(turn) }
    }
}

spec fn Stretch.holds(self, turn: Turn) -> Bool { @start_ms <= turn.settled.start_ms < @end_ms }

spec fn Stretch.turns(self, past: [Turn]) -> [Turn] { past.filter(turn => @holds(turn)) }

// Whether a stretch is made of just these slices, and its energies are exactly theirs.
spec fn Stretch.adds_up(self, turns: [Turn], driver: Int) -> Bool {
  (every turn in turns { turn.end_ms() <= @end_ms })
    and @end_ms - @start_ms == turns.sum(turn => turn.slice.duration_ms)
    and @asked_mj == turns.sum(turn => turn.demand_w(driver) * turn.slice.duration_ms)
    and @missed_mj.values().sum()
      == turns.sum(turn => turn.missing_w(driver) * turn.slice.duration_ms)
}

// Whether each cause answers for just the energy that these slices put down to it.
spec fn Stretch.names_causes(self, turns: [Turn]) -> Bool {
  every cause: Cause {
    (@missed_mj.get(cause) else 0)
      == turns.sum(turn => lost_w(turn.settled.losses, cause) * turn.slice.duration_ms)
  }
}

// Whether the snapshot is of the first of these slices in which the most power was missing.
spec fn Snapshot.is_worst_of(self, turns: [Turn], driver: Int) -> Bool {
  (any turn in turns { @shows(turn, driver) }) and every turn in turns {
    turn.missing_w(driver) < @demand_w - @grant_w
      or (turn.missing_w(driver) == @demand_w - @grant_w and turn.settled.start_ms >= @at_ms)
  }
}

spec fn Snapshot.shows(self, turn: Turn, driver: Int) -> Bool {
  @at_ms == turn.settled.start_ms
    and @demand_w == turn.demand_w(driver)
    and @grant_w == turn.grant_w(driver)
    and @charge == turn.slice.charge
    and @temperature == turn.slice.temperature
    and @limits == turn.settled.limits
    and @available_w == turn.settled.available_w
    and @open_w == turn.settled.open_w
    and @burst_before_mj == turn.settled.burst_before_mj
}

// Whether these are the totals of load `i` over all of the slices.
spec fn Totals.adds_up(self, past: [Turn], i: Int) -> Bool {
  @asked_mj == past.sum(turn => turn.demand_w(i) * turn.slice.duration_ms)
    and @granted_mj == past.sum(turn => turn.grant_w(i) * turn.slice.duration_ms)
    and @burst_spent_mj == past.sum(turn => turn.spent_w(i) * turn.slice.duration_ms)
    and @short_ms == past.sum(turn => if turn.is_short(i) { turn.slice.duration_ms } else { 0 })
}

// Whether this is the least allowance that any of the slices left.
spec fn is_least_left(least_mj: Int, past: [Turn], burst: Burst) -> Bool {
  if past.is_empty() { return least_mj == burst.capacity_j * 1000 }
  (any turn in past { turn.settled.burst_left_mj == least_mj })
    and every turn in past { turn.settled.burst_left_mj >= least_mj }
}

// As much of the driver's previous grant as they still asked for in the slice at `at`.
spec fn still_asked_w(past: [Turn], at: Int, driver: Int) -> Int {
  min(past[at - 1].grant_w(driver), past[at].demand_w(driver))
}

// Whether these are the driver's recent grants, going by the slices so far.
spec fn RecentGrants.agrees_with(self, past: [Turn], driver: Int) -> Bool {
  @one_ago_w == history.last_grant_w(past, driver)
    and @two_ago_w == if past.size < 2 { 0 } else { still_asked_w(past, past.size - 1, driver) }
}

// The driver's drop in the slice at `at`, which isn't the first.
spec fn drop_at(past: [Turn], at: Int, driver: Int) -> Int {
  grant_w = past[at].grant_w(driver)
  over_one_w = still_asked_w(past, at, driver) - grant_w
  if at == 1 { return over_one_w }
  over_two_w = min(still_asked_w(past, at - 1, driver), past[at].demand_w(driver)) - grant_w
  max(over_one_w, over_two_w)
}

// Whether this is the first of the driver's greatest drops, or none if no drop is above 0.
spec fn is_sharpest(sharpest: Drop?, past: [Turn], driver: Int) -> Bool {
  drop = sharpest else return every at in 1..past.size { drop_at(past, at, driver) <= 0 }
  drop.watts > 0
    and (any at in 1..past.size {
      past[at].settled.start_ms == drop.at_ms and drop_at(past, at, driver) == drop.watts
    })
    and every at in 1..past.size {
      drop_at(past, at, driver) < drop.watts
        or (drop_at(past, at, driver) == drop.watts and past[at].settled.start_ms >= drop.at_ms)
    }
}

// Whether a driver who kept asking for what they had never lost more than this within two slices.
spec fn covers_falls(watts: Int, past: [Turn], driver: Int) -> Bool {
  every start, turn in past {
    had_w = turn.grant_w(driver)
    every end in start + 1..min(start + 3, past.size) {
      if past[start + 1].demand_w(driver) >= had_w and past[end].demand_w(driver) >= had_w {
        had_w - past[end].grant_w(driver) <= watts
      }
    }
  }
}

// Whether the driver was asking for all that was dropped, so that none of it is a lifted pedal.
spec fn Drop.was_missed(self, past: [Turn], driver: Int) -> Bool {
  any turn in past {
    turn.settled.start_ms == @at_ms and turn.missing_w(driver) >= @watts
  }
}
