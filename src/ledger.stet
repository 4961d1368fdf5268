// States what a replay's stretches have to say about the slices so far, for claims to use.
part of replay

// Whether the stretches are in order, with a gap between any two, and hold just the slices in which
// the driver was short.
pub spec fn covers_shortfalls(stretches: [Stretch], past: [Turn], driver: Int) -> Bool {
  (every later in 0..stretches.size {
    every earlier in 0..later { stretches[earlier].end_ms < stretches[later].start_ms }
  })
    and every turn in past {
      turn.is_short(driver) == any stretch in stretches { stretch.holds(turn) }
    }
}

pub spec fn Stretch.holds(self, turn: Turn) -> Bool { @start_ms <= turn.settled.start_ms < @end_ms }

pub spec fn Stretch.turns(self, past: [Turn]) -> [Turn] { past.filter(turn => @holds(turn)) }

// Whether a stretch is made of just these slices, and its energies are exactly theirs.
pub spec fn Stretch.adds_up(self, turns: [Turn], driver: Int) -> Bool {
  (every turn in turns { turn.end_ms() <= @end_ms })
    and @end_ms - @start_ms == turns.sum(turn => turn.slice.duration_ms)
    and @asked_mj == turns.sum(turn => turn.demand_w(driver) * turn.slice.duration_ms)
    and @missed_mj.values().sum()
      == turns.sum(turn => turn.missing_w(driver) * turn.slice.duration_ms)
}

// A stretch that begins or grows with a new slice takes in that slice, and no earlier one.
proof fn takes_in_only(turn: Turn, past: [Turn], stretch: Stretch, grown: Stretch) {
  require every earlier in past { earlier.end_ms() <= turn.settled.start_ms }
  require stretch.start_ms == grown.start_ms <= stretch.end_ms
  require turn.settled.start_ms == stretch.end_ms < grown.end_ms

  claim identical(grown.turns(past + [turn]), stretch.turns(past) + [turn])

  filter_same(past, each => grown.holds(each), each => stretch.holds(each))
}
