// Shows why a replay's records stay true as each slice is added.
part of replay

// A stretch that begins or grows with a new slice takes in that slice, and no earlier one.
proof fn takes_in_only(turn: Turn, past: [Turn], stretch: Stretch, grown: Stretch) {
  require every earlier in past { earlier.end_ms() <= turn.settled.start_ms }
  require stretch.start_ms == grown.start_ms <= stretch.end_ms
  require turn.settled.start_ms == stretch.end_ms < grown.end_ms

  claim identical(grown.turns(past + [turn]), stretch.turns(past) + [turn])

  filter_same(past, each => grown.holds(each), each => stretch.holds(each))
}

// A new slice takes over as the sharpest drop just when its own is greater.
proof fn stays_sharpest(turn: Turn, past: [Turn], driver: Int, before: Drop?, after: Drop?) {
  spec drop_w = if past.is_empty() { 0 } else { drop_at(past + [turn], past.size, driver) }

  require is_sharpest(before, past, driver)
  require every earlier in past { earlier.settled.start_ms <= turn.settled.start_ms }
  require if drop_w > (before?.watts else 0) {
    after is some(drop) and drop.at_ms == turn.settled.start_ms and drop.watts == drop_w
  } else {
    after == before
  }

  claim is_sharpest(after, past + [turn], driver)
}
