const limits = Limits { sustained_w: 1000, peak_w: 1500 }

fn allowance_of(capacity_j: Joules) -> Allowance {
  Allowance.full(Burst { capacity_j, refill_w: 100 })
}

test "a burst runs at peak power until the allowance is spent" {
  var allowance = allowance_of(1200)
  for watts in [1500, 1500, 1200, 1000, 1000] {
    expect allowance.available_w(limits, 1000) == watts
    allowance.record(watts, limits, 1000)
  }

  expect allowance.left_mj == 0
}

test "a fraction of a watt stays in the allowance" {
  var allowance = allowance_of(1)
  expect allowance.available_w(limits, 300) == 1003
  allowance.record(1003, limits, 300)
  expect allowance.left_mj == 100
  expect allowance.available_w(limits, 300) == 1000
}

test "it refills slowly, from unused power, up to its capacity" {
  var allowance = allowance_of(200)
  allowance.record(1200, limits, 1000)
  for (drawn_w, left_j) in [(1000, 0), (970, 30), (0, 130), (0, 200), (0, 200)] {
    allowance.record(drawn_w, limits, 1000)
    expect allowance.left_mj == left_j * 1000
  }
}

test "a full allowance adds nothing where the tables allow nothing" {
  expect allowance_of(1200).available_w(Limits { sustained_w: 0, peak_w: 0 }, 1000) == 0
}

test "the open power spreads what's above the reserve over the taper, or a longer slice" {
  for (reserve_j, taper_ms, watts) in [
    (0, 0, 1500),
    (900, 0, 1300),
    (900, 999, 1300),
    (900, 1001, 1299),
    (0, 4000, 1300),
    (900, 4000, 1075),
    (1200, 0, 1000),
    (0, 1_000_000_000, 1000),
  ] {
    allowance = Allowance.full(Burst { capacity_j: 1200, refill_w: 0, reserve_j, taper_ms })
    expect allowance.open_w(limits, 1000) == watts and allowance.available_w(limits, 1000) == 1500
  }
}

test "the sustained power stays open once the reserve is being spent" {
  var allowance = Allowance.full(Burst { capacity_j: 1200, refill_w: 0, reserve_j: 900 })
  allowance.record(1500, limits, 1000)
  expect allowance.open_w(limits, 1000) == 1000
}
