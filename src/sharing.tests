fn asking(class: Class, priority: Int, watts: Watts, steps_w: [Watts] = []) -> Request {
  Request { class, steps_w, priority, demand_w: watts, wanted_w: watts, kept_w: 0 }
}

fn steady(watts: Watts) -> Supply {
  Supply { sustained_w: watts, open_w: watts, available_w: watts }
}

fn shared(requests: [Request], supply: Supply) -> List<Watts> {
  share(requests, ranking(requests), supply)
}

const heater_steps: List<Watts> = [30, 60]

test "with enough power, everyone gets what they want" {
  requests = [asking(:comfort, 1, 10), asking(:normal, 2, 20), asking(:essential, 3, 30)]
  expect shared(requests, steady(60)) == [10, 20, 30]
  expect shared([], steady(60)) == []
}

test "an essential load comes before any priority" {
  expect shared([asking(:normal, 99, 80), asking(:essential, 1, 30)], steady(100)) == [70, 30]
}

test "the higher priority is served first, and a tie goes to the earlier load" {
  expect shared([asking(:normal, 1, 80), asking(:comfort, 2, 80)], steady(100)) == [20, 80]
  expect shared([asking(:normal, 2, 80), asking(:comfort, 2, 80)], steady(100)) == [80, 20]
}

test "what doesn't make a whole step goes to the next load" {
  requests = [asking(:comfort, 2, 60, heater_steps), asking(:normal, 1, 80)]
  expect shared(requests, steady(59)) == [30, 29]
  expect shared(requests, steady(29)) == [0, 29]
}

test "comfort gets nothing while an essential load is short, even with power to spare" {
  requests = [
    asking(:essential, 1, 60, heater_steps),
    asking(:comfort, 9, 5),
    asking(:normal, 1, 5),
  ]

  expect shared(requests, steady(59)) == [30, 0, 5]
}

test "comfort doesn't draw on a burst" {
  supply = Supply { sustained_w: 100, open_w: 150, available_w: 150 }
  expect shared([asking(:normal, 2, 90), asking(:comfort, 1, 40)], supply) == [90, 10]
  expect shared([asking(:essential, 2, 120), asking(:comfort, 1, 40)], supply) == [120, 0]
}

test "only an essential load that asks goes beyond the open power" {
  supply = Supply { sustained_w: 100, open_w: 120, available_w: 150 }
  idle = Request { ..asking(:essential, 9, 30, heater_steps), demand_w: 0, kept_w: 30 }
  cases: List<(Watts, List<Watts>)> = [
    (80, [80, 30, 10]),
    (91, [91, 0, 29]),
    (130, [130, 0, 0]),
    (200, [150, 0, 0]),
  ]
  for (steering_w, grants) in cases {
    expect shared([asking(:essential, 1, steering_w), idle, asking(:normal, 9, 200)], supply)
      == grants
  }
}
