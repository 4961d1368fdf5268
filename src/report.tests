import ./fixtures { car, second, steering }
import ./loads { Urgency }

test "every kind of cause is put into words, with the largest first" {
  urgency = Urgency { every_ms: 1, up_to: 11 }
  loads: List<Load> = [
    steering(),
    Load { name: "pump", class: :normal, priority: 20 },
    Load { name: "heater", class: :comfort, priority: 1, urgency },
    Load { name: "fan", class: :normal, priority: 1, min_run_ms: 9000 },
  ]

  var replay = Replay.new(car(loads))
  _ = replay.settle(second([0, 0, 0, 0, 4]))
  _ = replay.settle(second([160, 1, 3, 5, 4]))
  _ = replay.settle(second([170, 1, 3, 5, 4]))
  expect describe(replay) == """
    From 0 s to 3 s, the driver got less than requested in 1 stretch.

    1 s to 3 s: missed 151 J of 330 J
      100 J  needed more burst allowance than was left
       30 J  was above the battery's peak power
        8 J  went to fan, which was in its minimum run
        6 J  went to pump, which comes first by priority
        5 J  went to heater, which had grown urgent from waiting
        2 J  went to steering, which is essential
      The worst was at 2 s, with 87 W of 170 W.
      At 100% and 20 C, the tables allow 100 W sustained and 150 W peak.

    load      asked  granted  short for
    drive     330 J    179 J        2 s
    steering    2 J      2 J        0 s
    pump        6 J      6 J        0 s
    heater     10 J      5 J        1 s
    fan        12 J     12 J        0 s

    """
}
