// Tests the reports on loads that have a step-up delay.
import json
import server/scenarios { CommandResult }
import ../battery { Battery }
import ../burst { Burst }
import ../loads { Load, Urgency }
import ../units { Watts }
import ./helpers { bursting_car, cooling, driver, heater, run_car, run_on, steady_car, steering }

with scenarios

test "a heater that the driver pushed down waits out its delay" {
  report = """
    From 0 s to 5 s, the driver got less than requested in 0 stretches.

    load        asked    granted  short for
    drive   207,000 J  207,000 J        0 s
    heater   20,000 J   16,000 J        3 s

    """

  delayed = Load { ..heater, step_up_delay_ms: 3000 }
  car = steady_car(50_000, [driver, delayed])
  rows = [
    "0,40000,4000", "1000,47000,4000", "2000,40000,4000", "3000,40000,4000", "4000,40000,4000",
  ]
  expect run_car(car, rows, "--slice-ms 1000") == CommandResult { stdout: report }
}

test "a pump's own demand begins a delay, which lasts to the end of a slice" {
  report = """
    From 0 s to 5 s, the driver got less than requested in 0 stretches.

    load      asked   granted  short for
    drive  50,000 J  50,000 J        0 s
    pump   17,500 J  16,000 J        2 s

    """

  pump = Load {
    name: "pump",
    class: :normal,
    priority: 20,
    steps_w: [2000, 5000],
    step_up_delay_ms: 2001,
  }

  car = steady_car(50_000, [driver, pump])
  rows = [
    "0,10000,4000", "1000,10000,1500", "2000,10000,4000", "3000,10000,4000", "4000,10000,4000",
  ]
  expect run_car(car, rows, "--slice-ms 1000") == CommandResult { stdout: report }
}

test "moving further down starts the delay afresh" {
  report = """
    From 0 s to 8 s, the driver got less than requested in 0 stretches.

    load        asked    granted  short for
    drive   340,000 J  340,000 J        0 s
    heater   48,000 J   24,000 J        6 s

    """

  delayed = Load { ..heater, steps_w: [1000, 3000, 6000], step_up_delay_ms: 3000 }
  car = steady_car(50_000, [driver, delayed])
  rows = [
    "0,40000,6000", "1000,46000,6000", "2000,40000,6000", "3000,48000,6000", "4000,40000,6000",
    "5000,40000,6000", "6000,46000,6000", "7000,40000,6000",
  ]
  expect run_car(car, rows, "--slice-ms 1000") == CommandResult { stdout: report }
}

test "going off ends the delay, and starting begins none" {
  report = """
    From 0 s to 7 s, the driver got less than requested in 0 stretches.

    load        asked    granted  short for
    drive   304,000 J  304,000 J        0 s
    heater   28,000 J   16,000 J        5 s

    """

  delayed = Load { ..heater, min_rest_ms: 2000, step_up_delay_ms: 60_000 }
  car = steady_car(50_000, [driver, delayed])
  rows = [
    "0,47000,4000", "1000,40000,4000", "2000,47000,4000", "3000,40000,4000", "4000,50000,4000",
    "5000,40000,4000", "6000,40000,4000",
  ]
  expect run_car(car, rows, "--slice-ms 1000") == CommandResult { stdout: report }
}

test "a held heater grows urgent, but still waits out its delay" {
  report = """
    From 0 s to 6 s, the driver got less than requested in 1 stretch.

    5 s to 6 s: missed 2,000 J of 47,000 J
      2,000 J  went to heater, which had grown urgent from waiting
      The worst was at 5 s, with 45,000 W of 47,000 W.
      At 50% and 20 C, the tables allow 50,000 W sustained and 50,000 W peak.

    load        asked    granted  short for
    drive   275,000 J  273,000 J        1 s
    heater   24,000 J   18,000 J        4 s

    """

  delayed = Load {
    ..heater,
    priority: 49,
    urgency: Urgency { every_ms: 1000, up_to: 60 },
    step_up_delay_ms: 4000,
  }

  car = steady_car(50_000, [driver, delayed])
  rows = [
    "0,40000,4000", "1000,47000,4000", "2000,47000,4000", "3000,47000,4000", "4000,47000,4000",
    "5000,47000,4000",
  ]
  expect run_car(car, rows, "--slice-ms 1000") == CommandResult { stdout: report }
}

test "what a held heater leaves refills the allowance" {
  report = """
    From 0 s to 4 s, the driver got less than requested in 1 stretch.

    3 s to 4 s: missed 7,000 J of 58,000 J
      5,000 J  needed more burst allowance than was left
      2,000 J  went to heater, which was in its minimum run
      The worst was at 3 s, with 51,000 W of 58,000 W.
      At 50% and 20 C, the tables allow 50,000 W sustained and 60,000 W peak.

    load        asked    granted  short for  burst spent
    drive   201,000 J  194,000 J        1 s      9,000 J
    heater   16,000 J   11,000 J        3 s      4,000 J

    The burst allowance was never below 0 J.
    The driver had no drop.

    """

  burst = Burst { capacity_j: 10_000, refill_w: 5000 }
  delayed = Load { ..heater, min_run_ms: 10_000, step_up_delay_ms: 10_000 }
  car = bursting_car(50_000, 60_000, burst, [driver, delayed])
  rows = ["0,40000,4000", "1000,58000,4000", "2000,45000,4000", "3000,58000,4000"]
  expect run_car(car, rows, "--slice-ms 1000 --burst") == CommandResult { stdout: report }
}

test "cooling's delay gives way at the first watt that the driver would take from it" {
  report = """
    From 0 s to 4 s, the driver got less than requested in 1 stretch.

    3 s to 4 s: missed 1 J of 48,001 J
      1 J  went to cooling, which is essential
      The worst was at 3 s, with 48,000 W of 48,001 W.
      At 50% and 20 C, the tables allow 50,000 W sustained and 50,000 W peak.

    load        asked   granted  short for
    cooling   6,500 J   5,000 J        1 s
    drive    96,001 J  96,000 J        1 s

    """

  car = steady_car(50_000, [Load { ..cooling, step_up_delay_ms: 60_000 }, driver])
  rows = ["0,2000,0", "1000,500,0", "2000,2000,48000", "3000,2000,48001"]
  expect run_car(car, rows, "--slice-ms 1000") == CommandResult { stdout: report }
}

test "steering moves up before cooling when their delays give way" {
  report = """
    From 0 s to 5 s, the driver got less than requested in 0 stretches.

    load        asked  granted  short for
    steering  4,500 J  4,500 J        0 s
    cooling   8,500 J  4,000 J        3 s
    drive     3,000 J  3,000 J        0 s

    """

  watts: List<List<Watts>> = [[3000, 3000], [3000, 3000], [2600, 2600]]
  var car = steady_car(3000, [
    Load { ..steering, steps_w: [500, 1000], step_up_delay_ms: 60_000 },
    Load { ..cooling, step_up_delay_ms: 60_000 },
    driver,
  ])
  car.battery = Battery {
    ..car.battery,
    charge_percent: [0, 50, 100],
    sustained_w: watts,
    peak_w: watts,
  }

  recording = """
    time_ms,charge_percent,temperature_c,steering_w,cooling_w,drive_w
    0,50,0,1000,2000,0
    1000,50,0,500,500,0
    2000,100,0,1000,2000,1000
    4000,100,0,1000,2000,1000
    """

  expect run_on(json.encode(car), recording, "--slice-ms 1000") == CommandResult { stdout: report }
}
