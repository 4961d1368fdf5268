// Tests the reports on the reserve and the taper, and what --burst adds to them.
import server/scenarios { CommandResult }
import ../burst { Burst }
import ../loads { Load }
import ./helpers {
  bursting_car, cooling, driver, example_policy, heater, run_car, run_on, steering,
}

with scenarios

const by_second = "--slice-ms 1000 --burst"

test "a stretch says how much was open to the driver while steering took more" {
  report = """
    From 0 s to 4 s, the driver got less than requested in 1 stretch.

    0 s to 4 s: missed 6,100 J of 8,000 J
      3,125 J  needed more burst allowance than was left
      2,975 J  went to steering, which is essential
      The worst was at 1 s, with 0 W of 2,000 W.
      At 50% and 20 C, the tables allow 1,000 W sustained and 5,000 W peak.
      With 5,500 J of allowance left, 1,375 W was open to the driver.

    load        asked  granted  short for
    steering  6,600 J  6,600 J        0 s
    drive     8,000 J  1,900 J        4 s

    """

  burst = Burst { capacity_j: 6000, refill_w: 0, reserve_j: 4000, taper_ms: 4000 }
  car = bursting_car(1000, 5000, burst, [steering, driver])
  rows = ["0,300,2000", "1000,3000,2000", "3000,300,2000"]
  expect run_car(car, rows, "--slice-ms 1000") == CommandResult { stdout: report }
}

test "idle cooling leaves the reserve for steering" {
  report = """
    From 0 s to 9 s, the driver got less than requested in 0 stretches.

    load        asked  granted  short for  burst spent
    steering  4,900 J  4,900 J        0 s        800 J
    cooling     500 J  1,500 J        0 s        600 J
    drive         0 J      0 J        0 s          0 J

    The burst allowance was never below 100 J.
    The driver had no drop.

    """

  burst = Burst { capacity_j: 1500, refill_w: 0, reserve_j: 900 }
  idling = Load { ..cooling, priority: 110, steps_w: [500], min_run_ms: 10_000, min_rest_ms: 2000 }
  car = bursting_car(600, 2000, burst, [steering, idling, driver])
  rows = ["0,100,500,0", "1000,400,0,0", "5000,800,0,0", "8000,800,0,0"]
  expect run_car(car, rows, by_second) == CommandResult { stdout: report }
}

test "a slice that's longer than the taper still leaves the reserve" {
  report = """
    From 0 s to 1.5 s, the driver got less than requested in 1 stretch.

    0.3 s to 0.9 s: missed 1,100.1 J of 1,800 J
      1,100.1 J  needed more burst allowance than was left
      The worst was at 0.6 s, with 1,000 W of 3,000 W.
      At 50% and 20 C, the tables allow 1,000 W sustained and 3,000 W peak.
      With 300.1 J of allowance left, 1,000 W was open to the driver.

    load     asked    granted  short for  burst spent
    drive  2,940 J  1,839.9 J      0.6 s      699.9 J

    The burst allowance was never below 300.1 J.
    The driver's sharpest drop was 2,000 W, at 0.6 s.

    """

  burst = Burst { capacity_j: 1000, refill_w: 0, reserve_j: 300, taper_ms: 100 }
  car = bursting_car(1000, 3000, burst, [driver])
  rows = ["0,3000", "900,400", "1200,400"]
  expect run_car(car, rows, "--slice-ms 300 --burst") == CommandResult { stdout: report }
}

test "a taper cuts a pump's minimum run, and it rests" {
  report = """
    From 0 s to 8 s, the driver got less than requested in 0 stretches.

    load      asked   granted  short for  burst spent
    drive       0 J       0 J        0 s          0 J
    pump   16,000 J  10,000 J        3 s      5,000 J

    The burst allowance was never below 5,000 J.
    The driver had no drop.

    """

  burst = Burst { capacity_j: 8000, refill_w: 1000, reserve_j: 2000, taper_ms: 4000 }
  pump = Load {
    name: "pump",
    class: :normal,
    priority: 10,
    steps_w: [2000],
    min_run_ms: 10_000,
    min_rest_ms: 3000,
  }

  car = bursting_car(1000, 5000, burst, [driver, pump])
  rows = ["0,0,2000", "7000,0,2000"]
  expect run_car(car, rows, by_second) == CommandResult { stdout: report }
}

test "a heater that pushes the driver into a burst is named for it" {
  report = """
    From 0 s to 4 s, the driver got less than requested in 1 stretch.

    3 s to 4 s: missed 20,500 J of 70,000 J
      20,000 J  needed more burst allowance than was left
         500 J  went to steering, which is essential
      The worst was at 3 s, with 49,500 W of 70,000 W.
      At 50% and 20 C, the tables allow 50,000 W sustained and 80,000 W peak.

    load          asked    granted  short for  burst spent
    steering    2,000 J    2,000 J        0 s      1,500 J
    drive     224,500 J  204,000 J        1 s      4,500 J
    heater     10,000 J   10,000 J        0 s     10,000 J

    The burst allowance was never below 0 J.
    The driver's sharpest drop was 5,000 W, at 3 s.

    """

  burst = Burst { capacity_j: 16_000, refill_w: 0 }
  pushy = Load { ..heater, priority: 60, steps_w: [5000] }
  car = bursting_car(50_000, 80_000, burst, [steering, driver, pushy])
  rows = ["0,500,50000,5000", "2000,500,54500,0", "3000,500,70000,0"]
  expect run_car(car, rows, by_second) == CommandResult { stdout: report }
}

test "a tapered burst fades, and --burst gives the sharpest drop" {
  report = """
    From 0 s to 6 s, the driver got less than requested in 1 stretch.

    1 s to 5 s: missed 91,875 J of 320,000 J
      91,875 J  needed more burst allowance than was left
      The worst was at 4 s, with 51,875 W of 80,000 W.
      At 50% and 20 C, the tables allow 50,000 W sustained and 80,000 W peak.
      With 3,750 J of allowance left, 51,875 W was open to the driver.

    load       asked    granted  short for  burst spent
    drive  420,000 J  328,125 J        4 s     58,125 J

    The burst allowance was never below 1,875 J.
    The driver's sharpest drop was 22,500 W, at 2 s.

    """

  burst = Burst { capacity_j: 60_000, refill_w: 2000, taper_ms: 2000 }
  car = bursting_car(50_000, 80_000, burst, [driver])
  rows = ["0,80000", "5000,20000"]
  expect run_car(car, rows, by_second) == CommandResult { stdout: report }
}

test "a cliff counts in full, whether or not it falls on a slice's edge" {
  (capacity_j, at_s) = each(("200000", "9.9"), ("198940", "9.8"))
  header = "time_ms,charge_percent,temperature_c,steering_w,cooling_w,drive_w,heater_w\n"
  rows = "0,50,0,300,0,70000,0\n12000,50,0,300,0,70000,0\n"
  policy_json = example_policy.replace("200000", capacity_j)
  expect run_on(policy_json, header + rows, "--burst").stdout.lines().last()
    == "The driver's sharpest drop was 20,300 W, at {at_s} s."
}

test "what the driver gave up by lifting the pedal for one slice is no drop" {
  burst = Burst { capacity_j: 35_000, refill_w: 0 }
  car = bursting_car(50_000, 80_000, burst, [driver])
  rows = ["0,80000", "1000,55000", "2000,80000"]
  expect run_car(car, rows, by_second).stdout.lines().last()
    == "The driver's sharpest drop was 5,000 W, at 2 s."
}
