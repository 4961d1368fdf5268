// Tests the reports on sharing by rank, with minimum runs and urgency.
import json
import server/scenarios { CommandResult }
import ../loads { Load, Urgency }
import ../units { Watts }
import ./helpers {
  cooling, driver, example_drive, example_policy, heater, run_car, run_on, sloping_car, steady_car,
  steering,
}

with scenarios

test "a report can have no stretches" {
  expect run_on(example_policy, example_drive.lines()[..2].join("\n"), "--slice-ms 2500").stdout
    .starts_with("From 0 s to 2.5 s, the driver got less than requested in 0 stretches.\n\nload ")
}

test "a stretch gives the limits that were interpolated for its worst slice" {
  report = """
    From 0 s to 2 s, the driver got less than requested in 1 stretch.

    0 s to 2 s: missed 17,000 J of 80,000 J
      9,500 J  needed more burst allowance than was left
      7,500 J  was above the battery's peak power
      The worst was at 1 s, with 26,750 W of 40,000 W.
      At 25% and 10 C, the tables allow 22,500 W sustained and 36,250 W peak.

    load      asked   granted  short for
    drive  80,000 J  63,000 J        2 s

    """

  recording = "time_ms,charge_percent,temperature_c,drive_w\n0,25,10,40000\n1000,25,10,40000\n"
  expect run_on(json.encode(sloping_car()), recording, "--slice-ms 1000")
    == CommandResult { stdout: report }
}

test "loads that tie with the driver are served in the order that they're listed" {
  report = """
    From 0 s to 1 s, the driver got less than requested in 1 stretch.

    0 s to 1 s: missed 200 J of 900 J
      200 J  went to pump, which comes first by priority
      The worst was at 0 s, with 700 W of 900 W.
      At 50% and 20 C, the tables allow 1,000 W sustained and 1,000 W peak.

    load   asked  granted  short for
    pump   300 J    300 J        0 s
    drive  900 J    700 J        1 s
    fan    200 J      0 J        1 s

    """

  car = steady_car(1000, [Load { ..driver, name: "pump" }, driver, Load { ..driver, name: "fan" }])
  expect run_car(car, ["0,300,900,200"], "--slice-ms 1000") == CommandResult { stdout: report }
}

test "cooling that asks for a watt above its top step cuts the heater, which then rests" {
  report = """
    From 0 s to 5 s, the driver got less than requested in 0 stretches.

    load        asked   granted  short for
    cooling  10,001 J  10,000 J        1 s
    drive         0 J       0 J        0 s
    heater   25,000 J  10,000 J        3 s

    """

  resting = Load { ..heater, steps_w: [5000], min_rest_ms: 3000 }
  car = steady_car(50_000, [cooling, driver, resting])
  rows = ["0,2000,0,5000", "1000,2001,0,5000", "2000,2000,0,5000", "4000,2000,0,5000"]
  expect run_car(car, rows, "--slice-ms 1000") == CommandResult { stdout: report }
}

// Cooling has the higher priority, and a minimum run that outlasts its demand.
fn run_cooling_first(watts: Watts, rows: [Str]) -> CommandResult {
  first = Load { ..cooling, priority: 100, min_run_ms: 10_000, min_rest_ms: 5000 }
  run_car(steady_car(watts, [first, Load { ..steering, priority: 90 }, driver]), rows)
}

test "idle cooling doesn't starve steering" {
  report = """
    From 0 s to 12.1 s, the driver got less than requested in 0 stretches.

    load        asked  granted  short for
    cooling     500 J    500 J        0 s
    steering  4,400 J  4,400 J        0 s
    drive         0 J      0 J        0 s

    """

  rows = ["0,500,0,0", "1000,0,400,0", "12000,0,0,0"]
  expect run_cooling_first(600, rows) == CommandResult { stdout: report }
}

test "idle cooling answers for the driver's missed power before steering does" {
  report = """
    From 0 s to 12.1 s, the driver got less than requested in 1 stretch.

    1 s to 12 s: missed 5,600 J of 7,700 J
      4,500 J  went to cooling, which was in its minimum run
      1,100 J  went to steering, which is essential
      The worst was at 1 s, with 100 W of 700 W.
      At 50% and 20 C, the tables allow 1,000 W sustained and 1,000 W peak.

    load        asked  granted  short for
    cooling     500 J  5,000 J        0 s
    steering  4,400 J  4,400 J        0 s
    drive     7,700 J  2,100 J       11 s

    """

  rows = ["0,500,0,0", "1000,0,400,700", "12000,0,0,0"]
  expect run_cooling_first(1000, rows) == CommandResult { stdout: report }
}

fn run_stepless_heater(rows: [Str]) -> CommandResult {
  stepless = Load { ..heater, priority: 1, steps_w: [], min_run_ms: 15_000 }
  run_car(steady_car(50_000, [driver, stepless]), rows)
}

test "a minimum run that starts on one watt keeps one watt" {
  report = """
    From 0 s to 20 s, the driver got less than requested in 1 stretch.

    0.1 s to 15 s: missed 14.9 J of 745,000 J
      14.9 J  went to heater, which was in its minimum run
      The worst was at 0.1 s, with 49,999 W of 50,000 W.
      At 50% and 20 C, the tables allow 50,000 W sustained and 50,000 W peak.

    load          asked    granted  short for
    drive   999,999.9 J  999,985 J     14.9 s
    heater    100,000 J       15 J       20 s

    """

  rows = ["0,49999,5000", "100,50000,5000", "19900,50000,5000"]
  expect run_stepless_heater(rows) == CommandResult { stdout: report }
}

test "later grants don't change the level that a minimum run keeps" {
  report = """
    From 0 s to 20 s, the driver got less than requested in 1 stretch.

    2 s to 15 s: missed 35,000 J of 650,000 J
      35,000 J  went to heater, which was in its minimum run
      The worst was at 2 s, with 47,000 W of 50,000 W.
      At 50% and 20 C, the tables allow 50,000 W sustained and 50,000 W peak.

    load        asked    granted  short for
    drive   987,000 J  952,000 J       13 s
    heater   92,000 J   43,000 J       17 s

    """

  rows = [
    "0,47000,5000",
    "1000,40000,5000",
    "2000,50000,5000",
    "4000,50000,1000",
    "6000,50000,5000",
    "19900,50000,5000",
  ]

  expect run_stepless_heater(rows) == CommandResult { stdout: report }
}

// The driver asks for all that there is until `end_ms`, while a heater with no minimum run waits.
fn run_urgent_heater(end_ms: Int, slice_ms: Int) -> CommandResult {
  urgent = Load { ..heater, steps_w: [], urgency: Urgency { every_ms: 1000, up_to: 60 } }
  rows = ["0,50000,5000", "{end_ms},0,0"]
  run_car(steady_car(50_000, [driver, urgent]), rows, "--slice-ms {slice_ms}")
}

test "an urgent load's turns are the same in short slices and long ones" {
  (slice_ms, end_s) = each((10, "70.01"), (1000, "71"))
  report = """
    From 0 s to {end_s} s, the driver got less than requested in 2 stretches.

    31 s to 32 s: missed 5,000 J of 50,000 J
      5,000 J  went to heater, which had grown urgent from waiting
      The worst was at 31 s, with 45,000 W of 50,000 W.
      At 50% and 20 C, the tables allow 50,000 W sustained and 50,000 W peak.

    63 s to 64 s: missed 5,000 J of 50,000 J
      5,000 J  went to heater, which had grown urgent from waiting
      The worst was at 63 s, with 45,000 W of 50,000 W.
      At 50% and 20 C, the tables allow 50,000 W sustained and 50,000 W peak.

    load          asked      granted  short for
    drive   3,500,000 J  3,490,000 J        2 s
    heater    350,000 J     10,000 J       68 s

    """

  expect run_urgent_heater(70_000, slice_ms) == CommandResult { stdout: report }
}

test "an urgent heater gets 90,000 J in ten minutes, whatever the slice" {
  expect run_urgent_heater(600_000, each(10, 1000)).stdout
    .ends_with("heater   3,000,000 J      90,000 J      582 s\n")
}
