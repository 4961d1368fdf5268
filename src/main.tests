// These tests run the real main on a simulated machine.
import random
import server/scenarios { CommandResult, read_file, run_command, write_file }
import ./battery { Battery }
import ./burst { Burst }
import ./loads { Class, Load, Urgency }
import ./policy { Policy }
import ./units { Watts }

const example_policy: Str = embed "../examples/policy.json"
const example_drive: Str = embed "../examples/cold-climb.csv"
const example_report: Str = embed "../examples/cold-climb.txt"
const tapered_policy: Str = embed "../examples/tapered.json"

// The example's loads, without their timers.
const steering = Load { name: "steering", class: :essential, priority: 100 }
const cooling = Load { name: "cooling", class: :essential, priority: 90, steps_w: [500, 2000] }
const driver = Load { name: "drive", class: :normal, priority: 50 }
const heater = Load { name: "heater", class: :comfort, priority: 20, steps_w: [2000, 5000] }

// A car whose battery always allows `watts`, with no burst.
fn steady_car(watts: Watts, loads: [Load]) -> Policy {
  bursting_car(watts, watts, Burst { capacity_j: 0, refill_w: 0 }, loads)
}

// A car whose battery always has the same limits.
fn bursting_car(sustained_w: Watts, peak_w: Watts, burst: Burst, loads: [Load]) -> Policy {
  battery = Battery {
    charge_percent: [0, 100],
    temperature_c: [-30, 60],
    sustained_w: [[sustained_w, sustained_w], [sustained_w, sustained_w]],
    peak_w: [[peak_w, peak_w], [peak_w, peak_w]],
  }

  Policy { battery, burst, loads, driver: driver.name }
}

// Runs a car at 50% and 20 C. Each row has a time, and then the demands in the order of its loads.
fn run_car(car: Policy, rows: [Str], options: Str = "") -> CommandResult {
  columns = car.loads.map(load => "{load.name}_w").join(",")
  lines = rows.map(row => "{row},50,20\n").join("")
  run_on(json.encode(car), "time_ms,{columns},charge_percent,temperature_c\n{lines}", options)
}

// Runs the command on a machine that has just these two files.
fn run_on(policy_json: [u8], recording: [u8], options: Str = "") -> CommandResult {
  var ran: CommandResult? = none
  with_inputs(policy_json, recording, () => ran = run_command("policy.json drive.csv {options}"))
  ran else panic("the scene has run")
}

// For a test that looks at the files, or runs several commands.
fn with_inputs(policy_json: [u8], recording: [u8], scene: fn()) {
  files = [("policy.json", policy_json), ("drive.csv", recording)]
  scenarios.run(main, autostart: false, files: files, scene)
}

fn refused(exit_code: u8, message: Str) -> CommandResult {
  CommandResult { exit_code, stderr: "powershare: {message}\n" }
}

test "the example drive is explained" with scenarios {
  expect run_on(example_policy, example_drive) == CommandResult { stdout: example_report }
}

test "a report can have no stretches" with scenarios {
  expect run_on(example_policy, example_drive.lines()[..2].join("\n"), "--slice-ms 2500").stdout
    .starts_with("From 0 s to 2.5 s, the driver got less than requested in 0 stretches.\n\nload ")
}

test "a mistake in an input is reported with its place, and exits with 1" with scenarios {
  with_inputs(example_policy, example_drive, () => {
    write_file("hot.csv", example_drive.replace("48.9,2,", "48.9,61,"))
    expect run_command("policy.json hot.csv")
      == refused(1, "hot.csv: line 6: a temperature of 61.000 C is outside the battery's tables")

    write_file("bad.json", example_policy.replace("[500, 2000]", "[500, 200]"))
    expect run_command("bad.json drive.csv")
      == refused(1, `bad.json: line 24: "loads[1].steps_w": must be above 0, and in rising order`)
  })
}

test "a missing file or a wrong option exits with 2" with scenarios {
  with_inputs(example_policy, example_drive, () => {
    expect run_command("policy.json x") == refused(2, `"x": no such file or folder`)
    expect run_command("policy.json drive.csv --slice-ms 0").exit_code == 2
  })
}

test "the grants are saved, beside the same report" with scenarios {
  with_inputs(example_policy, example_drive, () => {
    expect run_command("policy.json drive.csv --grants out.csv")
      == CommandResult { stdout: example_report }
    saved = read_file("out.csv") else panic("the grants were saved")
    lines = saved.lines()
    expect lines.size == 1201
    expect lines[0]
      == "time_ms,sustained_w,peak_w,available_w,burst_left_mj,"
        + "steering_grant_w,cooling_grant_w,drive_grant_w,heater_grant_w"
    expect lines[101] == "10000,50000,80000,80000,197000000,300,0,77700,2000"
  })
}

test "the grants never replace an input" with scenarios {
  with_inputs(example_policy, example_drive, () => {
    expect run_command(
      "policy.json drive.csv --grants ./{each("policy.json", "drive.csv")}"
    ).exit_code == 2
    expect read_file("policy.json") == example_policy and read_file("drive.csv") == example_drive
  })
}

test "a drive that fails partway leaves the earlier grants" with scenarios {
  with_inputs(example_policy, example_drive, () => {
    write_file("out.csv", "earlier")
    write_file("bad.csv", "{example_drive}oops\n")
    expect run_command("policy.json bad.csv --grants out.csv --slice-ms 10").exit_code == 1
    expect read_file("out.csv") == "earlier"
  })
}

// Cooling has the higher priority, and a minimum run that outlasts its demand.
fn run_cooling_first(watts: Watts, rows: [Str]) -> CommandResult {
  first = Load { ..cooling, priority: 100, min_run_ms: 10_000, min_rest_ms: 5000 }
  run_car(steady_car(watts, [first, Load { ..steering, priority: 90 }, driver]), rows)
}

test "idle cooling doesn't starve steering" with scenarios {
  report = """
    From 0 s to 12.1 s, the driver got less than requested in 0 stretches.

    load        asked  granted  short for
    cooling     500 J    500 J        0 s
    steering  4,400 J  4,400 J        0 s
    drive         0 J      0 J        0 s

    """

  rows = ["0,500,0,0", "1000,0,400,0", "12000,0,0,0"]
  expect run_cooling_first(600, rows) == CommandResult { stdout: report }
}

test "idle cooling answers for the driver's missed power before steering does" with scenarios {
  report = """
    From 0 s to 12.1 s, the driver got less than requested in 1 stretch.

    1 s to 12 s: missed 5,600 J of 7,700 J
      4,500 J  went to cooling, which was in its minimum run
      1,100 J  went to steering, which is essential
      The worst was at 1 s, with 100 W of 700 W.
      At 50% and 20 C, the tables allow 1,000 W sustained and 1,000 W peak.

    load        asked  granted  short for
    cooling     500 J  5,000 J        0 s
    steering  4,400 J  4,400 J        0 s
    drive     7,700 J  2,100 J       11 s

    """

  rows = ["0,500,0,0", "1000,0,400,700", "12000,0,0,0"]
  expect run_cooling_first(1000, rows) == CommandResult { stdout: report }
}

fn run_stepless_heater(rows: [Str]) -> CommandResult {
  stepless = Load { ..heater, priority: 1, steps_w: [], min_run_ms: 15_000 }
  run_car(steady_car(50_000, [driver, stepless]), rows)
}

test "a minimum run that starts on one watt holds one watt" with scenarios {
  report = """
    From 0 s to 20 s, the driver got less than requested in 1 stretch.

    0.1 s to 15 s: missed 14.9 J of 745,000 J
      14.9 J  went to heater, which was in its minimum run
      The worst was at 0.1 s, with 49,999 W of 50,000 W.
      At 50% and 20 C, the tables allow 50,000 W sustained and 50,000 W peak.

    load          asked    granted  short for
    drive   999,999.9 J  999,985 J     14.9 s
    heater    100,000 J       15 J       20 s

    """

  rows = ["0,49999,5000", "100,50000,5000", "19900,50000,5000"]
  expect run_stepless_heater(rows) == CommandResult { stdout: report }
}

test "later grants don't change the level that a minimum run holds" with scenarios {
  report = """
    From 0 s to 20 s, the driver got less than requested in 1 stretch.

    2 s to 15 s: missed 35,000 J of 650,000 J
      35,000 J  went to heater, which was in its minimum run
      The worst was at 2 s, with 47,000 W of 50,000 W.
      At 50% and 20 C, the tables allow 50,000 W sustained and 50,000 W peak.

    load        asked    granted  short for
    drive   987,000 J  952,000 J       13 s
    heater   92,000 J   43,000 J       17 s

    """

  rows = [
    "0,47000,5000",
    "1000,40000,5000",
    "2000,50000,5000",
    "4000,50000,1000",
    "6000,50000,5000",
    "19900,50000,5000",
  ]

  expect run_stepless_heater(rows) == CommandResult { stdout: report }
}

// The driver asks for all that there is until `end_ms`, while a heater with no minimum run waits.
fn run_urgent_heater(end_ms: Int, slice_ms: Int) -> CommandResult {
  urgent = Load { ..heater, steps_w: [], urgency: Urgency { every_ms: 1000, up_to: 60 } }
  rows = ["0,50000,5000", "{end_ms},0,0"]
  run_car(steady_car(50_000, [driver, urgent]), rows, "--slice-ms {slice_ms}")
}

test "an urgent load's turns are the same in short slices and long ones" with scenarios {
  (slice_ms, end_s) = each((10, "70.01"), (1000, "71"))
  report = """
    From 0 s to {end_s} s, the driver got less than requested in 2 stretches.

    31 s to 32 s: missed 5,000 J of 50,000 J
      5,000 J  went to heater, which had grown urgent from waiting
      The worst was at 31 s, with 45,000 W of 50,000 W.
      At 50% and 20 C, the tables allow 50,000 W sustained and 50,000 W peak.

    63 s to 64 s: missed 5,000 J of 50,000 J
      5,000 J  went to heater, which had grown urgent from waiting
      The worst was at 63 s, with 45,000 W of 50,000 W.
      At 50% and 20 C, the tables allow 50,000 W sustained and 50,000 W peak.

    load          asked      granted  short for
    drive   3,500,000 J  3,490,000 J        2 s
    heater    350,000 J     10,000 J       68 s

    """

  expect run_urgent_heater(70_000, slice_ms) == CommandResult { stdout: report }
}

test "an urgent heater gets 90,000 J in ten minutes, whatever the slice" with scenarios {
  expect run_urgent_heater(600_000, each(10, 1000)).stdout
    .ends_with("heater   3,000,000 J      90,000 J      582 s\n")
}

test "a row may come 24 hours after the row before" with scenarios {
  report = """
    From 0 s to 86401 s, the driver got less than requested in 0 stretches.

    load          asked       granted  short for
    drive  86,400,000 J  86,400,000 J        0 s

    """

  expect run_car(steady_car(50_000, [driver]), ["0,1000", "86400000,0"], "--slice-ms 1000")
    == CommandResult { stdout: report }
}

test "a longer gap is a mistake in the drive" with scenarios {
  rows = ["0,1000", "{each(86_400_001, 1_700_000_000_000)},0"]
  expect run_car(steady_car(50_000, [driver]), rows)
    == refused(1, "drive.csv: line 3: time_ms can't be more than 24 hours after the row before")
}

test "an unknown field or a syntax error in a policy gives its line once" with scenarios {
  (from, to, message) = each(
    (
      `"min_run_ms": 15000`,
      `"min_run": 15000`,
      `"loads[3]": line 29: the name at column 32 isn't allowed here. Did you mean min_run_ms?`,
    ),
    (`"driver"`, `"drivr"`, "line 19: drivr isn't allowed here. Did you mean driver?"),
    (`"driver":`, "\"drivr\":\n", "line 19: drivr isn't allowed here. Did you mean driver?"),
    ("60}", "60,}", "must be JSON, but has a syntax error at line 30, column 49"),
  )

  expect run_on(example_policy.replace(from, to), example_drive)
    == refused(1, "policy.json: {message}")
}

test "two loads with one name are refused with no line" with scenarios {
  expect run_on(example_policy.replace("heater", "cooling"), example_drive)
    == refused(1, "policy.json: two loads have the same name")
}

test "a mistake in the policy as a whole has no line, wherever it begins" with scenarios {
  driver_field = `"driver": "drive",`
  (source, message) = each(
    (example_policy.replace(driver_field, ""), `"driver": is needed`),
    (example_policy.replace(driver_field, `"driver": "x",`), "driver has to name one of the loads"),
    (example_policy.replace("normal", "comfort"), "the driver's load can't be a comfort load"),
    (
      example_policy.replace("50}", `50, "min_rest_ms": 1}`),
      "the driver's load can't have steps, a minimum run or a minimum rest",
    ),
    ("\{}", `"battery": is needed`),
    ("[{example_policy}]", "must be an object"),
  )

  expect run_on(each("", "\n\n  ", "\u{feff}\r\n") + source, example_drive)
    == refused(1, "policy.json: {message}")
}

test "a mistake in one part of the policy, or in its syntax, has its line" with scenarios {
  (source, message) = each(
    (example_policy.replace(`"name": "heater", `, ""), `line 27: "loads[3].name": is needed`),
    (example_policy.replace(`"driver": "drive"`, `"driver": null`), `line 19: "driver": is null`),
    ("\n\n", "line 3: must be JSON, but ends too soon"),
  )

  expect run_on(source, example_drive) == refused(1, "policy.json: {message}")
}

test "however a policy is damaged, a mistake in a part of it gives just one line" (seed: u32)
    with scenarios {
  var rng = random.new(seed)
  var damaged = copy example_policy.bytes
  at = rng.below(damaged.size)
  likely = "x9-\"\n,:[]\{}".bytes
  match rng.below(4) {
    0 => damaged.truncate(at)
    1 => damaged.remove_range(at, at + 1)
    2 => damaged.insert(at, likely[rng.below(likely.size)])
    else => damaged[at] = u8(rng.below(256))
  }

  ran = run_on(damaged, example_drive, "--slice-ms 60000")
  expect ran.exit_code == if ran.stdout == "" { 1 } else { 0 }
  of_whole = ["must be JSON in UTF-8", "driver has to name one of the loads"]
  has_line = ran.exit_code == 1 and of_whole.all(why => ran != refused(1, "policy.json: {why}"))
  expect ran.stderr.count("line ") == if has_line { 1 } else { 0 }
}

test "a stretch says how much was open to the driver while steering took more" with scenarios {
  report = """
    From 0 s to 4 s, the driver got less than requested in 1 stretch.

    0 s to 4 s: missed 6,100 J of 8,000 J
      3,125 J  needed more burst allowance than was left
      2,975 J  went to steering, which is essential
      The worst was at 1 s, with 0 W of 2,000 W.
      At 50% and 20 C, the tables allow 1,000 W sustained and 5,000 W peak.
      With 5,500 J of allowance left, 1,375 W was open to the driver.

    load        asked  granted  short for
    steering  6,600 J  6,600 J        0 s
    drive     8,000 J  1,900 J        4 s

    """

  burst = Burst { capacity_j: 6000, refill_w: 0, reserve_j: 4000, taper_ms: 4000 }
  car = bursting_car(1000, 5000, burst, [steering, driver])
  rows = ["0,300,2000", "1000,3000,2000", "3000,300,2000"]
  expect run_car(car, rows, "--slice-ms 1000") == CommandResult { stdout: report }
}

test "too large a reserve, or a taper for an essential driver, exits with 1" with scenarios {
  (class, field, value, message) = each(
    (Class.normal, "reserve_j", 60_001, `line 1: "burst": reserve_j can't be above capacity_j`),
    (
      Class.essential,
      "taper_ms",
      1,
      "the driver's load can't be essential if reserve_j or taper_ms is above 0",
    ),
  )

  burst = Burst { capacity_j: 60_000, refill_w: 2000 }
  sound = json.encode(bursting_car(50_000, 80_000, burst, [Load { ..driver, class }]))
  expect run_on(sound.replace("\"{field}\":0", "\"{field}\":{value}"), example_drive)
    == refused(1, "policy.json: {message}")
}

const by_second = "--slice-ms 1000 --burst"

test "a tapered burst fades, and --burst gives the sharpest drop" with scenarios {
  report = """
    From 0 s to 6 s, the driver got less than requested in 1 stretch.

    1 s to 5 s: missed 91,875 J of 320,000 J
      91,875 J  needed more burst allowance than was left
      The worst was at 4 s, with 51,875 W of 80,000 W.
      At 50% and 20 C, the tables allow 50,000 W sustained and 80,000 W peak.
      With 3,750 J of allowance left, 51,875 W was open to the driver.

    load       asked    granted  short for  burst spent
    drive  420,000 J  328,125 J        4 s     58,125 J

    The burst allowance was never below 1,875 J.
    The driver's sharpest drop was 22,500 W, at 2 s.

    """

  burst = Burst { capacity_j: 60_000, refill_w: 2000, taper_ms: 2000 }
  car = bursting_car(50_000, 80_000, burst, [driver])
  rows = ["0,80000", "5000,20000"]
  expect run_car(car, rows, by_second) == CommandResult { stdout: report }
}

test "a cliff counts in full, whether or not it falls on a slice's edge" with scenarios {
  (capacity_j, at_s) = each(("200000", "9.9"), ("198940", "9.8"))
  header = "time_ms,charge_percent,temperature_c,steering_w,cooling_w,drive_w,heater_w\n"
  rows = "0,50,0,300,0,70000,0\n12000,50,0,300,0,70000,0\n"
  policy_json = example_policy.replace("200000", capacity_j)
  expect run_on(policy_json, header + rows, "--burst").stdout.lines().last()
    == "The driver's sharpest drop was 20,300 W, at {at_s} s."
}

test "what the driver gave up by lifting the pedal for one slice is no drop" with scenarios {
  burst = Burst { capacity_j: 35_000, refill_w: 0 }
  car = bursting_car(50_000, 80_000, burst, [driver])
  rows = ["0,80000", "1000,55000", "2000,80000"]
  expect run_car(car, rows, by_second).stdout.lines().last()
    == "The driver's sharpest drop was 5,000 W, at 2 s."
}

test "a heater that pushes the driver into a burst is named for it" with scenarios {
  report = """
    From 0 s to 4 s, the driver got less than requested in 1 stretch.

    3 s to 4 s: missed 20,500 J of 70,000 J
      20,000 J  needed more burst allowance than was left
         500 J  went to steering, which is essential
      The worst was at 3 s, with 49,500 W of 70,000 W.
      At 50% and 20 C, the tables allow 50,000 W sustained and 80,000 W peak.

    load          asked    granted  short for  burst spent
    steering    2,000 J    2,000 J        0 s      1,500 J
    drive     224,500 J  204,000 J        1 s      4,500 J
    heater     10,000 J   10,000 J        0 s     10,000 J

    The burst allowance was never below 0 J.
    The driver's sharpest drop was 5,000 W, at 3 s.

    """

  burst = Burst { capacity_j: 16_000, refill_w: 0 }
  pushy = Load { ..heater, priority: 60, steps_w: [5000] }
  car = bursting_car(50_000, 80_000, burst, [steering, driver, pushy])
  rows = ["0,500,50000,5000", "2000,500,54500,0", "3000,500,70000,0"]
  expect run_car(car, rows, by_second) == CommandResult { stdout: report }
}

test "idle cooling leaves the reserve for steering" with scenarios {
  report = """
    From 0 s to 9 s, the driver got less than requested in 0 stretches.

    load        asked  granted  short for  burst spent
    steering  4,900 J  4,900 J        0 s        800 J
    cooling     500 J  1,500 J        0 s        600 J
    drive         0 J      0 J        0 s          0 J

    The burst allowance was never below 100 J.
    The driver had no drop.

    """

  burst = Burst { capacity_j: 1500, refill_w: 0, reserve_j: 900 }
  idling = Load { ..cooling, priority: 110, steps_w: [500], min_run_ms: 10_000, min_rest_ms: 2000 }
  car = bursting_car(600, 2000, burst, [steering, idling, driver])
  rows = ["0,100,500,0", "1000,400,0,0", "5000,800,0,0", "8000,800,0,0"]
  expect run_car(car, rows, by_second) == CommandResult { stdout: report }
}

test "a taper cuts a pump's minimum run, and it rests" with scenarios {
  report = """
    From 0 s to 8 s, the driver got less than requested in 0 stretches.

    load      asked   granted  short for  burst spent
    drive       0 J       0 J        0 s          0 J
    pump   16,000 J  10,000 J        3 s      5,000 J

    The burst allowance was never below 5,000 J.
    The driver had no drop.

    """

  burst = Burst { capacity_j: 8000, refill_w: 1000, reserve_j: 2000, taper_ms: 4000 }
  pump = Load {
    name: "pump",
    class: :normal,
    priority: 10,
    steps_w: [2000],
    min_run_ms: 10_000,
    min_rest_ms: 3000,
  }

  car = bursting_car(1000, 5000, burst, [driver, pump])
  rows = ["0,0,2000", "7000,0,2000"]
  expect run_car(car, rows, by_second) == CommandResult { stdout: report }
}

test "a slice that's longer than the taper still leaves the reserve" with scenarios {
  report = """
    From 0 s to 1.5 s, the driver got less than requested in 1 stretch.

    0.3 s to 0.9 s: missed 1,100.1 J of 1,800 J
      1,100.1 J  needed more burst allowance than was left
      The worst was at 0.6 s, with 1,000 W of 3,000 W.
      At 50% and 20 C, the tables allow 1,000 W sustained and 3,000 W peak.
      With 300.1 J of allowance left, 1,000 W was open to the driver.

    load     asked    granted  short for  burst spent
    drive  2,940 J  1,839.9 J      0.6 s      699.9 J

    The burst allowance was never below 300.1 J.
    The driver's sharpest drop was 2,000 W, at 0.6 s.

    """

  burst = Burst { capacity_j: 1000, refill_w: 0, reserve_j: 300, taper_ms: 100 }
  car = bursting_car(1000, 3000, burst, [driver])
  rows = ["0,3000", "900,400", "1200,400"]
  expect run_car(car, rows, "--slice-ms 300 --burst") == CommandResult { stdout: report }
}

test "--burst adds open_w to the grants, and changes nothing else in them" with scenarios {
  with_inputs(tapered_policy, example_drive, () => {
    expect run_command("policy.json drive.csv --grants plain.csv").exit_code == 0
    expect run_command("policy.json drive.csv --grants burst.csv --burst").exit_code == 0
    plain = read_file("plain.csv") else panic("the grants were saved")
    burst = read_file("burst.csv") else panic("the grants were saved")
    lines = burst.lines()
    expect lines[0].starts_with("time_ms,sustained_w,peak_w,available_w,open_w,burst_left_mj,")
    expect lines[101] == "10000,50000,80000,80000,68000,198200000,300,0,65700,2000"

    without_open = lines.map(line => {
      cells = line.split(',').list()
      (cells[..4] + cells[5..]).join(",")
    })

    expect plain == without_open.join("\n") + "\n"
  })
}

test "a heater that the driver pushed down waits out its delay" with scenarios {
  report = """
    From 0 s to 5 s, the driver got less than requested in 0 stretches.

    load        asked    granted  short for
    drive   207,000 J  207,000 J        0 s
    heater   20,000 J   16,000 J        3 s

    """

  delayed = Load { ..heater, step_up_delay_ms: 3000 }
  car = steady_car(50_000, [driver, delayed])
  rows = [
    "0,40000,4000", "1000,47000,4000", "2000,40000,4000", "3000,40000,4000", "4000,40000,4000",
  ]
  expect run_car(car, rows, "--slice-ms 1000") == CommandResult { stdout: report }
}

test "a pump's own demand begins a delay, which lasts to the end of a slice" with scenarios {
  report = """
    From 0 s to 5 s, the driver got less than requested in 0 stretches.

    load      asked   granted  short for
    drive  50,000 J  50,000 J        0 s
    pump   17,500 J  16,000 J        2 s

    """

  pump = Load {
    name: "pump",
    class: :normal,
    priority: 20,
    steps_w: [2000, 5000],
    step_up_delay_ms: 2001,
  }

  car = steady_car(50_000, [driver, pump])
  rows = [
    "0,10000,4000", "1000,10000,1500", "2000,10000,4000", "3000,10000,4000", "4000,10000,4000",
  ]
  expect run_car(car, rows, "--slice-ms 1000") == CommandResult { stdout: report }
}

test "moving further down starts the delay afresh" with scenarios {
  report = """
    From 0 s to 8 s, the driver got less than requested in 0 stretches.

    load        asked    granted  short for
    drive   340,000 J  340,000 J        0 s
    heater   48,000 J   24,000 J        6 s

    """

  delayed = Load { ..heater, steps_w: [1000, 3000, 6000], step_up_delay_ms: 3000 }
  car = steady_car(50_000, [driver, delayed])
  rows = [
    "0,40000,6000", "1000,46000,6000", "2000,40000,6000", "3000,48000,6000", "4000,40000,6000",
    "5000,40000,6000", "6000,46000,6000", "7000,40000,6000",
  ]
  expect run_car(car, rows, "--slice-ms 1000") == CommandResult { stdout: report }
}

test "going off ends the delay, and starting begins none" with scenarios {
  report = """
    From 0 s to 7 s, the driver got less than requested in 0 stretches.

    load        asked    granted  short for
    drive   304,000 J  304,000 J        0 s
    heater   28,000 J   16,000 J        5 s

    """

  delayed = Load { ..heater, min_rest_ms: 2000, step_up_delay_ms: 60_000 }
  car = steady_car(50_000, [driver, delayed])
  rows = [
    "0,47000,4000", "1000,40000,4000", "2000,47000,4000", "3000,40000,4000", "4000,50000,4000",
    "5000,40000,4000", "6000,40000,4000",
  ]
  expect run_car(car, rows, "--slice-ms 1000") == CommandResult { stdout: report }
}

test "a held heater grows urgent, but still waits out its delay" with scenarios {
  report = """
    From 0 s to 6 s, the driver got less than requested in 1 stretch.

    5 s to 6 s: missed 2,000 J of 47,000 J
      2,000 J  went to heater, which had grown urgent from waiting
      The worst was at 5 s, with 45,000 W of 47,000 W.
      At 50% and 20 C, the tables allow 50,000 W sustained and 50,000 W peak.

    load        asked    granted  short for
    drive   275,000 J  273,000 J        1 s
    heater   24,000 J   18,000 J        4 s

    """

  delayed = Load {
    ..heater,
    priority: 49,
    urgency: Urgency { every_ms: 1000, up_to: 60 },
    step_up_delay_ms: 4000,
  }

  car = steady_car(50_000, [driver, delayed])
  rows = [
    "0,40000,4000", "1000,47000,4000", "2000,47000,4000", "3000,47000,4000", "4000,47000,4000",
    "5000,47000,4000",
  ]
  expect run_car(car, rows, "--slice-ms 1000") == CommandResult { stdout: report }
}

test "what a held heater leaves refills the allowance" with scenarios {
  report = """
    From 0 s to 4 s, the driver got less than requested in 1 stretch.

    3 s to 4 s: missed 7,000 J of 58,000 J
      5,000 J  needed more burst allowance than was left
      2,000 J  went to heater, which was in its minimum run
      The worst was at 3 s, with 51,000 W of 58,000 W.
      At 50% and 20 C, the tables allow 50,000 W sustained and 60,000 W peak.

    load        asked    granted  short for  burst spent
    drive   201,000 J  194,000 J        1 s      9,000 J
    heater   16,000 J   11,000 J        3 s      4,000 J

    The burst allowance was never below 0 J.
    The driver had no drop.

    """

  burst = Burst { capacity_j: 10_000, refill_w: 5000 }
  delayed = Load { ..heater, min_run_ms: 10_000, step_up_delay_ms: 10_000 }
  car = bursting_car(50_000, 60_000, burst, [driver, delayed])
  rows = ["0,40000,4000", "1000,58000,4000", "2000,45000,4000", "3000,58000,4000"]
  expect run_car(car, rows, by_second) == CommandResult { stdout: report }
}

test "a delay with no steps, or a negative one, exits with 1" with scenarios {
  fields = each(`"step_up_delay_ms": 1000`, `"steps_w": [2000, 5000], "step_up_delay_ms": -1`)
  ran = run_on(example_policy.replace(`"steps_w": [2000, 5000]`, fields), example_drive)
  expect ran.exit_code == 1 and ran.stdout == "" and ran.stderr.contains("step_up_delay_ms")
}

test "steering moves up before cooling when their delays give way" with scenarios {
  report = """
    From 0 s to 5 s, the driver got less than requested in 0 stretches.

    load        asked  granted  short for
    steering  4,500 J  4,500 J        0 s
    cooling   8,500 J  4,000 J        3 s
    drive     3,000 J  3,000 J        0 s

    """

  watts: List<List<Watts>> = [[3000, 3000], [3000, 3000], [2600, 2600]]
  var car = steady_car(3000, [
    Load { ..steering, steps_w: [500, 1000], step_up_delay_ms: 60_000 },
    Load { ..cooling, step_up_delay_ms: 60_000 },
    driver,
  ])
  car.battery = Battery {
    ..car.battery,
    charge_percent: [0, 50, 100],
    sustained_w: watts,
    peak_w: watts,
  }

  recording = """
    time_ms,charge_percent,temperature_c,steering_w,cooling_w,drive_w
    0,50,0,1000,2000,0
    1000,50,0,500,500,0
    2000,100,0,1000,2000,1000
    4000,100,0,1000,2000,1000
    """

  expect run_on(json.encode(car), recording, "--slice-ms 1000") == CommandResult { stdout: report }
}

test "noise in a reading, and a time with a point, are played" with scenarios {
  report = """
    From 0 s to 3 s, the driver got less than requested in 1 stretch.

    2 s to 3 s: missed 300 J of 50,000 J
      300 J  went to steering, which is essential
      The worst was at 2 s, with 49,700 W of 50,000 W.
      At 50% and 20 C, the tables allow 50,000 W sustained and 50,000 W peak.

    load          asked    granted  short for
    steering      300 J      300 J        0 s
    drive     150,000 J  149,700 J        1 s

    """

  car = steady_car(50_000, [steering, driver])
  rows = ["0.0,-0.2,50000", "1000.0,-100,50000", "2000.000,300,50000"]
  expect run_car(car, rows, "--slice-ms 1000") == CommandResult { stdout: report }
}

test "a mistake in the header is put at its line, after any blank ones" with scenarios {
  header = example_drive.lines()[0]
  (recording, message) = each(
    (example_drive.replace("steering_w", "steering"), "there's no column named steering_w"),
    ("{header},drive_w\n", "there's more than one column named drive_w"),
    ("{header}\n\n\n", "the drive has no rows"),
  )

  expect run_on(example_policy, "\n\n{recording}") == refused(1, "drive.csv: line 3: {message}")
}

test "a drive with a Latin-1 degree sign is refused at its line" with scenarios {
  lines = example_drive.lines()
  degree: [u8; 1] = [0xb0]
  recording = concat(["{lines[0]},note\n{lines[1]},\n{lines[2]},0 ", degree, "C\n"])
  expect run_on(example_policy, recording) == refused(1, "drive.csv: line 3: the drive isn't UTF-8")
}

test "whatever is wrong with a line of a drive, the message gives that line" (seed: u32)
    with scenarios {
  var rng = random.new(seed)
  var lines = example_drive.lines().map(line => concat([line, ",\u{b0}"]))
  at = if rng.below(2) == 0 { 0 } else { rng.below(lines.size) }
  match rng.below(5) {
    0 => lines[at].insert(0, 'x')
    1 => lines[at].extend(",time_ms")
    2 => lines[at].push('"')
    3 => _ = lines[at].pop()  // This cuts the degree sign in two.
    else => lines[at].insert(rng.below(lines[at].size + 1), u8(128 + rng.below(128)))
  }

  var recording = List<u8>(), line_number = 0
  if rng.below(2) == 0 { recording.extend("\u{feff}") }
  ending = if rng.below(2) == 0 { "\n" } else { "\r\n" }
  for i, line in lines {
    blank_count = rng.below(3)
    recording.append(concat([ending.repeat(blank_count), line, ending]))
    if i <= at { line_number += blank_count + 1 }
  }

  ran = run_on(example_policy, recording, "--slice-ms 60000")
  expect ran.exit_code == 1 and ran.stdout == ""
  expect ran.stderr.starts_with("powershare: drive.csv: line {line_number}: ")
  expect ran.stderr.contains("isn't UTF-8") == (recording.utf8() is none)
}

test "a bad cell is told what its column takes" with scenarios {
  (row, message) = each(
    ("1000,0,abc", "drive_w has to be a number, at most 1,000,000,000"),
    ("1000,-100.5,1000", "steering_w has to be a number from -100 to 1,000,000,000"),
    ("1000.5,0,1000", "time_ms has to be a whole number, 0 or more"),
  )

  expect run_car(steady_car(50_000, [steering, driver]), ["0,0,1000", row])
    == refused(1, "drive.csv: line 3: {message}")
}
