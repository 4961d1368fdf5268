// Tests which drives the command plays, and how it refuses the others.
import json
import random
import server/scenarios { CommandResult }
import ./helpers {
  driver, example_drive, example_policy, refused, run_car, run_on, sloping_car, steady_car,
  steering,
}

with scenarios

test "noise in a reading, and a time with a point, are played" {
  report = """
    From 0 s to 3 s, the driver got less than requested in 1 stretch.

    2 s to 3 s: missed 300 J of 50,000 J
      300 J  went to steering, which is essential
      The worst was at 2 s, with 49,700 W of 50,000 W.
      At 50% and 20 C, the tables allow 50,000 W sustained and 50,000 W peak.

    load          asked    granted  short for
    steering      300 J      300 J        0 s
    drive     150,000 J  149,700 J        1 s

    """

  car = steady_car(50_000, [steering, driver])
  rows = ["0.0,-0.2,50000", "1000.0,-100,50000", "2000.000,300,50000"]
  expect run_car(car, rows, "--slice-ms 1000") == CommandResult { stdout: report }
}

test "a logger's file is played, with its notes, calendar times, fractions and braking" {
  report = """
    From 1700000000 s to 1700000002 s, the driver got less than requested in 1 stretch.

    1700000001 s to 1700000002 s: missed 300 J of 50,000 J
      300 J  went to steering, which is essential
      The worst was at 1700000001 s, with 49,700 W of 50,000 W.
      At 50% and 20.123 C, the tables allow 50,000 W sustained and 50,000 W peak.

    load         asked   granted  short for
    steering     600 J     600 J        0 s
    drive     50,000 J  49,700 J        1 s

    """

  recording = "drive_w,note,temperature_c,steering_w,time_ms,charge_percent\r\n"
    + "-20000,\"braking, hard\",20,300.9,1700000000000,50\r\n"
    + "50000.9,,20.12345,300.9,1700000001000,49.9999\r\n"
  expect run_on(json.encode(steady_car(50_000, [steering, driver])), recording, "--slice-ms 1000")
    == CommandResult { stdout: report }
}

test "a row may come 24 hours after the row before" {
  report = """
    From 0 s to 86401 s, the driver got less than requested in 0 stretches.

    load          asked       granted  short for
    drive  86,400,000 J  86,400,000 J        0 s

    """

  expect run_car(steady_car(50_000, [driver]), ["0,1000", "86400000,0"], "--slice-ms 1000")
    == CommandResult { stdout: report }
}

test "a longer gap is a mistake in the drive" {
  rows = ["0,1000", "{each(86_400_001, 1_700_000_000_000)},0"]
  expect run_car(steady_car(50_000, [driver]), rows)
    == refused(1, "drive.csv: line 3: time_ms can't be more than 24 hours after the row before")
}

test "a temperature may be on the tables' edge, but not beyond it" {
  recording = "time_ms,charge_percent,temperature_c,drive_w\n0,25,40,1000\n1000,25,40.001,1000\n"
  expect run_on(json.encode(sloping_car()), recording)
    == refused(1, "drive.csv: line 3: a temperature of 40.001 C is outside the battery's tables")
}

test "a driver's reading that's too far below 0 for 64 bits is refused" {
  car = steady_car(50_000, [driver])
  expect run_car(car, ["0,-9.2e18"]).exit_code == 0
  expect run_car(car, [each("0,-9.3e18", "0,-3.4e38")])
    == refused(1, "drive.csv: line 2: drive_w has to be a number, at most 1,000,000,000")
}

test "a bad cell is told what its column takes" {
  (row, message) = each(
    ("1000,0,abc", "drive_w has to be a number, at most 1,000,000,000"),
    ("1000,-100.5,1000", "steering_w has to be a number from -100 to 1,000,000,000"),
    ("1000.5,0,1000", "time_ms has to be a whole number, 0 or more"),
  )

  expect run_car(steady_car(50_000, [steering, driver]), ["0,0,1000", row])
    == refused(1, "drive.csv: line 3: {message}")
}

test "a mistake in the header is put at its line, after any blank ones" {
  header = example_drive.lines()[0]
  (recording, message) = each(
    (example_drive.replace("steering_w", "steering"), "there's no column named steering_w"),
    ("{header},drive_w\n", "there's more than one column named drive_w"),
    ("{header}\n\n\n", "the drive has no rows"),
  )

  expect run_on(example_policy, "\n\n{recording}") == refused(1, "drive.csv: line 3: {message}")
}

test "a drive with a Latin-1 degree sign is refused at its line" {
  lines = example_drive.lines()
  degree: [u8; 1] = [0xb0]
  recording = concat(["{lines[0]},note\n{lines[1]},\n{lines[2]},0 ", degree, "C\n"])
  expect run_on(example_policy, recording) == refused(1, "drive.csv: line 3: the drive isn't UTF-8")
}

test "whatever is wrong with a line of a drive, the message gives that line" (seed: u32) {
  var rng = random.new(seed)
  var lines = example_drive.lines().map(line => concat([line, ",\u{b0}"]))
  at = if rng.below(2) == 0 { 0 } else { rng.below(lines.size) }
  match rng.below(5) {
    0 => lines[at].insert(0, 'x')
    1 => lines[at].extend(",time_ms")
    2 => lines[at].push('"')
    3 => _ = lines[at].pop()  // This cuts the degree sign in two.
    else => lines[at].insert(rng.below(lines[at].size + 1), u8(128 + rng.below(128)))
  }

  var recording = List<u8>(), line_number = 0
  if rng.below(2) == 0 { recording.extend("\u{feff}") }
  ending = if rng.below(2) == 0 { "\n" } else { "\r\n" }
  for i, line in lines {
    blank_count = rng.below(3)
    recording.append(concat([ending.repeat(blank_count), line, ending]))
    if i <= at { line_number += blank_count + 1 }
  }

  ran = run_on(example_policy, recording, "--slice-ms 60000")
  expect ran.exit_code == 1 and ran.stdout == ""
  expect ran.stderr.starts_with("powershare: drive.csv: line {line_number}: ")
  expect ran.stderr.contains("isn't UTF-8") == (recording.utf8() is none)
}
