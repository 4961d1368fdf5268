import random
import ./fixtures { car, random_car, random_drive }
import ./loads { Load }

const header = "time_ms,charge_percent,temperature_c,drive_w,fan_w\n"

// Returns each slice's start and grants.
fn played(recording: Str) -> List<(Int, List<Watts>)> {
  var slices = List<(Int, List<Watts>)>()
  policy = car([Load { name: "fan", class: :comfort, priority: 0 }])
  _ = play(policy, recording, 100, settled => slices.push((settled.start_ms, settled.grants_w)))
  slices
}

fn refusal(recording: Str) -> Text? {
  _ = played(recording) catch e { return "{e}" }
  none
}

test "a row holds until the next, and even a brief one gets a slice" {
  expect played("{header}1000,100,20,1,2\n1250,100,20,3,4\n1251,100,20,5,6\n")
    == [(1000, [1, 2]), (1100, [1, 2]), (1200, [1, 2]), (1250, [3, 4]), (1251, [5, 6])]
}

test "a recording plays just as its slices do" (seed: u32) {
  var rng = random.new(seed)
  policy = random_car(edit rng)
  start_ms = rng.below(1000)
  slice_ms = SliceMs(30 + 10 * rng.below(20))
  rows = random_drive(edit rng, policy)

  // The columns are in the opposite order to the policy's loads.
  names = policy.loads.reversed().map(load => "{load.name}_w").join(",")
  var recording = "{names},temperature_c,charge_percent,time_ms\n"
  var direct = Replay.new(policy, start_ms), expected = List<Settlement>()
  for at, row in rows {
    demands = row.demands_w.reversed().map(watts => "{watts}").join(",")
    recording.add("{demands},{row.temperature},{row.charge},{direct.arbiter.now_ms}\n")
    row_ms = if at == rows.size - 1 { slice_ms } else { row.duration_ms }
    for done_ms in 0..row_ms by slice_ms {
      expected.push(direct.settle(Slice { ..row, duration_ms: min(slice_ms, row_ms - done_ms) }))
    }
  }

  var passed_on = List<Settlement>()
  replay = play(policy, recording, slice_ms, settled => passed_on.push(settled))
  expect passed_on == expected
  expect replay.stretches == direct.stretches and replay.totals == direct.totals
  expect (replay.start_ms, replay.arbiter.now_ms) == (start_ms, direct.arbiter.now_ms)
}

test "columns are found by name, among others" {
  recording =
    "\u{feff}fan_w, speed, drive_w, temperature_c, charge_percent, time_ms\r\n2, x, 1, 20, 50, 0"
  expect played(recording) == [(0, [1, 2])]
}

test "a drive with two columns for one demand is refused" {
  expect refusal("{header.trim()}, drive_w\n0,50,20,1,2, 90000\n")
    == "line 1: there's more than one column named drive_w"
}

test "other columns are ignored, even if they share a name" {
  expect played("{header.trim()},note,note\n0,50,20,1,2,a,b\n") == [(0, [1, 2])]
}

test "a drive is played just when each column that it needs is there once" (seed: u32) {
  var rng = random.new(seed)
  needed: List<(Text, Text)> = [
    ("time_ms", "7"),
    ("charge_percent", "50"),
    ("temperature_c", "20"),
    ("drive_w", "1"),
    ("fan_w", "2"),
  ]

  others: List<(Text, Text)> = [("note", "9"), ("", ""), ("drive", "9"), ("fan_w_2", "9")]
  counts = needed.map(_ => if rng.below(6) == 0 { rng.below(4) } else { 1 })
  var columns = List.filled_by(rng.below(5), _ => others[rng.below(others.size)])
  for i, column in needed { columns.append(List.filled(counts[i], column)) }
  rng.shuffle(edit columns)

  headings = columns.map(((name, _)) => " ".repeat(rng.below(2)) + name + " ".repeat(rng.below(2)))
  recording = "{headings.join(",")}\n{columns.map(((_, cell)) => cell).join(",")}\n"
  if counts.find_where(count => count != 1) is some(i) {
    how_many = if counts[i] == 0 { "no" } else { "more than one" }
    expect refusal(recording) == "line 1: there's {how_many} column named {needed[i].0}"
  } else {
    expect played(recording) == [(7, [1, 2])]
  }
}

test "fractions are rounded, and braking asks for nothing" {
  expect played("{header}0,49.99999999,20.123456,99,0\n100,100,20,-4000.5,7.9\n")
    == [(0, [50, 0]), (100, [0, 7])]
}

test "a reading counts by its value, and as no demand from -100 W to 0" (seed: u32) {
  var rng = random.new(seed)
  milliwatts = each(-100_001, -100_000, -1, 0, 999, 1000, rng.below(300_000) - 200_000)
  decimal = "{Reading.units(milliwatts)}"
  for cell in [decimal, "{decimal}00", "{milliwatts}e-3"] {
    watts = Watts(max(milliwatts, 0) / 1000)
    expect played("{header}0,100,20,{cell},0\n") == [(0, [watts, 0])]

    recording = "{header}0,100,20,0,{cell}\n"
    if milliwatts >= -100_000 {
      expect played(recording) == [(0, [0, watts])]
    } else {
      expect played(recording) fails BadDrive { line: 2, problem: :bad_cell("fan_w", _) }
    }
  }
}

test "a time of any size is read exactly, if only zeros follow its point" (seed: u32) {
  var rng = random.new(seed)
  time_ms = (Int.max_value() - max_slice_ms - rng.below(1000)) >> rng.below(64)
  zeros = "0".repeat(1 + rng.below(30))
  expect played("{header}{time_ms}.{zeros},100,20,1,2") == [(time_ms, [1, 2])]

  endings: List<Text> = [".", ".5", ".{zeros}1", ".1{zeros}", ".{zeros}.0", ".{zeros}e0", " .0"]
  for ending in endings {
    expect refusal("{header}{time_ms}{ending},100,20,1,2")
      == "line 2: time_ms has to be a whole number, 0 or more"
  }
}

test "the latest time that's allowed doesn't overflow" {
  latest = Int.max_value() - max_slice_ms
  expect played("{header}{latest},100,20,1,2") == [(latest, [1, 2])]
  expect refusal("{header}{latest + 1},100,20,1,2") is not none
}

test "a drive is played as far as its first gap of over 24 hours, and no further" (seed: u32) {
  var rng = random.new(seed)
  day_ms = 24 * 60 * 60 * 1000
  starts = [0, day_ms + 1, 1_700_000_000_000]
  gaps = [1, 1 + rng.below(day_ms), day_ms, day_ms, day_ms + 1, day_ms + 1 + rng.below(9 * day_ms)]
  var times: List<Int> = [starts[rng.below(starts.size)]]
  for at in 0..rng.below(6) { times.push(times[at] + gaps[rng.below(gaps.size)]) }

  // The last row lasts for one slice, which isn't a gap, however long it is.
  slice_ms = SliceMs([day_ms / 7, day_ms + 1, max_slice_ms][rng.below(3)])
  recording = header + times.map(time_ms => "{time_ms},50,20,1,2\n").join("")
  var played_starts = List<Int>()
  outcome = {
    replay = play(car([]), recording, slice_ms, settled => played_starts.push(settled.start_ms))
    "played to {replay.arbiter.now_ms}"
  } catch e {
    "{e}"
  }

  for at in 1..times.size {
    if times[at] - times[at - 1] <= day_ms { continue }
    expect outcome == "line {at + 2}: time_ms can't be more than 24 hours after the row before"
    expect played_starts.all(start_ms => start_ms < times[at - 1])
    return
  }

  expect outcome == "played to {times[times.size - 1] + slice_ms}"
}

test "a bad row is refused, with its line" {
  (row, reason) = each(
    ("0,50,20,1,1", "time_ms has to be later than in the row before"),
    ("-1,50,20,1,1", "time_ms has to be a whole number, 0 or more"),
    ("9,101,20,1,1", "charge_percent has to be a number from 0 to 100"),
    ("9,nan,20,1,1", "charge_percent has to be a number from 0 to 100"),
    ("9,50,,1,1", "temperature_c has to be a number from -273.15 to 1,000,000"),
    ("9,50,40.5,1,1", "a temperature of 40.500 C is outside the battery's tables"),
    ("9,50,20,1,-101", "fan_w has to be a number from -100 to 1,000,000,000"),
    ("9,50,20,1e10,1", "drive_w has to be a number, at most 1,000,000,000"),
    ("9,50,20,nan,1", "drive_w has to be a number, at most 1,000,000,000"),
    ("9,50,20,-inf,1", "drive_w has to be a number, at most 1,000,000,000"),
    ("9,50,20,1", "{csv.ErrorKind.wrong_cell_count.message()}"),
    ("9,50,20,1,1,1", "{csv.ErrorKind.wrong_cell_count.message()}"),
  )

  expect refusal("{header}0,50,20,1,1\n{row}\n500,50,20,1,1\n") == "line 3: {reason}"
}

test "a demand's column takes the range that its refusal gives" {
  row = each("0,50,20,CELL,0", "0,50,20,0,CELL")
  message = refusal(header + row.replace("CELL", "abc")) else panic("abc isn't a number")
  bounds = message.words().filter_map(word => word.replace(",", "").to_int())
  least_w = if bounds.size == 2 { bounds[0] } else { Int.min_value() }
  most_w = bounds[bounds.size - 1]

  watts = each(-1, 1) * 10.pow(each(0..19)) + each(-1, 0, 1)
  expected: Text? = if least_w <= watts <= most_w { none } else { message }
  expect refusal(header + row.replace("CELL", "{watts}")) == expected
}

test "a charge outside the tables is refused, with its line" {
  var policy = car([Load { name: "fan", class: :comfort, priority: 0 }])
  policy.battery.charge_percent = [10, 90]
  message = {
    _ = play(policy, "{header}0,90,20,1,1\n100,90.001,20,1,1\n", 100, _ => {})
    ""
  } catch e {
    "{e}"
  }

  expect message == "line 3: a charge of 90.001% is outside the battery's tables"
}

test "a drive needs its columns, and a row" {
  expect refusal(header.replace("fan_w", "fan")) == "line 1: there's no column named fan_w"
  expect refusal(each("", "\n\n")) == "line 1: there's no column named time_ms"
  expect refusal(header) == "line 1: the drive has no rows"
}

test "a damaged drive is played or refused, and never panics" (position: u16, byte: u8?) {
  var damaged = copy "{header}0,50.5,20,70,2\n250,50,20,-3,4\n".bytes
  at = Int(position) % damaged.size
  if byte is some(other) { damaged[at] = other } else { damaged.truncate(at) }
  _ = refusal(damaged.utf8_lossy())
}
