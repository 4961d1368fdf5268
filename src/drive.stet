// Reads a recorded drive from CSV, and cuts it into time slices for a replay.
import csv
import ./arbiter { Settlement, Slice }
import ./battery { OutsideTables }
import ./policy { Policy }
import ./replay { Replay }
import ./units { Celsius, Percent, Reading, SliceMs, Watts, max_slice_ms, max_watts }

// The last slice has to end within 64 bits.
type Time = Int where 0 <= it <= Int.max_value() - max_slice_ms

// A longer gap between two rows is a jump in the logger's clock.
const max_gap_hours = 24
const max_gap_ms = max_gap_hours * 60 * 60 * 1000

// A load's reading down to this is noise. A lower one may have its sign reversed.
const min_reading_w = -100

pub data BadDrive { line: Int, problem: Problem }

pub type Problem =
  | not_csv(csv.ErrorKind)
  | missing_column(Text)
  | repeated_column(Text)
  | bad_cell(column: Text, expected: Text)
  | time_not_rising
  | gap_too_long
  | no_rows
  | outside_tables(OutsideTables)

pub BadDrive is Shown {
  fn text(self) -> Text {
    reason = match @problem {
      :not_csv(kind) => "{kind.message()}"
      :missing_column(column) => "there's no column named {column}"
      :repeated_column(column) => "there's more than one column named {column}"
      :bad_cell(column, expected) => "{column} has to be {expected}"
      :time_not_rising => "time_ms has to be later than in the row before"
      :gap_too_long => "time_ms can't be more than {max_gap_hours} hours after the row before"
      :no_rows => "the drive has no rows"
      :outside_tables(outside) => "{outside}"
    }

    "line {@line}: {reason}"
  }
}

// One row of the recording. It holds until the next row's time.
data Sample {
  line: Int,
  time_ms: Time,
  charge: Percent,
  temperature: Celsius,
  demands_w: List<Watts>,
}

// Replays a whole recording, and passes on each settlement as it's made. A slice ends after
// `slice_ms` or at the next row, so that no row is skipped. The last row lasts for one slice.
pub fn play<E>(
  policy: Policy,
  recording: Str,
  slice_ms: SliceMs,
  on_settled: fn(Settlement) fails E,
) -> Replay {
  claim if succeeds { identical(result.arbiter.policy, policy) }
  claim if succeeds {
    every turn in result.arbiter.past { turn.slice.duration_ms <= slice_ms }
  }

  var samples = Samples.new(policy, recording)
  var sample = samples.next() else fail BadDrive { line: samples.header_line, problem: :no_rows }
  var replay = Replay.new(policy, sample.time_ms)
  loop {
    next = samples.next()
    end_ms = next?.time_ms else (sample.time_ms + slice_ms)
    if end_ms <= sample.time_ms { fail samples.error(:time_not_rising) }
    if next is not none and end_ms - sample.time_ms > max_gap_ms {
      fail samples.error(:gap_too_long)
    }

    while replay.arbiter.now_ms < end_ms {
      slice = sample.slice(min(slice_ms, end_ms - replay.arbiter.now_ms))
      settled = replay.settle(slice) catch outside {
        fail BadDrive { line: sample.line, problem: :outside_tables(outside) }
      }

      on_settled(settled)
    }

    sample = next else return replay
  }
}

fn Sample.slice(self, duration_ms: SliceMs) -> Slice {
  Slice { duration_ms, charge: @charge, temperature: @temperature, demands_w: @demands_w }
}

// Reads the rows one at a time. Columns are found by name, and any others are ignored.
type Samples {
  rows: csv.Reader,
  header_line: Int,
  headings: List<Text>,
  time: Size,
  charge: Size,
  temperature: Size,
  demands: List<Size>,
  driver: Size,
}

fn Samples.new(policy: Policy, recording: Str) -> Samples {
  // `csv.named_reader` would refuse a repeated heading even in the columns that are ignored.
  var rows = csv.reader(recording, ',')
  has_header = rows.next() catch e { fail not_csv(e) }
  header_line = if has_header { rows.line } else { 1 }
  headings: List<Text> = rows.row.map(heading => heading.trim())
  Samples {
    time: find_column(headings, "time_ms", header_line),
    charge: find_column(headings, "charge_percent", header_line),
    temperature: find_column(headings, "temperature_c", header_line),
    demands: policy.loads.map(load => find_column(headings, "{load.name}_w", header_line)),
    driver: policy.driver_index(),
    rows,
    header_line,
    headings,
  }
}

fn not_csv(e: csv.ParseError) -> BadDrive { BadDrive { line: e.line, problem: :not_csv(e.kind) } }

fn find_column(headings: [Text], name: Str, line: Int) -> Size {
  if headings.count(heading => heading == name) > 1 {
    fail BadDrive { line, problem: :repeated_column(name) }
  }

  headings.find_where(heading => heading == name)
    else fail BadDrive { line, problem: :missing_column(name) }
}

fn Samples.next(edit self) -> Sample? {
  has_row = @rows.next() catch e { fail not_csv(e) }
  if not has_row { return none }
  if @rows.row.size != @headings.size { fail @error(:not_csv(:wrong_cell_count)) }

  time_ms = parse_time(@cell(@time)) else fail @bad_cell(@time, "a whole number, 0 or more")
  charge = parse_charge(@cell(@charge)) else fail @bad_cell(@charge, "a number from 0 to 100")
  temperature = parse_temperature(@cell(@temperature))
    else fail @bad_cell(@temperature, "a number from -273.15 to 1,000,000")

  var demands_w = List<Watts>()
  for load, column in @demands {
    can_regenerate = load == @driver
    demand_w = parse_demand(@cell(column), can_regenerate)
      else fail @bad_cell(column, expected_demand(can_regenerate))
    demands_w.push(demand_w)
  }

  Sample { line: @rows.line, time_ms, charge, temperature, demands_w }
}

fn Samples.cell(self, column: Size) -> Str { @rows.row[column].trim() }

fn Samples.error(self, take problem: Problem) -> BadDrive { BadDrive { line: @rows.line, problem } }

fn Samples.bad_cell(self, column: Size, expected: Str) -> BadDrive {
  @error(:bad_cell(@headings[column], expected))
}

// A time may be written as 1000.0. It isn't read as a float, which would round a large one.
fn parse_time(cell: Str) -> Time? {
  (whole, fraction) = cell.cut('.')
  if fraction is some(places) and places.parse_digits(10) != 0 { return none }
  Time.of(try whole.to_int())
}

fn parse_charge(cell: Str) -> Percent? { Percent.of(try parse_reading(cell)) }

fn parse_temperature(cell: Str) -> Celsius? { Celsius.of(try parse_reading(cell)) }

// Loggers often write more places than a Reading has, so those are rounded away.
fn parse_reading(cell: Str) -> Reading? {
  Reading.read(cell) else Reading.from_float(try cell.to_float(), :half_even)
}

// A fraction of a watt is dropped. A motor that's braking records a negative power, and asks the
// battery for nothing.
fn parse_demand(cell: Str, can_regenerate: Bool) -> Watts? {
  watts = try (try cell.to_float()).floor().to_int()
  if watts < 0 and (can_regenerate or watts >= min_reading_w) { 0 } else { Watts.of(watts) }
}

fn expected_demand(can_regenerate: Bool) -> Text {
  most = max_watts.with_commas()
  if can_regenerate {
    "a number, at most {most}"
  } else {
    "a number from {min_reading_w} to {most}"
  }
}
