// Looks up how much power the battery allows at a given charge and temperature.
import json { Json }
import ./units { Celsius, Percent, Reading, Watts }

// Each table has a row for each charge, and in it a value for each temperature. The battery can
// give its sustained power for any length of time, and its peak power in a burst.
pub data Battery {
  charge_percent: List<Percent>,
  temperature_c: List<Celsius>,
  sustained_w: List<List<Watts>>,
  peak_w: List<List<Watts>>,
}
  where is_axis(charge_percent), "charge_percent needs two or more values, in rising order",
    is_axis(temperature_c), "temperature_c needs two or more values, in rising order",
    has_shape(sustained_w, charge_percent.size, temperature_c.size),
    "sustained_w needs a row for each charge, with a value for each temperature",
    has_shape(peak_w, charge_percent.size, temperature_c.size),
    "peak_w needs a row for each charge, with a value for each temperature",
    is_nowhere_above(sustained_w, peak_w), "peak_w can't be below sustained_w"

pub Battery is Json

pub data Limits { sustained_w: Watts, peak_w: Watts }

pub type OutsideTables = charge(Percent) | temperature(Celsius)

pub OutsideTables is Shown {
  fn text(self) -> Text {
    match self {
      :charge(charge) => "a charge of {charge}% is outside the battery's tables"
      :temperature(temperature) =>
        "a temperature of {temperature} C is outside the battery's tables"
    }
  }
}

fn is_axis(points: [Reading]) -> Bool {
  points.size >= 2 and every i in 1..points.size { points[i - 1] < points[i] }
}

fn has_shape(watts: [List<Watts>], rows: Int, columns: Int) -> Bool {
  watts.size == rows and watts.all(row => row.size == columns)
}

fn is_nowhere_above(low: [List<Watts>], high: [List<Watts>]) -> Bool {
  every row in 0..min(low.size, high.size) {
    every column in 0..min(low[row].size, high[row].size) { low[row][column] <= high[row][column] }
  }
}

// A place on an axis, which is `offset` of the `width` from the point at `index` to the next.
data Position { index: Size, offset: Int, width: Int } where 0 <= offset <= width and width > 0

spec fn Position.is_at(self, axis: [Reading], reading: Reading) -> Bool {
  @index + 1 < axis.size
    and @offset == reading.units - axis[@index].units
    and @width == axis[@index + 1].units - axis[@index].units
}

fn locate(axis: [Reading], reading: Reading) -> Position? {
  proved require is_axis(axis)

  claim spans(axis, reading) == (result is not none)
  claim if result is some(position) { position.is_at(axis, reading) }

  for upper in 1..axis.size {
    low = axis[upper - 1]
    high = axis[upper]
    if low <= reading <= high {
      return Position { index: upper - 1, offset: (reading - low).units, width: (high - low).units }
    }
  }

  none
}

// Returns the value at `at` on the line from `first` to `second`, times `at.width` to keep it
// exact.
fn blend(first: i128, second: i128, at: Position) -> i128 {
  claim min(first, second) * at.width <= result <= max(first, second) * at.width

  first * (at.width - at.offset) + second * at.offset
}

// Interpolates between the four surrounding values. It rounds once, and down, so that it never
// allows a fraction of a watt more than the table does.
fn interpolate(watts: [List<Watts>], row: Position, column: Position) -> Watts {
  claim is_interpolated(watts, row, column, result)

  lower = watts[row.index]
  upper = watts[row.index + 1]
  scaled = blend(
    blend(lower[column.index], lower[column.index + 1], column),
    blend(upper[column.index], upper[column.index + 1], column),
    row,
  )

  Int(scaled / (i128(row.width) * column.width))
}

// Adds up the four values around a place, each times the area between it and the opposite corner.
spec fn weighted_sum(watts: [List<Watts>], row: Position, column: Position) -> Int {
  watts[row.index][column.index] * (row.width - row.offset) * (column.width - column.offset)
    + watts[row.index][column.index + 1] * (row.width - row.offset) * column.offset
    + watts[row.index + 1][column.index] * row.offset * (column.width - column.offset)
    + watts[row.index + 1][column.index + 1] * row.offset * column.offset
}

// Whether `power_w` is the weighted mean of the four values around a place, rounded down, and lies
// between the least and the greatest of them.
spec fn is_interpolated(
  watts: [List<Watts>],
  row: Position,
  column: Position,
  power_w: Int,
) -> Bool {
  area = row.width * column.width
  lower = watts[row.index]
  upper = watts[row.index + 1]
  at = column.index
  power_w * area <= weighted_sum(watts, row, column) < (power_w + 1) * area
    and power_w >= min(min(lower[at], lower[at + 1]), min(upper[at], upper[at + 1]))
    and power_w <= max(max(lower[at], lower[at + 1]), max(upper[at], upper[at + 1]))
}

// Whether these are the limits that the tables give for a charge and a temperature.
pub spec fn Battery.gives(self, charge: Percent, temperature: Celsius, limits: Limits) -> Bool {
  any row: Position {
    any column: Position {
      row.is_at(@charge_percent, charge)
        and column.is_at(@temperature_c, temperature)
        and is_interpolated(@sustained_w, row, column, limits.sustained_w)
        and is_interpolated(@peak_w, row, column, limits.peak_w)
    }
  }
}

pub spec fn Battery.covers(self, charge: Percent, temperature: Celsius) -> Bool {
  spans(@charge_percent, charge) and spans(@temperature_c, temperature)
}

spec fn spans(axis: [Reading], reading: Reading) -> Bool {
  axis.size >= 2 and axis[0] <= reading <= axis[axis.size - 1]
}

// Fails beyond the tables' edges, where carrying on with the edge's value could allow full power to
// a battery that's overheating.
pub fn Battery.limits(self, charge: Percent, temperature: Celsius) -> Limits fails OutsideTables {
  claim succeeds == @covers(charge, temperature)
  claim if succeeds { @gives(charge, temperature, result) }
  claim if succeeds { result.sustained_w <= result.peak_w }

  row = locate(@charge_percent, charge) else fail OutsideTables.charge(charge)
  column = locate(@temperature_c, temperature) else fail OutsideTables.temperature(temperature)
  proof higher_table_weighs_more(@sustained_w, @peak_w, row, column)
  Limits {
    sustained_w: interpolate(@sustained_w, row, column),
    peak_w: interpolate(@peak_w, row, column),
  }
}

proof fn higher_table_weighs_more(
  low: [List<Watts>],
  high: [List<Watts>],
  row: Position,
  column: Position,
) {
  require every i in row.index..row.index + 2 {
    i < min(low.size, high.size) and every j in column.index..column.index + 2 {
      j < min(low[i].size, high[i].size) and low[i][j] <= high[i][j]
    }
  }

  claim weighted_sum(low, row, column) <= weighted_sum(high, row, column)

  // A program that adds this package doesn't get proofs/found, and needs the corners one at a time.
  (i, j) = (row.index, column.index)
  corner_weighs_more(low[i][j], high[i][j], row.width - row.offset, column.width - column.offset)
  corner_weighs_more(low[i][j + 1], high[i][j + 1], row.width - row.offset, column.offset)
  corner_weighs_more(low[i + 1][j], high[i + 1][j], row.offset, column.width - column.offset)
  corner_weighs_more(low[i + 1][j + 1], high[i + 1][j + 1], row.offset, column.offset)
}

proof fn corner_weighs_more(low: Int, high: Int, height: Int, width: Int) {
  require low <= high and height >= 0 and width >= 0

  claim low * height * width <= high * height * width
}
