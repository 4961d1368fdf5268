import ./units { max_watts }

fn pack() -> Battery {
  Battery {
    charge_percent: [10, 50, 100],
    temperature_c: [-20, 20],
    sustained_w: [[0, 1000], [2000, 5000], [3000, 9000]],
    peak_w: [[0, 2000], [2000, 8000], [4000, 9000]],
  }
}

test "a point of the tables gives its own values" {
  battery = pack()
  row = each(0..3)
  column = each(0..2)
  expect battery.limits(battery.charge_percent[row], battery.temperature_c[column])
    == Limits { sustained_w: battery.sustained_w[row][column], peak_w: battery.peak_w[row][column] }
}

test "between points, power is interpolated and rounded down" {
  expect pack().limits(30, 0) == Limits { sustained_w: 2000, peak_w: 3000 }
  expect pack().limits(75, 10) == Limits { sustained_w: 5875, peak_w: 7125 }
  expect pack().limits(10, 19.999) == Limits { sustained_w: 999, peak_w: 1999 }
}

test "a reading beyond the tables is refused" {
  expect pack().limits(9.999, 0) fails OutsideTables.charge(9.999)
  expect pack().limits(50, -20.001) fails OutsideTables.temperature(-20.001)
  expect pack().limits(50, 20.001) fails OutsideTables.temperature(20.001)
}

test "power stays between the values around it" (
  corners: [Watts; 4],
  charge: Percent,
  temperature: Celsius,
) {
  battery = Battery {
    charge_percent: [0, 100],
    temperature_c: [-273.15, 1_000_000],
    sustained_w: [[corners[0], corners[1]], [corners[2], corners[3]]],
    peak_w: [[max_watts, max_watts], [max_watts, max_watts]],
  }

  limits = battery.limits(charge, temperature)
  expect corners.any(watts => watts <= limits.sustained_w)
  expect corners.any(watts => watts >= limits.sustained_w)
  expect limits.peak_w == max_watts
}

test "tables that make no sense are refused" {
  (from, to, reason) = each(
    ("[10.000,50.000,100.000]", "[10,10,100]", "charge_percent needs two or more values"),
    ("[-20.000,20.000]", "[20,-20]", "temperature_c needs two or more values"),
    ("[-20.000,20.000]", "[]", "temperature_c needs two or more values"),
    ("[0,1000],", "", "sustained_w needs a row for each charge"),
    ("[2000,8000]", "[2000]", "peak_w needs a row for each charge"),
    ("[2000,8000]", "[2000,4999]", "peak_w can't be below sustained_w"),
  )

  message = {
    _ = json.decode<Battery>(json.encode(pack()).replace(from, to))
    ""
  } catch e {
    "{e}"
  }

  expect message.contains(reason)
}
