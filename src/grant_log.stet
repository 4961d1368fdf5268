// Writes settlements as CSV, with a row for each slice.
import csv
import ./arbiter { Settlement }
import ./loads { Load }

pub fn header(loads: [Load], with_burst: Bool) -> Text {
  var columns: List<Text> = ["time_ms", "sustained_w", "peak_w", "available_w"]
  if with_burst { columns.push("open_w") }
  columns.push("burst_left_mj")

  var writer = csv.Writer.for_people(',', line_ending: :lf)
  writer.write_row(columns + loads.map(load => "{load.name}_grant_w"))
  writer.take_text()
}

// Every cell is a number, so none needs quoting.
pub fn row(settled: Settlement, with_burst: Bool) -> Text {
  var text = "{settled.start_ms},{settled.limits.sustained_w},{settled.limits.peak_w}"
  text.add(",{settled.available_w}")
  if with_burst { text.add(",{settled.open_w}") }
  text.add(",{settled.burst_left_mj}")
  for grant_w in settled.grants_w { text.add(",{grant_w}") }
  text.add("\n")
  text
}
