// Puts a finished replay into words.
import unicode
import ./causes { Cause, Reason }
import ./loads { Load }
import ./replay { Replay, Snapshot, Stretch }

// `with_burst` adds who spent the allowance, how low it fell, and the driver's sharpest drop.
pub fn describe(replay: Replay, with_burst: Bool = false) -> Text {
  count = replay.stretches.size.with_noun("stretch", "stretches")
  span = interval(replay.start_ms, replay.arbiter.now_ms)
  var text = "From {span}, the driver got less than requested in {count}.\n\n"
  for stretch in replay.stretches {
    text.add("{describe_stretch(stretch, replay.arbiter.policy.loads)}\n")
  }

  text.add(describe_totals(replay, with_burst))
  if with_burst { text.add("\n{describe_burst(replay)}") }
  text
}

// Lists the largest cause first.
fn describe_stretch(stretch: Stretch, loads: [Load]) -> Text {
  causes = stretch.missed_mj.entry_list().sorted_by(entry => -entry.value)
  rows: List<List<Text>> =
    causes.map(entry => ["", joules(entry.value), describe_cause(entry.key, loads)])
  missed = "missed {joules(stretch.total_missed_mj())} of {joules(stretch.asked_mj)}"
  "{interval(stretch.start_ms, stretch.end_ms)}: {missed}\n"
    + unicode.format_table(rows, [:left, :right, :left])
    + describe_worst(stretch.worst)
    + describe_open_power(stretch.worst)
}

fn describe_worst(worst: Snapshot) -> Text {
  charge = worst.charge.text().without_trailing_zeros()
  temperature = worst.temperature.text().without_trailing_zeros()
  "  The worst was at {seconds(worst.at_ms)}, with {watts(worst.grant_w)} of {watts(worst.demand_w)}.\n"
    + "  At {charge}% and {temperature} C, the tables allow {watts(worst.limits.sustained_w)} sustained"
    + " and {watts(worst.limits.peak_w)} peak.\n"
}

// It's only mentioned where a reserve or a taper held some of the available power back.
fn describe_open_power(worst: Snapshot) -> Text {
  if worst.open_w == worst.available_w { return "" }
  "  With {joules(worst.burst_before_mj)} of allowance left, {watts(worst.open_w)} was open to the driver.\n"
}

fn describe_cause(cause: Cause, loads: [Load]) -> Text {
  match cause {
    :battery_limit => "was above the battery's peak power"
    :burst_spent => "needed more burst allowance than was left"
    :load(index, reason) => "went to {loads[index].name}, which {describe_reason(reason)}"
  }
}

table describe_reason(reason: Reason) -> Str {
  :essential   => "is essential"
  :priority    => "comes first by priority"
  :urgency     => "had grown urgent from waiting"
  :minimum_run => "was in its minimum run"
}

fn describe_totals(replay: Replay, with_burst: Bool) -> Text {
  var rows: List<List<Text>> = [["load", "asked", "granted", "short for"]]
  if with_burst { rows[0].push("burst spent") }
  for i, totals in replay.totals {
    name = replay.arbiter.policy.loads[i].name
    var row: List<Text> = [
      name,
      joules(totals.asked_mj),
      joules(totals.granted_mj),
      seconds(totals.short_ms),
    ]
    if with_burst { row.push(joules(totals.burst_spent_mj)) }
    rows.push(row)
  }

  unicode.format_table(rows, [:left, :right, :right, :right, :right])
}

fn describe_burst(replay: Replay) -> Text {
  least = "The burst allowance was never below {joules(replay.least_burst_mj)}.\n"
  drop = replay.sharpest_drop else return least + "The driver had no drop.\n"
  least + "The driver's sharpest drop was {watts(drop.watts)}, at {seconds(drop.at_ms)}.\n"
}

fn interval(start_ms: Int, end_ms: Int) -> Text { "{seconds(start_ms)} to {seconds(end_ms)}" }

fn watts(power_w: Int) -> Text { "{power_w.with_commas()} W" }

fn seconds(time_ms: Int) -> Text { "{thousandths(time_ms)} s" }

fn joules(energy_mj: i128) -> Text { "{thousandths(energy_mj).with_commas()} J" }

// Writes 1500 as 1.5. Nothing is rounded, so the parts in a report add up to their total.
fn thousandths(count: i128) -> Text {
  sign = if count < 0 { "-" } else { "" }
  size = max(count, -count)
  "{sign}{size / 1000}.{Int(size % 1000).zero_pad(3)}".without_trailing_zeros()
}

expect seconds(0) == "0 s" and seconds(10_000) == "10 s" and seconds(-50) == "-0.05 s"
expect joules(i128(Int.max_value()) * 10) == "92,233,720,368,547,758.07 J"
