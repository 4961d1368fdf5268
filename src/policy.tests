const sample = `
  {
    "battery": {
      "charge_percent": [0, 100],
      "temperature_c": [-20, 45.5],
      "sustained_w": [[1, 2], [3, 4]],
      "peak_w": [[5, 6], [7, 8]]
    },
    "burst": {"capacity_j": 100, "refill_w": 1},
    "driver": "drive",
    "loads": [
      {"name": "heater", "class": "comfort", "priority": 1, "steps_w": [10, 20]},
      {"name": "drive", "class": "normal", "priority": 5}
    ]
  }
  `

// Returns why a policy is refused once `from` is replaced by `to`.
fn refusal(from: Str, to: Str, source: Str = sample) -> Text? {
  _ = parse(source.replace(from, to)) catch e { return "{e}" }
  none
}

test "a policy is read from JSON" {
  policy = parse(sample)
  expect policy.driver_index() == 1
  expect policy.loads[0] == Load { name: "heater", class: :comfort, priority: 1, steps_w: [10, 20] }
}

test "a policy that makes no sense is refused, with the reason" {
  expect refusal(`"heater"`, `"drive"`) == "two loads have the same name"
  expect refusal(`"driver": "drive"`, `"driver": "x"`) == "driver has to name one of the loads"
  expect refusal(`"normal"`, `"comfort"`) == "the driver's load can't be a comfort load"
  for rule in [`"steps_w": [9]`, `"min_run_ms": 1`, `"min_rest_ms": 1`] {
    expect refusal("5}", "5, {rule}}")
      == "the driver's load can't have steps, a minimum run or a minimum rest"
  }

  expect refusal("[10, 20]", "[20, 10]")
    == `"loads[0].steps_w": must be above 0, and in rising order`
  expect refusal("[10, 20]", "[0, 10]")
    == `"loads[0].steps_w": must be above 0, and in rising order`
  expect refusal(`5}`, `5, "urgency": {"every_ms": 0, "up_to": 9}}`)
    == `"loads[1].urgency": every_ms can't be 0`
  expect refusal(`5}`, `5, "urgency": {"every_ms": 1, "up_to": 4}}`)
    == `"loads[1]": urgency's up_to can't be below the priority`
  expect refusal("steps_w", "step_w") is not none
  expect refusal(`"refill_w": 1`, `"refill_w": -1`) is not none
}

// Returns the sample with more fields in its burst.
fn with_burst(fields: Str) -> Text { sample.replace(`"refill_w": 1`, "\"refill_w\": 1, {fields}") }

test "a reserve and a taper are 0 if left out, and may reach their limits" {
  expect parse(sample).burst == Burst { capacity_j: 100, refill_w: 1, reserve_j: 0, taper_ms: 0 }
  expect parse(with_burst(`"reserve_j": 100, "taper_ms": 1000000000`)).burst
    == Burst { capacity_j: 100, refill_w: 1, reserve_j: 100, taper_ms: 1_000_000_000 }
}

test "any other reserve or taper is refused by name" {
  (field, too_much) = each(("reserve_j", "101"), ("taper_ms", "1000000001"))
  value = each(too_much, "-1", "0.5", "99999999999999999999", `"5"`, "null", "true", "[]")
  expect refusal(`"refill_w": 1`, "\"refill_w\": 1, \"{field}\": {value}") is some(message)
    and message.contains(field)
}

test "an essential driver can have no reserve or taper" {
  field = each(`"reserve_j"`, `"taper_ms"`)
  expect refusal("normal", "essential", with_burst("{field}: 0")) is none
  expect refusal("normal", "essential", with_burst("{field}: 1"))
    == "the driver's load can't be essential if reserve_j or taper_ms is above 0"
}

test "a step-up delay is 0 if left out, and may be any whole number from 0 up" {
  expect parse(sample).loads[0].step_up_delay_ms == 0
  delay_ms = each(0, 1, Int.max_value())
  source = sample.replace("[10, 20]", "[10], \"step_up_delay_ms\": {delay_ms}")
  expect parse(source).loads[0].step_up_delay_ms == delay_ms
}

test "any other step-up delay is refused by name" {
  value = each("-1", "0.5", "99999999999999999999", `"5"`, "null", "true", "[]")
  expect refusal("[10, 20]", "[10, 20], \"step_up_delay_ms\": {value}") is some(message)
    and message.contains("step_up_delay_ms")
}

test "a load with no steps can have no step-up delay" {
  steps = each("", `"steps_w": [], `)
  expect refusal(`"steps_w": [10, 20]`, steps + `"step_up_delay_ms": 0`) is none
  expect refusal(`"steps_w": [10, 20]`, steps + `"step_up_delay_ms": 1`)
    == `"loads[0]": step_up_delay_ms can't be above 0 for a load with no steps`
}
