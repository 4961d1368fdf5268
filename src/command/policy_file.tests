// Tests how the command refuses a policy.
import json
import random
import server/scenarios
import ../burst { Burst }
import ../loads { Class, Load }
import ./helpers { bursting_car, driver, example_drive, example_policy, refused, run_on }

with scenarios

test "an unknown field or a syntax error in a policy gives its line once" {
  (from, to, message) = each(
    (
      `"min_run_ms": 15000`,
      `"min_run": 15000`,
      `"loads[3]": line 29: the name at column 32 isn't allowed here. Did you mean min_run_ms?`,
    ),
    (`"driver"`, `"drivr"`, "line 19: drivr isn't allowed here. Did you mean driver?"),
    (`"driver":`, "\"drivr\":\n", "line 19: drivr isn't allowed here. Did you mean driver?"),
    ("60}", "60,}", "must be JSON, but has a syntax error at line 30, column 49"),
  )

  expect run_on(example_policy.replace(from, to), example_drive)
    == refused(1, "policy.json: {message}")
}

test "a mistake in one part of the policy, or in its syntax, has its line" {
  (source, message) = each(
    (example_policy.replace(`"name": "heater", `, ""), `line 27: "loads[3].name": is needed`),
    (example_policy.replace(`"driver": "drive"`, `"driver": null`), `line 19: "driver": is null`),
    ("\n\n", "line 3: must be JSON, but ends too soon"),
  )

  expect run_on(source, example_drive) == refused(1, "policy.json: {message}")
}

test "however a policy is damaged, a mistake in a part of it gives just one line" (seed: u32) {
  var rng = random.new(seed)
  var damaged = copy example_policy.bytes
  at = rng.below(damaged.size)
  likely = "x9-\"\n,:[]\{}".bytes
  match rng.below(4) {
    0 => damaged.truncate(at)
    1 => damaged.remove_range(at, at + 1)
    2 => damaged.insert(at, likely[rng.below(likely.size)])
    else => damaged[at] = u8(rng.below(256))
  }

  ran = run_on(damaged, example_drive, "--slice-ms 60000")
  expect ran.exit_code == if ran.stdout == "" { 1 } else { 0 }
  of_whole = ["must be JSON in UTF-8", "driver has to name one of the loads"]
  has_line = ran.exit_code == 1 and of_whole.all(why => ran != refused(1, "policy.json: {why}"))
  expect ran.stderr.count("line ") == if has_line { 1 } else { 0 }
}

test "two loads with one name are refused with no line" {
  expect run_on(example_policy.replace("heater", "cooling"), example_drive)
    == refused(1, "policy.json: two loads have the same name")
}

test "a mistake in the policy as a whole has no line, wherever it begins" {
  driver_field = `"driver": "drive",`
  (source, message) = each(
    (example_policy.replace(driver_field, ""), `"driver": is needed`),
    (example_policy.replace(driver_field, `"driver": "x",`), "driver has to name one of the loads"),
    (example_policy.replace("normal", "comfort"), "the driver's load can't be a comfort load"),
    (
      example_policy.replace("50}", `50, "min_rest_ms": 1}`),
      "the driver's load can't have steps, a minimum run or a minimum rest",
    ),
    ("\{}", `"battery": is needed`),
    ("[{example_policy}]", "must be an object"),
  )

  expect run_on(each("", "\n\n  ", "\u{feff}\r\n") + source, example_drive)
    == refused(1, "policy.json: {message}")
}

test "too large a reserve, or a taper for an essential driver, exits with 1" {
  (class, field, value, message) = each(
    (Class.normal, "reserve_j", 60_001, `line 1: "burst": reserve_j can't be above capacity_j`),
    (
      Class.essential,
      "taper_ms",
      1,
      "the driver's load can't be essential if reserve_j or taper_ms is above 0",
    ),
  )

  burst = Burst { capacity_j: 60_000, refill_w: 2000 }
  sound = json.encode(bursting_car(50_000, 80_000, burst, [Load { ..driver, class }]))
  expect run_on(sound.replace("\"{field}\":0", "\"{field}\":{value}"), example_drive)
    == refused(1, "policy.json: {message}")
}

test "a delay with no steps, or a negative one, exits with 1" {
  fields = each(`"step_up_delay_ms": 1000`, `"steps_w": [2000, 5000], "step_up_delay_ms": -1`)
  ran = run_on(example_policy.replace(`"steps_w": [2000, 5000]`, fields), example_drive)
  expect ran.exit_code == 1 and ran.stdout == "" and ran.stderr.contains("step_up_delay_ms")
}
