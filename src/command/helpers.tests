// Runs the real main on a simulated machine, for main.tests and the tests in this folder.
import json
import server/scenarios { CommandResult, run_command }
import ../battery { Battery }
import ../burst { Burst }
import ../loads { Load }
import ../main
import ../policy { Policy }
import ../units { Watts }

pub const example_policy: Str = embed "../../examples/policy.json"
pub const example_drive: Str = embed "../../examples/cold-climb.csv"

// The example's loads, without their timers.
pub const steering = Load { name: "steering", class: :essential, priority: 100 }
pub const cooling = Load { name: "cooling", class: :essential, priority: 90, steps_w: [500, 2000] }
pub const driver = Load { name: "drive", class: :normal, priority: 50 }
pub const heater = Load { name: "heater", class: :comfort, priority: 20, steps_w: [2000, 5000] }

// A car whose battery always allows `watts`, with no burst.
pub fn steady_car(watts: Watts, loads: [Load]) -> Policy {
  bursting_car(watts, watts, Burst { capacity_j: 0, refill_w: 0 }, loads)
}

// A car whose battery always has the same limits.
pub fn bursting_car(sustained_w: Watts, peak_w: Watts, burst: Burst, loads: [Load]) -> Policy {
  battery = Battery {
    charge_percent: [0, 100],
    temperature_c: [-30, 60],
    sustained_w: [[sustained_w, sustained_w], [sustained_w, sustained_w]],
    peak_w: [[peak_w, peak_w], [peak_w, peak_w]],
  }

  Policy { battery, burst, loads, driver: driver.name }
}

// A car with only a driver, whose limits have to be interpolated.
pub fn sloping_car() -> Policy {
  battery = Battery {
    charge_percent: [0, 100],
    temperature_c: [-20, 40],
    sustained_w: [[10_000, 20_000], [30_000, 60_007]],
    peak_w: [[20_000, 30_000], [50_000, 90_000]],
  }

  burst = Burst { capacity_j: 18_000, refill_w: 0 }
  Policy { battery, burst, loads: [driver], driver: driver.name }
}

// Runs a car at 50% and 20 C. Each row has a time, and then the demands in the order of its loads.
pub fn run_car(car: Policy, rows: [Str], options: Str = "") -> CommandResult {
  columns = car.loads.map(load => "{load.name}_w").join(",")
  lines = rows.map(row => "{row},50,20\n").join("")
  run_on(json.encode(car), "time_ms,{columns},charge_percent,temperature_c\n{lines}", options)
}

// Runs the command on a machine that has just these two files.
pub fn run_on(policy_json: [u8], recording: [u8], options: Str = "") -> CommandResult {
  var ran: CommandResult? = none
  with_inputs(policy_json, recording, () => ran = run_command("policy.json drive.csv {options}"))
  ran else panic("the scene has run")
}

// For a test that looks at the files, or runs several commands.
pub fn with_inputs(policy_json: [u8], recording: [u8], scene: fn()) {
  files = [("policy.json", policy_json), ("drive.csv", recording)]
  scenarios.run(main.main, autostart: false, files: files, scene)
}

pub fn refused(exit_code: u8, message: Str) -> CommandResult {
  CommandResult { exit_code, stderr: "powershare: {message}\n" }
}
