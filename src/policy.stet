// All that a battery team chooses: the tables, the burst allowance and the loads.
import json { Json }
import ./battery { Battery }
import ./burst { Burst }
import ./loads { Load }

pub data Policy {
  battery: Battery,
  burst: Burst,
  loads: List<Load>,
  driver: Text,  // The name of the load that follows the pedal.
}
  where have_distinct_names(loads), "two loads have the same name",
    loads.any(load => load.name == driver), "driver has to name one of the loads",
    loads.all(load => load.name != driver or load.class != :comfort),
    "the driver's load can't be a comfort load",
    loads.all(load => load.name != driver or follows_demand(load)),
    "the driver's load can't have steps, a minimum run or a minimum rest",
    (burst.reserve_j == 0 and burst.taper_ms == 0)
      or loads.all(load => load.name != driver or load.class != :essential),
    "the driver's load can't be essential if reserve_j or taper_ms is above 0"

pub Policy is Json

fn have_distinct_names(loads: [Load]) -> Bool {
  every i in 0..loads.size {
    every j in 0..i { loads[i].name != loads[j].name }
  }
}

// A step or a minimum run could give the motor more power than the driver asked for, and a rest
// would leave the pedal dead.
fn follows_demand(load: Load) -> Bool {
  load.steps_w.is_empty() and load.min_run_ms == 0 and load.min_rest_ms == 0
}

// Returns the position of the driver's load.
pub fn Policy.driver_index(self) -> Size {
  claim result < @loads.size and @loads[result].name == @driver

  @loads.find_where(load => load.name == @driver) else panic("the driver is one of the loads")
}

// Reads a policy from JSON. An unknown field is refused, since it may be a misspelled rule.
pub fn parse(source: [u8]) -> Policy { json.decode_strict<Policy>(source) }
