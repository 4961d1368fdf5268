// A small car that the tests share.
import random
import ./arbiter { Slice }
import ./battery { Battery }
import ./burst { Burst }
import ./loads { Class, Load, Steps, Urgency }
import ./policy { Policy }
import ./units { Celsius, Percent, Reading, Watts }

// The driver's load comes first, at priority 10. Each percent of charge allows 1 W sustained, and
// 1.5 W in a burst.
pub fn car(others: List<Load>, burst: Burst = Burst { capacity_j: 0, refill_w: 0 }) -> Policy {
  Policy {
    battery: Battery {
      charge_percent: [0, 100],
      temperature_c: [0, 40],
      sustained_w: [[0, 0], [100, 100]],
      peak_w: [[0, 0], [150, 150]],
    },
    burst,
    loads: [Load { name: "drive", class: :normal, priority: 10 }] + others,
    driver: "drive",
  }
}

pub fn steering() -> Load { Load { name: "steering", class: :essential, priority: 0 } }

pub fn second(take demands_w: List<Watts>, charge: Percent = 100) -> Slice {
  Slice { duration_ms: 1000, charge, temperature: 20, demands_w }
}

// The numbers are few and round, so that priorities often tie and timers end just on a slice's
// edge.
pub fn random_car(edit rng: random.Rng) -> Policy {
  burst = Burst { capacity_j: rng.below(40), refill_w: rng.below(20) }
  var policy = car(List.filled_by(rng.below(6), i => random_load(edit rng, "load {i}")), burst)
  if rng.below(2) == 0 { policy.battery = random_battery(edit rng) }
  if rng.below(4) == 0 {
    policy.loads[0].class = :essential
  } else {
    if rng.below(2) == 0 { policy.burst.reserve_j = rng.below(burst.capacity_j + 1) }
    if rng.below(2) == 0 { policy.burst.taper_ms = 150 * rng.below(8) }
  }

  rng.shuffle(edit policy.loads)
  policy
}

// Every load but the driver's has several steps and a long delay, so that several are often held
// at once.
pub fn random_delayed_car(edit rng: random.Rng) -> Policy {
  steps: List<Steps> = [[5, 45], [10, 25, 40], [2, 15, 20, 60]]
  policy = random_car(edit rng)
  loads = policy.loads.map(load => {
    if load.name == policy.driver { return load }
    Load { ..load, steps_w: steps[rng.below(3)], step_up_delay_ms: 500 + 500 * rng.below(6) }
  })

  Policy { ..policy, loads }
}

// It covers the same readings as `car`, with uneven axes and values that follow no pattern.
fn random_battery(edit rng: random.Rng) -> Battery {
  charges: List<List<Percent>> = [[0, 100], [0, 7.5, 100], [0, 20, 21, 100]]
  temperatures: List<List<Celsius>> = [[0, 40], [-30, 20, 45.5], [-0.001, 3, 20, 25, 40]]
  charge_percent = charges[rng.below(3)]
  temperature_c = temperatures[rng.below(3)]
  sustained_w = charge_percent.map(_ => temperature_c.map(_ => Watts(rng.below(140))))
  peak_w = sustained_w.map(row => row.map(watts => Watts(watts + rng.below(60))))
  Battery { charge_percent, temperature_c, sustained_w, peak_w }
}

fn random_load(edit rng: random.Rng, name: Str) -> Load {
  steps: List<Steps> = [[], [], [15], [10, 25, 40]]
  priority = i32(7 + rng.below(6))
  urgency = Urgency { every_ms: 100 + 100 * rng.below(3), up_to: priority + i32(rng.below(5)) }
  steps_w = steps[rng.below(4)]
  Load {
    name,
    class: Class.all[rng.below(3)],
    priority,
    steps_w,
    min_run_ms: 200 * rng.below(4),
    min_rest_ms: 200 * rng.below(4),
    step_up_delay_ms: if steps_w.is_empty() { 0 } else { 300 * rng.below(4) },
    urgency: if rng.below(3) > 0 { urgency } else { none },
  }
}

// Each demand lasts a few slices, so that loads have time to wait and to rest.
pub fn random_drive(edit rng: random.Rng, policy: Policy) -> List<Slice> {
  var demands_w = List<Watts>.filled(policy.loads.size, 0)
  List.filled_by(40, _ => {
    for i, load in policy.loads {
      most_w = if load.name == policy.driver { 180 } else { 45 }
      if rng.below(4) == 0 {
        demands_w[i] = if rng.below(4) == 0 { 0 } else { rng.below(most_w) }
      }
    }

    charge = if rng.below(8) == 0 { rng.below(100) } else { 100 }
    Slice {
      duration_ms: 100 + 100 * rng.below(2),
      charge: Reading.units(charge * 1000),
      temperature: if rng.below(2) == 0 { 20 } else { Reading.units(rng.below(40_001)) },
      demands_w,
    }
  })
}
