// A small car that the tests share.
import ./arbiter { Slice }
import ./battery { Battery }
import ./burst { Burst }
import ./loads { Load }
import ./policy { Policy }
import ./units { Percent, Watts }

// The driver's load comes first, at priority 10. Each percent of charge allows 1 W sustained, and
// 1.5 W in a burst.
pub fn car(others: List<Load>, burst: Burst = Burst { capacity_j: 0, refill_w: 0 }) -> Policy {
  Policy {
    battery: Battery {
      charge_percent: [0, 100],
      temperature_c: [0, 40],
      sustained_w: [[0, 0], [100, 100]],
      peak_w: [[0, 0], [150, 150]],
    },
    burst,
    loads: [Load { name: "drive", class: :normal, priority: 10 }] + others,
    driver: "drive",
  }
}

pub fn second(take demands_w: List<Watts>, charge: Percent = 100) -> Slice {
  Slice { duration_ms: 1000, charge, temperature: 20, demands_w }
}
