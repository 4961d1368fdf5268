// Settles one time slice after another, and keeps what each needs to know of those before it.
import ./battery { Limits }
import ./burst { Allowance }
import ./causes { Contest, Loss }
import ./history { Turn, is_resting, is_switched_off }
import ./loads { Load, is_level, level_covering }
import ./policy { Policy }
import ./sharing { Request, Supply, could_rise, essential_grants, share }
import ./switches { Switch }
import ./units { Celsius, Percent, SliceMs, Watts }
import ./waits { Wait }

pub data Slice {
  duration_ms: SliceMs,
  charge: Percent,
  temperature: Celsius,
  demands_w: List<Watts>,  // One for each load, in the policy's order.
}

pub data Settlement {
  start_ms: Int,
  limits: Limits,
  available_w: Watts,     // The sustained power, and as much of a burst as could be paid for.
  grants_w: List<Watts>,  // One for each load, in the policy's order.
  burst_left_mj: Int,     // At the end of the slice.
  losses: List<Loss>,     // Why the driver got less than requested, if they did.
}

pub type Arbiter {
  pub readonly policy: Policy,
  pub readonly driver: Size,  // The position of the driver's load.
  pub readonly now_ms: Int,
  pub readonly allowance: Allowance,
  switches: List<Switch>,
  waits: List<Wait>,
  past: ProofOnly<List<Turn>>,  // Every slice, with the settlement that was returned.
}
  claim @driver < @policy.loads.size and @policy.loads[@driver].name == @policy.driver
  claim @allowance.burst == @policy.burst
  claim @switches.size == @waits.size == @policy.loads.size
  claim every turn in @past {
    turn.settled.grants_w.size == @policy.loads.size and turn.settled.start_ms <= @now_ms
  }

  // A load that has been switched off stays off for its minimum rest.
  claim every i, load in @policy.loads {
    every stop in 1..@past.size {
      every later in stop..@past.size {
        if is_switched_off(@past, stop, i) and @past[later].grant_w(i) > 0 {
          @past[later].settled.start_ms - @past[stop].settled.start_ms >= load.min_rest_ms
        }
      }
    }
  }

  // The switches agree with the grants, and remember each rest that isn't over.
  claim every switch in @switches {
    if switch is :off(since_ms) { since_ms <= @now_ms }
  }
  claim every i, switch in @switches {
    (switch is :on(_)) == (@past.last() is some(latest) and latest.grant_w(i) > 0)
  }

  claim every i, load in @policy.loads {
    every stop in 1..@past.size {
      if is_switched_off(@past, stop, i)
          and @now_ms - @past[stop].settled.start_ms < load.min_rest_ms {
        @switches[i] is :off(since_ms) and since_ms >= @past[stop].settled.start_ms
      }
    }
  }

  // No rest is made up, or counted from later than it began.
  claim every i, switch in @switches {
    if switch is :off(since_ms) {
      any stop in 1..@past.size {
        is_switched_off(@past, stop, i) and @past[stop].settled.start_ms == since_ms
      }
    }
  }

// Starts with a full burst allowance, and with every load off and rested.
pub fn Arbiter.new(take policy: Policy, start_ms: Int = 0) -> Arbiter {
  Arbiter {
    allowance: Allowance.full(policy.burst),
    switches: List.filled(policy.loads.size, Switch.never_on),
    waits: List.filled(policy.loads.size, Wait.new()),
    driver: policy.driver_index(),
    policy,
    now_ms: start_ms,
    past: proof_only([]),
  }
}

// Settles the slice that begins at `now_ms`, and moves on to its end. It fails, and changes
// nothing, if the charge or the temperature is outside the battery's tables.
pub fn Arbiter.settle(edit self, slice: Slice) -> Settlement {
  require slice.demands_w.size == @policy.loads.size

  spec loads = (old self).policy.loads

  claim @policy == old @policy
  claim if succeeds { @past == old @past + [Turn { slice, settled: result }] }
  claim if @policy.battery.covers(slice.charge, slice.temperature) { succeeds }
  claim if fails { identical(self, old self) }
  claim if succeeds {
    result.start_ms == old @now_ms
      and @now_ms == old @now_ms + slice.duration_ms
      and result.grants_w.size == loads.size
  }

  // The grants stay within the available power, and that within the peak.
  claim if succeeds {
    result.grants_w.sum() <= result.available_w <= result.limits.peak_w
  }

  // The available power is all that the tables and the allowance permit.
  claim if succeeds {
    result.limits == @policy.battery.limits(slice.charge, slice.temperature)
      and (result.available_w == result.limits.peak_w
        or not (old @allowance).covers(result.available_w + 1, result.limits, slice.duration_ms))
  }

  // The allowance pays for all that's drawn above the sustained power, and never goes negative.
  claim if succeeds {
    burst_mj = (result.grants_w.sum() - result.limits.sustained_w) * slice.duration_ms
    result.burst_left_mj == @allowance.left_mj
      and 0 <= result.burst_left_mj <= old @allowance.left_mj - burst_mj
  }

  // It loses no more than that, and refills from the sustained power that's left unused.
  claim if succeeds {
    spare_mj = (result.limits.sustained_w - result.grants_w.sum()) * slice.duration_ms
    if spare_mj < 0 {
      result.burst_left_mj == old @allowance.left_mj + spare_mj
    } else {
      @policy.burst.refills(
        old @allowance.left_mj,
        result.burst_left_mj,
        spare_mj,
        slice.duration_ms,
      )
    }
  }

  claim if succeeds {
    puts_essentials_first(loads, slice.demands_w, result.grants_w)
  }

  claim if succeeds {
    every i, load in loads { is_level(load.steps_w, result.grants_w[i]) }
  }

  // Unless it's resting, an essential load couldn't get closer to its demand even with all that the
  // other classes were given.
  claim if succeeds {
    spare_w =
      result.available_w - essential_grants(loads.map(load => load.class), result.grants_w).sum()
    every i, load in loads {
      if load.class == :essential and not is_resting(old @past, i, load, result.start_ms) {
        wanted_w = level_covering(load.steps_w, slice.demands_w[i])
        not could_rise(load.steps_w, result.grants_w[i], wanted_w, spare_w)
      }
    }
  }

  // The driver never gets more than requested, and gets less only when no power is left.
  claim if succeeds {
    every i, load in loads {
      if load.name == @policy.driver {
        result.grants_w[i] == slice.demands_w[i]
          or (result.grants_w[i] < slice.demands_w[i]
            and result.grants_w.sum() == result.available_w)
      }
    }
  }

  // Every watt that the driver missed has a cause.
  claim if succeeds {
    result.losses.sum(loss => loss.watts) == slice.demands_w[@driver] - result.grants_w[@driver]
  }

  limits = @policy.battery.limits(slice.charge, slice.temperature)
  available_w = @allowance.available_w(limits, slice.duration_ms)
  requests = List.filled_by(@policy.loads.size, i => {
    request(@policy.loads[i], @switches[i], @waits[i], slice.demands_w[i], @now_ms)
  })

  grants_w = share(requests, Supply { sustained_w: limits.sustained_w, available_w })
  prove requests.map(each => each.class) == loads.map(load => load.class)

  contest = Contest {
    loads: @policy.loads,
    requests,
    grants_w,
    driver: @driver,
    peak_w: limits.peak_w,
    available_w,
  }

  losses: List<Loss> = if grants_w[@driver] < slice.demands_w[@driver] {
    contest.losses()
  } else {
    []
  }

  @allowance.record(grants_w.sum(watts => Int(watts)), limits, slice.duration_ms)
  @switches = List.filled_by(grants_w.size, i => @switches[i].after(grants_w[i], @now_ms))
  for i, edit wait in @waits {
    wait = wait.after(@policy.loads[i], slice.demands_w[i], grants_w[i], slice.duration_ms)
  }

  settlement = Settlement {
    start_ms: @now_ms,
    limits,
    available_w,
    grants_w,
    burst_left_mj: @allowance.left_mj,
    losses,
  }

  @now_ms += slice.duration_ms
  @past = proof_only(@past + [Turn { slice, settled: settlement }])
  settlement
}

// Whether comfort loads get nothing while an essential load gets less than it asked for.
pub spec fn puts_essentials_first(loads: [Load], demands: [Watts], grants: [Watts]) -> Bool {
  every i, essential in loads {
    every j, comfort in loads {
      if essential.class == :essential and grants[i] < demands[i] and comfort.class == :comfort {
        grants[j] == 0
      }
    }
  }
}

fn request(load: Load, switch: Switch, wait: Wait, demand_w: Watts, now_ms: Int) -> Request {
  // A minimum run holds the lowest step even if the demand has stopped. A load with no steps has no
  // such level, so it holds whatever it asks for.
  kept_w = if switch.is_in_minimum_run(load, now_ms) {
    load.steps_w.first() else demand_w
  } else {
    0
  }

  wanted_w = if switch.is_resting(load, now_ms) {
    0
  } else {
    max(kept_w, level_covering(load.steps_w, demand_w))
  }

  Request {
    class: load.class,
    steps_w: load.steps_w,
    priority: wait.priority(load),
    demand_w,
    wanted_w,
    kept_w,
  }
}
