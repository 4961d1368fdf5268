// Settles one time slice after another, and keeps what each needs to know of those before it.
import ./battery { Limits, OutsideTables }
import ./burst { Allowance }
import ./causes { Contest, Loss }
import ./giving_way { share_with_delays }
import ./history { Turn, burst_left_mj, is_delayed }
import ./loads { Load, is_level, level_covering }
import ./memory { Memory }
import ./policy { Policy }
import ./requests { Request, Supply }
import ./rounds
import ./rules { always_keeps_rules, keeps_rests, keeps_rules }
import ./sharing { ranking }
import ./spending
import ./units { Celsius, Percent, SliceMs, Watts }

pub data Slice {
  duration_ms: SliceMs,
  charge: Percent,
  temperature: Celsius,
  demands_w: List<Watts>,  // One for each load, in the policy's order.
}

pub data Settlement {
  start_ms: Int,
  limits: Limits,
  available_w: Watts,          // The sustained power, and as much of a burst as could be paid for.
  open_w: Watts,               // The part of that which isn't kept for essential loads that ask.
  grants_w: List<Watts>,       // One for each load, in the policy's order.
  burst_before_mj: Int,        // The allowance at the start of the slice.
  burst_left_mj: Int,          // At the end of the slice.
  burst_spent_w: List<Watts>,  // Each load's part of the draw above the sustained power.
  losses: List<Loss>,          // Why the driver got less than requested, if they did.
}

pub type Arbiter {
  pub readonly policy: Policy,
  pub readonly driver: Size,  // The position of the driver's load.
  pub readonly now_ms: Int,
  internal readonly allowance: Allowance,
  memories: List<Memory>,  // One for each load, in the policy's order.
  // Every slice, with the settlement that was returned.
  internal readonly past: ProofOnly<List<Turn>>,
}
  claim @driver < @policy.loads.size and @policy.loads[@driver].name == @policy.driver
  claim @allowance.burst == @policy.burst
    and @allowance.left_mj == burst_left_mj(@past, @policy.burst)
  claim @memories.size == @policy.loads.size
  claim every turn in @past {
    turn.settled.grants_w.size == @policy.loads.size and turn.end_ms() <= @now_ms
  }

  // Each slice begins where the one before it ended.
  claim every at in 1..@past.size { @past[at].settled.start_ms == @past[at - 1].end_ms() }
  claim if @past.last() is some(latest) { latest.end_ms() == @now_ms }

  claim always_keeps_rules(@policy, @past)
  claim keeps_rests(@policy, @past)

  // What each load remembers agrees with its demands and grants.
  claim every i, memory in @memories { memory.agrees_with(@past, i, @policy.loads[i], @now_ms) }

// Starts with a full burst allowance, and with every load off and rested.
pub fn Arbiter.new(take policy: Policy, start_ms: Int = 0) -> Arbiter {
  claim identical(result.policy, policy) and result.now_ms == start_ms and result.past.is_empty()

  Arbiter {
    allowance: Allowance.full(policy.burst),
    memories: List.filled(policy.loads.size, Memory.new()),
    driver: policy.driver_index(),
    policy,
    now_ms: start_ms,
    past: proof_only([]),
  }
}

// Settles the slice that begins at `now_ms`, and moves on to its end. It fails, and changes
// nothing, if the charge or the temperature is outside the battery's tables.
pub fn Arbiter.settle(edit self, slice: Slice) -> Settlement fails OutsideTables {
  require slice.demands_w.size == @policy.loads.size

  claim identical(@policy, old @policy) and @driver == old @driver
  claim succeeds == @policy.battery.covers(slice.charge, slice.temperature)
  claim if fails { identical(self, old self) }
  claim if succeeds { @past == old @past + [Turn { slice, settled: result }] }
  claim if succeeds {
    result.start_ms == old @now_ms and @now_ms == old @now_ms + slice.duration_ms
  }

  claim if succeeds {
    keeps_rules(@policy, old @past, Turn { slice, settled: result })
  }

  prove every i, load in @policy.loads { load.name != @policy.driver or i == @driver }
  limits = @policy.battery.limits(slice.charge, slice.temperature)
  available_w = @allowance.available_w(limits, slice.duration_ms)
  open_w = @allowance.open_w(limits, slice.duration_ms)
  var requests = List.filled_by(@policy.loads.size, i => {
    @memories[i].request(@policy.loads[i], slice.demands_w[i], @now_ms)
  })

  prove every i, load in @policy.loads {
    requests[i] == rules.held_request(@past, i, load, slice.demands_w[i], @now_ms)
  } by {
    memory.requests_rightly(@memories[i], @past, i, load, slice.demands_w[i], @now_ms)
  }

  prove every i, load in @policy.loads {
    if is_delayed(@past, i, load) { requests[i].wanted_w > 0 or slice.demands_w[i] == 0 }
  }

  supply = Supply { sustained_w: limits.sustained_w, open_w, available_w }
  order = ranking(requests)
  spec held_requests = requests
  grants_w = share_with_delays(edit requests, order, supply)

  prove every i, load in @policy.loads {
    grants_w[i] <= max(requests[i].kept_w, level_covering(load.steps_w, slice.demands_w[i]))
  }

  prove every i, load in @policy.loads {
    if load.class == :essential and is_delayed(@past, i, load) {
      rounds.leaves_only_unused(requests, supply, grants_w, i)
    }
  }

  prove every i, load in @policy.loads {
    requests[i] == rules.due_request(@past, i, load, slice.demands_w[i], @now_ms, grants_w[i])
  }

  prove every i, load in @policy.loads {
    if history.is_resting(@past, i, load, @now_ms) { grants_w[i] == 0 }
  }

  proof rounds.order_wastes_nothing(requests, supply, grants_w)

  contest = Contest {
    loads: @policy.loads,
    requests,
    order,
    grants_w,
    driver: @driver,
    peak_w: limits.peak_w,
    open_w,
  }

  losses: List<Loss> = if grants_w[@driver] < slice.demands_w[@driver] {
    proof rounds.short_load_leaves_nothing(requests, supply, grants_w, @driver)
    contest.losses()
  } else {
    []
  }

  // This step keeps the proof of `names_true_causes` short.
  prove every loss in losses {
    if loss.cause is :load(i, reason) {
      i < requests.size
        and rules.is_true_reason(reason, @policy.loads[i], requests, i, @driver, grants_w[i])
    }
  }

  burst_spent_w = spending.burst_spent_w(requests, order, grants_w, @driver, limits.sustained_w)
  burst_before_mj = @allowance.left_mj
  @allowance.record(grants_w.sum(watts => Int(watts)), limits, slice.duration_ms)
  settlement = Settlement {
    start_ms: @now_ms,
    limits,
    available_w,
    open_w,
    grants_w,
    burst_before_mj,
    burst_left_mj: @allowance.left_mj,
    burst_spent_w,
    losses,
  }

  spec turn = Turn { slice, settled: settlement }

  // These take the rules one at a time, which is quicker, and shows which one a change has broken.
  prove rules.stays_within_battery(@policy, @past, turn)
  prove rules.accounts_for_burst(@policy, @past, turn)
  prove rules.spreads_burst(@policy, @past, turn)
  prove rules.spares_reserve(@policy, @past, turn) by {
    prove if settlement.grants_w.sum() <= open_w {
      @allowance.left_mj >= min(burst_before_mj, @policy.burst.reserve_j * 1000)
    }
  }

  prove rules.cuts_comfort(@policy, turn)
  prove rules.keeps_to_levels(@policy, turn)
  proof rules.covering_is_no_excess(@policy, @past, turn)
  prove rules.serves_driver(@policy, turn)
  prove requests == rules.due_requests(@policy, @past, turn)
  prove rules.follows_priority(@policy, @past, turn)
  proof rules.order_protects_essentials(@policy, @past, turn)
  prove rules.protects_delayed_essentials(@policy, @past, turn)
  prove held_requests == rules.held_requests(@policy, @past, turn)
  prove rules.keeps_delays(@policy, @past, turn)
  prove rules.gives_way_by_rank(@policy, @past, turn)
  prove rules.keeps_minimum_runs(@policy, @past, turn)
  prove rules.limits_minimum_runs(@policy, @past, turn) by {
    rounds.more_than_kept_takes_rank(requests, supply, settlement.grants_w)
  }

  prove rules.keeps_comfort_off_burst(@policy, @past, turn)
  prove rules.names_true_causes(@policy, @past, turn)
  prove rules.names_spenders(@policy, @past, turn)
  proof rules.resting_keeps_rests(@policy, @past, turn)
  remember(edit @memories, @policy.loads, @past, slice, settlement)
  @now_ms += slice.duration_ms
  @past = proof_only(@past + [turn])
  settlement
}

// Brings each load's memory up to the end of the slice that follows `past`.
fn remember(
  edit memories: List<Memory>,
  loads: [Load],
  past: ProofOnly<List<Turn>>,
  slice: Slice,
  settled: Settlement,
) {
  require memories.size == loads.size == slice.demands_w.size
    and settled.grants_w.size == loads.size

  spec turn = Turn { slice, settled }

  proved require every i, load in loads {
    memories[i].agrees_with(past, i, load, settled.start_ms)
      and is_level(load.steps_w, turn.grant_w(i))
      and (turn.grant_w(i) == 0 or not history.is_resting(past, i, load, settled.start_ms))
  }

  claim memories.size == loads.size
  claim every i, load in loads {
    memories[i].agrees_with(past + [turn], i, load, turn.end_ms())
  } by {
    memory.still_agrees((old memories)[i], past, turn, i, load)
  }

  for i, load in loads {
    memories[i] = memories[i].after(
      load,
      slice.demands_w[i],
      settled.grants_w[i],
      settled.start_ms,
      slice.duration_ms,
    )
  }
}
