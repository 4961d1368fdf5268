// Settles one time slice after another, and keeps what each needs to know of those before it.
part lemmas/arbiter

import ./battery { Limits, OutsideTables }
import ./burst { Allowance }
import ./causes { Contest, Loss }
import ./giving_way { share_with_delays }
import ./history { Turn, burst_left_mj }
import ./loads { Load, is_level }
import ./memory { Memory }
import ./policy { Policy }
import ./requests { Request, Supply }
import ./rounds
import ./rules { always_keeps_rules, keeps_rests, keeps_rules }
import ./sharing { ranking }
import ./spending
import ./units { Celsius, Percent, SliceMs, Watts }

pub data Slice {
  duration_ms: SliceMs,
  charge: Percent,
  temperature: Celsius,
  demands_w: List<Watts>,  // One for each load, in the policy's order.
}

pub data Settlement {
  start_ms: Int,
  limits: Limits,
  available_w: Watts,          // The sustained power, and as much of a burst as could be paid for.
  open_w: Watts,               // The part of that which isn't kept for essential loads that ask.
  grants_w: List<Watts>,       // One for each load, in the policy's order.
  burst_before_mj: Int,        // The allowance at the start of the slice.
  burst_left_mj: Int,          // At the end of the slice.
  burst_spent_w: List<Watts>,  // Each load's part of the draw above the sustained power.
  losses: List<Loss>,          // Why the driver got less than requested, if they did.
}

pub type Arbiter {
  pub readonly policy: Policy,
  pub readonly driver: Size,  // The position of the driver's load.
  pub readonly now_ms: Int,
  internal readonly allowance: Allowance,
  memories: List<Memory>,  // One for each load, in the policy's order.
  // Every slice, with the settlement that was returned.
  internal readonly past: ProofOnly<List<Turn>>,
}
  claim @driver < @policy.loads.size and @policy.loads[@driver].name == @policy.driver
  claim @allowance.burst == @policy.burst
    and @allowance.left_mj == burst_left_mj(@past, @policy.burst)
  claim @memories.size == @policy.loads.size
  claim every turn in @past {
    turn.settled.grants_w.size == @policy.loads.size and turn.end_ms() <= @now_ms
  }

  // Each slice begins where the one before it ended.
  claim every at in 1..@past.size { @past[at].settled.start_ms == @past[at - 1].end_ms() }
  claim if @past.last() is some(latest) { latest.end_ms() == @now_ms }

  claim always_keeps_rules(@policy, @past)
  claim keeps_rests(@policy, @past)

  // What each load remembers agrees with its demands and grants.
  claim every i, memory in @memories { memory.agrees_with(@past, i, @policy.loads[i], @now_ms) }

// Starts with a full burst allowance, and with every load off and rested.
pub fn Arbiter.new(take policy: Policy, start_ms: Int = 0) -> Arbiter {
  claim identical(result.policy, policy) and result.now_ms == start_ms and result.past.is_empty()

  Arbiter {
    allowance: Allowance.full(policy.burst),
    memories: List.filled(policy.loads.size, Memory.new()),
    driver: policy.driver_index(),
    policy,
    now_ms: start_ms,
    past: proof_only([]),
  }
}

// Settles the slice that begins at `now_ms`, and moves on to its end. It fails, and changes
// nothing, if the charge or the temperature is outside the battery's tables.
pub fn Arbiter.settle(edit self, slice: Slice) -> Settlement fails OutsideTables {
  require slice.demands_w.size == @policy.loads.size

  claim identical(@policy, old @policy) and @driver == old @driver
  claim succeeds == @policy.battery.covers(slice.charge, slice.temperature)
  claim if fails { identical(self, old self) }
  claim if succeeds { @past == old @past + [Turn { slice, settled: result }] }
  claim if succeeds {
    result.start_ms == old @now_ms and @now_ms == old @now_ms + slice.duration_ms
  }

  claim if succeeds {
    keeps_rules(@policy, old @past, Turn { slice, settled: result })
  }

  // Find what the battery can give.
  limits = @policy.battery.limits(slice.charge, slice.temperature)
  available_w = @allowance.available_w(limits, slice.duration_ms)
  open_w = @allowance.open_w(limits, slice.duration_ms)
  supply = Supply { sustained_w: limits.sustained_w, open_w, available_w }

  // Share it among the loads.
  var requests = make_requests(@memories, @policy.loads, @past, slice, @now_ms)
  spec held_requests = requests
  order = ranking(requests)
  grants_w = share_with_delays(edit requests, order, supply)

  // Explain what the driver missed, and who spent the allowance.
  contest = Contest {
    loads: @policy.loads,
    requests,
    order,
    grants_w,
    driver: @driver,
    peak_w: limits.peak_w,
    supply,
  }

  losses = contest.losses()
  burst_spent_w = spending.burst_spent_w(requests, order, grants_w, @driver, limits.sustained_w)

  // Pay for it.
  burst_before_mj = @allowance.left_mj
  @allowance.record(grants_w.sum(watts => Int(watts)), limits, slice.duration_ms)
  settled = Settlement {
    start_ms: @now_ms,
    limits,
    available_w,
    open_w,
    grants_w,
    burst_before_mj,
    burst_left_mj: @allowance.left_mj,
    burst_spent_w,
    losses,
  }

  spec turn = Turn { slice, settled }
  spec before = old self
  proof before.turn_keeps_rules(turn, held_requests, requests, order)

  // Move on to the end of the slice.
  remember(edit @memories, @policy.loads, @past, slice, settled)
  @now_ms += slice.duration_ms
  @past = proof_only(@past + [turn])
  settled
}

// Returns each load's request for the slice that follows `past`.
fn make_requests(
  memories: [Memory],
  loads: [Load],
  past: ProofOnly<List<Turn>>,
  slice: Slice,
  now_ms: Int,
) -> List<Request> {
  require memories.size == loads.size == slice.demands_w.size
  proved require every i, load in loads { memories[i].agrees_with(past, i, load, now_ms) }

  claim result.size == loads.size
  claim every i, load in loads {
    result[i] == rules.held_request(past, i, load, slice.demands_w[i], now_ms)
  } by {
    memory.requests_rightly(memories[i], past, i, load, slice.demands_w[i], now_ms)
  }

  List.filled_by(loads.size, i => memories[i].request(loads[i], slice.demands_w[i], now_ms))
}

// Brings each load's memory up to the end of the slice that follows `past`.
fn remember(
  edit memories: List<Memory>,
  loads: [Load],
  past: ProofOnly<List<Turn>>,
  slice: Slice,
  settled: Settlement,
) {
  require memories.size == loads.size == slice.demands_w.size
    and settled.grants_w.size == loads.size

  spec turn = Turn { slice, settled }

  proved require every i, load in loads {
    memories[i].agrees_with(past, i, load, settled.start_ms)
      and is_level(load.steps_w, turn.grant_w(i))
      and (turn.grant_w(i) == 0 or not history.is_resting(past, i, load, settled.start_ms))
  }

  claim memories.size == loads.size
  claim every i, load in loads {
    memories[i].agrees_with(past + [turn], i, load, turn.end_ms())
  }

  for i, load in loads {
    memories[i] = memories[i].after(
      load,
      slice.demands_w[i],
      settled.grants_w[i],
      settled.start_ms,
      slice.duration_ms,
    )
  }
}
