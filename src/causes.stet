// Works out where the power went that the driver didn't get in one slice.
import ./loads { Load }
import ./requests { Request }
import ./rounds { is_ranking }
import ./units { Watts }

pub type Cause =
  | battery_limit                      // The demand was above the peak power in the tables.
  | burst_spent                        // The open power was below the peak.
  | load(index: Size, reason: Reason)  // Another load was served first.

// Why a load was served before the driver.
pub type Reason = essential | priority | urgency | minimum_run

pub data Loss { cause: Cause, watts: Watts }

// The watts that a slice's losses put down to one cause.
pub spec fn lost_w(losses: [Loss], cause: Cause) -> Int {
  losses.sum(loss => if loss.cause == cause { loss.watts } else { 0 })
}

// The facts of a slice in which the loads were given all of the open power, or more.
pub data Contest {
  loads: [Load],
  requests: [Request],
  order: [Size],
  grants_w: [Watts],
  driver: Size,
  peak_w: Watts,
  open_w: Watts,
}

// Splits the driver's missing watts among their causes. The battery answers for what the driver
// would have missed even alone. The rest is put down to the other loads, starting with the lowest
// ranked, since that's the order in which a policy would give them up.
pub fn Contest.losses(self) -> List<Loss> {
  proved require @driver < @loads.size == @requests.size and @grants_w.size == @loads.size
  proved require is_ranking(@requests, @order)
  proved require @open_w <= @grants_w.sum() and @open_w <= @peak_w
  proved require @grants_w[@driver] < @requests[@driver].demand_w and @grants_w[@driver] <= @open_w

  claim result.sum(loss => loss.watts) == @requests[@driver].demand_w - @grants_w[@driver]

  spec asked_w = @requests[@driver].demand_w
  claim lost_w(result, :battery_limit) == max(asked_w - @peak_w, 0)
  claim lost_w(result, :burst_spent) == max(min(asked_w, @peak_w) - @open_w, 0)
  claim every loss in result { loss.watts > 0 and @may_blame(loss) }

  demand_w = @requests[@driver].demand_w
  within_peak_w = min(demand_w, @peak_w)
  alone_w = min(demand_w, @open_w)
  var losses: List<Loss> = [
    Loss { cause: :battery_limit, watts: demand_w - within_peak_w },
    Loss { cause: :burst_spent, watts: within_peak_w - alone_w },
  ]

  var left_w = alone_w - @grants_w[@driver]
  for at, index in reverse @order {
    invariant losses.sum(loss => loss.watts) + left_w == demand_w - @grants_w[@driver]
    invariant 0 <= left_w <= @order[..at].sum(i => @rival_w(i))
    invariant lost_w(losses, :battery_limit) == demand_w - within_peak_w
    invariant lost_w(losses, :burst_spent) == within_peak_w - alone_w
    invariant every loss in losses { loss.watts == 0 or @may_blame(loss) }

    watts = min(left_w, @rival_w(index))
    losses.push(Loss { cause: :load(index, @reason(index)), watts })
    left_w -= watts
  }

  losses.filter(loss => loss.watts > 0)
}

// Whether a loss that names a load is within what that load was given, and has its reason.
pub spec fn Contest.may_blame(self, loss: Loss) -> Bool {
  :load(index, reason) = loss.cause else return true
  index < @loads.size
    and index != @driver
    and loss.watts <= @grants_w[index]
    and reason == @reason(index)
}

fn Contest.rival_w(self, index: Int) -> Watts {
  if index == @driver { 0 } else { @grants_w[index] }
}

fn Contest.reason(self, index: Size) -> Reason {
  proved require index < @loads.size == @requests.size and @driver < @loads.size

  claim never panics

  if @requests[index].demand_w == 0 { return :minimum_run }
  if @loads[index].class == :essential { return :essential }
  if @would_outrank_driver(index, @loads[index].priority) { return :priority }
  if @would_outrank_driver(index, @requests[index].priority) { :urgency } else { :minimum_run }
}

fn Contest.would_outrank_driver(self, index: Size, priority: Int) -> Bool {
  driver_priority = @requests[@driver].priority
  priority > driver_priority or (priority == driver_priority and index < @driver)
}
