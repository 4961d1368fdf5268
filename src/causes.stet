// Works out where the power went that the driver didn't get in one slice.
import ./loads { Load }
import ./requests { Request, Supply }
import ./rounds { ceiling_w, is_ranking, is_well_shared }
import ./rules { is_true_reason }
import ./units { Watts }

pub type Cause =
  | battery_limit                      // The demand was above the peak power in the tables.
  | burst_spent                        // The open power was below the peak.
  | load(index: Size, reason: Reason)  // Another load was served first.

// Why a load was served before the driver.
pub type Reason = essential | priority | urgency | minimum_run

pub data Loss { cause: Cause, watts: Watts }

// The watts that a slice's losses put down to one cause.
pub spec fn lost_w(losses: [Loss], cause: Cause) -> Int {
  losses.sum(loss => if loss.cause == cause { loss.watts } else { 0 })
}

// The facts of a slice whose power has been shared.
pub data Contest {
  loads: [Load],
  requests: [Request],
  order: [Size],
  grants_w: [Watts],
  driver: Size,
  peak_w: Watts,
  supply: Supply,
}

// Splits the driver's missing watts among their causes. The battery answers for what the driver
// would have missed even alone. The rest is put down to the other loads, starting with the lowest
// ranked, since that's the order in which a policy would give them up.
pub fn Contest.losses(self) -> List<Loss> {
  proved require @is_sound() and is_ranking(@requests, @order)

  claim @is_explained_by(result)

  demand_w = @requests[@driver].demand_w
  if @grants_w[@driver] == demand_w { return [] }

  proof @shortfall_went_to_others()
  within_peak_w = min(demand_w, @peak_w)
  alone_w = min(demand_w, @supply.open_w)
  var losses: List<Loss> = [
    Loss { cause: :battery_limit, watts: demand_w - within_peak_w },
    Loss { cause: :burst_spent, watts: within_peak_w - alone_w },
  ]

  var left_w = alone_w - @grants_w[@driver]
  for at, index in reverse @order {
    invariant losses.sum(loss => loss.watts) + left_w == demand_w - @grants_w[@driver]
    invariant 0 <= left_w <= @order[..at].sum(i => @rival_w(i))
    invariant lost_w(losses, :battery_limit) == demand_w - within_peak_w
    invariant lost_w(losses, :burst_spent) == within_peak_w - alone_w
    invariant every loss in losses { loss.watts == 0 or @may_blame(loss) }

    watts = min(left_w, @rival_w(index))
    losses.push(Loss { cause: :load(index, @reason(index)), watts })
    left_w -= watts
  }

  losses.filter(loss => loss.watts > 0)
}

// Whether the facts are those of one slice, in which the driver wanted just what they asked for.
pub spec fn Contest.is_sound(self) -> Bool {
  @driver < @loads.size == @requests.size
    and is_well_shared(@requests, @supply, @grants_w)
    and @supply.open_w <= @peak_w
    and (every i, request in @requests {
      request.class == @loads[i].class
        and request.priority >= @loads[i].priority
        and (request.demand_w > 0 or request.wanted_w <= request.kept_w)
    })
    and follows_pedal(@requests[@driver], @supply)
}

spec fn follows_pedal(request: Request, supply: Supply) -> Bool {
  request.wanted_w == request.demand_w
    and request.steps_w.is_empty()
    and request.class != :comfort
    and ceiling_w(supply, request) == supply.open_w
}

// Whether the losses add up to what the driver missed, and each has a true cause.
pub spec fn Contest.is_explained_by(self, losses: [Loss]) -> Bool {
  demand_w = @requests[@driver].demand_w
  losses.sum(loss => loss.watts) == demand_w - @grants_w[@driver]
    and lost_w(losses, :battery_limit) == max(demand_w - @peak_w, 0)
    and lost_w(losses, :burst_spent) == max(min(demand_w, @peak_w) - @supply.open_w, 0)
    and every loss in losses {
      loss.watts > 0
        and if loss.cause is :load(i, reason) {
          i < @loads.size
            and i != @driver
            and loss.watts <= @grants_w[i]
            and is_true_reason(reason, @loads[i], @requests, i, @driver, @grants_w[i])
        }
    }
}

// Whether a loss that names a load is within what that load was given, and has its reason.
spec fn Contest.may_blame(self, loss: Loss) -> Bool {
  :load(index, reason) = loss.cause else return true
  index < @loads.size
    and index != @driver
    and loss.watts <= @grants_w[index]
    and reason == @reason(index)
}

fn Contest.rival_w(self, index: Int) -> Watts {
  if index == @driver { 0 } else { @grants_w[index] }
}

fn Contest.reason(self, index: Size) -> Reason {
  proved require index < @loads.size == @requests.size and @driver < @loads.size

  claim never panics

  if @requests[index].demand_w == 0 { return :minimum_run }
  if @loads[index].class == :essential { return :essential }
  if @would_outrank_driver(index, @loads[index].priority) { return :priority }
  if @would_outrank_driver(index, @requests[index].priority) { :urgency } else { :minimum_run }
}

fn Contest.would_outrank_driver(self, index: Size, priority: Int) -> Bool {
  driver_priority = @requests[@driver].priority
  priority > driver_priority or (priority == driver_priority and index < @driver)
}

// A driver who is short has left no open power, and each other load that has some has it for the
// reason that's given.
proof fn Contest.shortfall_went_to_others(self) {
  require @is_sound() and @grants_w[@driver] < @requests[@driver].demand_w

  claim @grants_w[@driver] <= @supply.open_w <= @grants_w.sum()
  claim every i, load in @loads {
    if i != @driver and @grants_w[i] > 0 {
      is_true_reason(@reason(i), load, @requests, i, @driver, @grants_w[i])
    }
  }

  rounds.order_wastes_nothing(@requests, @supply, @grants_w)
  rounds.short_load_leaves_nothing(@requests, @supply, @grants_w, @driver)
}
