// An essential load never goes without power that the other loads are given. So its step-up delay
// gives way in a slice where they would take what it leaves.
import ./loads { level_covering, level_within }
import ./sharing { Request, Supply, share }
import ./units { Watts }

// Returns each request's grant. If the delays give way, it raises what the held loads want.
pub fn share_with_delays(
  edit requests: List<Request>,
  order: [Size],
  supply: Supply,
) -> List<Watts> {
  delayed = share(requests, order, supply)
  if not requests.any(is_held_essential) { return delayed }

  var needed = List<Watts>.filled_by(requests.size, i => {
    if is_asking_essential(requests[i]) { delayed[i] } else { 0 }
  })

  needed_w = total_w(needed)
  if needed_w == total_w(delayed) { return delayed }

  // A load whose step would alone take power from the others goes first, so that a smaller step
  // can't crowd it out.
  unused_w = supply.open_w - total_w(delayed)
  step_up(edit needed, requests, order, supply.available_w, over_w: unused_w)
  step_up(edit needed, requests, order, supply.available_w, over_w: 0)
  if total_w(needed) - needed_w <= unused_w { return delayed }

  for i, edit request in requests { request.wanted_w = max(request.wanted_w, needed[i]) }
  share(requests, order, supply)
}

// Raises each held essential load in turn, as far toward its demand as the power allows, if that
// gains it more than `over_w`.
fn step_up(
  edit grants: List<Watts>,
  requests: [Request],
  order: [Size],
  available_w: Watts,
  over_w: Int,
) {
  for at in order {
    request = requests[at]
    if not is_held_essential(request) { continue }
    left_w = available_w - total_w(grants)
    reach_w = min(level_covering(request.steps_w, request.demand_w), grants[at] + left_w)
    level_w = level_within(request.steps_w, reach_w)
    if level_w - grants[at] > over_w { grants[at] = level_w }
  }
}

fn is_asking_essential(request: Request) -> Bool {
  request.class == :essential and request.demand_w > 0
}

// Only a delay makes a load want some power, but less than the level that covers its demand.
fn is_held_essential(request: Request) -> Bool {
  request.class == :essential
    and 0 < request.wanted_w < request.demand_w
    and request.wanted_w < level_covering(request.steps_w, request.demand_w)
}

fn total_w(grants: [Watts]) -> Int { grants.sum(watts => Int(watts)) }
