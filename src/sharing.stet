// Divides the power of one time slice among the loads. It remembers nothing between slices.
import ./loads { Class, is_level, level_within }
import ./requests { Request, Supply }
import ./rounds {
  class_total_w, essential_grants, had_its_turn, is_comfort_sustained, is_ranking,
  is_reserve_spared, is_well_shared, kept_grants, taken_w,
}
import ./units { Watts }

// Returns the requests' positions in the order that they're served. A tie goes to the earlier one.
pub fn ranking(requests: [Request]) -> List<Size> {
  claim is_ranking(requests, result)

  var order = List<Size>.filled_by(requests.size, i => i)
  order.sort_with((a, b) => outranks(requests[a], requests[b]))
  order
}

fn outranks(a: Request, b: Request) -> Bool { (tier(a), a.priority) > (tier(b), b.priority) }

// A higher tier goes first, whatever the priorities.
fn tier(request: Request) -> Int {
  if request.class != :essential { 0 } else if request.demand_w == 0 { 1 } else { 2 }
}

// Returns each request's grant.
pub fn share(requests: [Request], order: [Size], supply: Supply) -> List<Watts> {
  proved require is_ranking(requests, order) and supply.open_w <= supply.available_w
  proved require every request in requests {
    request.kept_w <= request.wanted_w and is_level(request.steps_w, request.kept_w)
  }

  claim is_well_shared(requests, supply, result)

  var grants = List<Watts>.filled(requests.size, 0)
  serve(edit grants, requests, order, supply, :essentials)
  spec first_round = grants

  // No comfort load has anything yet.
  prove class_total_w(requests, grants, :comfort) == 0
  prove is_comfort_sustained(requests, supply, grants)

  is_comfort_cut = any i in 0..requests.size {
    requests[i].class == :essential and grants[i] < requests[i].demand_w
  }

  serve(edit grants, requests, order, supply, :minimum_runs(is_comfort_cut))
  spec second_round = grants
  serve(edit grants, requests, order, supply, :others(is_comfort_cut))

  // A load that couldn't have what its minimum run keeps gets no more in the last round.
  prove every i, request in requests {
    second_round[i] >= request.kept_w or grants[i] == second_round[i]
  }

  prove kept_grants(requests, grants) == second_round
  prove essential_grants(requests, grants) == first_round
  grants
}

// Power is handed out in rounds, each of which goes through the loads in order of rank.
type Round = essentials | minimum_runs(is_comfort_cut: Bool) | others(is_comfort_cut: Bool)

// Returns the level that a round tries to raise a load to.
fn Round.target_w(self, request: Request) -> Watts {
  match self {
    :essentials => if request.class == :essential { request.wanted_w } else { 0 }
    :minimum_runs(is_comfort_cut) => if is_left_out(request.class, is_comfort_cut) {
      0
    } else {
      min(request.kept_w, request.wanted_w)
    }
    :others(is_comfort_cut) => if is_left_out(request.class, is_comfort_cut) {
      0
    } else {
      request.wanted_w
    }
  }
}

// Whether a load takes no part once the essential loads have been served.
fn is_left_out(class: Class, is_comfort_cut: Bool) -> Bool {
  class == :essential or (class == :comfort and is_comfort_cut)
}

// Raises each grant in turn, as far toward the round's target as the supply allows.
fn serve(
  edit grants: List<Watts>,
  requests: [Request],
  order: [Size],
  supply: Supply,
  round: Round,
) {
  proved require is_ranking(requests, order) and supply.open_w <= supply.available_w
  proved require grants.size == requests.size and grants.sum() <= supply.available_w
  proved require is_reserve_spared(requests, supply, grants)
  proved require round != :essentials or every grant_w in grants { grant_w == 0 }

  claim grants.size == requests.size and (old grants).sum() <= grants.sum() <= supply.available_w
  claim every i, request in requests { is_raised(request, round, (old grants)[i], grants[i]) }
  claim every i, request in requests {
    had_its_turn(requests, supply, old grants, grants, i, round.target_w(request))
  }

  claim if round != :essentials and is_comfort_sustained(requests, supply, old grants) {
    is_comfort_sustained(requests, supply, grants)
  }

  claim is_reserve_spared(requests, supply, grants)

  var used_w = grants.sum(watts => Int(watts))
  for done, at in order {
    invariant grants.size == requests.size and used_w == grants.sum()
    invariant every i in order[done..] { grants[i] == (old grants)[i] }
    invariant every i in order[..done] {
      had_its_turn(requests, supply, old grants, grants, i, round.target_w(requests[i]))
    }

    prove taken_w(requests, old grants, grants, at) == used_w - grants[at]
    request = requests[at]
    target_w = round.target_w(request)
    if target_w == 0 { continue }  // Most loads sit out most rounds, so this saves time.
    reach_w = min(target_w, grants[at] + limit_w(supply, request) - used_w)
    if reach_w <= grants[at] { continue }
    level_w = max(grants[at], level_within(request.steps_w, reach_w))
    proof rounds.raise_keeps_comfort_sustained(requests, supply, grants, at, level_w)
    used_w += level_w - grants[at]
    grants[at] = level_w
  }
}

// Returns the total up to which this request may be given power.
fn limit_w(supply: Supply, request: Request) -> Watts {
  match request.class {
    :essential => if request.is_protected() { supply.available_w } else { supply.open_w }
    :normal => supply.open_w
    :comfort => min(supply.sustained_w, supply.open_w)
  }
}

// Whether a round left a grant alone, or raised it to a level within its target.
spec fn is_raised(request: Request, round: Round, before_w: Int, after_w: Int) -> Bool {
  after_w == before_w
    or (before_w < after_w <= round.target_w(request) and is_level(request.steps_w, after_w))
}
