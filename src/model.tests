// Compares the arbiter with a slow model that calls none of its code. The model keeps no timers,
// and works each one out again from the grants so far.
import random
import ./arbiter { Arbiter, Slice }
import ./fixtures { random_car, random_delayed_car, random_drive }
import ./loads { Load }
import ./policy { Policy }
import ./units { Reading, Watts }

// What happened to one load in one slice.
data Event { duration_ms: Int, demand_w: Int, grant_w: Int }

// How much each point of an axis counts toward a reading. Only the two around it count at all.
fn weights(axis: [Reading], reading: Reading) -> List<Int> {
  below = min(axis.count(point => point <= reading), axis.size - 1) - 1
  var all = List<Int>.filled(axis.size, 0)
  all[below] = (axis[below + 1] - reading).units
  all[below + 1] = (reading - axis[below]).units
  all
}

// The weighted mean of a whole table, rounded down.
fn looked_up(policy: Policy, watts: [List<Watts>], slice: Slice) -> Int {
  rows = weights(policy.battery.charge_percent, slice.charge)
  columns = weights(policy.battery.temperature_c, slice.temperature)
  var total = 0
  for i, row in rows {
    for j, column in columns { total += watts[i][j] * row * column }
  }

  total / (rows.sum() * columns.sum())
}

// Every level that a load can run at. No demand in these tests is above 200 W.
fn levels(load: Load) -> List<Int> {
  if load.steps_w.is_empty() { return List.filled_by(201, watts => watts) }
  [0] + load.steps_w.map(step => Int(step))
}

fn full_level(load: Load, demand_w: Int) -> Int {
  all = levels(load)
  all.first_where(level => level >= demand_w) else all[all.size - 1]
}

// How long `holds` has been true, up to now.
fn streak_ms(events: [Event], holds: fn(Event) -> Bool) -> Int {
  var total = 0
  for event in reverse events {
    if not holds(event) { break }
    total += event.duration_ms
  }

  total
}

fn priority(load: Load, events: [Event], demand_w: Int) -> Int {
  if demand_w == 0 { return load.priority }
  urgency = load.urgency else return load.priority
  var waited_ms = 0
  for at, event in reverse events {
    if event.demand_w == 0 { break }
    served_ms =
      streak_ms(events[..at + 1], e => e.demand_w > 0 and e.grant_w >= full_level(load, e.demand_w))
    if served_ms == 0 {
      waited_ms += event.duration_ms
    } else if served_ms >= (if load.min_run_ms == 0 { urgency.every_ms } else { load.min_run_ms }) {
      break
    }
  }

  min(load.priority + waited_ms / urgency.every_ms, Int(urgency.up_to))
}

// The loads in the order that they're served.
fn ranked(loads: [Load], history: [List<Event>], slice: Slice) -> List<Int> {
  by_priority = List
    .filled_by(loads.size, i => i)
    .sorted_by(i => (-priority(loads[i], history[i], slice.demands_w[i]), i))
  essential = by_priority.filter(i => loads[i].class == :essential)
  essential.filter(i => slice.demands_w[i] > 0)
    + essential.filter(i => slice.demands_w[i] == 0)
    + by_priority.filter(i => loads[i].class != :essential)
}

fn kept_level(load: Load, events: [Event], demand_w: Int) -> Int {
  on_ms = streak_ms(events, event => event.grant_w > 0)
  if on_ms == 0 or on_ms >= load.min_run_ms { return 0 }
  if not load.steps_w.is_empty() { return load.steps_w[0] }
  last_off = events.find_last_where(event => event.grant_w == 0) else -1
  min(demand_w, events[last_off + 1].grant_w)
}

fn is_resting(load: Load, events: [Event]) -> Bool {
  off_ms = streak_ms(events, event => event.grant_w == 0)
  events.any(event => event.grant_w > 0) and 0 < off_ms < load.min_rest_ms
}

// Whether the load moved down less than its delay ago, and hasn't been off since.
fn is_delayed(load: Load, events: [Event]) -> Bool {
  any at in 1..events.size {
    events[at].grant_w < events[at - 1].grant_w
      and events[at..].all(event => event.grant_w > 0)
      and events[at..].sum(event => event.duration_ms) < load.step_up_delay_ms
  }
}

// The highest level that the load's delay lets it run at.
fn top_level(load: Load, events: [Event]) -> Int {
  if is_delayed(load, events) { events[events.size - 1].grant_w } else { Int.max_value() }
}

// Holds every load to its delay, unless the essential loads that ask could move up, alone or
// together, with power that the others would then be given. They then move up by rank.
fn grants(
  policy: Policy,
  history: [List<Event>],
  slice: Slice,
  sustained_w: Int,
  open_w: Int,
  available_w: Int,
) -> List<Int> {
  loads = policy.loads
  var tops_w = List.filled_by(loads.size, i => top_level(loads[i], history[i]))
  delayed = grants_up_to(tops_w, policy, history, slice, sustained_w, open_w, available_w)

  asking = ranked(loads, history, slice)
    .filter(i => loads[i].class == :essential and slice.demands_w[i] > 0)
  var raised = copy delayed, most_alone_w = 0
  for i in asking.filter(each => is_delayed(loads[each], history[each])) {
    for level in levels(loads[i]) {
      if level <= tops_w[i] or level > full_level(loads[i], slice.demands_w[i]) { continue }
      if asking.sum(j => if j == i { level } else { delayed[j] }) <= available_w {
        most_alone_w = max(most_alone_w, delayed.sum() - delayed[i] + level)
      }

      if asking.sum(j => if j == i { level } else { raised[j] }) <= available_w {
        tops_w[i] = level
        raised[i] = level
      }
    }
  }

  is_taken =
    delayed.sum() > asking.sum(i => delayed[i]) and max(most_alone_w, raised.sum()) > open_w
  if not is_taken { return delayed }
  grants_up_to(tops_w, policy, history, slice, sustained_w, open_w, available_w)
}

fn grants_up_to(
  tops_w: [Int],
  policy: Policy,
  history: [List<Event>],
  slice: Slice,
  sustained_w: Int,
  open_w: Int,
  available_w: Int,
) -> List<Int> {
  loads = policy.loads
  order = ranked(loads, history, slice)
  var given = List<Int>.filled(loads.size, 0)
  for round in 0..3 {
    for i in order {
      load = loads[i]
      if (load.class == :essential) != (round == 0) or is_resting(load, history[i]) { continue }
      is_essential_short =
        order.any(j => loads[j].class == :essential and given[j] < slice.demands_w[j])
      if load.class == :comfort and is_essential_short { continue }

      kept_w = kept_level(load, history[i], slice.demands_w[i])
      most_w = if round == 1 { kept_w } else { max(kept_w, full_level(load, slice.demands_w[i])) }
      var limit_w = open_w
      if load.class == :comfort { limit_w = sustained_w }
      if load.class == :essential and slice.demands_w[i] > 0 { limit_w = available_w }
      others_w = given.sum() - given[i]
      for level in levels(load) {
        if level > tops_w[i] { continue }
        if given[i] < level <= most_w and others_w + level <= limit_w { given[i] = level }
      }
    }
  }

  given
}

// The loads that answer for the driver's missing watts, from the lowest ranked up.
fn blamed(
  policy: Policy,
  history: [List<Event>],
  slice: Slice,
  given: [Int],
  open_w: Int,
) -> List<(Int, Int)> {
  loads = policy.loads
  driver = loads.find_where(load => load.name == policy.driver) else panic("a policy has a driver")
  var left_w = min(slice.demands_w[driver], open_w) - given[driver]
  var shares = List<(Int, Int)>()
  for i in ranked(loads, history, slice).reversed() {
    watts = min(left_w, given[i])
    if i == driver or watts == 0 { continue }
    shares.push((i, watts))
    left_w -= watts
  }

  shares
}

// Hands out the draw above the sustained power a watt at a time.
fn spent(
  policy: Policy,
  history: [List<Event>],
  slice: Slice,
  given: [Int],
  sustained_w: Int,
) -> List<Int> {
  loads = policy.loads
  var shares = List<Int>.filled(loads.size, 0)
  for i, load in loads {
    if load.name == policy.driver and given[i] > sustained_w { shares[i] = given[i] - sustained_w }
  }

  for i in ranked(loads, history, slice).reversed() {
    if loads[i].name == policy.driver { continue }
    while shares[i] < given[i] and sustained_w + shares.sum() < given.sum() { shares[i] += 1 }
  }

  shares
}

test "the arbiter agrees with the model" (seed: u32) {
  var rng = random.new(seed)
  policy = if each(false, true) { random_delayed_car(edit rng) } else { random_car(edit rng) }
  var arbiter = Arbiter.new(policy), burst_mj = policy.burst.capacity_j * 1000
  var history = List<List<Event>>.filled(policy.loads.size, [])
  for slice in random_drive(edit rng, policy) {
    sustained_w = looked_up(policy, policy.battery.sustained_w, slice)
    peak_w = looked_up(policy, policy.battery.peak_w, slice)
    var available_w = peak_w
    while (available_w - sustained_w) * slice.duration_ms > burst_mj { available_w -= 1 }

    spread_ms = max(policy.burst.taper_ms, slice.duration_ms)
    var open_w = sustained_w
    while open_w < peak_w
        and policy.burst.reserve_j * 1000 + (open_w + 1 - sustained_w) * spread_ms <= burst_mj {
      open_w += 1
    }

    expected = grants(policy, history, slice, sustained_w, open_w, available_w)
    expected_blame = blamed(policy, history, slice, expected, open_w)
    expected_spent = spent(policy, history, slice, expected, sustained_w)
    for i, grant_w in expected {
      history[i].push(Event {
        duration_ms: slice.duration_ms,
        demand_w: slice.demands_w[i],
        grant_w,
      })
    }

    over_w = expected.sum() - sustained_w
    if over_w > 0 {
      burst_mj -= over_w * slice.duration_ms
    } else {
      refill_mj = min(-over_w, Int(policy.burst.refill_w)) * slice.duration_ms
      burst_mj = min(burst_mj + refill_mj, policy.burst.capacity_j * 1000)
    }

    settled = arbiter.settle(slice)
    expect settled.grants_w.map(watts => Int(watts)) == expected
    expect (settled.limits.sustained_w, settled.limits.peak_w) == (sustained_w, peak_w)
    expect (settled.available_w, settled.open_w, settled.burst_left_mj)
      == (available_w, open_w, burst_mj)
    expect settled.burst_spent_w.map(watts => Int(watts)) == expected_spent
    expect expected_blame == settled.losses.filter_map(loss => {
      :load(index, _) = loss.cause else return none
      (Int(index), Int(loss.watts))
    })
  }
}
