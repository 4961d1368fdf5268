import random
import ./battery { OutsideTables }
import ./burst { Burst }
import ./fixtures { car, random_car, random_delayed_car, random_drive, second, steering }
import ./loads { Class, Urgency }

fn heater() -> Load {
  Load { name: "heater", class: :comfort, priority: 5, steps_w: [20, 40] }
}

fn Arbiter.grants(edit self, take demands_w: List<Watts>, charge: Percent = 100) -> List<Watts> {
  @settle(second(demands_w, charge)).grants_w
}

test "a burst carries the driver for a while, and steering throughout" {
  var arbiter = Arbiter.new(car([steering()], Burst { capacity_j: 70, refill_w: 5 }), 5000)
  expect arbiter.settle(second([200, 10])) == Settlement {
    start_ms: 5000,
    limits: Limits { sustained_w: 100, peak_w: 150 },
    available_w: 150,
    open_w: 150,
    grants_w: [140, 10],
    burst_before_mj: 70_000,
    burst_left_mj: 20_000,
    burst_spent_w: [40, 10],
    losses: [
      Loss { cause: :battery_limit, watts: 50 },
      Loss { cause: :load(1, :essential), watts: 10 },
    ],
  }

  expect arbiter.grants([200, 10]) == [110, 10]
  expect arbiter.grants([200, 10]) == [90, 10]
  expect arbiter.grants([0, 10]) == [0, 10]
  expect arbiter.grants([200, 10]) == [95, 10]
}

test "a taper fades the driver's burst, and the reserve is left for steering" {
  burst = Burst { capacity_j: 100, refill_w: 0, reserve_j: 60, taper_ms: 2000 }
  var arbiter = Arbiter.new(car([steering()], burst))
  for watts in [120, 110, 105, 102, 101, 101, 100] { expect arbiter.grants([200, 0]) == [watts, 0] }
  for watts in [150, 111, 100] { expect arbiter.grants([200, 200]) == [0, watts] }
}

test "the open power cuts a minimum run short, and the rest follows" {
  pump = Load {
    name: "pump",
    class: each(Class.normal, Class.essential),
    priority: 0,
    steps_w: [120],
    min_run_ms: 9000,
    min_rest_ms: 2000,
  }

  var arbiter = Arbiter.new(car([pump], Burst { capacity_j: 100, refill_w: 50, reserve_j: 60 }))
  expect arbiter.grants([0, 120]) == [0, 120]
  for watts in [120, 0] { expect arbiter.grants([0, 0]) == [0, watts] }
  for watts in [0, 120] { expect arbiter.grants([0, 120]) == [0, watts] }
}

test "a load with steps gets the one that covers its demand" {
  var arbiter = Arbiter.new(car([heater()]))
  expect arbiter.grants([0, 21]) == [0, 40]
  expect arbiter.grants([70, 21]) == [70, 20]
  expect arbiter.grants([0, 99]) == [0, 40]
}

test "an essential load that asks for more than its top step is short" {
  var arbiter = Arbiter.new(car([Load { ..steering(), steps_w: [10] }, heater()]))
  expect arbiter.grants([0, 7, 20]) == [0, 10, 20]
  expect arbiter.grants([0, 11, 20]) == [0, 10, 0]
}

test "a slice outside the tables changes nothing" {
  var arbiter = Arbiter.new(car([]))
  expect arbiter.settle(Slice { ..second([9]), temperature: 41 }) fails OutsideTables.temperature(
    41
  )
  expect arbiter.now_ms == 0
}

test "a load stays off for its minimum rest, whatever switched it off" {
  var arbiter = Arbiter.new(car([Load { ..heater(), min_rest_ms: each(2001, 3000) }]))
  expect arbiter.grants([0, 20]) == [0, 20]
  expect arbiter.grants(each([100, 20], [0, 0]))[1] == 0
  for watts in [0, 0, 20] { expect arbiter.grants([0, 20]) == [0, watts] }
}

test "an essential load rests too, and comfort gets nothing while it asks" {
  var arbiter = Arbiter.new(car([Load { ..steering(), min_rest_ms: 2000 }, heater()]))
  expect arbiter.grants([5, 10, 20]) == [5, 10, 20]
  expect arbiter.grants([5, 0, 20]) == [5, 0, 20]
  expect arbiter.grants([5, 10, 20]) == [5, 0, 0]
  expect arbiter.grants([5, 10, 20]) == [5, 10, 20]
}

test "a minimum run keeps the lowest step against a higher priority" {
  var arbiter = Arbiter.new(car([Load { ..heater(), min_run_ms: 3000 }]))
  expect arbiter.grants([0, 40]) == [0, 40]
  for grants in [[80, 20], [80, 20], [100, 0]] { expect arbiter.grants([100, 40]) == grants }
}

test "a minimum run outlasts the demand" {
  var arbiter = Arbiter.new(car([Load { ..heater(), min_run_ms: 2000 }]))
  expect arbiter.grants([0, 40]) == [0, 40]
  for watts in [20, 0] { expect arbiter.grants([0, 0]) == [0, watts] }
}

test "with no steps, a minimum run keeps its starting level, and ends with the demand" {
  var arbiter = Arbiter.new(car([Load { ..heater(), steps_w: [], min_run_ms: 9000 }]))
  expect arbiter.grants([0, 7]) == [0, 7]
  expect arbiter.grants([100, 9]) == [93, 7]
  expect arbiter.grants([100, 0]) == [100, 0]
  expect arbiter.grants([100, 9]) == [100, 0]
}

test "each run of a load with no steps has its own starting level" {
  var arbiter = Arbiter.new(car([Load { ..heater(), steps_w: [], min_run_ms: 2000 }]))
  for watts in [30, 5, 20] {
    expect arbiter.grants([100 - watts, 40]) == [100 - watts, watts]
    for kept_w in [watts, 0] { expect arbiter.grants([100, 40]) == [100 - kept_w, kept_w] }
  }
}

test "an essential load or the battery cuts a minimum run short, and the rest follows" {
  var arbiter =
    Arbiter.new(car([steering(), Load { ..heater(), min_run_ms: 9000, min_rest_ms: 2000 }]))
  expect arbiter.grants([0, 0, 20]) == [0, 0, 20]
  (steering_w, charge): (Watts, Percent) = each((81, 100), (0, 19))
  expect arbiter.grants([0, steering_w, 20], charge) == [0, steering_w, 0]
  for watts in [0, 20] { expect arbiter.grants([0, 0, 20]) == [0, 0, watts] }
}

test "an idle essential load gives way to one that asks, and then rests" {
  cooling = Load {
    name: "cooling",
    class: :essential,
    priority: 99,
    steps_w: [50],
    min_run_ms: 9000,
    min_rest_ms: 2000,
  }

  var arbiter = Arbiter.new(car([cooling, steering()]))
  expect arbiter.grants([0, 50, 60]) == [0, 50, 50]
  expect arbiter.grants([100, 0, 50]) == [0, 50, 50]
  expect arbiter.grants([100, 0, 51]) == [49, 0, 51]
  for watts in [0, 50] { expect arbiter.grants([0, 50, 0]) == [0, watts, 0] }
}

// It passes the driver's priority of 10 once it has waited 3 s.
fn urgent_heater() -> Load {
  Load { ..heater(), urgency: Urgency { every_ms: 500, up_to: 11 } }
}

test "a load that's kept waiting gets a turn as long as its minimum run" {
  var arbiter = Arbiter.new(car([Load { ..urgent_heater(), min_run_ms: 2000 }]))
  for watts in [0, 0, 0, 40, 40, 0, 0, 0, 40] {
    expect arbiter.grants([100, 40]) == [100 - watts, watts]
  }
}

// It has no minimum run, and passes the driver once it has waited for `every_ms`.
fn patient_heater(every_ms: Int) -> Load {
  Load { ..heater(), priority: 10, urgency: Urgency { every_ms, up_to: 11 } }
}

test "with no minimum run, a turn lasts for every_ms, to the end of a slice" {
  var arbiter = Arbiter.new(car([patient_heater(each(1001, 2000))]))
  for watts in [0, 0, 40, 40, 0, 0, 40, 40, 0] { expect arbiter.grants([100, 40])[1] == watts }
}

test "a turn that's broken starts again, and one whose demand stops is over" {
  var arbiter = Arbiter.new(car([patient_heater(2000)]))
  for watts in [0, 0, 40] { expect arbiter.grants([100, 40])[1] == watts }
  expect arbiter.grants([100, 40], charge: 30) == [10, 20]
  for watts in [40, 40, 0, 0, 40] { expect arbiter.grants([100, 40])[1] == watts }
  expect arbiter.grants([100, 0]) == [100, 0]
  expect arbiter.grants([100, 40]) == [100, 0]
}

test "a minimum run that's shorter than every_ms still sets the turn" {
  var arbiter = Arbiter.new(car([Load { ..patient_heater(2000), min_run_ms: 1 }]))
  for watts in [0, 0, 40, 0, 0, 40] { expect arbiter.grants([100, 40])[1] == watts }
}

test "a load on a lower step than it wants is still waiting" {
  var arbiter = Arbiter.new(car([urgent_heater()]))
  for watts in [20, 20, 20, 40, 20] { expect arbiter.grants([80, 40])[1] == watts }
}

test "a wait is forgotten when the demand stops" {
  var arbiter = Arbiter.new(car([urgent_heater()]))
  for watts in [40, 40, 0, 40, 40, 40] { expect arbiter.grants([100, watts]) == [100, 0] }
  expect arbiter.grants([100, 40]) == [60, 40]
}

test "a load that only runs on for its minimum run has no urgency" {
  cooling = Load {
    ..urgent_heater(),
    name: "cooling",
    class: :essential,
    priority: -1,
    min_run_ms: 9000,
  }

  var arbiter = Arbiter.new(car([steering(), cooling]))
  expect arbiter.grants([0, 80, 40]) == [0, 80, 20]
  expect arbiter.grants([0, 100, 0]) == [0, 100, 0]

  // It goes behind another idle load too, where only priority can decide.
  arbiter = Arbiter.new(car([Load { ..steering(), steps_w: [80], min_run_ms: 9000 }, cooling]))
  expect arbiter.grants([0, 80, 40]) == [0, 80, 20]
  expect arbiter.grants([0, 0, 0], charge: 80) == [0, 80, 0]
}

test "urgency stops at its cap, and never passes an essential load" {
  capped = Load { ..heater(), urgency: Urgency { every_ms: 1, up_to: 10 } }
  var arbiter = Arbiter.new(car([steering(), capped]))
  demands: List<Watts> = each([100, 0, 40], [0, 100, 40])
  for _ in 0..20 { expect arbiter.grants(demands)[2] == 0 }
}

fn delayed_heater(step_up_delay_ms: Int) -> Load {
  Load { ..heater(), steps_w: [10, 20, 40], step_up_delay_ms }
}

test "a load that has moved down stays down for its delay, to the end of a slice" {
  var arbiter = Arbiter.new(car([delayed_heater(each(2001, 3000))]), each(0, -5000))
  for watts in [10, 20, 40] { expect arbiter.grants([0, watts]) == [0, watts] }
  expect arbiter.grants(each([80, 40], [0, 20]))[1] == 20
  for watts in [20, 20, 40] { expect arbiter.grants([0, 40]) == [0, watts] }
}

test "even the longest delay lets a load move down, go off and start on any step" {
  var arbiter = Arbiter.new(car([delayed_heater(Int.max_value())]), 1_700_000_000_000)
  for watts in [40, 20, 20, 10, 0, 20, 40] { expect arbiter.grants([0, watts]) == [0, watts] }
}

test "idling through a minimum run begins a delay" {
  var arbiter = Arbiter.new(car([Load { ..delayed_heater(2000), min_run_ms: 9000 }]))
  expect arbiter.grants([0, 40]) == [0, 40]
  expect arbiter.grants([0, 0]) == [0, 10]
  for watts in [10, 40] { expect arbiter.grants([0, 40]) == [0, watts] }
}

test "what a held load leaves goes to the loads behind it" {
  var arbiter = Arbiter.new(car([Load { ..delayed_heater(2000), priority: 99 }]))
  for watts in [40, 10] { expect arbiter.grants([100, watts]) == [100 - watts, watts] }
  for watts in [10, 40] { expect arbiter.grants([100, 40]) == [100 - watts, watts] }
}

fn delayed_cooling() -> Load {
  Load { ..delayed_heater(4000), name: "cooling", class: :essential }
}

// Every load but the driver's has just moved down to 10 W, if it has a delay, and is off if not.
fn moved_down(others: List<Load>, burst: Burst = Burst { capacity_j: 0, refill_w: 0 }) -> Arbiter {
  policy = car(others, burst)
  var arbiter = Arbiter.new(policy)
  for watts in [20, 10] {
    _ = arbiter.grants(
      policy.loads.map(load => Watts(if load.step_up_delay_ms > 0 { watts } else { 0 }))
    )
  }

  arbiter
}

test "an essential load is held while what it leaves is unused, and comfort gets nothing" {
  var arbiter = moved_down([delayed_cooling(), heater()])
  for drive_w in [0, 30, 60] { expect arbiter.grants([drive_w, 40, 20]) == [drive_w, 10, 0] }
  expect arbiter.grants([30, 40, 20]) == [30, 40, 20]
}

test "an essential load's delay gives way before the driver gets a watt that it left" {
  var arbiter = moved_down([delayed_cooling()])
  expect arbiter.grants([each(61, 200), 40]) == [60, 40]
}

test "a delay that gave way still ends when it would have" {
  var arbiter = moved_down([delayed_cooling()])
  expect arbiter.grants([100, 20]) == [80, 20]
  for watts in [20, 20, 40] { expect arbiter.grants([0, 40]) == [0, watts] }
}

test "an essential load's delay gives way before an idle load gets what it left" {
  pump = Load { ..steering(), steps_w: [70], min_run_ms: 9000 }
  var arbiter = moved_down([delayed_cooling(), pump])
  expect arbiter.grants([0, 40, 70]) == [0, 10, 70]
  expect arbiter.grants([0, 40, 0]) == [0, 40, 0]
}

test "giving way takes nothing from an essential load that asks, even one of lower rank" {
  var arbiter = moved_down([delayed_cooling(), steering()])
  expect arbiter.grants([100, 40, 81]) == [9, 10, 81]
  expect arbiter.grants([100, 40, 70]) == [10, 20, 70]
}

test "an untouched reserve doesn't let the driver have the open power that a held load left" {
  var arbiter =
    moved_down([delayed_cooling()], Burst { capacity_j: 99, refill_w: 0, reserve_j: 99 })
  expect arbiter.grants([0, 40], charge: 30) == [0, 10]
  expect arbiter.grants([100, 40]) == [60, 40]
}

test "the unused power has to cover what all of the held essential loads leave" {
  var arbiter = moved_down([delayed_cooling(), Load { ..delayed_cooling(), name: "pump" }])
  expect arbiter.grants([20, 40, 40]) == [20, 10, 10]
  expect arbiter.grants([21, 40, 40]) == [20, 40, 40]
}

test "a held load that could use the driver's power ends the hold, but rank says who moves up" {
  pump = Load { ..delayed_cooling(), name: "pump" }
  var arbiter = moved_down([delayed_cooling(), pump])
  expect arbiter.grants([20, 20, 40], charge: 55) == [15, 20, 20]

  // With no middle step the pump stays down, and the driver isn't cut after all.
  arbiter = moved_down([delayed_cooling(), Load { ..pump, steps_w: [10, 40] }])
  expect arbiter.grants([20, 20, 40], charge: 55) == [20, 20, 10]
}

// A random car's timers all end on a slice's edge. It has no burst here, since what the allowance
// can pay for does depend on a slice's length.
test "cutting the slices finer changes no grant" (seed: u32) {
  var rng = random.new(seed)
  drawn = if each(false, true) { random_delayed_car(edit rng) } else { random_car(edit rng) }
  policy = Policy { ..drawn, burst: Burst { capacity_j: 0, refill_w: 0 } }
  var coarse = Arbiter.new(policy), fine = Arbiter.new(policy)
  for slice in random_drive(edit rng, policy) {
    for _ in 0..slice.duration_ms / 100 {
      expected = coarse.settle(Slice { ..slice, duration_ms: 100 }).grants_w
      first_ms = 1 + rng.below(99)
      for duration_ms in [first_ms, 100 - first_ms] {
        expect fine.settle(Slice { ..slice, duration_ms }).grants_w == expected
      }
    }
  }
}
