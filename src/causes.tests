import ./arbiter { Arbiter }
import ./burst { Burst }
import ./fixtures { car, second, steering }
import ./loads { Class, Urgency }

fn Arbiter.losses(edit self, take demands_w: List<Watts>) -> List<(Cause, Int)> {
  @settle(second(demands_w)).losses.map(loss => (loss.cause, Int(loss.watts)))
}

fn fan(priority: i32) -> Load { Load { name: "fan", class: :normal, priority } }

test "a driver who gets everything has no losses" {
  expect Arbiter.new(car([fan(0)])).losses([100, 50]) == []
}

test "the tables, the allowance and a load each answer for their part" {
  var arbiter = Arbiter.new(car([steering()], Burst { capacity_j: 70, refill_w: 0 }))
  expect arbiter.losses([160, 5]) == [(:battery_limit, 10), (:load(1, :essential), 5)]
  expect arbiter.losses([160, 5])
    == [(:battery_limit, 10), (:burst_spent, 30), (:load(1, :essential), 5)]
  expect arbiter.losses([110, 0]) == [(:burst_spent, 10)]
}

test "the allowance answers for all above the open power, even if steering took more" {
  var arbiter = Arbiter.new(car([steering()], Burst { capacity_j: 70, refill_w: 0, reserve_j: 50 }))
  (steering_w, blamed_w): (Watts, Int) = each((5, 5), (140, 120))
  expect arbiter.losses([160, steering_w])
    == [(:battery_limit, 10), (:burst_spent, 30), (:load(1, :essential), blamed_w)]
}

test "the lowest ranked load is blamed first" {
  var arbiter = Arbiter.new(car([fan(30), Load { ..fan(20), name: "pump" }]))
  expect arbiter.losses([70, 20, 20]) == [(:load(2, :priority), 10)]
  expect arbiter.losses([85, 20, 20]) == [(:load(2, :priority), 20), (:load(1, :priority), 5)]
}

test "a load that wins a tie wins by priority" {
  var policy = car([fan(10)])
  policy.loads.reverse()
  expect Arbiter.new(policy).losses([20, 100]) == [(:load(0, :priority), 20)]
}

test "urgency and minimum runs are told apart" {
  load = Load { ..fan(9), min_run_ms: 5000, urgency: Urgency { every_ms: 500, up_to: 11 } }
  var waited = Arbiter.new(car([load])), running = Arbiter.new(car([load]))
  expect waited.losses([100, 20]) == [] and running.losses([0, 20]) == []
  expect waited.losses([100, 20]) == [(:load(1, :urgency), 20)]
  expect running.losses([100, 20]) == [(:load(1, :minimum_run), 20)]
}

test "a load whose demand has stopped isn't called urgent" {
  urgency = Urgency { every_ms: 500, up_to: 11 }
  var arbiter = Arbiter.new(car([Load { ..fan(9), steps_w: [20], min_run_ms: 5000, urgency }]))
  expect arbiter.losses([100, 20]) == []
  expect arbiter.losses([100, 20]) == [(:load(1, :urgency), 20)]
  expect arbiter.losses([100, 0]) == [(:load(1, :minimum_run), 20)]
}

test "a load that asks for nothing is named for its minimum run, whatever its rank" {
  load = Load { ..fan(20), class: each(Class.all), steps_w: [20], min_run_ms: 5000 }
  var arbiter = Arbiter.new(car([load]))
  expect arbiter.losses([0, 20]) == []
  expect arbiter.losses([100, 0]) == [(:load(1, :minimum_run), 20)]
}
