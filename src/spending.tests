import ./arbiter { Arbiter }
import ./burst { Burst }
import ./fixtures { car, second, steering }
import ./loads { Load, Urgency }

const roomy = Burst { capacity_j: 1000, refill_w: 10 }

fn Arbiter.spent(edit self, take demands_w: List<Watts>) -> List<Watts> {
  @settle(second(demands_w)).burst_spent_w
}

test "the driver spends what it would alone, and the lowest ranked loads the rest" {
  heater = Load { name: "heater", class: :comfort, priority: 20 }
  fan = Load { name: "fan", class: :normal, priority: 1 }
  var arbiter = Arbiter.new(car([steering(), heater, fan], roomy))
  expect arbiter.spent([70, 10, 10, 10]) == [0, 0, 0, 0]
  expect arbiter.spent([75, 10, 10, 10]) == [0, 0, 0, 5]
  expect arbiter.spent([85, 10, 10, 10]) == [0, 0, 5, 10]
  expect arbiter.spent([110, 10, 10, 10]) == [10, 10, 10, 10]
  expect arbiter.spent([110, 0, 0, 0]) == [10, 0, 0, 0]
  expect arbiter.spent([0, 120, 0, 0]) == [0, 20, 0, 0]
}

test "a load's urgency counts toward its rank" {
  pump = Load { name: "pump", class: :normal, priority: 5 }
  fan = Load {
    name: "fan",
    class: :normal,
    priority: 1,
    urgency: Urgency { every_ms: 200, up_to: 6 },
  }

  var arbiter = Arbiter.new(car([pump, fan], roomy))
  expect arbiter.spent([0, 70, 90]) == [0, 0, 50]
  expect arbiter.spent([0, 70, 90]) == [0, 50, 0]
}
