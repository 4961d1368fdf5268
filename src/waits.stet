// Tracks how long a load has been kept waiting, which makes it more urgent.
import ./history { Turn }
import ./loads { Load, level_covering }
import ./units { Millis, SliceMs, Watts }

pub type Wait {
  pub readonly waited_ms: Millis = 0,
  // How long it has been served in full since it last had to wait.
  pub readonly served_ms: Millis = 0,
}

pub fn Wait.new() -> Wait { Wait {} }

// Returns the load's priority, with what its wait has added. A load that asks for nothing isn't
// urgent, even if it was still waiting in the slice before.
pub fn Wait.priority(self, load: Load, demand_w: Watts) -> Int {
  claim result >= load.priority
  claim result <= (load.urgency?.up_to else load.priority)

  if demand_w == 0 { return load.priority }
  urgency = load.urgency else return load.priority
  load.priority + min(@waited_ms / urgency.every_ms, Int(urgency.up_to) - load.priority)
}

// Returns the wait as a slice leaves it. A load keeps its urgency until it has been served in full
// for a whole turn, or else it would lose the power one slice after it had won it.
pub fn Wait.after(self, load: Load, demand_w: Watts, grant_w: Watts, duration_ms: SliceMs) -> Wait {
  if demand_w == 0 { return Wait {} }
  if grant_w < level_covering(load.steps_w, demand_w) {
    return Wait { waited_ms: @waited_ms + duration_ms }
  }

  served_ms = @served_ms + duration_ms
  if served_ms >= turn_ms(load) { Wait {} } else { Wait { ..self, served_ms } }
}

// A turn is the load's minimum run, or with none, as long as it waits for one point of priority.
fn turn_ms(load: Load) -> Millis {
  if load.min_run_ms > 0 { load.min_run_ms } else { load.urgency?.every_ms else 0 }
}

// Whether this is load `i`'s wait, going by its demands and grants so far.
pub spec fn Wait.agrees_with(self, past: [Turn], i: Int, load: Load) -> Bool {
  @waited_ms == history.waited_ms(past, i, load)
    and (@waited_ms == 0 or @served_ms == history.served_ms(past, i, load))
}
