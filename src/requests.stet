// What the loads ask of one slice, and what the battery can give them. The code and the claims that
// share a slice's power all use these words:
//
// - A load's *demand* is the power that it asks for. It's *short* if it gets less.
// - Its *request* says what it *wants*, once its steps, minimum run, rest and delay are counted.
// - Its *grant* is what it gets. That's always a *level*, which is off or one of its steps, if it
//   has any.
// - A *protected* load is an essential load that asks for power.
// - A minimum run *keeps* a load up.
// - A step-up delay *holds* a load down. A load is *delayed* for as long as its delay runs, and
//   *held* while that leaves it below the level that covers its demand.
// - When delays *give way*, the held essential loads are *raised*. So `held_requests` and
//   `held_grants` are those of all the loads if no delay gives way, and `raised_requests` and
//   `raised_grants` are those once they have.
import ./loads { Class, level_covering }
import ./units { Watts }

// What one load asks of one slice.
pub data Request {
  class: Class,
  steps_w: [Watts],
  priority: Int,
  demand_w: Watts,
  wanted_w: Watts,  // The level that it runs at if there's enough power.
  kept_w: Watts,    // How much of that a minimum run puts ahead of the other non-essential loads.
}

pub fn Request.is_protected(self) -> Bool { @class == :essential and @demand_w > 0 }

// Only a delay makes a load want some power, but less than the level that covers its demand.
pub fn Request.is_held_essential(self) -> Bool {
  @class == :essential
    and not @steps_w.is_empty()
    and 0 < @wanted_w < @demand_w
    and @wanted_w < level_covering(@steps_w, @demand_w)
}

pub data Supply { sustained_w: Watts, open_w: Watts, available_w: Watts }
