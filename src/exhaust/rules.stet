// The rules for sharing the exhaust, which `share` and the simulation claim.
part of exhaust

// This works in cubic millimeters a second, so that it shares no conversion with the code.
spec fn is_enough(flow: Int, hood: Hood, sash_mm: Int) -> Bool {
  flow >= hood.min_exhaust
    and flow * 1_000_000 >= hood.width_mm * sash_mm * hood.face_velocity.units * 10
}

pub spec fn follows_controls(flows: [HoodFlow], hoods: [Hood], controls: [HoodControls]) -> Bool {
  flows.size == hoods.size and controls.size == hoods.size and every i, flow in flows {
    flow.is_in_use == controls[i].is_in_use
      and flow.minimum == hoods[i].min_exhaust
      and is_enough(flow.needed, hoods[i], controls[i].sash_mm)
      and not is_enough(flow.needed - 1, hoods[i], controls[i].sash_mm)
  }
}

pub spec fn serves_in_use_first(flows: [HoodFlow]) -> Bool {
  every short in flows {
    if short.is_in_use and short.drawn < short.needed {
      every other in flows { other.is_in_use or other.drawn == 0 }
    }
  }
}

// Among hoods in use, and among idle ones, none is topped up until all have their minimums.
pub spec fn serves_minimums_first(flows: [HoodFlow]) -> Bool {
  every short in flows {
    if short.drawn < short.minimum {
      every other in flows {
        other.is_in_use != short.is_in_use or other.drawn <= other.minimum
      }
    }
  }
}

// Among hoods in use, and among idle ones, none gets anything until the earlier ones have their
// minimums, and none is topped up until the earlier ones have enough.
pub spec fn serves_in_order(flows: [HoodFlow]) -> Bool {
  every j, later in flows {
    every i in 0..j {
      if flows[i].is_in_use == later.is_in_use and flows[i].drawn < flows[i].needed {
        later.drawn <= if flows[i].drawn < flows[i].minimum { 0 } else { later.minimum }
      }
    }
  }
}

spec fn total_drawn(flows: [HoodFlow]) -> Int { flows.sum(flow => Int(flow.drawn)) }

// No hood gets more than it needs, the fan isn't overdrawn, and a hood is only short if the fan has
// nothing left.
pub spec fn uses_capacity_well(flows: [HoodFlow], capacity: Int) -> Bool {
  total = total_drawn(flows)
  total <= capacity and every flow in flows {
    flow.drawn == flow.needed or (flow.drawn < flow.needed and total == capacity)
  }
}

// Fumes build up in a hood that is below its minimum, so that only happens if the fan is too small.
pub spec fn keeps_minimums(flows: [HoodFlow], capacity: Int) -> Bool {
  every short in flows {
    if short.drawn < short.minimum { capacity < flows.sum(other => owed(other, short)) }
  }
}

// What the fan has to give `other` before `short` is sure of its minimum.
spec fn owed(other: HoodFlow, short: HoodFlow) -> Int {
  match (other.is_in_use, short.is_in_use) {
    (true, true) | (false, false) => other.minimum  // They get their minimums in the same round.
    (true, false) => other.needed  // A hood in use is served in full before an idle one.
    (false, true) => 0  // An idle hood waits for one in use.
  }
}
