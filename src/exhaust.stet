// How much air each hood needs, and how much of it the shared exhaust fan gives.
import ./controls { HoodControls }
import ./suite { Hood, LitersPerSecond, SashHeight }

// An area in square millimeters, times a speed in centimeters a second, counts in these parts.
const parts_per_liter = 100_000

pub data HoodFlow { is_in_use: Bool, needed: LitersPerSecond, drawn: LitersPerSecond }

pub fn HoodFlow.is_starved(self) -> Bool { @drawn < @needed }

// This works in cubic millimeters a second, so that it shares no conversion with the code.
spec fn is_enough(flow: Int, hood: Hood, sash_mm: Int) -> Bool {
  flow >= hood.min_exhaust
    and flow * 1_000_000 >= hood.width_mm * sash_mm * hood.face_velocity.units * 10
}

// Returns the least exhaust that meets both the hood's minimum and its face velocity.
fn needed_exhaust(hood: Hood, sash_mm: SashHeight) -> LitersPerSecond {
  claim is_enough(result, hood, sash_mm) and not is_enough(result - 1, hood, sash_mm)

  through_sash = (hood.width_mm * sash_mm * hood.face_velocity.units).ceil_div(parts_per_liter)
  max(hood.min_exhaust, LitersPerSecond(through_sash))
}

pub spec fn follows_controls(flows: [HoodFlow], hoods: [Hood], controls: [HoodControls]) -> Bool {
  flows.size == hoods.size and controls.size == hoods.size and every i, flow in flows {
    flow.is_in_use == controls[i].is_in_use
      and is_enough(flow.needed, hoods[i], controls[i].sash_mm)
      and not is_enough(flow.needed - 1, hoods[i], controls[i].sash_mm)
  }
}

pub spec fn serves_in_use_first(flows: [HoodFlow]) -> Bool {
  every short in flows {
    if short.is_in_use and short.drawn < short.needed {
      every other in flows { other.is_in_use or other.drawn == 0 }
    }
  }
}

// Among hoods in use, and among idle ones, none gets anything until the earlier ones have enough.
pub spec fn serves_in_order(flows: [HoodFlow]) -> Bool {
  every j, later in flows {
    every i in 0..j {
      if flows[i].is_in_use == later.is_in_use and flows[i].drawn < flows[i].needed {
        later.drawn == 0
      }
    }
  }
}

spec fn total_drawn(flows: [HoodFlow]) -> Int { flows.sum(flow => Int(flow.drawn)) }

// No hood gets more than it needs, the fan isn't overdrawn, and a hood is only short if the fan has
// nothing left.
pub spec fn uses_capacity_well(flows: [HoodFlow], capacity: Int) -> Bool {
  total = total_drawn(flows)
  total <= capacity and every flow in flows {
    flow.drawn == flow.needed or (flow.drawn < flow.needed and total == capacity)
  }
}

// Serves the hoods that are in use and then the idle ones, each in the suite's order.
pub fn share(capacity: LitersPerSecond, hoods: [Hood], controls: [HoodControls]) -> List<HoodFlow> {
  require controls.size == hoods.size
  claim follows_controls(result, hoods, controls)
  claim serves_in_use_first(result)
  claim serves_in_order(result)
  claim uses_capacity_well(result, capacity)

  var flows = List.filled_by(hoods.size, i => HoodFlow {
    is_in_use: controls[i].is_in_use,
    needed: needed_exhaust(hoods[i], controls[i].sash_mm),
    drawn: 0,
  })

  var spare = capacity
  serve(edit flows, edit spare, is_in_use: true)
  serve(edit flows, edit spare, is_in_use: false)
  flows
}

// Gives what is spare to the hoods that are in use, or to those that aren't.
fn serve(edit flows: List<HoodFlow>, edit spare: LitersPerSecond, is_in_use: Bool) {
  proved require every flow in flows { flow.is_in_use != is_in_use or flow.drawn == 0 }
  claim flows.size == old flows.size and spare <= old spare
  claim total_drawn(flows) + spare == total_drawn(old flows) + old spare
  claim if serves_in_order(old flows) { serves_in_order(flows) }
  claim every i, flow in flows {
    was_served((old flows)[i], flow, is_in_use, old spare, spare)
  }

  for edit flow in flows {
    if flow.is_in_use == is_in_use {
      flow.drawn = min(flow.needed, spare)
      spare -= flow.drawn
    }
  }
}

// What one pass of `serve` does to a hood, given what was spare at its start and what is left.
spec fn was_served(was: HoodFlow, now: HoodFlow, is_in_use: Bool, spare: Int, left: Int) -> Bool {
  if was.is_in_use != is_in_use { return now == was }
  now == HoodFlow { ..was, drawn: now.drawn }
    and now.drawn <= min(Int(now.needed), spare)
    and (now.drawn == now.needed or left == 0)
}
