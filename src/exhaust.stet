// How much air each hood needs, and how much of it the shared exhaust fan gives.
import ./controls { HoodControls }
import ./suite { Hood, LitersPerSecond, SashHeight }

// An area in square millimeters, times a speed in centimeters a second, counts in these parts.
const parts_per_liter = 100_000

pub data HoodFlow {
  is_in_use: Bool,
  minimum: LitersPerSecond,
  needed: LitersPerSecond,
  drawn: LitersPerSecond,
}

type Round = minimums | top_ups

pub fn HoodFlow.is_starved(self) -> Bool { @drawn < @needed }

// This works in cubic millimeters a second, so that it shares no conversion with the code.
spec fn is_enough(flow: Int, hood: Hood, sash_mm: Int) -> Bool {
  flow >= hood.min_exhaust
    and flow * 1_000_000 >= hood.width_mm * sash_mm * hood.face_velocity.units * 10
}

// Returns the least exhaust that meets both the hood's minimum and its face velocity.
fn needed_exhaust(hood: Hood, sash_mm: SashHeight) -> LitersPerSecond {
  claim is_enough(result, hood, sash_mm) and not is_enough(result - 1, hood, sash_mm)

  through_sash = (hood.width_mm * sash_mm * hood.face_velocity.units).ceil_div(parts_per_liter)
  max(hood.min_exhaust, LitersPerSecond(through_sash))
}

pub spec fn follows_controls(flows: [HoodFlow], hoods: [Hood], controls: [HoodControls]) -> Bool {
  flows.size == hoods.size and controls.size == hoods.size and every i, flow in flows {
    flow.is_in_use == controls[i].is_in_use
      and flow.minimum == hoods[i].min_exhaust
      and is_enough(flow.needed, hoods[i], controls[i].sash_mm)
      and not is_enough(flow.needed - 1, hoods[i], controls[i].sash_mm)
  }
}

pub spec fn serves_in_use_first(flows: [HoodFlow]) -> Bool {
  every short in flows {
    if short.is_in_use and short.drawn < short.needed {
      every other in flows { other.is_in_use or other.drawn == 0 }
    }
  }
}

// Among hoods in use, and among idle ones, none is topped up until all have their minimums.
pub spec fn serves_minimums_first(flows: [HoodFlow]) -> Bool {
  every short in flows {
    if short.drawn < short.minimum {
      every other in flows {
        other.is_in_use != short.is_in_use or other.drawn <= other.minimum
      }
    }
  }
}

// Among hoods in use, and among idle ones, none gets anything until the earlier ones have their
// minimums, and none is topped up until the earlier ones have enough.
pub spec fn serves_in_order(flows: [HoodFlow]) -> Bool {
  every j, later in flows {
    every i in 0..j {
      if flows[i].is_in_use == later.is_in_use and flows[i].drawn < flows[i].needed {
        later.drawn <= if flows[i].drawn < flows[i].minimum { 0 } else { later.minimum }
      }
    }
  }
}

spec fn total_drawn(flows: [HoodFlow]) -> Int { flows.sum(flow => Int(flow.drawn)) }

// No hood gets more than it needs, the fan isn't overdrawn, and a hood is only short if the fan has
// nothing left.
pub spec fn uses_capacity_well(flows: [HoodFlow], capacity: Int) -> Bool {
  total = total_drawn(flows)
  total <= capacity and every flow in flows {
    flow.drawn == flow.needed or (flow.drawn < flow.needed and total == capacity)
  }
}

// What the fan has to cover before the hoods in use, or the idle ones, can all have their minimums.
spec fn owed(flow: HoodFlow, is_in_use: Bool) -> Int {
  if flow.is_in_use == is_in_use { flow.minimum } else if flow.is_in_use { flow.needed } else { 0 }
}

// Fumes build up in a hood that is below its minimum, so that only happens if the fan is too small.
pub spec fn keeps_minimums(flows: [HoodFlow], capacity: Int) -> Bool {
  every short in flows {
    if short.drawn < short.minimum { capacity < flows.sum(flow => owed(flow, short.is_in_use)) }
  }
}

// While a hood is below its minimum, it draws less than it's owed, and no other draws more.
proof fn draws_less_than_owed(flows: [HoodFlow], at: Int) {
  require 0 <= at < flows.size
  require every flow in flows { max(flow.drawn, flow.minimum) <= flow.needed }
  require serves_in_use_first(flows) and serves_minimums_first(flows)
  claim if flows[at].drawn < flows[at].minimum {
    total_drawn(flows) < flows.sum(flow => owed(flow, flows[at].is_in_use))
  }

  short = flows[at]
  if short.drawn < short.minimum {
    // The other hoods together draw no more than they're owed.
    sum_le(flows.without(at), flow => Int(flow.drawn), flow => owed(flow, short.is_in_use))

    // Adding this one to what is drawn...
    sum_without(flows, at, flow => Int(flow.drawn))

    // ...adds less than it does to what is owed.
    sum_without(flows, at, flow => owed(flow, short.is_in_use))
  }
}

// The hoods in use have both rounds before the idle ones have either, since no idle hood may draw
// while one in use is short.
pub fn share(capacity: LitersPerSecond, hoods: [Hood], controls: [HoodControls]) -> List<HoodFlow> {
  require controls.size == hoods.size
  claim follows_controls(result, hoods, controls)
  claim serves_in_use_first(result)
  claim serves_minimums_first(result)
  claim serves_in_order(result)
  claim uses_capacity_well(result, capacity)
  claim keeps_minimums(result, capacity)

  var flows = List.filled_by(hoods.size, i => HoodFlow {
    is_in_use: controls[i].is_in_use,
    minimum: hoods[i].min_exhaust,
    needed: needed_exhaust(hoods[i], controls[i].sash_mm),
    drawn: 0,
  })

  var spare = capacity
  serve(edit flows, edit spare, :minimums, is_in_use: true)
  serve(edit flows, edit spare, :top_ups, is_in_use: true)
  serve(edit flows, edit spare, :minimums, is_in_use: false)
  serve(edit flows, edit spare, :top_ups, is_in_use: false)
  prove every i, short in flows {
    if short.drawn < short.minimum { capacity < flows.sum(flow => owed(flow, short.is_in_use)) }
  } by {
    draws_less_than_owed(flows, i)
  }

  flows
}

// What a hood draws once this round has served it in full.
fn HoodFlow.goal(self, round: Round) -> LitersPerSecond {
  match round {
    :minimums => @minimum
    :top_ups => @needed
  }
}

// Gives what is spare to the hoods that are in use, or to those that aren't, in the suite's order.
fn serve(edit flows: List<HoodFlow>, edit spare: LitersPerSecond, round: Round, is_in_use: Bool) {
  proved require every flow in flows {
    flow.is_in_use != is_in_use or flow.drawn <= flow.goal(round)
  }

  claim flows.size == old flows.size and spare <= old spare
  claim total_drawn(flows) + spare == total_drawn(old flows) + old spare
  claim every i, flow in flows {
    was_served((old flows)[i], flow, round, is_in_use, old spare, spare)
  }

  // No hood gets anything in this round until the earlier ones have been served in full.
  claim every j, later in flows {
    every i in 0..j {
      if flows[i].is_in_use == is_in_use and flows[i].drawn < flows[i].goal(round) {
        later == (old flows)[j]
      }
    }
  }

  for edit flow in flows {
    if flow.is_in_use == is_in_use {
      given = min(flow.goal(round) - flow.drawn, spare)
      flow.drawn += given
      spare -= given
    }
  }
}

// What one pass of `serve` does to a hood, given what was spare at its start and what is left.
spec fn was_served(
  was: HoodFlow,
  now: HoodFlow,
  round: Round,
  is_in_use: Bool,
  spare: Int,
  left: Int,
) -> Bool {
  if was.is_in_use != is_in_use { return now == was }
  now == HoodFlow { ..was, drawn: now.drawn }
    and was.drawn <= now.drawn <= min(Int(now.goal(round)), was.drawn + spare)
    and (now.drawn == now.goal(round) or left == 0)
}
