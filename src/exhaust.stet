// How much air each hood needs, and how much of it the shared exhaust fan gives. The rules that
// this has to keep are in exhaust/rules.stet, and the steps that prove them in exhaust/steps.stet.
part exhaust/rules, exhaust/steps

import ./controls { HoodControls }
import ./suite { Hood, LitersPerSecond, SashHeight }

// An area in square millimeters, times a speed in centimeters a second, counts in these parts.
const parts_per_liter = 100_000

pub data HoodFlow {
  is_in_use: Bool,
  minimum: LitersPerSecond,
  needed: LitersPerSecond,
  drawn: LitersPerSecond,
}

type Round = minimums | top_ups

pub fn HoodFlow.is_starved(self) -> Bool { @drawn < @needed }

// The hoods in use have both rounds before the idle ones have either, since no idle hood may draw
// while one in use is short.
pub fn share(capacity: LitersPerSecond, hoods: [Hood], controls: [HoodControls]) -> List<HoodFlow> {
  require controls.size == hoods.size
  claim follows_controls(result, hoods, controls)
  claim serves_in_use_first(result)
  claim serves_minimums_first(result)
  claim serves_in_order(result)
  claim uses_capacity_well(result, capacity)
  claim keeps_minimums(result, capacity)

  var flows = List.filled_by(hoods.size, i => HoodFlow {
    is_in_use: controls[i].is_in_use,
    minimum: hoods[i].min_exhaust,
    needed: needed_exhaust(hoods[i], controls[i].sash_mm),
    drawn: 0,
  })

  var spare = capacity
  serve(edit flows, edit spare, :minimums, is_in_use: true)
  serve(edit flows, edit spare, :top_ups, is_in_use: true)
  serve(edit flows, edit spare, :minimums, is_in_use: false)
  serve(edit flows, edit spare, :top_ups, is_in_use: false)
  proof draws_less_than_owed(flows)  // This is for `keeps_minimums`.
  flows
}

// Returns the least exhaust that meets both the hood's minimum and its face velocity.
fn needed_exhaust(hood: Hood, sash_mm: SashHeight) -> LitersPerSecond {
  claim is_enough(result, hood, sash_mm) and not is_enough(result - 1, hood, sash_mm)

  through_sash = (hood.width_mm * sash_mm * hood.face_velocity.units).ceil_div(parts_per_liter)
  max(hood.min_exhaust, LitersPerSecond(through_sash))
}

// Gives what is spare to the hoods that are in use, or to those that aren't, in the suite's order.
fn serve(edit flows: List<HoodFlow>, edit spare: LitersPerSecond, round: Round, is_in_use: Bool) {
  proved require every flow in flows {
    flow.is_in_use != is_in_use or flow.drawn <= flow.goal(round)
  }

  claim flows.size == old flows.size and spare <= old spare
  claim total_drawn(flows) + spare == total_drawn(old flows) + old spare
  claim every i, flow in flows {
    was_served((old flows)[i], flow, round, is_in_use, old spare, spare)
  }

  // No hood gets anything in this round until the earlier ones have been served in full.
  claim every j, later in flows {
    every i in 0..j {
      if flows[i].is_in_use == is_in_use and flows[i].drawn < flows[i].goal(round) {
        later == (old flows)[j]
      }
    }
  }

  for edit flow in flows {
    if flow.is_in_use == is_in_use {
      given = min(flow.goal(round) - flow.drawn, spare)
      flow.drawn += given
      spare -= given
    }
  }
}

// What a hood draws once this round has served it in full.
fn HoodFlow.goal(self, round: Round) -> LitersPerSecond {
  match round {
    :minimums => @minimum
    :top_ups => @needed
  }
}
