// Finds the steady state of the supply valves and the leakage between rooms. Pressures here are in
// pascals, and flows in liters a second.
//
// Each valve holds its room at the setpoint if it can. If it can't, it stays at its limit, and the
// room's pressure moves until the leakage makes up the difference.
//
// That state is the one minimum of a convex function of the pressures. Each round of `solve` treats
// the openings as linear, with their conductances at the present pressures, and moves toward that
// network's solution. Such a step always lowers the function (it's Kachanov's method), where
// Newton's would swing back and forth at a doorway with almost no flow.
import ./network { Known, Link, pressure_in }
import ./suite { Space }

// The flow through one square centimeter at one pascal, for room air at a sharp-edged opening.
const orifice_coefficient = 0.0827

// Below this difference in pressure, flow is proportional to it and not to its square root.
const laminar_limit = 0.001

// The air that may be unaccounted for in the whole suite, for each pascal of its greatest pressure.
// It has to grow with the pressure because rounding errors do.
const flow_tolerance = 1e-6

// The error that may be left in a pressure. Balance alone doesn't give that, since the air in a
// tight room all but balances while its pressure is still pascals off.
const pressure_tolerance = 0.001

// Each round about halves the error, so this many more take balanced air down to rounding errors.
const refining_rounds = 40

// The slowest suite that a search has found, a row of 100 rooms, takes 381.
const max_rounds = 500

pub data Ducts { setpoint: F64, min_supply: F64, max_supply: F64, exhaust: F64 }
pub data Opening { from: Space, to: Space, area_cm2: F64 }

pub type Valve = holding | fully_open | at_minimum

pub data RoomAir { pressure: F64, supply: F64, valve: Valve }
pub data Airflow { rooms: List<RoomAir>, flows: List<F64> }

// Every room needs a chain of openings to the outside.
pub fn solve(rooms: [Ducts], openings: [Opening]) -> Airflow {
  claim result.rooms.size == rooms.size and result.flows.size == openings.size

  var pressures = rooms.map(room => room.setpoint), balanced_rounds = 0
  for _ in 0..max_rounds {
    flows = openings.map(opening => opening.conductance(pressures) * opening.drop(pressures))
    needed = supply_needed(rooms, openings, flows)
    air = List.filled_by(rooms.size, i => rooms[i].control(pressures[i], needed[i]))
    links = openings.map(opening => opening.link(pressures))
    unaccounted = unaccounted_air(air, needed)
    if is_balanced(unaccounted, pressures) {
      // Rounding errors can keep the estimate over the tolerance, so refining has to end without
      // it. Valves may run out one after another, which takes a round for each room.
      balanced_rounds += 1
      is_refined = balanced_rounds > refining_rounds + rooms.size
      if is_refined or pressure_error(unaccounted, rooms.size, links) <= pressure_tolerance {
        return Airflow { rooms: air, flows }
      }
    }

    advance(edit pressures, rooms, air.map(room => room.valve), links)
  }

  panic("the airflow didn't settle")
}

fn Opening.drop(self, pressures: [F64]) -> F64 {
  pressure_in(@from, pressures) - pressure_in(@to, pressures)
}

fn Opening.conductance(self, pressures: [F64]) -> F64 {
  orifice_coefficient * @area_cm2 / max(@drop(pressures).abs(), laminar_limit).sqrt()
}

fn Opening.link(self, pressures: [F64]) -> Link {
  Link { from: @from, to: @to, conductance: @conductance(pressures) }
}

// Returns the supply that would replace all the air that each room loses.
fn supply_needed(rooms: [Ducts], openings: [Opening], flows: [F64]) -> List<F64> {
  var needed = rooms.map(room => room.exhaust)
  for i, opening in openings {
    if opening.from is :room(room) { needed[room] += flows[i] }
    if opening.to is :room(room) { needed[room] -= flows[i] }
  }

  needed
}

// Says what a room's controller does at this pressure.
fn Ducts.control(self, pressure: F64, needed: F64) -> RoomAir {
  if pressure < @setpoint or (pressure == @setpoint and needed > @max_supply) {
    RoomAir { pressure, supply: @max_supply, valve: :fully_open }
  } else if pressure > @setpoint or needed < @min_supply {
    RoomAir { pressure, supply: @min_supply, valve: :at_minimum }
  } else {
    RoomAir { pressure, supply: needed, valve: :holding }
  }
}

fn unaccounted_air(rooms: [RoomAir], needed: [F64]) -> F64 {
  var unaccounted = 0.0
  for i, room in rooms { unaccounted += (room.supply - needed[i]).abs() }
  unaccounted
}

fn is_balanced(unaccounted: F64, pressures: [F64]) -> Bool {
  var greatest_pressure = 1.0
  for pressure in pressures { greatest_pressure = max(greatest_pressure, pressure.abs()) }
  unaccounted <= flow_tolerance * greatest_pressure
}

// Estimates the most that a pressure could be off, as what it would take to push the unaccounted
// air out of the tightest room. No valve helps with that, since any might be about to run out.
fn pressure_error(unaccounted: F64, room_count: Size, links: [Link]) -> F64 {
  // Under a square root, a little more flow takes twice the pressure that a linear link would.
  2 * unaccounted * network.greatest_resistance(room_count, links)
}

// Moves the pressures to the solution of the linear network. A room that gets back to its setpoint
// on the way is held there, and the others carry on toward the solution that this gives.
fn advance(edit pressures: List<F64>, rooms: [Ducts], take valves: List<Valve>, links: [Link]) {
  loop {
    goals = network.pressures(List.filled_by(rooms.size, i => rooms[i].known(valves[i])), links)
    (room, fraction) = first_to_recover(rooms, valves, pressures, goals) else {
      pressures = goals
      return
    }

    for i, goal in goals { pressures[i] += fraction * (goal - pressures[i]) }
    valves[room] = :holding
  }
}

fn Ducts.known(self, valve: Valve) -> Known {
  match valve {
    :holding => :pressure(@setpoint)
    :fully_open => :inflow(@max_supply - @exhaust)
    :at_minimum => :inflow(@min_supply - @exhaust)
  }
}

// Finds the room that would pass its setpoint first on the way from `pressures` to `goals`, and the
// fraction of the way at which it would.
fn first_to_recover(
  rooms: [Ducts],
  valves: [Valve],
  pressures: [F64],
  goals: [F64],
) -> (Size, F64)? {
  var first: (Size, F64)? = none
  for i, room in rooms {
    overshoot = match valves[i] {
      :holding => continue
      :fully_open => goals[i] - room.setpoint
      :at_minimum => room.setpoint - goals[i]
    }

    if overshoot <= 0 { continue }

    distance = (room.setpoint - pressures[i]).abs()
    fraction = distance / (distance + overshoot)
    if first is some((_, earliest)) and earliest <= fraction { continue }
    first = (i, fraction)
  }

  first
}
