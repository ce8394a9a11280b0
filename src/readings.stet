// What the instruments at the hoods, rooms and doorways would show, in the registers' units.
import ./airflow { Ducts, Opening, RoomAir, Valve }
import ./controls { Settings }
import ./drill { Failures }
import ./exhaust { HoodFlow }
import ./suite { Decipascals, Doorway, ExactSupply, LitersPerSecond, Suite }

// A flow of fewer liters a second than this has no direction. The solver's error is smaller still.
const still_limit = 0.01

pub type Direction = still | clean_to_dirty | reversed

pub data RoomReading {
  pressure: Decipascals,
  supply: ExactSupply,  // A valve may stick at this, so only its register rounds it.
  valve: Valve?,        // This is none while a failure keeps the controller from moving it.
}

pub data DoorwayReading { direction: Direction, flow: LitersPerSecond }

// A steady state. Each list is in the order of the suite's own.
pub data Readings {
  hoods: List<HoodFlow>,
  rooms: List<RoomReading>,
  doorways: List<DoorwayReading>,
}

pub fn DoorwayReading.is_reversed(self) -> Bool { @direction is :reversed }

pub fn raises_containment_alarm(doorway: Doorway, shown: DoorwayReading) -> Bool {
  doorway.is_protected and shown.direction != :clean_to_dirty
}

// Just the valves that have failed say so, and each shows the supply that it's fixed at.
pub spec fn show_failures(rooms: [RoomReading], failures: Failures) -> Bool {
  rooms.size <= failures.fixed_supplies.size and every i, room in rooms {
    if failures.fixed_supplies[i] is some(supply) {
      room.valve is none and identical(room.supply, supply)
    } else {
      room.valve is not none
    }
  }
}

// Returns the steady readings, or none if one of them would be too large for its register.
pub fn measure(
  suite: Suite,
  settings: Settings,
  failures: Failures,
  take hoods: List<HoodFlow>,
) -> Readings? {
  claim if result is some(shown) {
    shown.rooms.size == suite.rooms.size and shown.doorways.size == suite.doorways.size
  }

  claim if result is some(shown) {
    shown.hoods == hoods and show_failures(shown.rooms, failures)
  }

  air = airflow.solve(ducts(suite, settings, failures, hoods), openings(suite, settings, failures))
  var measured = Readings { hoods, rooms: [], doorways: [] }
  for i, room in air.rooms {
    measured.rooms.push(try measure_room(room, failures.fixed_supplies[i]))
  }

  for flow in air.flows { measured.doorways.push(try measure_doorway(flow)) }
  measured
}

// To the solver, a failed valve is one whose range is a single supply.
fn ducts(suite: Suite, settings: Settings, failures: Failures, hoods: [HoodFlow]) -> List<Ducts> {
  var rooms = List.filled_by(suite.rooms.size, i => Ducts {
    setpoint: F64(settings.setpoints[i]) / 10,
    min_supply: failures.fixed_supplies[i] else F64(suite.rooms[i].min_supply),
    max_supply: failures.fixed_supplies[i] else F64(suite.rooms[i].max_supply),
    exhaust: if failures.is_exhaust_stopped[i] { 0 } else { F64(suite.rooms[i].general_exhaust) },
  })

  for i, hood in suite.hoods { rooms[hood.room].exhaust += F64(hoods[i].drawn) }
  rooms
}

fn openings(suite: Suite, settings: Settings, failures: Failures) -> List<Opening> {
  List.filled_by(suite.doorways.size, i => {
    doorway = suite.doorways[i]
    is_open = settings.is_door_open[i] or failures.is_door_forced[i]
    door_cm2 = if is_open { doorway.door_cm2 } else { 0 }
    Opening {
      from: doorway.clean,
      to: doorway.dirty,
      area_cm2: F64(doorway.gap_cm2) + F64(door_cm2),
    }
  })
}

fn measure_room(air: RoomAir, fixed_supply: ExactSupply?) -> RoomReading? {
  RoomReading {
    pressure: try Decipascals.of(try nearest(air.pressure * 10)),
    supply: fixed_supply else ExactSupply(air.supply),
    valve: if fixed_supply is none { air.valve } else { none },
  }
}

fn measure_doorway(flow: F64) -> DoorwayReading? {
  DoorwayReading {
    direction: direction_of(flow),
    flow: try LitersPerSecond.of(try nearest(flow.abs())),
  }
}

fn direction_of(flow: F64) -> Direction {
  if flow >= still_limit {
    :clean_to_dirty
  } else if flow <= -still_limit {
    :reversed
  } else {
    :still
  }
}

fn nearest(value: F64) -> Int? { value.round().to_int() }
