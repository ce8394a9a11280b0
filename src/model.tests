// A slow, plain version of the simulation, written from README.md and NOTES.md. All that it shares
// with the real one is `airflow.solve`, which airflow.tests checks against known answers.
import ./airflow { Airflow, Ducts, Opening }
import ./suite { Suite }

pub type Outcome =
  | accepted
  | bad_address
  | bad_value
  | off_scale
  | unsafe_flow
  | only_with_drill_off

pub data Model {
  suite: Suite,
  holding: Map<Int, Int>,  // Each holding register's value, by its address.
  input: Map<Int, Int>,  // Each input register's value, by its address.
  air: Airflow = Airflow { rooms: [], flows: [] },  // This is before any rounding.
  stuck_supplies: Map<Int, F64> = Map(),  // Where each valve last stuck, by its room.
  event_count: Int = 0,
}

// Returns none if the server should refuse to start with this suite.
pub fn Model.start(suite: Suite) -> Model? {
  var model = Model { suite, holding: Map(), input: Map() }
  put(edit model.holding, 0, [Int(suite.initial_exhaust_capacity)])
  put(edit model.holding, 1000, suite.rooms.map(room => Int(room.initial_setpoint)))
  put(edit model.holding, 2000, List.filled(suite.hoods.size, 0))
  put(edit model.holding, 3000, List.filled(suite.hoods.size, 0))
  put(edit model.holding, 4000, List.filled(suite.doorways.size, 0))
  put(edit model.holding, 5000, [0, 0])
  put(edit model.holding, 6000, List.filled(suite.rooms.size, 0))
  put(edit model.holding, 7000, List.filled(suite.rooms.size, 0))
  put(edit model.holding, 8000, List.filled(suite.doorways.size, 0))
  put(edit model.input, 0, [suite.rooms.size, suite.hoods.size, suite.doorways.size])
  put(edit model.input, 10, List.filled(6, 0))
  put(edit model.input, 10_000, List.filled(6 * suite.doorways.size, 0))
  put(edit model.input, 20_000, List.filled(6 * suite.doorways.size, 0))
  if model.settle() == :accepted { model } else { none }
}

pub fn Model.write(edit self, start: Int, values: [u16]) -> Outcome {
  for address in start..start + values.size {
    if not @holding.has(address) { return :bad_address }
  }

  var next = self, changed = List<Int>()
  for offset, value in values {
    address = start + offset
    if value > @greatest_value(address) { return :bad_value }
    if value != @held(address) { changed.push(address) }
    next.holding[address] = value
  }

  first = changed.first() else return :accepted
  for i in 0..@suite.rooms.size {
    if next.failure(6000 + i) == 1 and @failure(6000 + i) != 1 {
      next.stuck_supplies[i] = @air.rooms[i].supply
    }
  }

  outcome = next.settle()
  if outcome != :accepted { return outcome }

  if first < 5000 {
    for i, doorway in @suite.doorways {
      if doorway.is_protected and next.badness(i) > @badness(i) { return :unsafe_flow }
    }

    var undrilled = copy next
    undrilled.holding[5000] = 0
    if undrilled.settle() != :accepted { return :only_with_drill_off }
  }

  next.event_count += 1
  event = [0, next.event_count, first, @held(first), next.held(first), changed.size]
  put(edit next.input, 10, event)
  for i in 0..@suite.doorways.size {
    if next.reading(7000 + i) == 2 and @reading(7000 + i) != 2 {
      put(edit next.input, 10_000 + 6 * i, event)
    }

    if next.reading(9000 + i) > @reading(9000 + i) { put(edit next.input, 20_000 + 6 * i, event) }
  }

  self = next
  :accepted
}

fn put(edit registers: Map<Int, Int>, start: Int, values: [Int]) {
  for offset, value in values { registers[start + offset] = value.floor_mod(65_536) }
}

// Returns what a holding register holds, whether it's a setting or a failure.
fn Model.held(self, address: Int) -> Int { @holding.get(address) else panic("no such register") }

fn Model.reading(self, address: Int) -> Int { @input.get(address) else panic("no such reading") }

fn Model.is_drill_on(self) -> Bool { @held(5000) == 1 }

// Returns what a failure's register holds while it acts, and otherwise 0.
fn Model.failure(self, address: Int) -> Int {
  if @is_drill_on() { @held(address) } else { 0 }
}

fn Model.badness(self, doorway: Int) -> Int {
  match @reading(7000 + doorway) {
    1 => 0     // Clean to dirty is best,
    0 => 1     // then still,
    else => 2  // then reversed.
  }
}

fn Model.greatest_value(self, address: Int) -> Int {
  match address / 1000 {
    0 | 1 => 65_535
    2 => @suite.hoods[address - 2000].max_sash_mm
    5 if address == 5001 => 100
    6 => 3
    else => 1
  }
}

fn Model.settle(edit self) -> Outcome {
  @share_exhaust()
  air = airflow.solve(@ducts(), @openings())
  @air = air
  for i, room in air.rooms {
    pressure = (room.pressure * 10).round().to_int(-32_768, 32_767) else return :off_scale
    put(edit @input, 1000 + i, [pressure])
    @input[2000 + i] = room.supply.round().to_int() else panic("a supply is a number")
    @input[3000 + i] = match room.valve {
      _ if @failure(6000 + i) != 0 => 3
      :holding => 0
      :fully_open => 1
      :at_minimum => 2
    }
  }

  for i, flow in air.flows {
    @input[7000 + i] = if flow.abs() < 0.01 { 0 } else if flow > 0 { 1 } else { 2 }
    @input[8000 + i] = flow.abs().round().to_int(0, 65_535) else return :off_scale
  }

  containment_alarms = List<Int>.filled_by(air.flows.size, i => {
    if @suite.doorways[i].is_protected and air.flows[i] < 0.01 { 1 } else { 0 }
  })

  put(edit @input, 9000, containment_alarms)
  @input[3] = containment_alarms.sum()
  if not @is_drill_on() and containment_alarms.has(1) { :unsafe_flow } else { :accepted }
}

fn Model.share_exhaust(edit self) {
  @input[4] = @held(0) - (@held(0) * @failure(5001)).ceil_div(100)
  var in_use = List<Int>(), idle = List<Int>()
  for i, hood in copy @suite.hoods {
    mm3_per_second = hood.width_mm * @held(2000 + i) * hood.face_velocity.units * 10
    @input[4000 + i] = max(mm3_per_second.ceil_div(1_000_000), Int(hood.min_exhaust))
    if @held(3000 + i) == 1 { in_use.push(i) } else { idle.push(i) }
  }

  // The hoods in use share the fan, and then the idle ones share the rest.
  rest = @share_in_two_rounds(in_use, @reading(4))
  _ = @share_in_two_rounds(idle, rest)
}

// Gives each hood its minimum, and then tops each up to what it needs. Returns what is left over.
fn Model.share_in_two_rounds(edit self, hoods: [Int], capacity: Int) -> Int {
  var spare = capacity
  for i in hoods {
    @input[5000 + i] = min(Int(@suite.hoods[i].min_exhaust), spare)
    spare -= @reading(5000 + i)
  }

  for i in hoods {
    lacking = @reading(4000 + i) - @reading(5000 + i)
    @input[5000 + i] = @reading(5000 + i) + min(lacking, spare)
    @input[6000 + i] = if spare < lacking { 1 } else { 0 }
    spare = max(spare - lacking, 0)
  }

  spare
}

fn Model.ducts(self) -> List<Ducts> {
  List.filled_by(@suite.rooms.size, index => {
    room = @suite.rooms[index]
    var exhaust = (1 - @failure(7000 + index)) * room.general_exhaust
    for i, hood in @suite.hoods {
      if hood.room == index { exhaust += @reading(5000 + i) }
    }

    failed_supply = @failed_supply(index)
    Ducts {
      setpoint: F64(i16.wrap(@held(1000 + index))) / 10,
      min_supply: failed_supply else F64(room.min_supply),
      max_supply: failed_supply else F64(room.max_supply),
      exhaust: F64(exhaust),
    }
  })
}

// Returns what a room's valve supplies if it's stuck, shut or wide open, and none if it works.
fn Model.failed_supply(self, room: Int) -> F64? {
  match @failure(6000 + room) {
    0 => none
    1 => @stuck_supplies.get(room) else panic("it never stuck")
    2 => 0
    else => F64(@suite.rooms[room].max_supply)
  }
}

fn Model.openings(self) -> List<Opening> {
  List.filled_by(@suite.doorways.size, i => {
    doorway = @suite.doorways[i]
    area_cm2 = F64(max(@held(4000 + i), @failure(8000 + i)) * doorway.door_cm2 + doorway.gap_cm2)
    Opening { from: doorway.clean, to: doorway.dirty, area_cm2 }
  })
}
