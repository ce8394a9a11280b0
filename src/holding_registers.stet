// The holding registers, which are the simulation's controls.
import ./controls { Controls }
import ./modbus { Exception }
import ./simulation { Change, Simulation }
import ./suite { SashHeight, Suite }

// A block holds one setting for every room, hood or doorway, so one write can change several.
table Block        | start: Int {
  exhaust_capacity | 0
  setpoint         | 1_000
  sash             | 2_000
  in_use           | 3_000
  door_open        | 4_000
}

fn Block.size(self, suite: Suite) -> Size {
  match self {
    :exhaust_capacity => 1
    :setpoint => suite.rooms.size
    :sash | :in_use => suite.hoods.size
    :door_open => suite.doorways.size
  }
}

// Returns an address's block, and its position in that block.
fn locate(suite: Suite, address: Size) -> (Block, Int) fails Exception {
  for block in Block.all {
    index = address - block.start
    if 0 <= index < block.size(suite) { return (block, index) }
  }

  fail Exception.illegal_address
}

pub fn value_at(state: Simulation, address: Size) -> u16 fails Exception {
  (block, index) = locate(state.suite, address)
  controls = state.controls
  match block {
    :exhaust_capacity => controls.exhaust_capacity
    :setpoint => u16.wrap(controls.setpoints[index])
    :sash => u16(controls.hoods[index].sash_mm)
    :in_use => modbus.from_flag(controls.hoods[index].is_in_use)
    :door_open => modbus.from_flag(controls.is_door_open[index])
  }
}

// Writes all the values as one change, or fails and writes none of them.
pub fn write(edit state: Simulation, start: u16, values: [u16]) {
  claim if fails { identical(state, old state) }

  var controls = state.controls
  for offset, value in values { set(edit controls, state.suite, start + offset, value) }

  // Building software often writes the same values again and again, and that isn't an event.
  if find_change(state, start, values) is some(change) { state.apply(controls, change) }
}

fn find_change(state: Simulation, start: u16, values: [u16]) -> Change? fails Exception {
  var found: Change? = none
  for offset, value in values {
    previous = value_at(state, start + offset)
    if value == previous { continue }

    if edit found is some(change) {
      change.register_count += 1
    } else {
      found = Change { address: u16(start + offset), previous, value, register_count: 1 }
    }
  }

  found
}

fn set(edit controls: Controls, suite: Suite, address: Size, value: u16) fails Exception {
  (block, index) = locate(suite, address)
  match block {
    :exhaust_capacity => controls.exhaust_capacity = value
    :setpoint => controls.setpoints[index] = i16.wrap(value)
    :sash => {
      if value > suite.hoods[index].max_sash_mm { fail Exception.illegal_value }
      controls.hoods[index].sash_mm = SashHeight(value)
    }
    :in_use => controls.hoods[index].is_in_use = modbus.to_flag(value)
    :door_open => controls.is_door_open[index] = modbus.to_flag(value)
  }
}
