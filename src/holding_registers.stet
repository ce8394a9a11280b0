// The holding registers, which are the simulation's controls.
import ./controls { Controls }
import ./input_registers
import ./modbus { Exception }
import ./simulation { Change, Refusal, Simulation }
import ./suite { SashHeight, Suite }

// A block holds one setting for every room, hood or doorway, so one write can change several.
table Block        | start: Int {
  exhaust_capacity | 0
  setpoint         | 1_000
  sash             | 2_000
  in_use           | 3_000
  door_open        | 4_000
}

fn Block.size(self, suite: Suite) -> Size {
  match self {
    :exhaust_capacity => 1
    :setpoint => suite.rooms.size
    :sash | :in_use => suite.hoods.size
    :door_open => suite.doorways.size
  }
}

// Returns an address's block, and its position in that block.
fn locate(suite: Suite, address: Size) -> (Block, Int) fails Exception {
  for block in Block.all {
    index = address - block.start
    if 0 <= index < block.size(suite) { return (block, index) }
  }

  fail Exception.illegal_address
}

// README.md's table of holding registers. It shares nothing with the code, so that it can judge it.
spec fn register(controls: Controls, address: Int) -> u16? {
  if address == 0 { return controls.exhaust_capacity }
  if address < 2_000 { return u16.wrap(try controls.setpoints.get(address - 1_000)) }
  if address < 3_000 {
    return u16((try controls.hoods.get(address - 2_000)).sash_mm)
  }

  if address < 4_000 {
    return flag((try controls.hoods.get(address - 3_000)).is_in_use)
  }

  flag(try controls.is_door_open.get(address - 4_000))
}

spec fn flag(is_set: Bool) -> u16 {
  if is_set { 1 } else { 0 }
}

// The register exists, and may hold this value.
spec fn is_valid(suite: Suite, address: Int, value: u16) -> Bool {
  address == 0
    or suite.rooms.get(address - 1_000) is not none
    or (suite.hoods.get(address - 2_000) is some(hood) and value <= hood.max_sash_mm)
    or (suite.hoods.get(address - 3_000) is not none and value <= 1)
    or (suite.doorways.get(address - 4_000) is not none and value <= 1)
}

spec fn are_valid(suite: Suite, start: Int, values: [u16]) -> Bool {
  every i, value in values { is_valid(suite, start + i, value) }
}

spec fn all_exist(controls: Controls, start: Int, values: [u16]) -> Bool {
  every i, _ in values { register(controls, start + i) is not none }
}

// The registers from `start` on hold these values, and every other is as it was.
spec fn is_written(before: Controls, after: Controls, start: Int, values: [u16]) -> Bool {
  every address: Int {
    if start <= address < start + values.size {
      register(after, address) == values[address - start]
    } else {
      register(after, address) == register(before, address)
    }
  }
}

spec fn changes_nothing(before: Controls, start: Int, values: [u16]) -> Bool {
  every i, value in values { register(before, start + i) == value }
}

// The change names the first register that gets a new value, and counts all those that do.
spec fn describes(change: Change, before: Controls, start: Int, values: [u16]) -> Bool {
  first = change.address - start
  0 <= first < values.size
    and changes_nothing(before, start, values[..first])
    and register(before, change.address) == change.previous
    and change.value == values[first]
    and change.value != change.previous
    and change.register_count
      == range_list(0, values.size).count(i => register(before, start + i) != values[i])
}

pub fn value_at(state: Simulation, address: Size) -> u16 fails Exception {
  claim if register(state.controls, address) is some(value) {
    succeeds and result == value
  } else {
    fails :illegal_address
  }

  (block, index) = locate(state.suite, address)
  controls = state.controls
  match block {
    :exhaust_capacity => controls.exhaust_capacity
    :setpoint => u16.wrap(controls.setpoints[index])
    :sash => u16(controls.hoods[index].sash_mm)
    :in_use => modbus.from_flag(controls.hoods[index].is_in_use)
    :door_open => modbus.from_flag(controls.is_door_open[index])
  }
}

// Writes all the values as one change, or fails and writes none of them.
pub fn write(edit state: Simulation, start: u16, values: [u16]) {
  claim if fails { identical(state, old state) }
  claim state.suite == old state.suite
  claim if succeeds {
    is_written(old state.controls, state.controls, start, values)
  }

  // A valid write is accepted if it's safe. Only a valid one is called unsafe.
  claim if are_valid(state.suite, start, values) {
    propose(old state, start, values) returns wanted
      and if simulation.is_safe(state.suite, wanted) { succeeds } else { fails Refusal(_) }
  } else if all_exist(old state.controls, start, values) {
    fails Exception(:illegal_value)
  } else {
    fails Exception(:illegal_address)
  }

  // An accepted write is the next event, unless it changes nothing.
  claim if changes_nothing(old state.controls, start, values) {
    identical(state, old state)
  } else if succeeds {
    state.latest_event is some(event)
      and event.number == (old state).event_count() + 1
      and describes(event.change, old state.controls, start, values)
  }

  // That event is shown at each doorway that the write reverses, and at no other.
  claim input_registers.shows_causes(old state, state)

  controls = propose(state, start, values)

  // Building software often writes the same values again and again, and that isn't an event.
  if find_change(state, start, values) is some(change) { state.apply(controls, change) }
}

// Returns the controls as they would be after this write.
fn propose(state: Simulation, start: u16, values: [u16]) -> Controls fails Exception {
  claim succeeds == are_valid(state.suite, start, values)
  claim if fails {
    if all_exist(state.controls, start, values) {
      fails :illegal_value
    } else {
      fails :illegal_address
    }
  }

  claim if succeeds {
    result.fits(state.suite) and is_written(state.controls, result, start, values)
  }

  claim if succeeds and changes_nothing(state.controls, start, values) { result == state.controls }

  // Modbus checks every address before it looks at any value.
  for offset, _ in values { _ = value_at(state, start + offset) }

  var controls = state.controls
  for offset, value in values { set(edit controls, state.suite, start + offset, value) }
  controls
}

fn find_change(state: Simulation, start: u16, values: [u16]) -> Change? fails Exception {
  claim if are_valid(state.suite, start, values) { succeeds }
  claim if succeeds {
    if result is some(change) {
      describes(change, state.controls, start, values)
    } else {
      changes_nothing(state.controls, start, values)
    }
  }

  var found: Change? = none
  for offset, value in values {
    invariant if found is some(change) {
      describes(change, state.controls, start, values[..offset])
    } else {
      changes_nothing(state.controls, start, values[..offset])
    }

    previous = value_at(state, start + offset)
    if value == previous { continue }

    if edit found is some(change) {
      change.register_count += 1
    } else {
      found = Change { address: u16(start + offset), previous, value, register_count: 1 }
    }
  }

  found
}

fn set(edit controls: Controls, suite: Suite, address: Size, value: u16) fails Exception {
  proved require controls.fits(suite)
  claim controls.fits(suite)
  claim succeeds == is_valid(suite, address, value)
  claim if succeeds { is_written(old controls, controls, address, [value]) }
  claim if register(old controls, address) == value { controls == old controls }

  (block, index) = locate(suite, address)
  match block {
    :exhaust_capacity => controls.exhaust_capacity = value
    :setpoint => controls.setpoints[index] = i16.wrap(value)
    :sash => {
      if value > suite.hoods[index].max_sash_mm { fail Exception.illegal_value }
      controls.hoods[index].sash_mm = SashHeight(value)
    }
    :in_use => controls.hoods[index].is_in_use = modbus.to_flag(value)
    :door_open => controls.is_door_open[index] = modbus.to_flag(value)
  }
}
