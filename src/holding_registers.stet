// The holding registers, which are the simulation's controls.
import ./controls { Controls }
import ./drill { Percent, ValveFailure }
import ./events { Change }
import ./input_registers
import ./modbus { Exception }
import ./refusal { Refusal }
import ./register_blocks { RegisterBlock, locate }
import ./simulation { Simulation }
import ./suite { SashHeight, Suite }

// A block holds one control for every room, hood or doorway, so one write can change several.
table Block        | start: Int {
  exhaust_capacity | 0
  setpoint         | 1_000
  sash             | 2_000
  in_use           | 3_000
  door_open        | 4_000
  drill_on         | 5_000
  capacity_lost    | 5_001
  valve_failure    | 6_000
  exhaust_stopped  | 7_000
  door_forced      | 8_000
}

Block is RegisterBlock {
  fn first_address(self) -> Int { @start }

  fn size(self, suite: Suite) -> Size {
    match self {
      :exhaust_capacity | :drill_on | :capacity_lost => 1
      :setpoint | :valve_failure | :exhaust_stopped => suite.rooms.size
      :sash | :in_use => suite.hoods.size
      :door_open | :door_forced => suite.doorways.size
    }
  }
}

// README.md's table of holding registers. It shares nothing with the code, so that it can judge it.
spec fn register(controls: Controls, address: Int) -> u16? {
  Controls { settings, drill } = controls
  match address {
    0 => settings.exhaust_capacity
    1_000..=1_999 => u16.wrap(try settings.setpoints.get(address - 1_000))
    2_000..=2_999 => u16((try settings.hoods.get(address - 2_000)).sash_mm)
    3_000..=3_999 => flag((try settings.hoods.get(address - 3_000)).is_in_use)
    4_000..=4_999 => flag(try settings.is_door_open.get(address - 4_000))
    5_000 => flag(drill.is_on)
    5_001 => u16(drill.capacity_lost)
    6_000..=6_999 => match try drill.valves.get(address - 6_000) {
      :working => 0
      :stuck => 1
      :shut => 2
      :wide_open => 3
    }
    7_000..=7_999 => flag(try drill.is_exhaust_stopped.get(address - 7_000))
    8_000..=8_999 => flag(try drill.is_door_forced.get(address - 8_000))
    else => none
  }
}

spec fn flag(is_set: Bool) -> u16 {
  if is_set { 1 } else { 0 }
}

// The drill's switch divides the table. The settings are below it, and the failures that it starts
// are above.
spec fn is_setting(address: Int) -> Bool { address < 5_000 }

spec fn is_drill_switch(address: Int) -> Bool { address == 5_000 }

spec fn is_prepared_failure(address: Int) -> Bool { address > 5_000 }

// The register exists, and may hold this value.
spec fn is_valid(suite: Suite, address: Int, value: u16) -> Bool {
  address == 0
    or suite.rooms.get(address - 1_000) is not none
    or (suite.hoods.get(address - 2_000) is some(hood) and value <= hood.max_sash_mm)
    or (suite.hoods.get(address - 3_000) is not none and value <= 1)
    or (suite.doorways.get(address - 4_000) is not none and value <= 1)
    or (address == 5_000 and value <= 1)
    or (address == 5_001 and value <= 100)
    or (suite.rooms.get(address - 6_000) is not none and value <= 3)
    or (suite.rooms.get(address - 7_000) is not none and value <= 1)
    or (suite.doorways.get(address - 8_000) is not none and value <= 1)
}

spec fn are_valid(suite: Suite, start: Int, values: [u16]) -> Bool {
  every i, value in values { is_valid(suite, start + i, value) }
}

spec fn all_exist(controls: Controls, start: Int, values: [u16]) -> Bool {
  every i, _ in values { register(controls, start + i) is not none }
}

// The registers from `start` on hold these values, and every other is as it was.
spec fn is_written(before: Controls, after: Controls, start: Int, values: [u16]) -> Bool {
  every address: Int {
    if start <= address < start + values.size {
      register(after, address) == values[address - start]
    } else {
      register(after, address) == register(before, address)
    }
  }
}

spec fn changes_nothing(before: Controls, start: Int, values: [u16]) -> Bool {
  every i, value in values { register(before, start + i) == value }
}

// The change names the first register that gets a new value, and counts all those that do.
spec fn describes(change: Change, before: Controls, start: Int, values: [u16]) -> Bool {
  first = change.address - start
  0 <= first < values.size
    and changes_nothing(before, start, values[..first])
    and register(before, change.address) == change.previous
    and change.value == values[first]
    and change.value != change.previous
    and change.register_count
      == range_list(0, values.size).count(i => register(before, start + i) != values[i])
}

pub fn value_at(state: Simulation, address: Size) -> u16 fails Exception {
  claim if register(state.controls, address) is some(value) {
    succeeds and result == value
  } else {
    fails :illegal_address
  }

  (block, index) = locate(Block.all, state.suite, address)
  Controls { settings, drill } = state.controls
  match block {
    :exhaust_capacity => settings.exhaust_capacity
    :setpoint => u16.wrap(settings.setpoints[index])
    :sash => u16(settings.hoods[index].sash_mm)
    :in_use => modbus.from_flag(settings.hoods[index].is_in_use)
    :door_open => modbus.from_flag(settings.is_door_open[index])
    :drill_on => modbus.from_flag(drill.is_on)
    :capacity_lost => u16(drill.capacity_lost)
    :valve_failure => u16(Int(drill.valves[index]))
    :exhaust_stopped => modbus.from_flag(drill.is_exhaust_stopped[index])
    :door_forced => modbus.from_flag(drill.is_door_forced[index])
  }
}

// Writes all the values as one change, or fails and writes none of them.
pub fn write(edit state: Simulation, start: u16, values: [u16]) {
  claim if fails { identical(state, old state) }
  claim state.suite == old state.suite
  claim if succeeds {
    is_written(old state.controls, state.controls, start, values)
  }

  // A valid write is accepted if it's a repeat, or the simulation allows it. Only a valid one is
  // refused.
  claim if are_valid(state.suite, start, values) {
    propose(old state, start, values) returns wanted
      and if wanted == old state.controls or (old state).allows(wanted) {
        succeeds
      } else {
        fails Refusal(_)
      }
  } else if all_exist(old state.controls, start, values) {
    fails Exception(:illegal_value)
  } else {
    fails Exception(:illegal_address)
  }

  // An accepted write is the next event, unless it changes nothing.
  claim if changes_nothing(old state.controls, start, values) {
    identical(state, old state)
  } else if succeeds {
    state.history.latest_event is some(event)
      and event.number == (old state).history.event_count() + 1
      and describes(event.change, old state.controls, start, values)
  }

  // That event is shown at each doorway that the write reverses, and at no other. So it is with
  // containment alarms.
  claim input_registers.shows_causes(old state, state, watched: 7_000, value: 2, causes: 10_000)
  claim input_registers.shows_causes(old state, state, watched: 9_000, value: 1, causes: 20_000)

  // Ending a drill is never refused, and nor is preparing one.
  claim if is_drill_switch(start)
      and values.first() == 0
      and are_valid(state.suite, start, values) {
    succeeds
  }

  claim if is_prepared_failure(start)
      and not old state.controls.drill.is_on
      and are_valid(state.suite, start, values) {
    succeeds
  }

  // No setting raises a containment alarm or reverses a protected doorway, whatever else its write
  // changes.
  claim if is_setting(start + values.size - 1)
      or state.controls.settings != old state.controls.settings {
    input_registers.shows_no_new_containment_alarm(old state, state)
      and input_registers.shows_no_new_protected_reversal(old state, state)
  }

  claim input_registers.keeps_stuck_supplies(old state, state)

  controls = propose(state, start, values)

  // Building software often writes the same values again and again, and that isn't an event.
  if find_change(state, start, values) is some(change) { state.apply(controls, change) }
}

// Returns the controls as they would be after this write.
fn propose(state: Simulation, start: u16, values: [u16]) -> Controls fails Exception {
  claim succeeds == are_valid(state.suite, start, values)
  claim if fails {
    if all_exist(state.controls, start, values) {
      fails :illegal_value
    } else {
      fails :illegal_address
    }
  }

  claim if succeeds {
    result.fits(state.suite) and is_written(state.controls, result, start, values)
  }

  claim if succeeds and changes_nothing(state.controls, start, values) { result == state.controls }

  // `write` needs these to show that ending or preparing a drill is never refused: such a write
  // keeps the settings, which are known to be safe, and preparing doesn't start the drill.
  claim if succeeds and not is_setting(start) { result.settings == state.controls.settings }
  claim if succeeds and is_prepared_failure(start) {
    result.drill.is_on == state.controls.drill.is_on
  }

  // Modbus checks every address before it looks at any value.
  for offset, _ in values { _ = value_at(state, start + offset) }

  var controls = state.controls
  for offset, value in values { set(edit controls, state.suite, start + offset, value) }
  controls
}

fn find_change(state: Simulation, start: u16, values: [u16]) -> Change? fails Exception {
  claim if are_valid(state.suite, start, values) { succeeds }
  claim if succeeds {
    if result is some(change) {
      describes(change, state.controls, start, values)
    } else {
      changes_nothing(state.controls, start, values)
    }
  }

  var found: Change? = none
  for offset, value in values {
    // `found` describes the part of the write that has been looked at so far.
    invariant if found is some(change) {
      describes(change, state.controls, start, values[..offset])
    } else {
      changes_nothing(state.controls, start, values[..offset])
    }

    previous = value_at(state, start + offset)
    if value == previous { continue }

    if edit found is some(change) {
      change.register_count += 1
    } else {
      found = Change { address: u16(start + offset), previous, value, register_count: 1 }
    }
  }

  found
}

fn set(edit controls: Controls, suite: Suite, address: Size, value: u16) fails Exception {
  proved require controls.fits(suite)
  claim controls.fits(suite)
  claim succeeds == is_valid(suite, address, value)
  claim if succeeds { is_written(old controls, controls, address, [value]) }
  claim if register(old controls, address) == value { controls == old controls }

  // `propose` needs these for its two claims about ending or preparing a drill.
  claim if not is_setting(address) { controls.settings == old controls.settings }
  claim if not is_drill_switch(address) { controls.drill.is_on == old controls.drill.is_on }

  (block, index) = locate(Block.all, suite, address)
  edit settings = controls.settings
  edit drill = controls.drill
  match block {
    :exhaust_capacity => settings.exhaust_capacity = value
    :setpoint => settings.setpoints[index] = i16.wrap(value)
    :sash => {
      if value > suite.hoods[index].max_sash_mm { fail Exception.illegal_value }
      settings.hoods[index].sash_mm = SashHeight(value)
    }
    :in_use => settings.hoods[index].is_in_use = modbus.to_flag(value)
    :door_open => settings.is_door_open[index] = modbus.to_flag(value)
    :drill_on => drill.is_on = modbus.to_flag(value)
    :capacity_lost => drill.capacity_lost = Percent.of(value) else fail Exception.illegal_value
    :valve_failure =>
      drill.valves[index] = ValveFailure.all.get(value) else fail Exception.illegal_value
    :exhaust_stopped => drill.is_exhaust_stopped[index] = modbus.to_flag(value)
    :door_forced => drill.is_door_forced[index] = modbus.to_flag(value)
  }
}
