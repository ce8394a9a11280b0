// The input registers, which show what the simulation has worked out.
import ./airflow { Valve }
import ./controls { Controls }
import ./events { Event }
import ./modbus { Exception }
import ./readings { Direction }
import ./register_blocks { RegisterBlock, locate }
import ./simulation { Simulation }
import ./suite { ExactSupply, Suite }

const event_size = 6

table Block               | start: Int {
  counts                  | 0
  containment_alarm_count | 3
  capacity                | 4
  latest_event            | 10
  room_pressure           | 1_000
  room_supply             | 2_000
  room_valve              | 3_000
  hood_needed             | 4_000
  hood_drawn              | 5_000
  hood_alarm              | 6_000
  doorway_direction       | 7_000
  doorway_flow            | 8_000
  containment_alarm       | 9_000
  reversal_cause          | 10_000
  containment_alarm_cause | 20_000
}

Block is RegisterBlock {
  fn first_address(self) -> Int { @start }

  fn size(self, suite: Suite) -> Size {
    match self {
      :counts => counts(suite).size
      :containment_alarm_count | :capacity => 1
      :latest_event => event_size
      :room_pressure | :room_supply | :room_valve => suite.rooms.size
      :hood_needed | :hood_drawn | :hood_alarm => suite.hoods.size
      :doorway_direction | :doorway_flow | :containment_alarm => suite.doorways.size
      :reversal_cause | :containment_alarm_cause => event_size * suite.doorways.size
    }
  }
}

// README.md's table of input registers. It shares nothing with the code, so that it can judge it.
spec fn register(state: Simulation, address: Int) -> Int? {
  Controls { settings, drill } = state.controls
  index = address % 1_000
  match address {
    0 => state.suite.rooms.size
    1 => state.suite.hoods.size
    2 => state.suite.doorways.size
    3 => range_list(0, state.readings.doorways.size).count(i => is_containment_alarm_due(state, i))
    4 => {
      percent_left = if drill.is_on { 100 - drill.capacity_lost } else { 100 }
      (percent_left * settings.exhaust_capacity).floor_div(100)
    }
    10..=15 => event_word(state.history.latest_event, address - 10)
    1_000..=1_999 => Int((try state.readings.rooms.get(index)).pressure).floor_mod(65_536)
    2_000..=2_999 => (try state.readings.rooms.get(index)).supply.round().to_int()
    3_000..=3_999 => match (try state.readings.rooms.get(index)).valve {
      :holding => 0
      :fully_open => 1
      :at_minimum => 2
      none => 3
    }
    4_000..=4_999 => Int((try state.readings.hoods.get(index)).needed)
    5_000..=5_999 => Int((try state.readings.hoods.get(index)).drawn)
    6_000..=6_999 => {
      flow = try state.readings.hoods.get(index)
      if flow.drawn < flow.needed { 1 } else { 0 }
    }
    7_000..=7_999 => match (try state.readings.doorways.get(index)).direction {
      :still => 0
      :clean_to_dirty => 1
      :reversed => 2
    }
    8_000..=8_999 => Int((try state.readings.doorways.get(index)).flow)
    9_000..=9_999 if index < state.readings.doorways.size => {
      if is_containment_alarm_due(state, index) { 1 } else { 0 }
    }
    10_000..=15_999 => {
      offset = address - 10_000
      event_word(try state.history.reversal_causes.get(offset / 6), offset % 6)
    }
    20_000..=25_999 => {
      offset = address - 20_000
      event_word(try state.history.containment_alarm_causes.get(offset / 6), offset % 6)
    }
    else => none
  }
}

spec fn is_containment_alarm_due(state: Simulation, doorway: Int) -> Bool {
  0 <= doorway < state.readings.doorways.size
    and state.suite.doorways[doorway].is_protected
    and state.readings.doorways[doorway].direction is :still | :reversed
}

spec fn event_word(event: Event?, word: Int) -> Int {
  Event { number, change } = event else return 0
  match word {
    0 => number.floor_div(65_536).floor_mod(65_536)
    1 => number.floor_mod(65_536)
    2 => change.address
    3 => change.previous
    4 => change.value
    else => change.register_count
  }
}

// Where a doorway's register in the block at `watched` has come to read `value`, its six in the
// block at `causes` show the latest event. At every other doorway they're as they were.
pub spec fn shows_causes(
  before: Simulation,
  after: Simulation,
  watched: Int,
  value: Int,
  causes: Int,
) -> Bool {
  every i in 0..before.suite.doorways.size {
    every word in 0..6 {
      address = causes + 6 * i + word
      if register(after, watched + i) == value and register(before, watched + i) != value {
        register(after, address) == register(after, 10 + word)
      } else {
        register(after, address) == register(before, address)
      }
    }
  }
}

pub spec fn shows_no_new_containment_alarm(before: Simulation, after: Simulation) -> Bool {
  every i in 0..before.suite.doorways.size {
    register(after, 9_000 + i) == 0 or register(before, 9_000 + i) == 1
  }
}

pub spec fn shows_no_new_protected_reversal(before: Simulation, after: Simulation) -> Bool {
  every i, doorway in before.suite.doorways {
    if doorway.is_protected and register(after, 7_000 + i) == 2 { register(before, 7_000 + i) == 2 }
  }
}

pub spec fn keeps_stuck_supplies(before: Simulation, after: Simulation) -> Bool {
  every i, valve in after.controls.drill.valves {
    if after.controls.drill.is_on and valve == :stuck {
      register(after, 2_000 + i) == register(before, 2_000 + i)
    }
  }
}

pub fn value_at(state: Simulation, address: Size) -> u16 fails Exception {
  claim if register(state, address) is some(value) {
    succeeds and result == value
  } else {
    fails :illegal_address
  }

  // A hood's alarm is raised exactly when that hood gets less than it needs.
  claim every hood, flow in state.readings.hoods {
    if address == 6_000 + hood {
      succeeds and result == if flow.drawn < flow.needed { 1 } else { 0 }
    }
  }

  // With the drill off, a protected doorway always shows that its air flows from clean to dirty.
  claim every i, doorway in state.suite.doorways {
    if doorway.is_protected and address == 7_000 + i and not state.controls.drill.is_on {
      succeeds and result == 1
    }
  }

  // A valve reads 3 exactly while a failure acts on it, and its supply follows that failure.
  claim every i, valve in state.controls.drill.valves {
    if address == 3_000 + i {
      succeeds and (result == 3) == (state.controls.drill.is_on and valve != :working)
    } else if address == 2_000 + i and state.controls.drill.is_on and valve is :shut | :wide_open {
      succeeds and result == if valve == :shut { 0 } else { state.suite.rooms[i].max_supply }
    }
  }

  (block, index) = locate(Block.all, state.suite, address)
  match block {
    :counts => u16(counts(state.suite)[index])
    :containment_alarm_count => u16(state.containment_alarm_count())
    :capacity => state.available_capacity()
    :latest_event => event_registers(state.history.latest_event)[index]
    :room_pressure => u16.wrap(state.readings.rooms[index].pressure)
    :room_supply => rounded(state.readings.rooms[index].supply)
    :room_valve => valve_code(state.readings.rooms[index].valve)
    :hood_needed => state.readings.hoods[index].needed
    :hood_drawn => state.readings.hoods[index].drawn
    :hood_alarm => modbus.from_flag(state.readings.hoods[index].is_starved())
    :doorway_direction => direction_code(state.readings.doorways[index].direction)
    :doorway_flow => state.readings.doorways[index].flow
    :containment_alarm => modbus.from_flag(state.has_containment_alarm(index))
    :reversal_cause =>
      event_registers(state.history.reversal_causes[index / event_size])[index % event_size]
    :containment_alarm_cause => event_registers(
      state.history.containment_alarm_causes[index / event_size]
    )[index % event_size]
  }
}

fn counts(suite: Suite) -> [Size; 3] { [suite.rooms.size, suite.hoods.size, suite.doorways.size] }

fn rounded(supply: ExactSupply) -> u16 {
  // `value_at` needs this to show that a shut valve reads 0, and a wide open one its maximum.
  claim every whole: u16 {
    if supply == F64(whole) { result == whole }
  }

  u16(supply.round().to_int() else panic("a supply is a number"))
}

fn event_registers(event: Event?) -> [u16; event_size] {
  Event { number, change } = event else return [0; event_size]

  // The number is a 32-bit counter, which rolls over.
  (high, low) = (u16.wrap(number >> 16), u16.wrap(number))
  [high, low, change.address, change.previous, change.value, change.register_count]
}

table valve_code(valve: Valve?) -> u16 {
  :holding    => 0
  :fully_open => 1
  :at_minimum => 2
  none        => 3
}

table direction_code(direction: Direction) -> u16 {
  :still          => 0
  :clean_to_dirty => 1
  :reversed       => 2
}
