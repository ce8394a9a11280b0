// The input registers, which show what the simulation has worked out.
import ./modbus { Exception }
import ./simulation { Simulation }
import ./suite { Suite }

table Block   | start: Int {
  counts      | 0
  hood_needed | 4_000
  hood_drawn  | 5_000
  hood_alarm  | 6_000
}

fn Block.size(self, suite: Suite) -> Size {
  match self {
    :counts => counts(suite).size
    :hood_needed | :hood_drawn | :hood_alarm => suite.hoods.size
  }
}

// Returns an address's block, and its position in that block.
fn locate(suite: Suite, address: Size) -> (Block, Int) fails Exception {
  for block in Block.all {
    index = address - block.start
    if 0 <= index < block.size(suite) { return (block, index) }
  }

  fail Exception.illegal_address
}

pub fn value_at(state: Simulation, address: Size) -> u16 fails Exception {
  // A hood's alarm is raised exactly when that hood gets less than it needs.
  claim every hood, flow in state.hoods {
    if address == 6_000 + hood {
      succeeds and result == if flow.drawn < flow.needed { 1 } else { 0 }
    }
  }

  (block, index) = locate(state.suite, address)
  match block {
    :counts => u16(counts(state.suite)[index])
    :hood_needed => state.hoods[index].needed
    :hood_drawn => state.hoods[index].drawn
    :hood_alarm => modbus.from_flag(state.hoods[index].is_starved())
  }
}

fn counts(suite: Suite) -> [Size; 3] { [suite.rooms.size, suite.hoods.size, suite.doorways.size] }
