// A failure drill. Each list is in the order of the suite's own.
import ./suite { ExactSupply, LitersPerSecond, Suite }

pub type Percent = Int where 0 <= it <= 100

// These are in the order of their register's values.
pub type ValveFailure = working | stuck | shut | wide_open

// The failures here are only prepared, until the drill is on.
pub data Drill {
  is_on: Bool,
  capacity_lost: Percent,
  valves: List<ValveFailure>,
  is_exhaust_stopped: List<Bool>,
  is_door_forced: List<Bool>,
}

pub spec fn Drill.fits(self, suite: Suite) -> Bool {
  @valves.size == suite.rooms.size
    and @is_exhaust_stopped.size == suite.rooms.size
    and @is_door_forced.size == suite.doorways.size
}

pub fn Drill.initial(suite: Suite) -> Drill {
  Drill {
    is_on: false,
    capacity_lost: 0,
    valves: List.filled(suite.rooms.size, ValveFailure.working),
    is_exhaust_stopped: List.filled(suite.rooms.size, false),
    is_door_forced: List.filled(suite.doorways.size, false),
  }
}

// What the failures that are acting do to the suite.
pub data Failures {
  capacity_lost: Percent,
  fixed_supplies: List<ExactSupply?>,  // This is none where the valve works.
  is_exhaust_stopped: List<Bool>,
  is_door_forced: List<Bool>,
}

// These are the failures that the drill has prepared, wherever its stuck valves stuck.
pub spec fn Failures.follow(self, drill: Drill, suite: Suite) -> Bool {
  @capacity_lost == drill.capacity_lost
    and @is_exhaust_stopped == drill.is_exhaust_stopped
    and @is_door_forced == drill.is_door_forced
    and @fixed_supplies.size == suite.rooms.size
    and drill.fits(suite)
    and every i, supply in @fixed_supplies {
      match drill.valves[i] {
        :working => supply is none
        :stuck => supply is not none
        :shut => supply == 0
        :wide_open => supply == F64(suite.rooms[i].max_supply)
      }
    }
}

pub fn no_failures(suite: Suite) -> Failures {
  Failures {
    capacity_lost: 0,
    fixed_supplies: List<ExactSupply?>.filled(suite.rooms.size, none),
    is_exhaust_stopped: List.filled(suite.rooms.size, false),
    is_door_forced: List.filled(suite.doorways.size, false),
  }
}

// `supplies` are what the valves gave before this write. One that was stuck already gives the
// supply that it stuck at, so it keeps that.
pub fn Drill.failures(self, suite: Suite, supplies: [ExactSupply]) -> Failures {
  if not @is_on { return no_failures(suite) }

  Failures {
    capacity_lost: @capacity_lost,
    fixed_supplies: List<ExactSupply?>.filled_by(@valves.size, i => match @valves[i] {
      :working => none
      :stuck => supplies[i]
      :shut => 0
      :wide_open => F64(suite.rooms[i].max_supply)
    }),
    is_exhaust_stopped: @is_exhaust_stopped,
    is_door_forced: @is_door_forced,
  }
}

pub fn Failures.remaining(self, capacity: LitersPerSecond) -> LitersPerSecond {
  LitersPerSecond(Int(capacity) * (100 - @capacity_lost) / 100)
}
