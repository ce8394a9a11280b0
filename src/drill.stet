// A failure drill. Each list is in the order of the suite's own.
import ./suite { Suite }

pub type Percent = Int where 0 <= it <= 100

// These are in the order of their register's values.
pub type ValveFailure = working | stuck | shut | wide_open

// The failures here are only prepared, until the drill is on.
pub data Drill {
  is_on: Bool,
  capacity_lost: Percent,
  valves: List<ValveFailure>,
  is_exhaust_stopped: List<Bool>,
  is_door_forced: List<Bool>,
}

pub spec fn Drill.fits(self, suite: Suite) -> Bool {
  @valves.size == suite.rooms.size
    and @is_exhaust_stopped.size == suite.rooms.size
    and @is_door_forced.size == suite.doorways.size
}

pub fn Drill.initial(suite: Suite) -> Drill {
  Drill {
    is_on: false,
    capacity_lost: 0,
    valves: List.filled(suite.rooms.size, ValveFailure.working),
    is_exhaust_stopped: List.filled(suite.rooms.size, false),
    is_door_forced: List.filled(suite.doorways.size, false),
  }
}
