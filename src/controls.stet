// Everything that the building software can set. Each list is in the order of the suite's own.
import ./drill { Drill }
import ./suite { Decipascals, LitersPerSecond, SashHeight, Suite }

pub data HoodControls { sash_mm: SashHeight = 0, is_in_use: Bool = false }

pub data Settings {
  exhaust_capacity: LitersPerSecond,
  setpoints: List<Decipascals>,
  hoods: List<HoodControls>,
  is_door_open: List<Bool>,
}

pub data Controls { settings: Settings, drill: Drill }

pub spec fn Controls.fits(self, suite: Suite) -> Bool {
  @settings.fits(suite) and @drill.fits(suite)
}

pub spec fn Settings.fits(self, suite: Suite) -> Bool {
  @setpoints.size == suite.rooms.size
    and @hoods.size == suite.hoods.size
    and @is_door_open.size == suite.doorways.size
}

// At first every door and sash is closed, and every hood is idle.
pub fn Controls.initial(suite: Suite) -> Controls {
  settings = Settings {
    exhaust_capacity: suite.initial_exhaust_capacity,
    setpoints: suite.rooms.map(room => room.initial_setpoint),
    hoods: List.filled(suite.hoods.size, HoodControls {}),
    is_door_open: List.filled(suite.doorways.size, false),
  }

  Controls { settings, drill: Drill.initial(suite) }
}
