// The state of the simulated suite. Every change goes through `Simulation.apply`.
import ./controls { Controls, Settings }
import ./exhaust { HoodFlow }
import ./readings { DoorwayReading, Readings, RoomReading }
import ./suite { Doorway, Suite }

// What a write changed: its first register that got a new value, and how many did in all.
pub data Change { address: u16, previous: u16, value: u16, register_count: u16 }

// Events are the accepted changes, numbered from 1.
pub data Event { number: Int, change: Change }

pub type Simulation {
  pub readonly suite: Frozen<Suite>,
  pub readonly controls: Controls,
  pub readonly hoods: List<HoodFlow>,
  pub readonly rooms: List<RoomReading>,
  pub readonly doorways: List<DoorwayReading>,
  pub readonly latest_event: Event? = none,
  // The event that started each doorway's latest reversal. It's kept after the reversal ends, so
  // that a caller who polls slowly still learns of it.
  pub readonly reversal_causes: List<Event?>,
}
  claim @controls.fits(@suite)
  claim @rooms.size == @suite.rooms.size
  claim @reversal_causes.size == @doorways.size
  claim readings.measure(@suite, @controls.settings, @hoods)
    == Readings { rooms: @rooms, doorways: @doorways }
  claim is_contained(@suite.doorways, @doorways)
  claim is_safe(@suite, @controls.settings)
  claim exhaust.follows_controls(@hoods, @suite.hoods, @controls.settings.hoods)
  claim exhaust.serves_in_use_first(@hoods)
  claim exhaust.serves_in_order(@hoods)
  claim exhaust.uses_capacity_well(@hoods, @controls.settings.exhaust_capacity)
  claim (@latest_event?.number else 0) >= 0
  // No doorway blames an event that hasn't happened, and a protected one blames none.
  claim every i, cause in @reversal_causes {
    if cause is some(event) {
      1 <= event.number <= (@latest_event?.number else 0) and not @suite.doorways[i].is_protected
    }
  }

// Air flows from the clean side to the dirty side of every protected doorway.
spec fn is_contained(doorways: [Doorway], shown: [DoorwayReading]) -> Bool {
  shown.size == doorways.size and every i, doorway in doorways {
    if doorway.is_protected { shown[i].direction == :clean_to_dirty }
  }
}

// The steady state under these settings fits the registers, and keeps every protected flow going.
pub spec fn is_safe(suite: Suite, settings: Settings) -> Bool {
  predict(suite, settings) is some(steady) and is_contained(suite.doorways, steady.doorways)
}

// Only the claims call this. It runs the solver, so they take its answers as right.
fn predict(suite: Suite, settings: Settings) -> Readings? {
  hoods = exhaust.share(settings.exhaust_capacity, suite.hoods, settings.hoods)
  readings.measure(suite, settings, hoods)
}

pub type Refusal =
  | reverses(doorway: Size, name: Text)
  | stops(doorway: Size, name: Text)
  | off_scale

pub Refusal is Shown {
  fn text(self) -> LogLine {
    match self {
      :reverses(doorway, name) =>
        "air would flow backward at the protected doorway {doorway}, {name}"
      :stops(doorway, name) => "air would stand still at the protected doorway {doorway}, {name}"
      :off_scale => "a pressure or a flow would be too large for its register"
    }
  }
}

pub fn Simulation.new(take suite: Suite) -> Simulation {
  claim succeeds == is_safe(suite, Controls.initial(suite).settings)
  claim if succeeds {
    result.suite == suite and result.controls == Controls.initial(suite)
  }

  claim if succeeds { result.latest_event is none }

  controls = Controls.initial(suite)
  settle(Frozen.of(suite), controls)
}

pub fn Simulation.apply(edit self, take controls: Controls, change: Change) {
  proved require controls.fits(@suite)
  claim succeeds == is_safe(old @suite, controls.settings)
  claim if succeeds { @controls == controls and @suite == old @suite }
  claim if fails { identical(self, old self) }
  claim if succeeds {
    @latest_event is some(event)
      and event.change == change
      and event.number == (old self).event_count() + 1
  }

  // This event is named by the doorways that it reversed, and the others keep the cause they had.
  claim if succeeds {
    every i, cause in @reversal_causes {
      if @doorways[i].direction == :reversed and (old @doorways)[i].direction != :reversed {
        cause == @latest_event
      } else {
        cause == (old @reversal_causes)[i]
      }
    }
  }

  next = settle(@suite, controls)
  latest_event = Event { number: @event_count() + 1, change }
  reversal_causes = List<Event?>.filled_by(@doorways.size, i => {
    if next.is_reversed(i) and not @is_reversed(i) { latest_event } else { @reversal_causes[i] }
  })

  self = Simulation { ..next, latest_event, reversal_causes }
}

pub fn Simulation.event_count(self) -> Int { @latest_event?.number else 0 }

fn Simulation.is_reversed(self, doorway: Size) -> Bool { @doorways[doorway].direction is :reversed }

// Works out the steady state that these controls lead to, unless it has to be refused.
fn settle(take suite: Frozen<Suite>, take controls: Controls) -> Simulation {
  proved require controls.fits(suite)
  claim succeeds == is_safe(suite, controls.settings)

  settings = controls.settings
  hoods = exhaust.share(settings.exhaust_capacity, suite.hoods, settings.hoods)
  Readings { rooms, doorways } =
    readings.measure(suite, settings, hoods) else fail Refusal.off_scale
  check_protection(suite.doorways, doorways)
  reversal_causes = List<Event?>.filled(doorways.size, none)
  Simulation { suite, controls, hoods, rooms, doorways, reversal_causes }
}

fn check_protection(doorways: [Doorway], shown: [DoorwayReading]) {
  require shown.size == doorways.size
  claim succeeds == is_contained(doorways, shown)

  for i, doorway in doorways {
    if not doorway.is_protected { continue }
    match shown[i].direction {
      :clean_to_dirty => {}
      :reversed => fail Refusal.reverses(i, doorway.name)
      :still => fail Refusal.stops(i, doorway.name)
    }
  }
}
