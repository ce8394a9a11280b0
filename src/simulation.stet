// The state of the simulated suite. Every change goes through `Simulation.apply`.
import ./controls { Controls }
import ./exhaust { HoodFlow }
import ./readings { DoorwayReading, Readings, RoomReading }
import ./suite { Doorway, Suite }

pub type Simulation {
  pub readonly suite: Frozen<Suite>,
  pub readonly controls: Controls,
  pub readonly hoods: List<HoodFlow>,
  pub readonly rooms: List<RoomReading>,
  pub readonly doorways: List<DoorwayReading>,
}
  claim is_contained(@suite.doorways, @doorways)
  claim exhaust.follows_controls(@hoods, @suite.hoods, @controls.hoods)
  claim exhaust.serves_in_use_first(@hoods)
  claim exhaust.uses_capacity_well(@hoods, @controls.exhaust_capacity)

// Air flows from the clean side to the dirty side of every protected doorway.
spec fn is_contained(doorways: [Doorway], shown: [DoorwayReading]) -> Bool {
  shown.size == doorways.size and every i, doorway in doorways {
    if doorway.is_protected { shown[i].direction == :clean_to_dirty }
  }
}

pub type Refusal = reverses(doorway: Text) | stops(doorway: Text) | off_scale

pub Refusal is Shown {
  fn text(self) -> LogLine {
    match self {
      :reverses(doorway) => "air would flow backward at the protected doorway {doorway}"
      :stops(doorway) => "air would stand still at the protected doorway {doorway}"
      :off_scale => "a pressure or a flow would be too large for its register"
    }
  }
}

pub fn Simulation.new(take suite: Suite) -> Simulation {
  controls = Controls.initial(suite)
  settle(Frozen.of(suite), controls)
}

pub fn Simulation.apply(edit self, take controls: Controls) {
  claim if succeeds { @controls == controls and @suite == old @suite }
  claim if fails { identical(self, old self) }

  self = settle(@suite, controls)
}

// Works out the steady state that these controls lead to, unless it has to be refused.
fn settle(take suite: Frozen<Suite>, take controls: Controls) -> Simulation {
  hoods = exhaust.share(controls.exhaust_capacity, suite.hoods, controls.hoods)
  Readings { rooms, doorways } =
    readings.measure(suite, controls, hoods) else fail Refusal.off_scale
  check_protection(suite.doorways, doorways)
  Simulation { suite, controls, hoods, rooms, doorways }
}

fn check_protection(doorways: [Doorway], shown: [DoorwayReading]) {
  require shown.size == doorways.size
  claim succeeds == is_contained(doorways, shown)

  for i, doorway in doorways {
    if not doorway.is_protected { continue }
    match shown[i].direction {
      :clean_to_dirty => {}
      :reversed => fail Refusal.reverses(doorway.name)
      :still => fail Refusal.stops(doorway.name)
    }
  }
}
