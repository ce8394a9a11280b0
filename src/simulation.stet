// The state of the simulated suite. Every change goes through `Simulation.apply`.
import ./controls { Controls }
import ./exhaust { HoodFlow }
import ./readings { DoorwayReading, Readings, RoomReading }
import ./suite { Suite }

pub type Simulation {
  pub readonly suite: Frozen<Suite>,
  pub readonly controls: Controls,
  pub readonly hoods: List<HoodFlow>,
  pub readonly rooms: List<RoomReading>,
  pub readonly doorways: List<DoorwayReading>,
}
  claim exhaust.follows_controls(@hoods, @suite.hoods, @controls.hoods)
  claim exhaust.serves_in_use_first(@hoods)
  claim exhaust.uses_capacity_well(@hoods, @controls.exhaust_capacity)

pub type Refusal = | off_scale

pub Refusal is Shown {
  fn text(self) -> LogLine {
    match self {
      :off_scale => "a pressure or a flow would be too large for its register"
    }
  }
}

pub fn Simulation.new(take suite: Suite) -> Simulation {
  controls = Controls.initial(suite)
  settle(Frozen.of(suite), controls)
}

pub fn Simulation.apply(edit self, take controls: Controls) { self = settle(@suite, controls) }

// Works out the steady state that these controls lead to.
fn settle(take suite: Frozen<Suite>, take controls: Controls) -> Simulation {
  hoods = exhaust.share(controls.exhaust_capacity, suite.hoods, controls.hoods)
  Readings { rooms, doorways } =
    readings.measure(suite, controls, hoods) else fail Refusal.off_scale
  Simulation { suite, controls, hoods, rooms, doorways }
}
