// The state of the simulated suite. Every change goes through `Simulation.apply`.
import ./controls { Controls }
import ./suite { Suite }

pub type Simulation { pub readonly suite: Frozen<Suite>, pub readonly controls: Controls }

pub fn Simulation.new(take suite: Suite) -> Simulation {
  controls = Controls.initial(suite)
  Simulation { suite: Frozen.of(suite), controls }
}

pub fn Simulation.apply(edit self, take controls: Controls) { @controls = controls }
