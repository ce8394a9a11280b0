// The state of the simulated suite.
import ./suite { Suite }

pub type Simulation { pub readonly exhaust_capacity: u16 }

pub fn Simulation.new(suite: Suite) -> Simulation {
  Simulation { exhaust_capacity: suite.initial_exhaust_capacity }
}
