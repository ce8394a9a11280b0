// The holding registers, which are the simulation's settings.
import ./modbus { Exception }
import ./simulation { Simulation }

pub fn value_at(state: Simulation, address: Int) -> u16 fails Exception {
  if address != 0 { fail Exception.illegal_address }
  state.exhaust_capacity
}
