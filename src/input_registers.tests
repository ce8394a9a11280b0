import ./events { Change }
import ./fixtures { example, suite_of }

test "an event's number takes two registers, high half first, and rolls over" {
  change = Change { address: 2000, previous: 3, value: 4, register_count: 1 }
  number = each(0x0001_0002, 0x1_0001_0002)
  expect event_registers(Event { number, change }) == [1, 2, 2000, 3, 4, 1]
}

test "a doorway that is reversed from the start names no event" {
  state = Simulation(suite_of(example.replace(`"setpoint_pa": -20`, `"setpoint_pa": -5`)))
  expect value_at(state, 7003) == 2 and value_at(state, each(10_018..10_024)) == 0
}

test "each block ends with the suite's last room, hood or doorway" {
  state = Simulation(suite_of(example))
  last: Size = each(4, 15, 1003, 2003, 3003, 4002, 5002, 6002, 7004, 8004, 9004, 10_029, 20_029)
  _ = value_at(state, last)
  expect value_at(state, last + 1) fails :illegal_address
}
