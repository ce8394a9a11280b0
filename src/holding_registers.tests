import ./fixtures { example, suite_of }

test "only the suite's own rooms, hoods and doorways have registers" {
  state = Simulation(suite_of(example))
  var readable = List<Int>()
  for address in 0..70_000 {
    _ = value_at(state, address) catch :illegal_address { continue }
    readable.push(address)
  }

  expect readable[..16]
    == [0, 1000, 1001, 1002, 1003, 2000, 2001, 2002, 3000, 3001, 3002, 4000, 4001, 4002, 4003, 4004]
  expect readable[16..]
    == [5000, 5001, 6000, 6001, 6002, 6003, 7000, 7001, 7002, 7003, 8000, 8001, 8002, 8003, 8004]
}

test "one bad value or address spoils the whole write" {
  var state = Simulation(suite_of(example))
  expect write(edit state, 2000, [100, 601]) fails Exception.illegal_value
  expect write(edit state, each(3000, 4000, 7000, 8000), [1, 2]) fails Exception.illegal_value
  expect write(edit state, 5000, each([2, 100], [1, 101])) fails Exception.illegal_value
  expect write(edit state, 6000, [3, 4]) fails Exception.illegal_value
  expect write(edit state, 2002, [100, 100]) fails Exception.illegal_address
  expect state == Simulation(suite_of(example))
}

// This is the example with 995 cracks added in front, so that its last doors, the hatch at 4998 and
// the store door at 4999, are next to the drill's register.
fn with_most_doorways() -> Simulation {
  crack = `{ "name": "crack", "clean": "outside", "dirty": "corridor", "gap_cm2": 1 },`
  Simulation(suite_of(example.replace(`"doorways": [`, `"doorways": [` + crack.repeat(995))))
}

test "a write that runs from unchanged doors into the drill may raise a containment alarm" {
  var state = with_most_doorways()
  write(edit state, 7003, [1])
  write(edit state, 4998, [0, 0, 1])
  expect state.has_containment_alarm(999)
    and state.history.containment_alarm_causes[999]?.change.address == 5000
}

test "a write that changes a door and starts the drill is judged as a setting" {
  var state = with_most_doorways()
  write(edit state, 7003, [1])
  before = state
  expect write(edit state, 4999, [1, 1]) fails Refusal.stops(999, _)
  expect state == before

  write(edit state, 7003, [0])
  write(edit state, 4999, [1, 1, 10])
  expect state.available_capacity() == 1080 and state.containment_alarm_count() == 0
}

test "ending the drill in the same write doesn't let an unsafe door open" {
  var state = with_most_doorways()
  write(edit state, 1002, [-1500, -120].map(setpoint => u16.wrap(setpoint)))
  write(edit state, 2000, [300])
  write(edit state, 7003, [1])
  write(edit state, 5000, [1])
  before = state
  expect write(edit state, 4998, [1, 0, 0]) fails Refusal.reverses(999, _)
  expect state == before and state.has_containment_alarm(999)

  write(edit state, 4999, [1, 0])
  expect state.containment_alarm_count() == 0
}
