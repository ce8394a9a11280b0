import ./fixtures { example, suite_of }

test "only the suite's own rooms, hoods and doorways have registers" {
  state = Simulation(suite_of(example))
  var readable = List<Int>()
  for address in 0..70_000 {
    _ = value_at(state, address) catch :illegal_address { continue }
    readable.push(address)
  }

  expect readable[..16]
    == [0, 1000, 1001, 1002, 1003, 2000, 2001, 2002, 3000, 3001, 3002, 4000, 4001, 4002, 4003, 4004]
  expect readable[16..]
    == [5000, 5001, 6000, 6001, 6002, 6003, 7000, 7001, 7002, 7003, 8000, 8001, 8002, 8003, 8004]
}

test "one bad value or address spoils the whole write" {
  var state = Simulation(suite_of(example))
  expect write(edit state, 2000, [100, 601]) fails Exception.illegal_value
  expect write(edit state, each(3000, 4000, 7000, 8000), [1, 2]) fails Exception.illegal_value
  expect write(edit state, 5000, each([2, 100], [1, 101])) fails Exception.illegal_value
  expect write(edit state, 6000, [3, 4]) fails Exception.illegal_value
  expect write(edit state, 2002, [100, 100]) fails Exception.illegal_address
  expect state == Simulation(suite_of(example))
}
