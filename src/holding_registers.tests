import ./fixtures { example, suite_of }

test "only the suite's own rooms, hoods and doorways have registers" {
  state = Simulation(suite_of(example))
  var readable = List<Int>()
  for address in 0..70_000 {
    _ = value_at(state, address) catch :illegal_address { continue }
    readable.push(address)
  }

  expect readable
    == [0, 1000, 1001, 1002, 1003, 2000, 2001, 2002, 3000, 3001, 3002, 4000, 4001, 4002, 4003, 4004]
}

test "one bad value or address spoils the whole write" {
  var state = Simulation(suite_of(example))
  expect write(edit state, 2000, [100, 601]) fails Exception.illegal_value
  expect write(edit state, each(3000, 4000), [1, 2]) fails Exception.illegal_value
  expect write(edit state, 2002, [100, 100]) fails Exception.illegal_address
  expect state == Simulation(suite_of(example))
}
