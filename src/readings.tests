test "a doorway shows the size of its flow, and its direction unless it's all but still" {
  expect measure_doorway(12.5) == DoorwayReading { direction: :clean_to_dirty, flow: 13 }
  expect measure_doorway(-12.4) == DoorwayReading { direction: :reversed, flow: 12 }
  expect measure_doorway(-0.02) == DoorwayReading { direction: :reversed, flow: 0 }
  expect measure_doorway(each(-0.009, 0.0, 0.009)) == DoorwayReading { direction: :still, flow: 0 }
}

fn shown_pressure(pressure: F64) -> Decipascals? {
  measure_room(RoomAir { pressure, supply: 0, valve: :holding }, none)?.pressure
}

test "a reading that doesn't fit its register is never shown" {
  expect shown_pressure(-3276.8) == -32_768 and shown_pressure(3276.7) == 32_767
  expect shown_pressure(each(-3276.9, 3276.8, 1e30)) is none
  expect measure_doorway(65_535)?.flow == 65_535
  expect measure_doorway(each(65_536.0, -65_536.0)) is none
}
