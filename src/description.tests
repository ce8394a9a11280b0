import ./fixtures { example, suite_of }

fn edited(from: Str, to: Str) -> Suite { suite_of(example.replace(from, to)) }

test "names become positions, and pascals become tenths" {
  described = suite_of(example)
  expect described.rooms.map(room => room.initial_setpoint) == [-25, -100, -200, -300]
  expect described.doorways[0].clean == :outside and described.doorways[0].dirty == :room(0)
  expect described.doorways.map(way => way.is_protected) == [false, true, true, false, true]
  expect described.hoods.map(hood => hood.room) == [1, 2, 2]
}

test "a mistake says what it's about" {
  expect edited(`"name": "store",`, `"name": "prep",`) fails Mistake.name_taken("prep")
  expect edited(`"name": "store",`, `"name": "outside",`) fails Mistake.name_taken("outside")
  expect edited(`"max_supply_lps": 300`, `"max_supply_lps": 19`) fails Mistake.empty_supply_range(
    "prep"
  )
  expect edited(`"dirty": "store"`, `"dirty": "attic"`) fails Mistake.no_such_room("attic")
  expect edited(`"room": "prep"`, `"room": "outside"`) fails Mistake.no_such_room("outside")
  expect edited(`"dirty": "store"`, `"dirty": "prep"`) fails Mistake.same_sides("store door")
  expect edited(`"clean": "outside"`, `"clean": "store"`) fails Mistake.sealed("corridor")
}

test "a number that is out of range, or too precise, isn't read" {
  expect edited(`"gap_cm2": 50`, `"gap_cm2": 0`) fails json.Error { .. }
  expect edited("-2.5", each("-3276.9", "3276.8", "-2.55")) fails json.Error { .. }
  expect edited("0.5", each("0", "2.01")) fails json.Error { .. }
}

test "a suite can't be over the limits" {
  var large = json.decode<Description>(example)
  match each(0..3) {
    0 => large.rooms = List.filled(101, large.rooms[0])
    1 => large.doorways = List.filled(1_001, large.doorways[0])
    else => large.hoods = List.filled(1_001, large.hoods[0])
  }

  expect large.to_suite() fails :too_large
}
