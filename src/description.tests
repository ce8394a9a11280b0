import random
import ./fixtures { draw_suite, example, suite_of }

fn edited(from: Str, to: Str) -> Suite { suite_of(example.replace(from, to)) }

test "names become positions, and pascals become tenths" {
  described = suite_of(example)
  expect described.rooms.map(room => room.initial_setpoint) == [-25, -100, -200, -300]
  expect described.doorways[0].clean == :outside and described.doorways[0].dirty == :room(0)
  expect described.doorways.map(way => way.is_protected) == [false, true, true, false, true]
  expect described.hoods.map(hood => hood.room) == [1, 2, 2]
}

test "rooms are told apart by their whole names, however long" {
  shared_start = each("x", "€").repeat(2_000)
  described = suite_of(
    example.replace(`"prep"`, "\"{shared_start}1\"").replace(`"synthesis"`, "\"{shared_start}2\"")
  )
  expect described.hoods.map(hood => hood.room) == [1, 2, 2]
  expect described.doorways[3].clean == :room(1) and described.doorways[3].dirty == :room(2)
}

fn name_of(space: Space) -> Text {
  if space is :room(room) { "room {room}" } else { "outside" }
}

fn describe(drawn: Suite) -> Description {
  Description {
    exhaust_capacity_lps: drawn.initial_exhaust_capacity,
    rooms: List.filled_by(drawn.rooms.size, i => {
      room = drawn.rooms[i]
      RoomEntry {
        name: name_of(:room(i)),
        setpoint_pa: Setpoint(Pascals.units(room.initial_setpoint)),
        min_supply_lps: room.min_supply,
        max_supply_lps: room.max_supply,
        general_exhaust_lps: room.general_exhaust,
      }
    }),
    doorways: drawn.doorways.map(doorway => DoorwayEntry {
      name: doorway.name,
      clean: name_of(doorway.clean),
      dirty: name_of(doorway.dirty),
      gap_cm2: doorway.gap_cm2,
      door_cm2: doorway.door_cm2,
      protected: doorway.is_protected,
    }),
    hoods: drawn.hoods.map(hood => HoodEntry {
      name: "hood",
      room: name_of(:room(hood.room)),
      width_mm: hood.width_mm,
      max_sash_mm: hood.max_sash_mm,
      face_velocity_mps: hood.face_velocity,
      min_exhaust_lps: hood.min_exhaust,
    }),
  }
}

test "any suite reads back from its description" (seed: u64) {
  var rng = random.new(seed)
  drawn = draw_suite(edit rng)
  expect suite_of(json.encode(describe(drawn))) == drawn
}

test "a mistake says what it's about" {
  expect edited(`"name": "store",`, `"name": "prep",`) fails Mistake.name_taken("prep")
  expect edited(`"name": "store",`, `"name": "outside",`) fails Mistake.name_taken("outside")
  expect edited(`"max_supply_lps": 300`, `"max_supply_lps": 19`) fails Mistake.empty_supply_range(
    "prep"
  )
  expect edited(`"dirty": "store"`, `"dirty": "attic"`) fails Mistake.no_such_room("attic")
  expect edited(`"room": "prep"`, `"room": "outside"`) fails Mistake.no_such_room("outside")
  expect edited(`"dirty": "store"`, `"dirty": "prep"`) fails Mistake.same_sides("store door")
  expect edited(`"clean": "outside"`, `"clean": "store"`) fails Mistake.sealed("corridor")
}

test "a number that is out of range, or too precise, isn't read" {
  expect edited(`"gap_cm2": 50`, `"gap_cm2": 0`) fails json.Error { .. }
  expect edited("-2.5", each("-3276.9", "3276.8", "-2.55")) fails json.Error { .. }
  expect edited("0.5", each("0", "2.01")) fails json.Error { .. }
}

test "a suite can't be over the limits" {
  var large = json.decode<Description>(example)
  match each(0..3) {
    0 => large.rooms = List.filled(101, large.rooms[0])
    1 => large.doorways = List.filled(1_001, large.doorways[0])
    else => large.hoods = List.filled(1_001, large.hoods[0])
  }

  expect large.to_suite() fails :too_large
}
