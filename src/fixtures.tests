// What the tests of several modules share.
import json
import random
import ./description { Description }
import ./suite {
  Decipascals, Doorway, FaceVelocity, GapArea, Hood, HoodWidth, MetersPerSecond, Room, SashHeight,
  Space, Suite,
}

pub const example: [u8] = embed "../examples/chemistry.json"

pub fn suite_of(text: [u8]) -> Suite { json.decode_strict<Description>(text).to_suite() }

// Draws a number that is usually no more than `usual`, and now and then at an end of its range.
pub fn draw_number(edit rng: random.Rng, least: Int, usual: Int, most: Int) -> Int {
  match rng.below(40) {
    0..=3 => least
    4 => most
    5 => rng.between(least, most)
    else => rng.between(least, usual)
  }
}

// Half of the setpoints come from just four values, so that neighbors often tie.
pub fn draw_setpoint(edit rng: random.Rng) -> Decipascals {
  Decipascals(match rng.below(20) {
    0 => rng.between(-32_768, 32_767)
    1..=10 => -100 * rng.below(4)
    else => rng.between(-500, 100)
  })
}

// Draws a suite that a file could describe, though the server may refuse to start with it.
pub fn draw_suite(edit rng: random.Rng) -> Suite {
  rooms = List.filled_by(Size(rng.between(1, 8)), _ => draw_room(edit rng))
  var doorways = List<Doorway>()
  for room in 0..rooms.size {
    for _ in 0..=rng.below(3) {
      doorways.push(draw_doorway(edit rng, "doorway {doorways.size}", room))
    }
  }

  rng.shuffle(edit doorways)
  hoods = List.filled_by(rng.below(13), _ => draw_hood(edit rng, rooms.size))
  Suite {
    initial_exhaust_capacity: u16(draw_number(edit rng, 0, 3_000, 65_535)),
    rooms,
    doorways,
    hoods,
  }
}

fn draw_room(edit rng: random.Rng) -> Room {
  min_supply = draw_number(edit rng, 0, 100, 2_000)
  Room {
    initial_setpoint: draw_setpoint(edit rng),
    min_supply: u16(min_supply),
    max_supply: u16(draw_number(edit rng, min_supply, 2_000, 65_535)),
    general_exhaust: u16(draw_number(edit rng, 0, 300, 65_535)),
  }
}

// Joins a room to an earlier one or to the outside, so that no room is sealed.
fn draw_doorway(edit rng: random.Rng, name: Str, room: Size) -> Doorway {
  other = rng.below(room + 1)
  var sides = [Space.room(room), if other == room { Space.outside } else { Space.room(other) }]
  rng.shuffle(edit sides)
  Doorway {
    name,
    clean: sides[0],
    dirty: sides[1],
    gap_cm2: GapArea(draw_number(edit rng, 1, 400, 65_535)),
    door_cm2: u16(draw_number(edit rng, 0, 20_000, 65_535)),
    is_protected: rng.chance(0.4),
  }
}

fn draw_hood(edit rng: random.Rng, room_count: Size) -> Hood {
  Hood {
    room: rng.below(room_count),
    width_mm: HoodWidth(draw_number(edit rng, 1, 2_500, 10_000)),
    max_sash_mm: SashHeight(draw_number(edit rng, 0, 900, 3_000)),
    face_velocity: FaceVelocity(MetersPerSecond.units(draw_number(edit rng, 1, 100, 200))),
    min_exhaust: u16(draw_number(edit rng, 0, 150, 65_535)),
  }
}
