// The file in which an engineer describes a suite, and the checks that turn it into a Suite.
import graph
import json { Json }
import ./suite {
  Decipascals, Doorway, FaceVelocity, GapArea, Hood, HoodWidth, LitersPerSecond, Room, SashHeight,
  Space, Suite, max_items, max_name_bytes, max_rooms,
}

const outside_name = "outside"

type Pascals = Decimal(1)
type Setpoint = Pascals where -3276.8 <= it <= 3276.7

data RoomEntry {
  name: Text,
  setpoint_pa: Setpoint,
  min_supply_lps: LitersPerSecond,
  max_supply_lps: LitersPerSecond,
  general_exhaust_lps: LitersPerSecond = 0,
}

data DoorwayEntry {
  name: Text,
  clean: Text,
  dirty: Text,
  gap_cm2: GapArea,
  door_cm2: u16 = 0,
  protected: Bool = false,
}

data HoodEntry {
  name: Text,  // This is only for the file's readers.
  room: Text,
  width_mm: HoodWidth,
  max_sash_mm: SashHeight,
  face_velocity_mps: FaceVelocity,
  min_exhaust_lps: LitersPerSecond,
}

pub type Description {
  exhaust_capacity_lps: LitersPerSecond,
  rooms: List<RoomEntry>,
  doorways: List<DoorwayEntry>,
  hoods: List<HoodEntry>,
}

pub Description is Json

pub type Mistake =
  | too_large
  | name_taken(room: Text)
  | empty_supply_range(room: Text)
  | no_such_room(name: Text)
  | same_sides(doorway: Text)
  | sealed(room: Text)

pub Mistake is Shown {
  fn text(self) -> LogLine {
    match self {
      :too_large => "the limits are {max_rooms} rooms, {max_items} doorways and {max_items} hoods"
      :name_taken(room) => "a room can't be named {room}, since that name is taken"
      :empty_supply_range(room) => "room {room} has a minimum supply that is above its maximum"
      :no_such_room(name) => "there is no room named {name}"
      :same_sides(doorway) => "doorway {doorway} has the same space on both sides"
      :sealed(room) => "no doorways lead from room {room} to the outside"
    }
  }
}

pub fn Description.to_suite(self) -> Suite fails Mistake {
  if @rooms.size > max_rooms or @doorways.size > max_items or @hoods.size > max_items {
    fail Mistake.too_large
  }

  var names = Set<Text>.of([outside_name])
  for room in @rooms {
    if not names.add(room.name) { fail Mistake.name_taken(room.name) }
  }

  described = Suite {
    initial_exhaust_capacity: @exhaust_capacity_lps,
    rooms: @rooms.map(to_room),
    doorways: @doorways.map(entry => @to_doorway(entry)),
    hoods: @hoods.map(entry => @to_hood(entry)),
  }

  if find_sealed_room(described) is some(room) { fail Mistake.sealed(@rooms[room].name) }
  described
}

fn to_room(entry: RoomEntry) -> Room fails Mistake {
  if entry.min_supply_lps > entry.max_supply_lps { fail Mistake.empty_supply_range(entry.name) }
  Room {
    initial_setpoint: Decipascals(entry.setpoint_pa.units),
    min_supply: entry.min_supply_lps,
    max_supply: entry.max_supply_lps,
    general_exhaust: entry.general_exhaust_lps,
  }
}

fn Description.to_doorway(self, entry: DoorwayEntry) -> Doorway fails Mistake {
  if entry.clean == entry.dirty { fail Mistake.same_sides(entry.name) }
  Doorway {
    name: entry.name.first_bytes(max_name_bytes),
    clean: @space_named(entry.clean),
    dirty: @space_named(entry.dirty),
    gap_cm2: entry.gap_cm2,
    door_cm2: entry.door_cm2,
    is_protected: entry.protected,
  }
}

fn Description.to_hood(self, entry: HoodEntry) -> Hood fails Mistake {
  Hood {
    room: @room_named(entry.room),
    width_mm: entry.width_mm,
    max_sash_mm: entry.max_sash_mm,
    face_velocity: entry.face_velocity_mps,
    min_exhaust: entry.min_exhaust_lps,
  }
}

fn Description.space_named(self, name: Str) -> Space fails Mistake {
  if name == outside_name { :outside } else { :room(@room_named(name)) }
}

fn Description.room_named(self, name: Str) -> Size fails Mistake {
  @rooms.find_where(room => room.name == name) else fail Mistake.no_such_room(name)
}

// Finds a room that no chain of doorways joins to the outside.
fn find_sealed_room(described: Suite) -> Size? {
  var joined = graph.UnionFind()
  for doorway in described.doorways { _ = joined.union(node(doorway.clean), node(doorway.dirty)) }
  for room in 0..described.rooms.size {
    if joined.find(node(:room(room))) != joined.find(node(:outside)) { return room }
  }

  none
}

fn node(space: Space) -> Size {
  match space {
    :outside => 0
    :room(room) => room + 1
  }
}
