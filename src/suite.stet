// The fixed facts about a suite of laboratories. A room, a doorway or a hood is known by its
// position in the suite's list of them.

// Solving takes time that grows with the cube of the rooms, and other clients wait for it.
pub const max_rooms = 100

// The register map has room for this many doorways, and as many hoods.
pub const max_items = 1_000

pub type LitersPerSecond = u16
pub type ExactSupply = F64 where 0 <= it <= 65_535  // Liters a second, fraction and all.
pub type Decipascals = i16  // Tenths of a pascal, relative to the air outside the suite.

// These ranges are several times any real hood's, and keep its exhaust within one register.
pub type HoodWidth = Int where 1 <= it <= 10_000
pub type SashHeight = Int where 0 <= it <= 3_000
pub type MetersPerSecond = Decimal(2)
pub type FaceVelocity = MetersPerSecond where 0.01 <= it <= 2

// Every door leaks a little, since a sealed room would have no steady pressure.
pub type GapArea = u16 where it >= 1

// A doorway's name is kept for the log of a refusal, which shows its first 1,000 bytes and marks it
// if it has more. Keeping little more than that lets a request copy it within its connection's
// memory limit.
pub const max_name_bytes = 1_024
pub type Name = Text where it.size <= max_name_bytes

pub type Space = outside | room(Size)

pub data Room {
  initial_setpoint: Decipascals,
  min_supply: LitersPerSecond,
  max_supply: LitersPerSecond,
  general_exhaust: LitersPerSecond,  // This is constant, and doesn't use the hoods' capacity.
} where min_supply <= max_supply

pub data Doorway {
  name: Name,
  clean: Space,
  dirty: Space,
  gap_cm2: GapArea,
  door_cm2: u16,  // The area that opening the door adds to the gap.
  is_protected: Bool,
}

pub data Hood {
  room: Size,
  width_mm: HoodWidth,
  max_sash_mm: SashHeight,
  face_velocity: FaceVelocity,
  min_exhaust: LitersPerSecond,
}

pub data Suite {
  initial_exhaust_capacity: LitersPerSecond,
  rooms: List<Room>,
  doorways: List<Doorway>,
  hoods: List<Hood>,
} where rooms.size <= max_rooms and doorways.size <= max_items and hoods.size <= max_items
