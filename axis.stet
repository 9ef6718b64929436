// Lengths along the one axis that items are laid out on.

import ./motion { Level, full }

const max_size = 1_000_000

// How much of the axis an item takes up when it's fully shown, in the caller's own units.
pub type Extent = Int where 0 <= it <= max_size

pub const default_size: Extent = 1

// Room is counted in millionths of a unit, as progress is, so it adds up with no rounding.
pub const max_room = max_size * full

pub type Room = Int where 0 <= it <= max_room

// A distance from the start of the axis, in millionths of a unit. The range holds the room of the
// longest list, whereas an Int would overflow at ten million items.
pub type Point = i128 where 0 <= it <= max_point

pub const max_point: i128 = 1 << 96

pub fn room(size: Extent, level: Level) -> Room { size * level }

// Every whole number up to this one is an F64.
const exact_in_float = 1 << 53

pub fn in_units(point: Point) -> F64 {
  if point <= exact_in_float { return F64(Int(point)) / F64(full) }

  // The millionths would be rounded before they were divided, which can spoil a whole number.
  F64(point / full) + F64(point % full) / F64(full)
}

// Whether the float that a frame has is this many millionths of a unit.
pub spec fn stands_for(units: F64, millionths: Int) -> Bool {
  0 <= millionths <= max_point and identical(units, in_units(millionths))
}
