// Lengths along the one axis that items are laid out on.

// How much of the axis an item takes up when it's fully shown, in the caller's own units.
pub type Extent = Int where 0 <= it <= 1_000_000

pub const default_size: Extent = 1
