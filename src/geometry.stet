// Positions in the arena. Lengths are whole micrometers, so every comparison is exact.

pub const max_coordinate = 1_000_000_000  // A kilometer. A squared distance still fits in an Int.

pub type Coordinate = i32 where -max_coordinate <= it <= max_coordinate
pub data Point { x: Coordinate, y: Coordinate }
