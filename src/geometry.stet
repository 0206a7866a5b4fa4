// Positions in the arena. Lengths are whole micrometers, so every comparison is exact.

pub const max_coordinate = 1_000_000_000  // A kilometer. A squared distance still fits in an Int.

pub type Coordinate = i32 where -max_coordinate <= it <= max_coordinate
pub data Point { x: Coordinate, y: Coordinate }
pub type Length = Int where 0 <= it <= max_coordinate

pub fn squared_distance(a: Point, b: Point) -> Int {
  dx = Int(b.x) - a.x
  dy = Int(b.y) - a.y
  dx * dx + dy * dy
}

// Rounded to the nearest micrometer.
pub fn distance(a: Point, b: Point) -> Int {
  claim 0 <= result <= 3 * max_coordinate
  claim result == 0 or (2 * result - 1) * (2 * result - 1) < 4 * squared_distance(a, b)
  claim 4 * squared_distance(a, b) < (2 * result + 1) * (2 * result + 1)

  squared = squared_distance(a, b)
  root = squared.isqrt()
  if squared - root * root > root { root + 1 } else { root }
}

// This is more than the distance between any two points.
pub const beyond_reach = 3 * max_coordinate + 1

// It needs no square root, so it's quicker than finding the distance.
pub fn is_closer(a: Point, b: Point, length: Int) -> Bool {
  require 0 <= length <= beyond_reach
  claim result == (distance(a, b) < length)

  length > 0 and squared_distance(a, b) <= length * (length - 1)
}

expect distance(Point { x: 1, y: 1 }, Point { x: -2, y: 5 }) == 5
expect distance(Point { x: 0, y: 0 }, Point { x: 2, y: 2 }) == 3
