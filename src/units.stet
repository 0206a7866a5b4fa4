// The numbers that clients send, and how they become the whole numbers that the server works in.
// Each is rounded to three decimal places.
import ./geometry { Coordinate, Length, Point }
import ./timing { Milliseconds }
import ./track { Millihertz }

pub type Millimeters = F64 where -1_000_000.0 <= it <= 1_000_000.0
pub type Position = (Millimeters, Millimeters)
pub type FramesPerSecond = F64 where 0.001 <= it <= 10_000.0
pub type Magnitude = F64 where 0.0 <= it <= 1_000_000.0  // a length, or a speed
pub type Seconds = F64 where 0.0 <= it <= 10_000_000.0

// The margin is for the float's own rounding.
spec fn is_rounded(number: F64, whole: Int) -> Bool {
  (number * 1000.0 - F64(whole)).abs() <= 0.5001
}

fn thousandths(number: F64) -> Int {
  (number * 1000.0).round().to_int() else panic("every number in a request has a range")
}

pub fn point(position: Position) -> Point {
  claim is_rounded(position.0, result.x) and is_rounded(position.1, result.y)

  Point { x: Coordinate(thousandths(position.0)), y: Coordinate(thousandths(position.1)) }
}

pub fn rate(fps: FramesPerSecond) -> Millihertz {
  claim is_rounded(fps, result)

  thousandths(fps)
}

pub fn length(millimeters: Magnitude) -> Length {
  claim is_rounded(millimeters, result)

  thousandths(millimeters)
}

pub fn time(seconds: Seconds) -> Milliseconds {
  claim is_rounded(seconds, result)

  thousandths(seconds)
}

expect point((1.2344, -0.0016)) == Point { x: 1234, y: -2 }
expect point((1_000_000.0, -1_000_000.0)) == Point { x: 1_000_000_000, y: -1_000_000_000 }
expect rate(29.97) == 29_970
expect rate(0.001) == 1
