// The numbers that clients send, and how they become the whole numbers that the server works in.
// Each is rounded to three decimal places.
import ./condition { Milliseconds }
import ./geometry { Coordinate, Length, Point }
import ./track { Millihertz }

pub type Millimeters = F64 where -1_000_000.0 <= it <= 1_000_000.0
pub type Position = (Millimeters, Millimeters)
pub type FramesPerSecond = F64 where 0.001 <= it <= 10_000.0
pub type Magnitude = F64 where 0.0 <= it <= 1_000_000.0  // a length, or a speed
pub type Seconds = F64 where 0.0 <= it <= 10_000_000.0

fn thousandths(number: F64) -> Int {
  (number * 1000.0).round().to_int() else panic("every number in a request has a range")
}

pub fn point(position: Position) -> Point {
  Point { x: Coordinate(thousandths(position.0)), y: Coordinate(thousandths(position.1)) }
}

pub fn rate(fps: FramesPerSecond) -> Millihertz { thousandths(fps) }

pub fn length(millimeters: Magnitude) -> Length { thousandths(millimeters) }

pub fn time(seconds: Seconds) -> Milliseconds { thousandths(seconds) }

expect point((1.2344, -0.0016)) == Point { x: 1234, y: -2 }
expect point((1_000_000.0, -1_000_000.0)) == Point { x: 1_000_000_000, y: -1_000_000_000 }
expect rate(29.97) == 29_970
expect rate(0.001) == 1
