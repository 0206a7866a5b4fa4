import ./geometry { Coordinate }

fn at(x: Coordinate, y: Coordinate) -> Point { Point { x, y } }

// Draws the points from (0, 0) at the top left to (6, 4), with a # for each that passes the test.
fn picture(is_marked: fn(Point) -> Bool) -> List<Text> {
  List.filled_by(5, y => {
    var row = ""
    for x in 0..7 {
      row.add(if is_marked(at(Coordinate(x), Coordinate(y))) { "#" } else { "." })
    }

    row
  })
}

test "a concave polygon contains its outline but not its notch, whichever way it's drawn" {
  corners = [at(0, 0), at(3, 3), at(6, 0), at(6, 4), at(0, 4)]
  zone = Zone.polygon(if each(true, false) { corners.reversed() } else { corners })
  expect picture(point => zone.contains(point)) == [
    "#.....#",
    "##...##",
    "###.###",
    "#######",
    "#######",
  ]
}

test "a ray through a corner is counted once" {
  diamond = Zone.polygon([at(3, 0), at(5, 2), at(3, 4), at(1, 2)])
  expect picture(point => diamond.contains(point)) == [
    "...#...",
    "..###..",
    ".#####.",
    "..###..",
    "...#...",
  ]
}

test "a circle contains its outline" {
  circle = Zone.circle(at(0, 0), 5)
  expect circle.contains(at(3, 4)) and circle.contains(at(-5, 0))
  expect not circle.contains(at(5, 1))
}

test "a circle's wall is near from both sides" {
  circle = Zone.circle(at(0, 0), 10)
  near = [7, 8, 12, 13].map(x => circle.is_near_outline(at(Coordinate(x), 0), 2))
  expect near == [false, true, true, false]
  expect circle.is_near_outline(at(0, 0), 11)
}

test "the distance to a slanted wall is taken at a right angle" {
  triangle = Zone.polygon([at(0, 0), at(400, 300), at(400, 0)])
  expect triangle.is_near_outline(at(170, 190), 50)
  expect not triangle.is_near_outline(at(170, 190), 49)
}

test "a rectangle agrees with its bounds, over the whole range" (
  a: Point,
  b: Point,
  point: Point,
  within: Length,
) {
  // How far the point is beyond the nearer side. It's negative between the sides.
  beyond_x = max(Int(min(a.x, b.x)) - point.x, Int(point.x) - max(a.x, b.x))
  beyond_y = max(Int(min(a.y, b.y)) - point.y, Int(point.y) - max(a.y, b.y))
  is_inside = beyond_x <= 0 and beyond_y <= 0
  is_near = if is_inside {
    -max(beyond_x, beyond_y) <= within
  } else {
    max(beyond_x, 0).pow(2) + max(beyond_y, 0).pow(2) <= within * within
  }

  expect rectangle(a, b).contains(point) == is_inside
  expect rectangle(a, b).is_near_outline(point, within) == is_near
}
