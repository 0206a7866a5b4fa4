// Areas of the arena.
must not panic

import ./geometry { Length, Point, squared_distance }

pub type Corners = List<Point> where it.size >= 3

pub type Zone = circle(center: Point, radius: Length) | polygon(Corners)

// Takes two opposite corners, in either order.
pub fn rectangle(a: Point, b: Point) -> Zone {
  :polygon([a, Point { x: b.x, y: a.y }, b, Point { x: a.x, y: b.y }])
}

// A zone includes its outline.
pub fn Zone.contains(self, point: Point) -> Bool {
  match self {
    :circle(center, radius) => squared_distance(center, point) <= radius * radius
    :polygon(corners) => polygon_contains(corners, point)
  }
}

// Both sides of the outline count, since a tracker often puts a mouse at the wall just beyond it.
pub fn Zone.is_near_outline(self, point: Point, within: Length) -> Bool {
  match self {
    :circle(center, radius) => {
      inner = max(radius - within, 0)
      outer = radius + within
      inner * inner <= squared_distance(center, point) <= outer * outer
    }
    :polygon(corners) => {
      var from = corners[corners.size - 1]
      for to in corners {
        if is_near_edge(from, to, point, within) { return true }
        from = to
      }

      false
    }
  }
}

// A point is inside if a ray from it, toward larger x, crosses an odd number of edges.
fn polygon_contains(corners: Corners, point: Point) -> Bool {
  var is_inside = false, from = corners[corners.size - 1]
  for to in corners {
    side = cross(from, to, point)
    if side == 0 and is_near_edge(from, to, point, 0) { return true }
    is_level = (from.y > point.y) != (to.y > point.y)
    if is_level and (side > 0) == (to.y > from.y) { is_inside = not is_inside }
    from = to
  }

  is_inside
}

fn is_near_edge(from: Point, to: Point, point: Point, within: Length) -> Bool {
  limit = within * within
  squared_length = squared_distance(from, to)
  along = dot(from, to, point)
  if along <= 0 { return squared_distance(from, point) <= limit }
  if along >= squared_length { return squared_distance(to, point) <= limit }

  // The distance from the edge's line is this divided by the edge's length.
  across = i128(cross(from, to, point))
  across * across <= i128(limit) * squared_length
}

// The products of the vectors from `origin` to `a` and to `b`.
fn dot(origin: Point, a: Point, b: Point) -> Int {
  (Int(a.x) - origin.x) * (Int(b.x) - origin.x) + (Int(a.y) - origin.y) * (Int(b.y) - origin.y)
}

fn cross(origin: Point, a: Point, b: Point) -> Int {
  (Int(a.x) - origin.x) * (Int(b.y) - origin.y) - (Int(a.y) - origin.y) * (Int(b.x) - origin.x)
}
