// Areas of the arena.
must not panic

part zone_lemmas

import ./geometry { Length, Point, squared_distance }

pub type Corners = List<Point> where it.size >= 3

pub type Zone = circle(center: Point, radius: Length) | polygon(Corners)

// Takes two opposite corners, in either order.
pub fn rectangle(a: Point, b: Point) -> Zone {
  :polygon([a, Point { x: b.x, y: a.y }, b, Point { x: a.x, y: b.y }])
}

// A zone includes its outline.
pub fn Zone.contains(self, point: Point) -> Bool {
  claim if self is :circle(center, radius) {
    result == (squared_distance(center, point) <= radius * radius)
  }

  claim if self is :polygon(corners) { result == is_in_polygon(corners, point) }

  match self {
    :circle(center, radius) => squared_distance(center, point) <= radius * radius
    :polygon(corners) => polygon_contains(corners, point)
  }
}

// Both sides of the outline count, since a tracker often puts a mouse at the wall just beyond it.
pub fn Zone.is_near_outline(self, point: Point, within: Length) -> Bool {
  claim if self is :circle(center, radius) {
    squared = squared_distance(center, point)
    is_too_deep = within < radius and squared < (radius - within) * (radius - within)
    result == (not is_too_deep and squared <= (radius + within) * (radius + within))
  }

  claim if self is :polygon(corners) { result == is_near_an_edge(corners, point, within) }

  match self {
    :circle(center, radius) => {
      inner = max(radius - within, 0)
      outer = radius + within
      inner * inner <= squared_distance(center, point) <= outer * outer
    }
    :polygon(corners) => {
      var from = corners[corners.size - 1]
      for at, to in corners {
        invariant from == corner_before(corners, at)
        invariant every each in 0..at {
          not is_near_edge(corner_before(corners, each), corners[each], point, within)
        }

        if is_near_edge(from, to, point, within) { return true }
        from = to
      }

      false
    }
  }
}

// A point is inside if a ray from it, toward larger x, crosses an odd number of edges.
fn polygon_contains(corners: Corners, point: Point) -> Bool {
  claim result == is_in_polygon(corners, point)

  var is_inside = false, from = corners[corners.size - 1]
  for at, to in corners {
    invariant from == corner_before(corners, at)
    invariant is_inside == (crossings(corners, point, at) % 2 == 1)

    proof an_edge_is_on_its_line(from, to, point)
    proof level_and_in_line(from, to, point)
    side = cross(from, to, point)
    if side == 0 and is_near_edge(from, to, point, 0) { return true }
    is_level = (from.y > point.y) != (to.y > point.y)
    if is_level and (side > 0) == (to.y > from.y) { is_inside = not is_inside }
    from = to
  }

  is_inside
}

fn is_near_edge(from: Point, to: Point, point: Point, within: Length) -> Bool {
  limit = within * within
  squared_length = squared_distance(from, to)
  along = dot(from, to, point)
  if along <= 0 { return squared_distance(from, point) <= limit }
  if along >= squared_length { return squared_distance(to, point) <= limit }

  // The distance from the edge's line is this divided by the edge's length.
  across = i128(cross(from, to, point))
  across * across <= i128(limit) * squared_length
}

// The products of the vectors from `origin` to `a` and to `b`.
fn dot(origin: Point, a: Point, b: Point) -> Int {
  (Int(a.x) - origin.x) * (Int(b.x) - origin.x) + (Int(a.y) - origin.y) * (Int(b.y) - origin.y)
}

fn cross(origin: Point, a: Point, b: Point) -> Int {
  (Int(a.x) - origin.x) * (Int(b.y) - origin.y) - (Int(a.y) - origin.y) * (Int(b.x) - origin.x)
}

// ## What a polygon means

spec fn is_in_polygon(corners: Corners, point: Point) -> Bool {
  is_near_an_edge(corners, point, 0) or crossings(corners, point, corners.size) % 2 == 1
}

spec fn is_near_an_edge(corners: Corners, point: Point, within: Length) -> Bool {
  any at in 0..corners.size {
    is_near_edge(corner_before(corners, at), corners[at], point, within)
  }
}

spec fn corner_before(corners: Corners, at: Int) -> Point {
  corners[if 1 <= at <= corners.size { at - 1 } else { corners.size - 1 }]
}

// How many of the edges that lead to the corners before `end` are crossed by the point's ray.
spec fn crossings(corners: Corners, point: Point, end: Int) -> Int {
  if not (1 <= end <= corners.size) { return 0 }
  crossings(corners, point, end - 1)
    + Int(is_crossed(corner_before(corners, end - 1), corners[end - 1], point))
}

// The edge is level with the point, and at a larger x there.
spec fn is_crossed(a: Point, b: Point, point: Point) -> Bool {
  (low, high) = if a.y < b.y { (a, b) } else { (b, a) }
  low.y <= point.y < high.y
    and (point.x - low.x) * (high.y - low.y) < (high.x - low.x) * (point.y - low.y)
}

spec data Fraction { part: Int, whole: Int }

// The point is near the spot that lies this fraction of the way along the edge.
spec fn is_near_spot(from: Point, to: Point, way: Fraction, point: Point, within: Int) -> Bool {
  dx = (point.x - from.x) * way.whole - (to.x - from.x) * way.part
  dy = (point.y - from.y) * way.whole - (to.y - from.y) * way.part
  0 <= way.part <= way.whole
    and way.whole > 0
    and dx * dx + dy * dy <= within * within * way.whole * way.whole
}

// A point is near an edge just if it's near some spot on that edge.
pub proof fn near_edge_means(from: Point, to: Point, point: Point, within: Length) {
  claim is_near_edge(from, to, point, within)
    == any way: Fraction { is_near_spot(from, to, way, point, within) }

  nearest_spot_is_near(from, to, point, within)
  prove every way: Fraction {
    if is_near_spot(from, to, way, point, within) { is_near_edge(from, to, point, within) }
  } by {
    no_spot_is_nearer(from, to, way, point, within)
  }
}

// A rectangle holds just the points between its sides.
pub proof fn rectangle_means(a: Point, b: Point, point: Point) {
  claim rectangle(a, b).contains(point) == is_between(a, b, point)

  (c, d) = (Point { x: b.x, y: a.y }, Point { x: a.x, y: b.y })
  on_a_side(d, a, point)
  on_a_side(a, c, point)
  on_a_side(c, b, point)
  on_a_side(b, d, point)
}

spec fn is_between(a: Point, b: Point, point: Point) -> Bool {
  min(a.x, b.x) <= point.x <= max(a.x, b.x) and min(a.y, b.y) <= point.y <= max(a.y, b.y)
}
