// The algebra behind zone.stet's claims.
part of zone

// In these lemmas, `length` is the edge's squared length, `reach` is the squared distance from its
// start to the point, and `along` and `across` are the dot and cross products.

// The squared distance to the spot at `way`, times `way.whole` squared.
spec fn gap(reach: Int, along: Int, length: Int, way: Fraction) -> Int {
  reach * way.whole * way.whole - 2 * along * way.part * way.whole + length * way.part * way.part
}

proof fn spot_by_gap(from: Point, to: Point, way: Fraction, point: Point, within: Length) {
  require 0 <= way.part <= way.whole, way.whole > 0
  claim is_near_spot(from, to, way, point, within)
    == (gap(squared_distance(from, point), dot(from, to, point), squared_distance(from, to), way)
      <= within * within * way.whole * way.whole)
}

// If any spot is within the limit, so is the nearest: an end, or the foot of the perpendicular.
proof fn gap_is_least(reach: Int, along: Int, across: Int, length: Int, limit: Int, way: Fraction) {
  require 0 <= way.part <= way.whole, way.whole > 0, length >= 0
  require reach * length == along * along + across * across
  require gap(reach, along, length, way) <= limit * way.whole * way.whole
  claim if along <= 0 { reach <= limit }
  claim if along >= length { reach - 2 * along + length <= limit }
  claim across * across <= limit * length

  p = way.part
  w = way.whole
  g = gap(reach, along, length, way)

  // This is Pythagoras: the distance to a spot is made of a part across the edge and one along it.
  prove length * g
    == across * across * (w * w) + (along * w - length * p) * (along * w - length * p)
  prove length * g <= length * (limit * w * w)
  prove (along * w - length * p) * (along * w - length * p) >= 0
}

proof fn no_spot_is_nearer(from: Point, to: Point, way: Fraction, point: Point, within: Length) {
  require is_near_spot(from, to, way, point, within)
  claim is_near_edge(from, to, point, within)

  gap_is_least(
    squared_distance(from, point),
    dot(from, to, point),
    cross(from, to, point),
    squared_distance(from, to),
    within * within,
    way,
  )
}

spec fn nearest_spot(along: Int, length: Int) -> Fraction {
  if along <= 0 { return Fraction { part: 0, whole: 1 } }
  if along >= length {
    Fraction { part: 1, whole: 1 }
  } else {
    Fraction { part: along, whole: length }
  }
}

proof fn gap_at_foot(reach: Int, along: Int, across: Int, length: Int, limit: Int) {
  require length > 0,
    reach * length == along * along + across * across,
    across * across <= limit * length
  claim gap(reach, along, length, Fraction { part: along, whole: length })
    <= limit * length * length
}

proof fn nearest_spot_is_near(from: Point, to: Point, point: Point, within: Length) {
  claim if is_near_edge(from, to, point, within) {
    is_near_spot(
      from,
      to,
      nearest_spot(dot(from, to, point), squared_distance(from, to)),
      point,
      within,
    )
  }

  along = dot(from, to, point)
  length = squared_distance(from, to)
  spot_by_gap(from, to, nearest_spot(along, length), point, within)
  if 0 < along < length and is_near_edge(from, to, point, within) {
    gap_at_foot(
      squared_distance(from, point),
      along,
      cross(from, to, point),
      length,
      within * within,
    )
  }
}

proof fn an_edge_is_on_its_line(from: Point, to: Point, point: Point) {
  claim if is_near_edge(from, to, point, 0) { cross(from, to, point) == 0 }

  zero_square(cross(from, to, point))
  zero_square(point.x - from.x)
  zero_square(point.y - from.y)
  zero_square(point.x - to.x)
  zero_square(point.y - to.y)
}

proof fn zero_square(n: Int) { claim n == 0 or n * n > 0 }

// A point that's on an edge's line, and level with part of the edge, is on the edge.
proof fn level_and_in_line(from: Point, to: Point, point: Point) {
  claim if cross(from, to, point) == 0 and (from.y > point.y) != (to.y > point.y) {
    is_near_edge(from, to, point, 0)
  }

  if cross(from, to, point) == 0 and (from.y > point.y) != (to.y > point.y) {
    way = Fraction { part: (point.y - from.y).abs(), whole: (to.y - from.y).abs() }
    prove (point.x - from.x) * way.whole - (to.x - from.x) * way.part == 0
    prove (point.y - from.y) * way.whole - (to.y - from.y) * way.part == 0
    no_spot_is_nearer(from, to, way, point, 0)
  }
}

proof fn on_a_side(from: Point, to: Point, point: Point) {
  require from.x == to.x or from.y == to.y
  claim is_near_edge(from, to, point, 0) == is_between(from, to, point)
  claim is_crossed(from, to, point)
    == (min(from.y, to.y) <= point.y < max(from.y, to.y) and point.x < from.x)

  an_edge_is_on_its_line(from, to, point)
  zero_square(point.x - from.x)
  zero_square(point.y - from.y)
  zero_square(point.x - to.x)
  zero_square(point.y - to.y)
  partway(to.x - from.x, point.x - from.x)
  partway(to.y - from.y, point.y - from.y)
  zero_product(to.x - from.x, point.y - from.y)
  zero_product(to.y - from.y, point.x - from.x)
}

proof fn partway(whole: Int, part: Int) {
  claim (0 < whole * part < whole * whole) == (0 < part < whole or whole < part < 0)
}

proof fn zero_product(a: Int, b: Int) { claim (a * b == 0) == (a == 0 or b == 0) }
