// Exact geometry, in whole hundredths of a millimeter. These tests decide where a button may lie,
// so none of them rounds.
part proofs/geometry, proofs/rays

import vectors { Vec2, vec2 }

// One millimeter.
pub const mm = 100

// 100 meters, which keeps every product below within its type.
pub const max_length = 10_000_000

pub type Coordinate = Int where 0 <= it <= max_length
pub type Length = Int where 1 <= it <= max_length

// A length as people write it.
pub type Millimeters = Hundredths where 0.01 <= it <= 100_000, "must be from 0.01 to 100000 mm"
pub type Hundredths = Decimal(2)

// Writes a length in millimeters, as in "12.5".
pub fn in_mm(units: Int) -> Text { Hundredths.units(units).text().without_trailing_zeros() }

pub fn radius_in_mm(diameter: Length) -> F64 { F64(diameter) / F64(2 * mm) }

pub data Point { x: Coordinate, y: Coordinate }
pub data Disc { center: Point, diameter: Length }

// One straight piece of the outline, or of a hole's.
pub data Edge { from: Point, to: Point }

pub fn Point.vector(self) -> Vec2<F64> { vec2(F64(@x), F64(@y)) }

pub fn Point.nearest(vector: Vec2<F64>) -> Point {
  x = vector.x.round().to_int(0, max_length)
    else panic("every point is within the silhouette's box")
  y = vector.y.round().to_int(0, max_length)
    else panic("every point is within the silhouette's box")
  Point { x, y }
}

// The centers are at least the two radii apart. Discs may touch.
pub spec fn are_apart(a: Disc, b: Disc) -> Bool {
  4 * (squared(a.center.x - b.center.x) + squared(a.center.y - b.center.y))
    >= squared(a.diameter + b.diameter)
}

pub fn Disc.overlaps(self, other: Disc) -> Bool {
  claim result == not are_apart(self, other)

  x = @center.x - other.center.x
  y = @center.y - other.center.y
  reach = @diameter + other.diameter
  4 * (x * x + y * y) < reach * reach
}

// The point is under the disc, and not just on its rim.
pub spec fn covers(disc: Disc, point: Point) -> Bool {
  4 * (squared(point.x - disc.center.x) + squared(point.y - disc.center.y)) < squared(disc.diameter)
}

spec fn squared(n: Int) -> Int { n * n }

data Fraction { part: Int, whole: Int } where 0 <= part <= whole

// The point that's this fraction of the way along the edge is at least a radius from the center.
// Both sides are multiplied by the fraction's `whole`, to stay in whole numbers.
spec fn misses_point(disc: Disc, edge: Edge, at: Fraction) -> Bool {
  x = at.whole * (disc.center.x - edge.from.x) - at.part * (edge.to.x - edge.from.x)
  y = at.whole * (disc.center.y - edge.from.y) - at.part * (edge.to.y - edge.from.y)
  4 * (squared(x) + squared(y)) >= squared(disc.diameter) * at.whole * at.whole
}

// The disc covers no point of the edge, though it may touch it.
pub spec fn stays_off(disc: Disc, edge: Edge) -> Bool {
  every at: Fraction { misses_point(disc, edge, at) }
}

pub fn Disc.crosses(self, edge: Edge) -> Bool {
  claim result == not stays_off(self, edge)

  x = @center.x - edge.from.x
  y = @center.y - edge.from.y
  run = edge.to.x - edge.from.x
  rise = edge.to.y - edge.from.y
  along = x * run + y * rise
  length_squared = run * run + rise * rise
  diameter_squared = @diameter * @diameter

  // The nearest point of the edge is its start, its end, or somewhere between them.
  across = i128(x * rise - y * run)
  is_too_near = if along <= 0 {
    4 * (x * x + y * y) < diameter_squared
  } else if along >= length_squared {
    4 * ((x - run) * (x - run) + (y - rise) * (y - rise)) < diameter_squared
  } else {
    4 * across * across < i128(diameter_squared) * length_squared
  }

  prove every at: Fraction { is_too_near or misses_point(self, edge, at) } by {
    start_is_nearest(x, y, run, rise, diameter_squared, at.part, at.whole)
    start_is_nearest(x - run, y - rise, -run, -rise, diameter_squared, at.whole - at.part, at.whole)
    foot_is_nearest(x, y, run, rise, diameter_squared, at.part, at.whole)
  }

  spec nearest = if along <= 0 {
    Fraction { part: 0, whole: 1 }
  } else if along >= length_squared {
    Fraction { part: 1, whole: 1 }
  } else {
    Fraction { part: along, whole: length_squared }
  }

  prove if is_too_near { not misses_point(self, edge, nearest) } by {
    foot_is_covered(x, y, run, rise, diameter_squared, nearest.part, nearest.whole)
  }

  is_too_near
}

// How far right of `point`, and how far below it, the edge is at this fraction of its way. Both are
// multiplied by the fraction's `whole`.
spec fn x_from(point: Point, edge: Edge, at: Fraction) -> Int {
  at.whole * (edge.from.x - point.x) + at.part * (edge.to.x - edge.from.x)
}

spec fn y_from(point: Point, edge: Edge, at: Fraction) -> Int {
  at.whole * (edge.from.y - point.y) + at.part * (edge.to.y - edge.from.y)
}

// A ray that goes right from the point meets the edge. An edge doesn't own its end with the larger
// y, so that a ray through a corner counts once if it passes through the outline there.
pub spec fn ray_meets(point: Point, edge: Edge) -> Bool {
  point.y < max(edge.from.y, edge.to.y)
    and any at: Fraction { y_from(point, edge, at) == 0 and x_from(point, edge, at) > 0 }
}

pub fn Edge.is_right_of(self, point: Point) -> Bool {
  claim result == ray_meets(point, self)

  proof ray_meets_by_side(point, self)
  if (@from.y > point.y) == (@to.y > point.y) { return false }
  side = (@to.x - @from.x) * (point.y - @from.y) - (point.x - @from.x) * (@to.y - @from.y)
  if @to.y > @from.y { side > 0 } else { side < 0 }
}
