// Slow, plain measurements for the tests, in millimeters. They share no geometry with the program,
// so that a slip there can't change what the tests expect.
import math { tau }
import vectors { vec2 }
import ./curves { Vector }
import ./geometry { Disc, Length, Point }
import ./silhouette { Silhouette }

pub fn place(point: Point) -> Vector { vec2(F64(point.x), F64(point.y)) * 0.01 }

pub fn radius(disc: Disc) -> F64 { F64(disc.diameter) / 200.0 }

// Walks the loops, and counts how often they go around the point.
pub fn is_inside(shape: Silhouette, point: Vector) -> Bool {
  angle = shape.edges.sum(edge => {
    (from, to) = (place(edge.from) - point, place(edge.to) - point)
    from.cross(to).atan2(from.dot(to))
  })

  (angle / tau).round().to_int() is some(turns) and turns % 2 != 0
}

pub fn distance_to_wall(shape: Silhouette, point: Vector) -> F64 {
  var least = F64.infinity()
  for edge in shape.edges {
    (from, to) = (place(edge.from), place(edge.to))
    fraction = ((point - from).dot(to - from) / (to - from).length_squared()).clamp(0.0, 1.0)
    least = min(least, (from.mix(to, fraction) - point).length())
  }

  least
}

pub fn distance_to_rim(disc: Disc, point: Vector) -> F64 {
  (place(disc.center) - point).length() - radius(disc)
}

// Whether a button of this size could be added at the point. It needs a little to spare, since the
// search keeps 0.05 mm of play and measures gaps to within 2%.
pub fn has_room(shape: Silhouette, discs: [Disc], diameter: Length, point: Vector) -> Bool {
  needed = (F64(diameter) / 200.0 + 0.05) * 1.02
  discs.all(disc => distance_to_rim(disc, point) >= needed)
    and distance_to_wall(shape, point) >= needed
    and is_inside(shape, point)
}
