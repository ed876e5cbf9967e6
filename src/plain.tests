// Slow, plain measurements for the tests, in millimeters. They share no geometry with the program,
// so that a slip there can't change what the tests expect.
import math { tau }
import vectors { vec2 }
import ./curves { Vector }
import ./geometry { Disc, Edge, Length, Point }
import ./plan { Plan }
import ./silhouette { Silhouette }

pub fn place(point: Point) -> Vector { vec2(F64(point.x), F64(point.y)) * 0.01 }

pub fn radius(disc: Disc) -> F64 { F64(disc.diameter) / 200.0 }

// Walks the loops, and counts how often they go around the point.
pub fn is_inside(shape: Silhouette, point: Vector) -> Bool {
  angle = shape.edges.sum(edge => {
    (from, to) = (place(edge.from) - point, place(edge.to) - point)
    from.cross(to).atan2(from.dot(to))
  })

  (angle / tau).round().to_int() is some(turns) and turns % 2 != 0
}

pub fn nearest_on(edge: Edge, point: Vector) -> Vector {
  (from, to) = (place(edge.from), place(edge.to))
  from.mix(to, ((point - from).dot(to - from) / (to - from).length_squared()).clamp(0.0, 1.0))
}

pub fn distance_to_wall(shape: Silhouette, point: Vector) -> F64 {
  var least = F64.infinity()
  for edge in shape.edges {
    least = min(least, (nearest_on(edge, point) - point).length())
  }

  least
}

pub fn is_on_wall(shape: Silhouette, disc: Disc) -> Bool {
  distance_to_wall(shape, place(disc.center)) < radius(disc) + 0.1
}

pub fn distance_to_rim(disc: Disc, point: Vector) -> F64 {
  (place(disc.center) - point).length() - radius(disc)
}

// Whether a button of this size could be added at the point. It needs a little to spare, since the
// search keeps 0.05 mm of play and measures gaps to within 2%.
pub fn has_room(shape: Silhouette, discs: [Disc], diameter: Length, point: Vector) -> Bool {
  needed = (F64(diameter) / 200.0 + 0.05) * 1.02
  discs.all(disc => distance_to_rim(disc, point) >= needed)
    and distance_to_wall(shape, point) >= needed
    and is_inside(shape, point)
}

// The places that had room, when the narrow stage ended, for a button that it didn't take.
pub fn passed_over(plan: Plan, places: [Vector]) -> List<Vector> {
  picked = plan.buttons.filter(button => button.stage == :narrow).map(button => button.disc)
  smallest = plan.stock.first_where(kind => {
    picked.count(disc => disc.diameter == kind.diameter) < kind.count
  }) else return []

  places.filter(place => has_room(plan.shape, picked, smallest.diameter, place))
}

// The middles of the spans from wall to wall that are shorter than `width`, and whose walls are
// nearly parallel.
pub fn between_walls(shape: Silhouette, width: F64) -> List<Vector> {
  var middles = List<Vector>()
  for edge in shape.edges {
    for step in 0..=20 {
      from = place(edge.from).mix(place(edge.to), F64(step) / 20.0)
      for other in shape.edges {
        to = nearest_on(other, from)
        (middle, length) = (from.mix(to, 0.5), (to - from).length())
        if 1.0 < length < width and distance_to_wall(shape, middle) > 0.45 * length {
          middles.push(middle)
        }
      }
    }
  }

  middles
}

// Whether a disc that's this wide fits somewhere that it covers the point.
pub fn is_broad(shape: Silhouette, point: Vector, width: F64) -> Bool {
  for x in -50..=50 {
    for y in -50..=50 {
      center = point + vec2(F64(x), F64(y)) * (width / 100.0)
      if x * x + y * y <= 2500
          and distance_to_wall(shape, center) >= width / 2.0
          and is_inside(shape, center) {
        return true
      }
    }
  }

  false
}

pub fn gap_between(a: Disc, b: Disc) -> F64 { distance_to_rim(a, place(b.center)) - radius(b) }
