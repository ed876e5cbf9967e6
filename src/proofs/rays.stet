// How the edges that a ray meets can differ between two points under one disc. The way from the
// center to the other point goes sideways first, and then straight up or down.
part of geometry

// The corner is in the strip between the rays from the two points.
pub spec fn is_between_rays(corner: Point, center: Point, point: Point) -> Bool {
  corner.x > point.x and (corner.y > center.y) != (corner.y > point.y)
}

// An edge that stays off the disc can only enter or leave that strip through one of the rays.
pub proof fn passes_through_rays(disc: Disc, point: Point, edge: Edge) {
  require stays_off(disc, edge), covers(disc, point)
  claim (ray_meets(disc.center, edge) != ray_meets(point, edge))
    == (is_between_rays(edge.from, disc.center, point)
      != is_between_rays(edge.to, disc.center, point))

  turn = Point { x: point.x, y: disc.center.y }
  step_sideways(disc, point, turn, edge)
  step_upright(disc, point, turn, edge)
}

proof fn step_sideways(disc: Disc, point: Point, turn: Point, edge: Edge) {
  require stays_off(disc, edge), covers(disc, point), turn.x == point.x, turn.y == disc.center.y
  claim ray_meets(disc.center, edge) == ray_meets(turn, edge)

  prove every at: Fraction {
    if y_from(turn, edge, at) == 0 {
      (x_from(disc.center, edge, at) > 0) == (x_from(turn, edge, at) > 0)
    }
  } by {
    misses_box(disc, point, edge, at)
  }
}

proof fn step_upright(disc: Disc, point: Point, turn: Point, edge: Edge) {
  require stays_off(disc, edge), covers(disc, point), turn.x == point.x, turn.y == disc.center.y
  claim (ray_meets(turn, edge) != ray_meets(point, edge))
    == (is_between_rays(edge.from, turn, point) != is_between_rays(edge.to, turn, point))

  ray_meets_by_ends(turn, edge)
  ray_meets_by_ends(point, edge)
  if (edge.from.x > point.x) != (edge.to.x > point.x) {
    // The edge passes above both points, or below both.
    at = Fraction { part: (point.x - edge.from.x).abs(), whole: (edge.to.x - edge.from.x).abs() }
    misses_box(disc, point, edge, at)

    // That fraction is where the edge is straight above or below them.
    prove x_from(point, edge, at) == 0
  }
}

// Its sign says whether the edge's line passes below the point, or above it.
spec fn drop_to(point: Point, edge: Edge) -> Int {
  if edge.to.x > edge.from.x { -side_of(point, edge) } else { side_of(point, edge) }
}

// The ray meets an edge if the part of it that's right of the point has one end below the ray.
proof fn ray_meets_by_ends(point: Point, edge: Edge) {
  (from, to) = (edge.from, edge.to)
  claim if from.x <= point.x and to.x <= point.x { not ray_meets(point, edge) }
  claim if from.x > point.x and to.x > point.x {
    ray_meets(point, edge) == ((from.y > point.y) != (to.y > point.y))
  }

  claim if (from.x > point.x) != (to.x > point.x) and drop_to(point, edge) != 0 {
    right = if from.x > point.x { from } else { to }
    ray_meets(point, edge) == ((drop_to(point, edge) > 0) != (right.y > point.y))
  }

  ray_meets_by_side(point, edge)
}

spec fn is_between(n: Int, a: Int, b: Int) -> Bool { a <= n <= b or b <= n <= a }

// The disc covers the whole box that has its center and the point as corners, so the edge has no
// point there.
proof fn misses_box(disc: Disc, point: Point, edge: Edge, at: Fraction) {
  require stays_off(disc, edge), covers(disc, point)
  claim at.whole == 0
    or not is_between(0, x_from(disc.center, edge, at), x_from(point, edge, at))
    or not is_between(0, y_from(disc.center, edge, at), y_from(point, edge, at))

  (x, y) = (x_from(disc.center, edge, at), y_from(disc.center, edge, at))
  (run, rise) = (point.x - disc.center.x, point.y - disc.center.y)
  prove x_from(point, edge, at) == x - at.whole * run
  box_is_covered(x, y, run, rise, squared(disc.diameter), at.whole)
}

proof fn box_is_covered(x: Int, y: Int, run: Int, rise: Int, limit: Int, whole: Int) {
  require 4 * (squared(run) + squared(rise)) < limit
  claim if whole > 0 and is_between(x, 0, whole * run) and is_between(y, 0, whole * rise) {
    4 * (squared(x) + squared(y)) < limit * whole * whole
  }

  if whole > 0 and is_between(x, 0, whole * run) and is_between(y, 0, whole * rise) {
    prove squared(x) <= squared(whole * run)
    prove squared(y) <= squared(whole * rise)
  }
}
