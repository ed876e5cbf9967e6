// Why the tests in geometry.stet agree with their definitions.
part of geometry

// An edge that heads away from the center never comes nearer than its start.
proof fn start_is_nearest(x: Int, y: Int, run: Int, rise: Int, limit: Int, part: Int, whole: Int) {
  claim if 0 <= part <= whole and x * run + y * rise <= 0 and 4 * (x * x + y * y) >= limit {
    4 * (squared(whole * x - part * run) + squared(whole * y - part * rise))
      >= limit * whole * whole
  }
}

// No point of a line is nearer than the foot of the perpendicular (Lagrange's identity).
proof fn foot_is_nearest(x: Int, y: Int, run: Int, rise: Int, limit: Int, part: Int, whole: Int) {
  length = run * run + rise * rise
  across = x * rise - y * run
  distance = squared(whole * x - part * run) + squared(whole * y - part * rise)
  claim if length > 0 and 4 * across * across >= limit * length {
    4 * distance >= limit * whole * whole
  }

  if length > 0 and 4 * across * across >= limit * length {
    prove distance * length
      == squared(whole * across) + squared(whole * (x * run + y * rise) - part * length)
    prove distance * length >= squared(whole * across)
    mul_monotonic(limit * length, 4 * across * across, whole * whole)
  }
}

// If a line is too near, then so is the foot of the perpendicular.
proof fn foot_is_covered(x: Int, y: Int, run: Int, rise: Int, limit: Int, part: Int, whole: Int) {
  across = x * rise - y * run
  is_foot = whole > 0 and whole == run * run + rise * rise and part == x * run + y * rise
  distance = squared(whole * x - part * run) + squared(whole * y - part * rise)
  claim if is_foot and 4 * across * across < limit * whole { 4 * distance < limit * whole * whole }

  if is_foot { prove distance == across * across * whole }
}

// Its sign says which side of the edge's line the point is on.
spec fn side_of(point: Point, edge: Edge) -> Int {
  (edge.to.x - edge.from.x) * (point.y - edge.from.y)
    - (point.x - edge.from.x) * (edge.to.y - edge.from.y)
}

// The ray meets an edge if the point is level with a part of it, and on its left.
proof fn ray_meets_by_side(point: Point, edge: Edge) {
  claim ray_meets(point, edge)
    == ((edge.from.y <= point.y < edge.to.y and side_of(point, edge) > 0)
      or (edge.to.y <= point.y < edge.from.y and side_of(point, edge) < 0))

  rise = edge.to.y - edge.from.y
  prove every at: Fraction {
    at.whole * side_of(point, edge)
      == x_from(point, edge, at) * rise - y_from(point, edge, at) * (edge.to.x - edge.from.x)
  }

  if (edge.from.y > point.y) != (edge.to.y > point.y) {
    level = Fraction { part: (point.y - edge.from.y).abs(), whole: rise.abs() }
    prove y_from(point, edge, level) == 0
    prove x_from(point, edge, level)
      == if rise > 0 { side_of(point, edge) } else { -side_of(point, edge) }
  }
}
