// Measures how thick a set of points is, by its convex hull.
import ./curves { Bounds, Vector }

// The points are moved to a grid this many steps wide, so that rounding can't make a hull concave.
const steps = 1e14

type Node = (Int, Int)

// The least distance between two parallel lines that have all the points between them.
pub fn thickness(points: [Vector]) -> F64 {
  box = Bounds.of(points)
  size = box.size().max_abs_component()
  if size == 0.0 { return 0.0 }
  var nodes =
    points.map(point => (step_of(point.x - box.low.x, size), step_of(point.y - box.low.y, size)))
  nodes.sort()
  hull = half_hull(nodes) + half_hull(nodes.reversed())

  // One of the lines runs along a side. The corner that's furthest from it moves on as that does.
  var least = F64.infinity(), far = 1
  for at, from in hull {
    to = hull[(at + 1) % hull.size]
    while turn(from, to, hull[(far + 1) % hull.size]) > turn(from, to, hull[far]) {
      far = (far + 1) % hull.size
    }

    least =
      min(least, F64(turn(from, to, hull[far])) / F64(to.0 - from.0).hypot(F64(to.1 - from.1)))
  }

  least / steps * size
}

fn step_of(offset: F64, size: F64) -> Int {
  (offset / size * steps).round().to_int() else panic("every point is in the box")
}

// The corners along one side of the sorted nodes, without the last.
fn half_hull(nodes: [Node]) -> List<Node> {
  var corners = List<Node>()
  for node in nodes {
    while corners.size >= 2
        and turn(corners[corners.size - 2], corners[corners.size - 1], node) <= 0 {
      _ = corners.pop()
    }

    corners.push(node)
  }

  _ = corners.pop()
  corners
}

// How far `node` is to one side of the line, times the distance from `from` to `to`.
fn turn(from: Node, to: Node, node: Node) -> i128 {
  i128(to.0 - from.0) * (node.1 - from.1) - i128(to.1 - from.1) * (node.0 - from.0)
}
