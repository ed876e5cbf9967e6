// The shape to fill, at its finished size.
import ./geometry { Disc, Edge, Point, covers, is_between_rays, ray_meets, stays_off }

// The closed loops of the outline and its holes, which may run in either direction. The edges of a
// loop follow one another.
pub type Silhouette { pub readonly edges: List<Edge> }
  // No loop is left open: as many edges leave each corner as arrive there.
  claim is_permutation(@edges.map(edge => edge.from), @edges.map(edge => edge.to))

pub fn Silhouette.of_loops(loops: [List<Point>]) -> Silhouette {
  var edges = List<Edge>()
  for corners in loops {
    for at, from in corners {
      // The loop so far is open from its first corner to this one.
      invariant every corner: Point {
        surplus(edges, corner)
          == if at == corners.size {
            0
          } else {
            Int(corner == corners[0]) - Int(corner == corners[at])
          }
      }

      to = corners[(at + 1) % corners.size]
      if from != to { edges.push(Edge { from, to }) }
    }
  }

  Silhouette { edges }
}

// How many more edges leave the corner than arrive there.
spec fn surplus(edges: [Edge], corner: Point) -> Int {
  edges.map(edge => edge.from).count_of(corner) - edges.map(edge => edge.to).count_of(corner)
}

// A point is inside if an odd number of loops are around it, so a loop within a loop is a hole.
pub spec fn is_inside(point: Point, shape: Silhouette) -> Bool {
  shape.edges.count(edge => ray_meets(point, edge)) % 2 == 1
}

pub fn Silhouette.surrounds(self, point: Point) -> Bool {
  claim result == is_inside(point, self)

  @edges.count(edge => edge.is_right_of(point)) % 2 == 1
}

// Every point that the disc covers is inside, and no part of an edge is under it.
pub spec fn lies_within(disc: Disc, shape: Silhouette) -> Bool {
  (every point: Point {
    if covers(disc, point) { is_inside(point, shape) }
  }) and every edge in shape.edges { stays_off(disc, edge) }
}

pub fn Silhouette.holds(self, disc: Disc) -> Bool {
  claim result == lies_within(disc, self)

  prove every point: Point {
    if covers(disc, point) and (every edge in @edges { stays_off(disc, edge) }) {
      is_inside(point, self) == is_inside(disc.center, self)
    }
  } by {
    is_on_one_side(disc, point, self)
  }

  @surrounds(disc.center) and @edges.all(edge => not disc.crosses(edge))
}

// A closed loop leaves the strip between two rays as often as it enters it.
proof fn is_on_one_side(disc: Disc, point: Point, shape: Silhouette) {
  require covers(disc, point), every edge in shape.edges { stays_off(disc, edge) }
  claim is_inside(point, shape) == is_inside(disc.center, shape)

  crossings_pair_up(disc, point, shape.edges)

  // The loops are closed, so as many edges start in the strip as end there.
  prove shape.edges
      .map(edge => edge.from)
      .count(corner => is_between_rays(corner, disc.center, point))
    == shape.edges.map(edge => edge.to).count(corner => is_between_rays(corner, disc.center, point))
}

proof fn crossings_pair_up(disc: Disc, point: Point, edges: [Edge]) {
  require covers(disc, point), every edge in edges { stays_off(disc, edge) }
  claim (
    edges.count(edge => ray_meets(disc.center, edge)) + edges.count(edge => ray_meets(point, edge))
      + edges.map(edge => edge.from).count(corner => is_between_rays(corner, disc.center, point))
      + edges.map(edge => edge.to).count(corner => is_between_rays(corner, disc.center, point))
  ) % 2 == 0

  if edges.last() is some(edge) {
    geometry.passes_through_rays(disc, point, edge)
    crossings_pair_up(disc, point, edges[..edges.size - 1])
  }
}

// The bottom right corner of its box. The top left one is at 0, 0.
pub fn Silhouette.far_corner(self) -> Point {
  claim every edge in @edges { edge.from.x <= result.x and edge.from.y <= result.y }
  claim @edges.is_empty() or any edge in @edges { edge.from.x == result.x }
  claim @edges.is_empty() or any edge in @edges { edge.from.y == result.y }

  Point {
    x: @edges.map(edge => edge.from.x).max() else 0,
    y: @edges.map(edge => edge.from.y).max() else 0,
  }
}

// The area in square hundredths of a millimeter, measured along a thousand level lines. Without
// `simd` it runs nearly half as many instructions again.
pub simd fn Silhouette.rough_area(self) -> F64 {
  step = F64(@far_corner().y) / 1000.0
  var area = 0.0
  for row in 0..1000 {
    y = (F64(row) + 0.5) * step
    crossings = @edges.filter_map(edge => {
      (from, to) = (edge.from.vector(), edge.to.vector())
      if (from.y > y) == (to.y > y) { return none }
      from.mix(to, (y - from.y) / (to.y - from.y)).x
    })

    for pair in crossings.sorted_by(x => x).chunks(2) { area += (pair[1] - pair[0]) * step }
  }

  area
}
