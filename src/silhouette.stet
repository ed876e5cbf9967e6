// The shape to fill, at its finished size.
import ./geometry { Disc, Edge, Point, ray_meets, stays_off }

// The closed loops of the outline and its holes, which may run in either direction. The edges of a
// loop follow one another.
pub data Silhouette { edges: List<Edge> }

pub fn Silhouette.of_loops(loops: [List<Point>]) -> Silhouette {
  var edges = List<Edge>()
  for corners in loops {
    for at, from in corners {
      to = corners[(at + 1) % corners.size]
      if from != to { edges.push(Edge { from, to }) }
    }
  }

  Silhouette { edges }
}

// A point is inside if an odd number of loops are around it, so a loop within a loop is a hole.
pub spec fn is_inside(point: Point, shape: Silhouette) -> Bool {
  shape.edges.count(edge => ray_meets(point, edge)) % 2 == 1
}

pub fn Silhouette.surrounds(self, point: Point) -> Bool {
  claim result == is_inside(point, self)

  @edges.count(edge => edge.is_right_of(point)) % 2 == 1
}

// A disc whose center is inside, and which covers no part of any edge, is wholly inside.
pub spec fn lies_within(disc: Disc, shape: Silhouette) -> Bool {
  is_inside(disc.center, shape) and every edge in shape.edges { stays_off(disc, edge) }
}

pub fn Silhouette.holds(self, disc: Disc) -> Bool {
  claim result == lies_within(disc, self)

  @surrounds(disc.center) and @edges.all(edge => not disc.crosses(edge))
}

// The area in square hundredths of a millimeter, measured along a thousand level lines.
pub fn Silhouette.rough_area(self) -> F64 {
  step = F64(@edges.map(edge => edge.from.y).max() else 0) / 1000.0
  var area = 0.0
  for row in 0..1000 {
    y = (F64(row) + 0.5) * step
    crossings = @edges.filter_map(edge => {
      (from, to) = (edge.from.vector(), edge.to.vector())
      if (from.y > y) == (to.y > y) { return none }
      from.mix(to, (y - from.y) / (to.y - from.y)).x
    })

    for pair in crossings.sorted_by(x => x).chunks(2) { area += (pair[1] - pair[0]) * step }
  }

  area
}
