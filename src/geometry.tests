fn disc(x: Coordinate, y: Coordinate, diameter: Length) -> Disc {
  Disc { center: Point { x, y }, diameter }
}

fn edge(x1: Coordinate, y1: Coordinate, x2: Coordinate, y2: Coordinate) -> Edge {
  Edge { from: Point { x: x1, y: y1 }, to: Point { x: x2, y: y2 } }
}

test "discs may touch, but not overlap" {
  expect not disc(0, 0, 40).overlaps(disc(30, 40, 60))
  expect disc(0, 0, 41).overlaps(disc(30, 40, 60))
  expect disc(5, 5, 1).overlaps(disc(5, 5, 100))
}

test "a disc may touch an edge at its middle or at either end" {
  line = edge(100, 100, 200, 100)
  (x, y) = each((150, 150), (150, 50), (70, 60), (230, 140))
  expect not disc(x, y, 100).crosses(line)
  expect disc(x, y, 101).crosses(line)
}

test "an edge with no length is a point" {
  expect disc(3, 4, 11).crosses(edge(0, 0, 0, 0))
  expect not disc(3, 4, 10).crosses(edge(0, 0, 0, 0))
}

test "the largest lengths don't overflow" {
  diagonal = edge(0, 0, max_length, max_length)
  expect not disc(0, max_length, max_length).crosses(diagonal)
  expect not disc(0, 0, max_length).overlaps(disc(max_length, max_length, max_length))
}

test "a ray meets an edge on its right, whichever way the edge runs" {
  line = each(edge(10, 10, 30, 30), edge(30, 30, 10, 10))
  expect line.is_right_of(Point { x: 19, y: 20 })
  expect not line.is_right_of(Point { x: 21, y: 20 })
  expect line.is_right_of(Point { x: 0, y: 10 })
  expect not line.is_right_of(Point { x: 0, y: 30 })
}
