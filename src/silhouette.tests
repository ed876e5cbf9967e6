import ./plain
import ./samples { frame, point, polygon, rectangle }

test "a loop within a loop is a hole, and one within a hole is an island" {
  shape = Silhouette.of_loops([
    rectangle(0, 0, 90, 90),
    rectangle(20, 20, 70, 70).reversed(),
    rectangle(40, 40, 50, 50),
  ])
  expect [10, 30, 45, 60, 80, 95].map(x => shape.surrounds(point(x, 45)))
    == [true, false, true, false, true, false]
}

test "the inside of a diamond is found, even level with its corners" {
  diamond = Silhouette.of_loops([polygon([(6, 1), (11, 6), (6, 11), (1, 6)])])
  for x in 0..13 {
    for y in 0..13 {
      steps = (x - 6).abs() + (y - 6).abs()
      if steps != 5 { expect diamond.surrounds(point(x, y)) == (steps < 5) }
    }
  }
}

// On so small a grid, many points are level with a corner or with a whole edge.
type Place = Int where 0 <= it <= 6
type Corners = List<(Place, Place)> where 3 <= it.size <= 8

test "a point is inside if the loops go around it an odd number of times" (
  first: Corners,
  second: Corners,
) {
  shape = Silhouette.of_loops([first, second].map(corners => corners.map(((x, y)) => point(x, y))))
  for x in 0..=7 {
    for y in 0..=7 {
      here = plain.place(point(x, y))
      if plain.distance_to_wall(shape, here) < 0.001 { continue }
      expect shape.surrounds(point(x, y)) == plain.is_inside(shape, here)
    }
  }
}

test "a disc may touch the outline, but may not cross it or swallow a hole" {
  expect frame().holds(Disc { center: point(10, 10), diameter: 2000 })
  expect not frame().holds(Disc { center: point(10, 10), diameter: 2001 })
  expect not frame().holds(Disc { center: point(50, 50), diameter: 100 })

  pricked = Silhouette.of_loops([rectangle(0, 0, 100, 100), rectangle(55, 55, 56, 56)])
  expect not pricked.holds(Disc { center: point(50, 50), diameter: 4000 })
}

expect (frame().rough_area() / 10_000.0).round() == 9100.0
