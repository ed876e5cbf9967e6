import ./samples { jar_of, polygon, rectangle }
import ./silhouette { Silhouette }

fn filled(shape: Silhouette, rows: Str) -> Board {
  var board = Board.new(shape, jar_of(rows))
  fill(edit board, :fill)
  board
}

test "the largest gap is filled first, with the largest button that fits it" {
  islands = Silhouette.of_loops([
    rectangle(0, 0, 12, 12),
    rectangle(20, 0, 42, 22),
    rectangle(50, 0, 66, 16),
  ])
  spots = filled(islands, "10,red,9\n15,red,9\n20,red,9\n25,red,9").spots
  expect spots.map(spot => (spot.disc.diameter / 100, (spot.disc.center.x + 50) / 100))
    == [(20, 31), (15, 58), (10, 6)]
}

test "filling stops when the jar is empty" {
  board = filled(samples.frame(), "10,red,2\n10,blue,1\n20,red,1")
  expect board.spots.size == 4 and board.supplies.is_empty()
}

test "a silhouette that's too thin for any button gets none" {
  sliver = Silhouette.of_loops([polygon([(0, 0), (100, 100), (95, 100)])])
  expect filled(sliver, "10,red,5").spots.is_empty()
  expect filled(Silhouette.of_loops([]), "10,red,5").spots.is_empty()
}

test "a region is filled, and nothing else is" {
  var board = Board.new(samples.frame(), jar_of("8,red,99"))
  var discs = Obstacles.new(board.square), except = Obstacles.new(board.square)
  middle = samples.point(18, 18).vector()
  discs.add(obstacles.disc(middle, 1500.0))
  except.add(obstacles.disc(middle, 800.0))
  fill(edit board, :narrow, :within(discs, except))

  expect board.spots.size >= 6
  expect board.spots.all(spot => 799.0 < (spot.disc.center.vector() - middle).length() < 1501.0)
}

test "the widest place is measured" {
  board = Board.new(Silhouette.of_loops([rectangle(0, 0, 90, 40)]), jar_of("8,red,1"))
  expect widest(board) is some(width) and 3960.0 <= width <= 4000.0
}

test "a size that's nearly as large isn't chosen if it has the same colors" {
  spots = filled(samples.frame(), "10,red,99\n10,tan,99\n11,red,5\n11,tan,5").spots
  expect spots[..10].all(spot => spot.disc.diameter == 1100)
}
