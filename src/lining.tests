import ./board { room_for }
import ./samples { jar_of, rectangle }
import ./silhouette { Silhouette }

fn lined(shape: Silhouette, rows: Str, largest: Length) -> Board {
  var board = Board.new(shape, jar_of(rows))
  line(edit board, Border.new(shape, board), largest)
  board
}

test "a square that's five buttons wide gets a ring of sixteen, whichever way it's drawn" {
  corners = each(rectangle(0, 0, 52, 52), rectangle(0, 0, 52, 52).reversed())
  expect lined(Silhouette.of_loops([corners]), "10,red,99", 1000).spots.size == 16
}

test "the row touches the outline and the hole, and has no bare stretch" {
  board = lined(samples.frame(), "8,red,99\n12,red,99\n20,red,99", 1200)
  for spot in board.spots {
    expect spot.disc.diameter <= 1200
    expect board.walls.distance(spot.disc.center.vector()) <= room_for(spot.disc.diameter) + 2.0
  }

  for station in Border.new(samples.frame(), board).stations {
    expect board.buttons.distance(station.point) < 600.0
  }
}

test "every corner gets a button" {
  board = lined(Silhouette.of_loops([rectangle(0, 0, 57, 46)]), "10,red,99", 1000)
  for corner in rectangle(0, 0, 57, 46) { expect board.buttons.distance(corner.vector()) < 250.0 }
}

test "large buttons are used once the others have run out" {
  board = lined(samples.frame(), "8,red,3\n20,red,2", 800)
  expect board.spots.map(spot => spot.disc.diameter) == [800, 800, 800, 2000, 2000]
}
