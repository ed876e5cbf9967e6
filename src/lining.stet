// Lines the outline and the holes with a row of buttons.
import random
import ./board { Board, only_adds }
import ./border { Border }
import ./geometry { Length }
import ./near_sizes { Tally }

// Buttons over `largest` would blur the shape, so the row is drawn from the others while they last.
// A place may still take a size that's within a fifth of the one drawn, for its color.
pub fn line(edit board: Board, border: Border, largest: Length) {
  claim only_adds(old board.spots, board.spots, :edge)

  var rng = random.new(1), tally = Tally.new()

  // Corners go first, since a row that runs into one seldom ends just there.
  var is_past_corner = true
  for at, station in border.stations {
    if is_past_corner {
      count = board.spots.size
      border.occupy(edit board, at, :edge, edit tally, now => now.draw_size(largest, edit rng))
      is_past_corner = board.spots.size == count
    }

    if station.is_before_corner { is_past_corner = true }
  }

  for at in 0..border.stations.size {
    border.occupy(edit board, at, :edge, edit tally, now => now.draw_size(largest, edit rng))
  }
}
