// Turns a silhouette and a jar into a plan.
import ./board { Board, Spot }
import ./border { Border }
import ./gaps
import ./geometry { Length }
import ./jar { Kind }
import ./lining
import ./mixing
import ./narrows
import ./plan { Button, Plan }
import ./reserving
import ./silhouette { Silhouette }
import ./tour

// With no `narrow_width`, one is chosen to suit the jar and the silhouette.
pub fn make(shape: Silhouette, stock: [Kind], narrow_width: Length? = none) -> Plan {
  claim result.shape == shape and result.stock == stock

  // The plan has each spot that was found once, at its size and in its place.
  claim any find_spots returned found { is_permutation(result.buttons.map(spot_of), found) }

  // Numbers go through the narrow parts, then the edge, then the filling.
  claim every i in 0..result.buttons.size {
    every j in 0..i { Int(result.buttons[j].stage) <= Int(result.buttons[i].stage) }
  }

  // Within the narrow parts, and within the filling, they follow the tour.
  claim every i in 0..result.buttons.size {
    every j in 0..i {
      (earlier, later) = (result.buttons[j], result.buttons[i])
      if earlier.stage == later.stage and later.stage != :edge {
        tour.position(earlier.disc.center) <= tour.position(later.disc.center)
      }
    }
  }

  spots = find_spots(shape, stock, narrow_width).sorted_by(gluing_order)
  kinds = mixing.choose_kinds(spots.map(spot => spot.disc), stock)
  var plan = Plan.new(shape, stock)
  for at, spot in spots {
    invariant plan.shape == shape and plan.stock == stock
    invariant plan.buttons.map(spot_of) == spots[..at]

    plan.glue(kinds[at], spot.disc.center, spot.stage) catch refusal {
      panic("the search proposed a button that breaks a rule: {refusal}")
    }
  }

  plan
}

spec fn spot_of(button: Button) -> Spot { Spot { disc: button.disc, stage: button.stage } }

// Numbers go stage by stage, and the next one is usually close by. The edge's row is in order
// already.
fn gluing_order(spot: Spot) -> (Int, Int) {
  (Int(spot.stage), if spot.stage == :edge { 0 } else { tour.position(spot.disc.center) })
}

fn find_spots(shape: Silhouette, stock: [Kind], narrow_width: Length?) -> List<Spot> {
  // The narrow parts have finished picking before anything else takes a button.
  claim before lining.line(_, _, _) { reserving.reserve returned _ }
  claim before gaps.fill(_, stage, _) { stage == :narrow or reserving.reserve returned _ }

  // The spots are in the order that they took their buttons, and no stage cuts in on an earlier
  // one.
  claim every i in 0..result.size {
    every j in 0..i { Int(result[j].stage) <= Int(result[i].stage) }
  }

  // Once it has begun, it ends with a search of the whole picture for gaps.
  claim after lining.line returned _ { gaps.fill(_, :fill, :everywhere) returned _ }

  // The narrow parts keep their picks, and the answer is the picture that the last search left.
  claim every reserving.reserve(reserved, _, _, _) returned _ {
    reserved.spots.size <= result.size and every at, spot in reserved.spots { result[at] == spot }
  }

  claim every gaps.fill(filled, stage, _) returned _ { stage != :fill or result == filled.spots }

  var board = Board.new(shape, stock)
  small = board.size_at(0.5) else return []
  edge_size = board.size_at(0.75) else return []
  width = narrow_width.map(given => F64(given)) else narrows.usual_width(board, small)
  border = Border.new(shape, board)

  reserving.reserve(edit board, border, width, small)
  lining.line(edit board, border, edge_size)
  gaps.fill(edit board, :fill)
  board.spots
}
