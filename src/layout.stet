// Turns a silhouette and a jar into a plan.
import ./board { Board, Spot }
import ./border { Border }
import ./gaps
import ./geometry { Length }
import ./jar { Kind }
import ./lining
import ./narrows
import ./plan { Plan }
import ./silhouette { Silhouette }

// With no `narrow_width`, one is chosen to suit the jar and the silhouette.
pub fn make(shape: Silhouette, stock: [Kind], narrow_width: Length? = none) -> Plan {
  claim result.shape == shape and result.stock == stock

  var plan = Plan.new(shape, stock)
  for spot in find_spots(shape, stock, narrow_width) {
    kind = List
        .filled_by(stock.size, at => at)
        .find_where(at => stock[at].diameter == spot.disc.diameter and plan.left[at] > 0)
      else panic("the board only places sizes that are in stock")
    plan.glue(kind, spot.disc.center, spot.stage) catch refusal {
      panic("the search proposed a button that breaks a rule: {refusal}")
    }
  }

  plan
}

fn find_spots(shape: Silhouette, stock: [Kind], narrow_width: Length?) -> List<Spot> {
  // The narrow parts have finished picking before anything else takes a button.
  claim before lining.line(_, _, _) { narrows.reserve returned _ }

  var board = Board.new(shape, stock)
  small = board.size_at(0.5) else return []
  edge_size = board.size_at(0.75) else return []
  width = narrow_width.map(given => F64(given)) else narrows.usual_width(board, small)
  border = Border.new(shape, board)

  narrows.reserve(edit board, border, width, small)
  lining.line(edit board, border, edge_size)
  gaps.fill(edit board, :fill)
  board.spots
}
