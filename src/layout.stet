// Turns a silhouette and a jar into a plan.
import ./board { Board }
import ./border { Border }
import ./gaps
import ./jar { Kind }
import ./lining
import ./plan { Plan }
import ./silhouette { Silhouette }

pub fn make(shape: Silhouette, stock: [Kind]) -> Plan {
  claim result.shape == shape and result.stock == stock

  var board = Board.new(shape, stock)
  if board.size_at(percent: 75) is some(edge_size) {
    lining.line(edit board, Border.new(shape, board), edge_size)
  }

  gaps.fill(edit board, :fill)

  var plan = Plan.new(shape, stock)
  for spot in board.spots {
    kind = List
        .filled_by(stock.size, at => at)
        .find_where(at => stock[at].diameter == spot.disc.diameter and plan.left[at] > 0)
      else panic("the board only places sizes that are in stock")
    plan.glue(kind, spot.disc.center, spot.stage) catch refusal {
      panic("the search proposed a button that breaks a rule: {refusal}")
    }
  }

  plan
}
