// The list of what's used and what stays in the jar.
import unicode
import ./geometry { in_mm }
import ./plan { Plan }

pub fn text(plan: Plan) -> Text {
  var rows: List<List<Text>> = [["mm", "color", "had", "used", "left"]]
  for at, kind in plan.stock {
    rows.push([
      in_mm(kind.diameter),
      kind.color,
      "{kind.count}",
      "{plan.used(at)}",
      "{plan.left[at]}",
    ])
  }

  had = plan.stock.sum(kind => Int(kind.count))
  rows.push(["", "total", "{had}", "{plan.buttons.size}", "{plan.left.sum(count => Int(count))}"])
  unicode.format_table(rows, [:right, :left, :right, :right, :right])
}
