// The list of what's used and what stays in the jar.
import math
import unicode
import ./board { Board, room_for }
import ./counting { SheetList }
import ./gaps
import ./geometry { in_mm, mm }
import ./plan { Plan, Stage }
import ./sheets { Grid }

// About how much of a picture is covered when buttons of mixed sizes fill it, and the share below
// which it looks bare.
const full_cover = 0.72
const bare_cover = 0.6

pub fn text(plan: Plan) -> Text { "{counts(plan)}\n{verdict(plan)}" }

pub fn of_sheets(grid: Grid, lists: [SheetList]) -> Text {
  totals = lists.map(list => "{list.total()}").join(", ")
  "Sheets: {grid.summary()}.\nButtons by sheet: {totals}.\n"
}

pub fn of_left_out(left_out: [Int]) -> Text {
  if left_out.is_empty() { return "Sheets left out: none.\n" }
  "Sheets left out: {left_out.map(sheet => "{sheet + 1}").join(", ")}.\n"
}

fn counts(plan: Plan) -> Text {
  unicode.format_table(count_rows(plan), [:right, :left, :right, :right, :right])
}

// A heading, a row for each kind, and the totals.
fn count_rows(plan: Plan) -> List<List<Text>> {
  claim result.size == plan.stock.size + 2

  // "Used" is what the picture shows, and "left" is the rest of what she had.
  claim every at, kind in plan.stock {
    shown = plan.buttons.count(button => button.kind == at)
    result[at + 1]
      == [in_mm(kind.diameter), kind.color, "{kind.count}", "{shown}", "{kind.count - shown}"]
  }

  var rows: List<List<Text>> = [["mm", "color", "had", "used", "left"]]
  for at, kind in plan.stock {
    rows.push([
      in_mm(kind.diameter),
      kind.color,
      "{kind.count}",
      "{plan.used(at)}",
      "{plan.left[at]}",
    ])
  }

  had = plan.stock.sum(kind => Int(kind.count))
  rows.push(["", "total", "{had}", "{plan.buttons.size}", "{plan.left.sum(count => Int(count))}"])
  rows
}

fn verdict(plan: Plan) -> Text {
  if plan.buttons.is_empty() { return "No button fits. Try a larger --width.\n" }
  stages = Stage.all.map(stage => {
    "{stage.title} {plan.buttons.count(button => button.stage == stage)}"
  })

  summary = "Buttons by stage: {stages.join(", ")}.\n"
  area = plan.shape.rough_area()
  cover = plan.buttons.sum(button => (F64(button.disc.diameter) / 2.0).powi(2) * math.pi) / area
  if cover >= bare_cover or plan.left.any(count => count > 0) { return summary }

  width = F64(plan.shape.far_corner().x) / F64(mm)
  better_width = (width * max((cover / full_cover).sqrt(), least_scale(plan))).ceil()
  advice = if better_width < width { " Try --width {better_width}." } else { "" }
  "{summary}The jar ran out with {(cover * 100.0).round()}% of the picture covered.{advice}\n"
}

// How far the picture can shrink while its widest place still takes its largest button, with the 2%
// to spare that the search needs.
fn least_scale(plan: Plan) -> F64 {
  largest = plan.buttons.map(button => button.disc.diameter).max() else panic("it has buttons")

  // The search may miss a place that the buttons only just fit.
  widest = gaps.widest(Board.new(plan.shape, plan.stock)) else return 1.0
  1.02 * 2.0 * room_for(largest) / widest
}
