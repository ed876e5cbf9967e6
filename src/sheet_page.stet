// Draws one sheet: its window on the picture, and what's written below. One unit is a millimeter.
import markup
import vectors { vec2 }
import ./curves { Bounds }
import ./figures { Figures }
import ./geometry { Disc, Edge, Point, in_mm, mm }
import ./marks { Mark }
import ./plan { Plan }
import ./sheets { Grid, Window }
import ./svg_parts

pub const footer_height = 15

pub fn draw(plan: Plan, grid: Grid, marks: [Mark], left_out: [Int], sheet: Int) -> Html {
  window = grid.window(sheet)
  var buttons = List<Html>()
  for at, button in plan.buttons {
    if not is_near(window, button.disc) { continue }
    kind = plan.stock[button.kind]
    figures = Figures.of(at + 1, button.disc.diameter).svg(svg_parts.ink_on(kind.paint))
    buttons.push(svg_parts.button_with(figures, button, kind, at + 1))
  }

  shown_marks = marks.filter(mark => mark.box().meets(box_of(window))).map(mark => mark.svg())
  (left, top) = (in_mm(window.left), in_mm(window.top))
  (width, height) = (grid.across.window / mm, grid.down.window / mm)
  outline = svg_parts.path_of(edges_for(window, plan.shape.edges))
  """
    <svg class="window" width="{width}" height="{height}" viewBox="{left} {top} {width} {height}" overflow="hidden">
    <path class="outline" d="{outline}" fill="#e9e4da" fill-rule="evenodd" stroke="#555" stroke-width="0.3" stroke-linejoin="round"/>
    <g class="buttons" text-anchor="middle">
    {buttons}</g>
    <rect x="{left}" y="{top}" width="{width}" height="{height}" fill="none" stroke="#888" stroke-width="0.3"/>
    {shown_marks}</svg>
    <text x="1" y="{height + 6}" font-size="4.5" font-weight="bold">Sheet {sheet + 1} of {grid.count()}</text>
    <text x="50" y="{height + 6}" font-size="3.5">{neighbors_of(grid, left_out, sheet)}</text>
    <path class="ruler" d="M1 {height + 11}v2h100v-2" fill="none" stroke="black" stroke-width="0.3"/>
    <text x="105" y="{height + 13}" font-size="3.5">100 mm when printed at full size</text>
    """
}

fn neighbors_of(grid: Grid, left_out: [Int], sheet: Int) -> Text {
  columns = grid.across.count
  sides = [
    ("Left", sheet - 1, sheet % columns > 0),
    ("Right", sheet + 1, sheet % columns < columns - 1),
    ("Above", sheet - columns, sheet >= columns),
    ("Below", sheet + columns, sheet + columns < grid.count()),
  ]
  sides
    .filter(((_, other, exists)) => exists and not left_out.has(other))
    .map(((name, other, _)) => "{name}: sheet {other + 1}.")
    .join(" ")
}

// In millimeters.
pub fn box_of(window: Window) -> Bounds {
  Bounds {
    low: vec2(F64(window.left), F64(window.top)) / F64(mm),
    high: vec2(F64(window.right), F64(window.bottom)) / F64(mm),
  }
}

fn is_near(window: Window, disc: Disc) -> Bool {
  2 * (window.left - disc.center.x) < disc.diameter
    and 2 * (disc.center.x - window.right) < disc.diameter
    and 2 * (window.top - disc.center.y) < disc.diameter
    and 2 * (disc.center.y - window.bottom) < disc.diameter
}

// Loops that look the same in the window. They cut the corners that are out of sight, or else every
// sheet would carry the whole outline.
fn edges_for(window: Window, edges: [Edge]) -> List<Edge> {
  var kept = List<Edge>()
  for edge in edges {
    if kept.last() is some(last)
        and last.to == edge.from
        and misses(window, [last.from, edge.from, edge.to]) {
      shortcut = Edge { from: last.from, to: edge.to }
      _ = kept.pop()
      if shortcut.from != shortcut.to { kept.push(shortcut) }
    } else {
      kept.push(edge)
    }
  }

  kept
}

// The points are all beyond the same side, by more than a line's width.
fn misses(window: Window, points: [Point]) -> Bool {
  points.all(point => point.x < window.left - mm)
    or points.all(point => point.x > window.right + mm)
    or points.all(point => point.y < window.top - mm)
    or points.all(point => point.y > window.bottom + mm)
}
