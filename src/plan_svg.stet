// Draws the gluing plan as SVG, at its true size. One unit is a millimeter.
import colors { Color }
import markup
import unicode/wrapping
import ./geometry { mm, radius_in_mm }
import ./jar { Kind }
import ./plan { Button, Plan }
import ./svg_parts { bold_width, button_with, ink_on, name_of, number_size, path_of, short }

const margin = 10
const column_width = 90
const line_height = 4
const characters_per_line = 48.0
const heading_size = 3.5
const heading_width = 79.0

pub fn draw(plan: Plan) -> Text {
  corner = plan.shape.far_corner()
  width = max(corner.x.ceil_div(mm), 2 * column_width)
  ruler_top = corner.y.ceil_div(mm) + margin
  (entries, bottom) = key(plan, width / column_width, ruler_top + margin)

  var buttons = List<Html>()
  for at, button in plan.buttons {
    buttons.push(numbered(button, plan.stock[button.kind], at + 1))
  }

  (page_width, page_height) = (width + 2 * margin, bottom + 2 * margin)
  page: Html = """
    <svg xmlns="http://www.w3.org/2000/svg" width="{page_width}mm" height="{page_height}mm" viewBox="{-margin} {-margin} {page_width} {page_height}" font-family="sans-serif">
    <title>Gluing plan</title>
    <rect x="{-margin}" y="{-margin}" width="{page_width}" height="{page_height}" fill="white"/>
    <path id="outline" d="{path_of(plan.shape.edges)}" fill="#e9e4da" fill-rule="evenodd" stroke="#555" stroke-width="0.3" stroke-linejoin="round"/>
    <g id="buttons" text-anchor="middle">
    {buttons}</g>
    <path d="M0 {ruler_top - 2}v2h100v-2" fill="none" stroke="black" stroke-width="0.3"/>
    <text x="104" y="{ruler_top}" font-size="3.5">100 mm when printed at full size</text>
    <g id="key" font-size="2.8">
    {entries}</g>
    </svg>

    """
  page.xml()
}

fn numbered(button: Button, kind: Kind, number: Int) -> Html {
  size = number_size(number, radius_in_mm(button.disc.diameter))
  figure: Html = """
    <text y="{short(size * 0.36)}" font-size="{short(size)}" fill="{ink_on(kind.paint)}">{number}</text>
    """
  button_with([figure], button, kind, number)
}

// The numbers of each kind's buttons.
fn numbers_by_kind(plan: Plan) -> List<List<Int>> {
  claim result.size == plan.stock.size

  // Each button is listed once, in order, and only under its own kind.
  claim every kind, numbers in result {
    numbers == range_list(1, plan.buttons.size + 1).filter(n => plan.buttons[n - 1].kind == kind)
  }

  // A list is as long as its heading says.
  claim every kind, numbers in result { numbers.size == plan.used(kind) }

  var numbers = List.filled(plan.stock.size, List<Int>())
  for at, button in plan.buttons {
    invariant every kind, listed in numbers {
      listed == range_list(1, at + 1).filter(n => plan.buttons[n - 1].kind == kind)
    }

    invariant every kind, listed in numbers {
      listed.size == plan.buttons[..at].count(each => each.kind == kind)
    }

    numbers[button.kind].push(at + 1)
  }

  numbers
}

// Lists the numbers of each kind that's used, in rows of `columns`. Also returns where it ends.
fn key(plan: Plan, columns: Int, top: Int) -> (List<Html>, Int) {
  numbers = numbers_by_kind(plan)
  var entries = List<Html>(), column = 0, row_top = top, bottom = top
  for at, kind in plan.stock {
    if numbers[at].is_empty() { continue }
    if column == columns { (column, row_top) = (0, bottom) }
    heading = "{name_of(kind)}: use {plan.used(at)}, {plan.left[at]} left"
    headings = wrapping.at_spaces(heading, heading_width / heading_size, bold_width)
    listed = numbers[at].map(number => "{number}").join(", ")
    lines = wrapping.at_spaces(listed, characters_per_line, line => F64(line.size))
    entries.push(key_entry(kind.paint, headings, lines, column * column_width, row_top))
    bottom = max(bottom, row_top + (headings.size + lines.size + 1) * line_height)
    column += 1
  }

  (entries, bottom)
}

fn key_entry(paint: Color, headings: [Text], lines: [Text], x: Int, y: Int) -> Html {
  var rows = List<Html>()
  for at, heading in headings {
    // A word that's too long for a line of its own is written smaller.
    size = short(min(heading_size, heading_width / bold_width(heading)))
    rows.push(
      "<text x='9' y='{at * line_height}' font-size='{size}' font-weight='bold'>{heading}</text>"
    )
  }

  for at, line in lines {
    rows.push("<text x='9' y='{(headings.size + at) * line_height}'>{line}</text>")
  }

  """
    <g transform="translate({x} {y})"><circle cx="3.5" cy="1" r="3.5" fill="{paint.text()}" stroke="#555" stroke-width="0.2"/>{rows}</g>

    """
}
