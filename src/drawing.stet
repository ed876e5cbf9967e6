// Draws the gluing plan as SVG, at its true size. One unit is a millimeter.
import colors { Color }
import markup
import unicode/wrapping
import ./geometry { Edge, in_mm }
import ./jar { Kind }
import ./plan { Button, Plan }

const margin = 10
const column_width = 90
const line_height = 4
const characters_per_line = 48.0
const heading_size = 3.5
const heading_width = 79.0

pub fn svg(plan: Plan) -> Text {
  width = max(whole_mm(plan.shape.edges.map(edge => edge.from.x)), 2 * column_width)
  ruler_top = whole_mm(plan.shape.edges.map(edge => edge.from.y)) + margin
  (entries, bottom) = key(plan, width / column_width, ruler_top + margin)

  var buttons = List<Html>()
  for at, button in plan.buttons {
    buttons.push(numbered(button, plan.stock[button.kind], at + 1))
  }

  (page_width, page_height) = (width + 2 * margin, bottom + 2 * margin)
  page: Html = """
    <svg xmlns="http://www.w3.org/2000/svg" width="{page_width}mm" height="{page_height}mm" viewBox="{-margin} {-margin} {page_width} {page_height}" font-family="sans-serif">
    <title>Gluing plan</title>
    <rect x="{-margin}" y="{-margin}" width="{page_width}" height="{page_height}" fill="white"/>
    <path id="outline" d="{path_of(plan.shape.edges)}" fill="#e9e4da" fill-rule="evenodd" stroke="#555" stroke-width="0.3" stroke-linejoin="round"/>
    <g id="buttons" text-anchor="middle">
    {buttons}</g>
    <path d="M0 {ruler_top - 2}v2h100v-2" fill="none" stroke="black" stroke-width="0.3"/>
    <text x="104" y="{ruler_top}" font-size="3.5">100 mm when printed at full size</text>
    <g id="key" font-size="2.8">
    {entries}</g>
    </svg>

    """
  page.xml()
}

fn whole_mm(coordinates: [geometry.Coordinate]) -> Int { (coordinates.max() else 0).ceil_div(100) }

pub fn path_of(edges: [Edge]) -> Text {
  var path = ""
  for at, edge in edges {
    if at == 0 or edges[at - 1].to != edge.from {
      path.add("M{in_mm(edge.from.x)} {in_mm(edge.from.y)}")
    }

    path.add("L{in_mm(edge.to.x)} {in_mm(edge.to.y)}")
  }

  path
}

fn numbered(button: Button, kind: Kind, number: Int) -> Html {
  size = number_size(number, F64(button.disc.diameter) / 200.0)
  figure: Html = """
    <text y="{short(size * 0.36)}" font-size="{short(size)}" fill="{ink_on(kind.paint)}">{number}</text>
    """
  button_with([figure], button, kind, number)
}

pub fn number_size(number: Int, radius: F64) -> F64 {
  radius * min(0.75, 2.0 / F64("{number}".size))
}

// The first circle is the button's exact size. Its rim and the ring on its face are drawn inside
// that, so that buttons which touch don't seem to overlap.
pub fn button_with(figures: List<Html>, button: Button, kind: Kind, number: Int) -> Html {
  (x, y) = (in_mm(button.disc.center.x), in_mm(button.disc.center.y))
  radius = F64(button.disc.diameter) / 200.0
  ink = ink_on(kind.paint)
  """
    <g transform="translate({x} {y})"><title>{number}: {name_of(kind)}, {button.stage.title}</title><circle r="{radius}" fill="{kind.paint.text()}"/><g fill="none" stroke-width="{short(radius * 0.06)}"><circle r="{short(radius * 0.97)}" stroke="black" opacity="0.45"/><circle r="{short(radius * 0.76)}" stroke="{ink}" opacity="0.2"/></g>{figures}</g>

    """
}

pub fn short(length: F64) -> F64 { (length * 1000.0).round() / 1000.0 }

pub fn ink_on(paint: Color) -> Str {
  if paint.to_oklab().0 < 0.6 and paint.alpha() > 127 { "white" } else { "black" }
}

pub fn name_of(kind: Kind) -> Text { "{in_mm(kind.diameter)} mm {kind.color}" }

// The numbers of each kind's buttons.
fn numbers_by_kind(plan: Plan) -> List<List<Int>> {
  claim result.size == plan.stock.size

  // Each button is listed once, in order, and only under its own kind.
  claim every kind, numbers in result {
    numbers == range_list(1, plan.buttons.size + 1).filter(n => plan.buttons[n - 1].kind == kind)
  }

  // A list is as long as its heading says.
  claim every kind, numbers in result { numbers.size == plan.used(kind) }

  var numbers = List.filled(plan.stock.size, List<Int>())
  for at, button in plan.buttons {
    invariant every kind, listed in numbers {
      listed == range_list(1, at + 1).filter(n => plan.buttons[n - 1].kind == kind)
    }

    invariant every kind, listed in numbers {
      listed.size == plan.buttons[..at].count(each => each.kind == kind)
    }

    numbers[button.kind].push(at + 1)
  }

  numbers
}

// Lists the numbers of each kind that's used, in rows of `columns`. Also returns where it ends.
fn key(plan: Plan, columns: Int, top: Int) -> (List<Html>, Int) {
  numbers = numbers_by_kind(plan)
  var entries = List<Html>(), column = 0, row_top = top, bottom = top
  for at, kind in plan.stock {
    if numbers[at].is_empty() { continue }
    if column == columns { (column, row_top) = (0, bottom) }
    heading = "{name_of(kind)}: use {plan.used(at)}, {plan.left[at]} left"
    headings = wrapping.at_spaces(heading, heading_width / heading_size, bold_width)
    listed = numbers[at].map(number => "{number}").join(", ")
    lines = wrapping.at_spaces(listed, characters_per_line, line => F64(line.size))
    entries.push(key_entry(kind.paint, headings, lines, column * column_width, row_top))
    bottom = max(bottom, row_top + (headings.size + lines.size + 1) * line_height)
    column += 1
  }

  (entries, bottom)
}

// As a multiple of the font's size. The viewer chooses the font, so this allows for a wide one.
pub fn bold_width(text: Str) -> F64 {
  text.char_list().sum(character => match character {
    ' ' | ',' | '.' | ':' | 'i' | 'l' => 0.4
    'm' | 'w' | 'M' | 'W' | '@' | '%' => 1.1
    'A'..='Z' => 0.85
    '!'..='~' => 0.7
    else => 1.1
  })
}

fn key_entry(paint: Color, headings: [Text], lines: [Text], x: Int, y: Int) -> Html {
  var rows = List<Html>()
  for at, heading in headings {
    // A word that's too long for a line of its own is written smaller.
    size = short(min(heading_size, heading_width / bold_width(heading)))
    rows.push(
      "<text x='9' y='{at * line_height}' font-size='{size}' font-weight='bold'>{heading}</text>"
    )
  }

  for at, line in lines {
    rows.push("<text x='9' y='{(headings.size + at) * line_height}'>{line}</text>")
  }

  """
    <g transform="translate({x} {y})"><circle cx="3.5" cy="1" r="3.5" fill="{paint.text()}" stroke="#555" stroke-width="0.2"/>{rows}</g>

    """
}
