// What the plan and the sheets both draw or write. One unit is a millimeter.
import colors { Color }
import markup
import ./geometry { Edge, in_mm, radius_in_mm }
import ./jar { Kind }
import ./plan { Button }

pub fn path_of(edges: [Edge]) -> Text {
  var path = ""
  for at, edge in edges {
    if at == 0 or edges[at - 1].to != edge.from {
      path.add("M{in_mm(edge.from.x)} {in_mm(edge.from.y)}")
    }

    path.add("L{in_mm(edge.to.x)} {in_mm(edge.to.y)}")
  }

  path
}

// The first circle is the button's exact size. Its rim and the ring on its face are drawn inside
// that, so that buttons which touch don't seem to overlap.
pub fn button_with(figures: List<Html>, button: Button, kind: Kind, number: Int) -> Html {
  (x, y) = (in_mm(button.disc.center.x), in_mm(button.disc.center.y))
  radius = radius_in_mm(button.disc.diameter)
  ink = ink_on(kind.paint)
  """
    <g transform="translate({x} {y})"><title>{number}: {name_of(kind)}, {button.stage.title}</title><circle r="{radius}" fill="{kind.paint.text()}"/><g fill="none" stroke-width="{short(radius * 0.06)}"><circle r="{short(radius * 0.97)}" stroke="black" opacity="0.45"/><circle r="{short(radius * 0.76)}" stroke="{ink}" opacity="0.2"/></g>{figures}</g>

    """
}

pub fn number_size(number: Int, radius: F64) -> F64 {
  radius * min(0.75, 2.0 / F64("{number}".size))
}

pub fn ink_on(paint: Color) -> Str {
  if paint.to_oklab().0 < 0.6 and paint.alpha() > 127 { "white" } else { "black" }
}

pub fn name_of(kind: Kind) -> Text { "{in_mm(kind.diameter)} mm {kind.color}" }

// As a multiple of the font's size. The viewer chooses the font, so this allows for a wide one.
pub fn bold_width(text: Str) -> F64 {
  text.char_list().sum(character => match character {
    ' ' | ',' | '.' | ':' | 'i' | 'l' => 0.4
    'm' | 'w' | 'M' | 'W' | '@' | '%' => 1.1
    'A'..='Z' => 0.85
    '!'..='~' => 0.7
    else => 1.1
  })
}

pub fn short(length: F64) -> F64 { (length * 1000.0).round() / 1000.0 }
