import ./outline
import ./samples { frame, framed, in_svg, reading, refusal }

test "a line is ignored, whichever element draws it, and so is a stray point" {
  mark = each(
    "<line x1='5' y1='5' x2='60' y2='5'/>",
    "<path d='M5 5H60'/>",
    "<polyline points='5,5 60,5'/>",
    "<path d='M60 60h0'/>",
    "<polygon points=''/>",
  )
  expect outline.parse(in_svg("{framed}{mark}"), 10_000) == frame()
}

test "nothing that's drawn along one straight line changes the silhouette" (
  start: (i8, i8),
  step: (i8, i8),
  strokes: List<(Bool, i8, i8)>,
  turn: u8,
) {
  var path = "M{start.0} {start.1}"
  for (is_curve, first, second) in strokes {
    path.add(if is_curve { "q" } else { "l" })
    for count in [first, second] {
      path.add(" {F64(count) * F64(step.0) / 10.0} {F64(count) * F64(step.1) / 10.0}")
    }
  }

  expect outline.parse(in_svg("<path transform='rotate({turn})' d='{path}'/>{framed}"), 10_000)
    == frame()
}

// Each goes from 0 to 1 along its length, and across it.
table Form | markup: Str {
  bar      | "rect width='1' height='1'"
  wedge    | "path d='M0 0L0.3 1L1 0'"
  bow      | "path d='M0 0Q0.5 2 1 0'"
  zigzag   | "polyline points='0,0 0,1 0.4,0 0.6,1 1,0 1,1'"
  oval     | "circle cx='0.5' cy='0.5' r='0.5'"
}

fn Form.drawn(self, place: Str, length: F64, thickness: F64) -> Text {
  "<{@markup} transform='{place} scale({length} {thickness})'/>"
}

// In thousandths of a millimeter.
type Thickness = Int where 1 <= it <= 200 and it != 100
type Width = Int where 5000 <= it <= 1_000_000

test "a shape is ignored just when it's at most 0.1 mm thick, whatever its form and its slant" (
  thickness: Thickness,
  width: Width,
  turn: u8,
) {
  (form, thousandths) = (each(Form.all), each(Int(thickness), 100, 101))
  square = "<rect width='100' height='100'/>"
  mark = form.drawn("translate(50 50) rotate({turn})", 40.0, F64(thousandths) * 10.0 / F64(width))
  expect (outline.parse("<svg>{square}{mark}</svg>", width).edges.size == 4) == (thousandths <= 100)
}

test "a shape is measured as if it counted in the width, and as if no line did" (
  thickness: Thickness,
) {
  // With this bar, the picture is 100 units wide.
  bar = "<rect x='60' width='40' height='{F64(thickness) / 1000.0}'/>"
  line = each("", "<path d='M-900 0L0 0.01L900 0'/>", "<circle cx='-900' r='0.01'/>")
  said = reading("<svg>{line}{framed}{bar}</svg>")
  expect said == reading("<svg>{framed}{bar}</svg>")
  expect (said == reading("<svg>{framed}</svg>")) == (thickness < 100)
}

// A "|" is a place for a line. The picture is at least 20 units wide.
table Scene | markup: Str {
  bare      | "<svg>|{framed}|</svg>"
  paper     | "<svg>|<rect x='-5' y='-5' width='30' height='30' fill='white'/>|{framed}|</svg>"
  vast      | "<svg>|<rect width='100%' height='100%' fill='white'/>|{framed}|</svg>"
  scraps    | "<svg viewBox='0 0 20 20'>|{framed}<circle cx='1e6' r='9'/><circle cx='60' r='30'/>|</svg>"
  white     | "<svg>|<rect x='30' width='5' height='5'/><rect width='25' height='25' fill='white'/>|</svg>"
  clipped   | "<svg><g mask='url(#a)'>|</g>{framed}<g clip-path='url(#b)'>|</g></svg>"
  moved     | "<svg><g style='rotate:5deg'>|</g>{framed}<g style='translate:9px'>|</g></svg>"
  choice    | "<svg><switch><g>|</g><g>{framed}</g><g>|</g></switch></svg>"
}

data Mark { form: Form, x: i8, y: i8, turn: u8, length: u8, is_speck: Bool }

test "no line or speck changes how a drawing is read, wherever it is" (marks: [Mark; 3]) {
  parts = each(Scene.all).markup.split('|').list()
  var svg = "{parts[0]}"
  for at, part in parts[1..] {
    Mark { form, x, y, turn, length, is_speck } = marks[at]
    place = "translate({x} {y}) rotate({Int(turn) * 5})"
    svg.add(form.drawn(place, if is_speck { 0.019 } else { F64(length) + 1.0 }, 0.019) + part)
  }

  expect outline.parse(svg, 10_000) == outline.parse(parts.join(""), 10_000)
}

test "a line is no shape on the page, and nothing on the paper" {
  line = "<path d='M1 1L7.333 3.112L19 7'/>"
  (start, rest) = each(
    ("<svg viewBox='0 0 20 20'>", "<circle cx='50' r='9'/>"),
    ("<svg><rect width='20' height='20' fill='white'/>", ""),
  )
  expect reading("{start}{line}{rest}</svg>") == reading("{start}{rest}</svg>")
}

test "neither the paper nor a scrap makes a small hole a speck" {
  picture = "{framed}<rect x='2' y='2' width='0.03' height='0.03'/>"
  body = each(
    "<rect x='-900' y='-900' width='2000' height='2000' fill='white'/>{picture}",
    "{picture}<circle cx='900' r='99'/><path d='M9 19L400 19.001L900 19'/>",
  )
  expect outline.parse("<svg viewBox='0 0 20 20'>{body}</svg>", 10_000).edges.size == 12
}

test "a speck on a white rectangle that isn't the paper is measured against that" {
  white = "<rect y='30' width='5' height='5'/><rect width='900' height='25' fill='white'/>"
  expect reading("<svg>{white}<circle cx='9' cy='9' r='0.4'/></svg>")
    == reading("<svg>{white}</svg>")
}

test "if every shape is that thin, they all count" {
  (body, width, edge_count) = each(
    ("<path d='M0 0L33 0.05L100 0'/>", 10_000, 3),
    ("<rect width='0.05' height='0.05'/><rect x='99' width='0.09' height='0.09'/>", 10_000, 8),
    ("<rect width='100' height='0.05'/><rect y='9' width='0.09' height='9'/>", 10_000, 8),
    ("<rect width='9' height='9'/>", 5, 4),
  )
  expect outline.parse("<svg>{body}</svg>", width).edges.size == edge_count
}

test "a speck that CSS may enlarge is refused" {
  speck = "<circle r='0.001' style='translate:9px'/>"
  expect outline.parse("<svg>{framed}{speck}</svg>", 10_000) == frame()
  expect refusal("<svg>{framed}<g style='scale:999'>{speck}</g></svg>").contains("a style sets")
}
