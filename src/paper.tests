import ./outline
import ./samples { frame, framed, reading, refusal }

// Each of these is from -10 to 30 both ways, on a page of the same size.
table Background | markup: Str                                         | is_upright_rectangle: Bool {
  rect           | "rect x='-10' y='-10' width='40' height='40'"       | true
  whole_page     | "rect x='-10' y='-10' width='100%' height='100%'"   | true
  turned         | "rect x='-10' y='-30' width='40' height='40' transform='rotate(90)'" | true
  polygon        | "polygon points='30,30 30,0 30,-10 -10,-10 -10,30'" | true
  open_path      | "path d='M-10-10h40v40h-40'"                        | true
  curves         | "path d='M-10-10Q0-10 30-10V30C20 30 0 30-10 30z'"  | true
  rounded        | "rect x='-10' y='-10' width='40' height='40' rx='0.2'" | false
  tilted         | "rect x='-10' y='-10' width='40' height='40' transform='rotate(1)'" | false
  notched        | "path d='M-10-10H30V30H-9V29H-10z'"                 | false
  cut_corner     | "path d='M-9-10H30V30H-10V-9'"                      | false
  circle         | "circle cx='10' cy='10' r='20'"                     | false
}

table Finish  | style: Str                                 | is_plain_white: Bool {
  named       | "fill:White"                               | true
  hex         | "fill:#FFFFFF;stroke:none"                 | true
  channels    | "fill:rgb(100%, 100%, 100%)"               | true
  current     | "fill:currentColor;color:#fff"             | true
  faint       | "fill:white;fill-opacity:0.01"             | true
  zero_stroke | "fill:white;stroke:black;stroke-width:0px" | true
  cream       | "fill:#fffffe"                             | false
  unset       | ""                                         | false
  stroked     | "fill:white;stroke:white"                  | false
}

test "a background is left out just when it's the paper, and any other counts as a shape" {
  (background, finish) = (each(Background.all), each(Finish.all))
  is_first = each(true, false)
  part = "<g style='{finish.style}'><{background.markup}/></g>"
  ignored = "<path d='M-50 0H50'/><circle r='3' display='none'/>"
  body = if is_first { part + framed } else { framed + part }
  shape = outline.parse("<svg viewBox='-10 -10 40 40'>{ignored}{body}</svg>", 10_000)
  if is_first and background.is_upright_rectangle and finish.is_plain_white {
    expect shape == frame()
  } else {
    expect shape.surrounds(samples.point(15, 50)) and not shape.surrounds(samples.point(30, 50))
  }
}

type Margin = Int where -2 <= it <= 9

test "white paper is left out just when it holds the whole picture" (margins: [Margin; 4]) {
  [left, top, right, bottom] = margins
  box = "x='{-left}' y='{-top}' width='{20 + left + right}' height='{20 + top + bottom}'"
  picture = "<circle cx='10' cy='10' r='10'/>"
  (white, gray) = ("<rect {box} fill='white'/>", "<rect {box} fill='gray'/>")
  same = if margins.all(margin => margin >= 0) { picture } else { gray + picture }
  expect reading("<svg>{white}{picture}</svg>") == reading("<svg>{same}</svg>")
}

const white_paper = "<rect x='-5' y='-5' width='30' height='30' fill='white'/>"

test "paper is left out when it's doubled, oversized, or measured by the page" {
  start = each(
    "<svg>{white_paper}{white_paper}",
    "<svg>{white_paper}<path d='M-5-5L9-4.99L25-5V25H-5.01z' fill='white'/>",
    "<svg><rect x='0.01' width='30' height='30' fill='white'/>",
    "<svg><rect width='30' height='1e6' fill='white'/>",
    "<svg><clipPath id='a'><rect width='20' height='20'/></clipPath><g clip-path='url(#a)'>{white_paper}</g>",
    "<svg viewBox='0,0,20,20'><rect x='-10%' y='-10%' width='120%' height='120%' fill='white'/>",
    "<svg width='20px' height='25'><rect width='100%' height='100%' fill='white'/>",
    "<svg width='210mm' height='297mm'><rect width='100%' height='100%' fill='white'/>",
    "<svg><rect width='100%' height='100%' fill='white'/>",
  )
  expect outline.parse("{start}{framed}</svg>", 10_000) == frame()
}

test "a white rectangle with nothing on it is the picture" {
  expect outline.parse("<svg>{white_paper.repeat(each(1, 2))}</svg>", 10_000).edges.size == 4
}

test "a black square that covers its paper exactly is still the picture" {
  expect outline.parse("<svg><rect width='20' height='20' fill='white'/>{framed}</svg>", 10_000)
    == frame()
}

test "a percentage that's no background's, or of an unknown size, is refused" {
  start = each(
    "<svg viewBox='0 0 90 90'><rect width='50%' height='50%'/>",
    "<svg viewBox='0 0 90 90'><rect width='10%' height='10%' fill='white'/>",
    "<svg><rect width='100%' height='100%' fill='gray'/>",
    "<svg><rect width='50%' height='50%' fill='white'/>",
  )
  expect refusal("{start}{framed}</svg>") == "in a <rect>: width has to be a number with no unit"
}

test "a white rectangle that a mask cuts to shape isn't taken for paper" {
  expect refusal("<svg><g mask='url(#hare)'>{white_paper}</g>{framed}</svg>").contains("mask")
}

test "paper is refused if a rule that may not apply decides whether it's white" {
  (css, fill) = each(
    (`svg > .back { fill: white }`, "black"),
    (`@media print { .back { stroke: black } }`, "white"),
  )
  back = "<rect class='back' x='-5' y='-5' width='30' height='30' fill='{fill}'/>"
  expect refusal("<svg><style>{css}</style>{back}{framed}</svg>")
    == "a style may decide whether a <rect> is white paper, so its fill and stroke have to be saved on the shape itself"
}

test "a rule that only makes the holes white doesn't make paper of the outline" {
  hole = "<g class='holes'><rect x='7' y='7' width='6' height='6'/></g>"
  svg = "<svg><style>.holes rect \{ fill: white }</style><rect width='20' height='20'/>{hole}</svg>"
  expect outline.parse(svg, 10_000) == frame()
}
