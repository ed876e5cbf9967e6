import ./outline
import ./samples { frame, framed, reading, refusal }

type Place = Int where -6 <= it <= 8
type Span = Int where 1 <= it <= 9
data Box { x: Place, y: Place, width: Span, height: Span }

fn Box.shares_with(self, other: Box) -> Bool {
  max(@x, other.x) < min(@x + @width, other.x + other.width)
    and max(@y, other.y) < min(@y + @height, other.y + other.height)
}

fn rects(boxes: [Box]) -> Text {
  boxes
    .map(box => "<rect x='{box.x}' y='{box.y}' width='{box.width}' height='{box.height}'/>")
    .join("")
}

type Boxes = List<Box> where 1 <= it.size <= 4

test "a drawing reads as it would with no page, once its scraps are deleted" (
  page: Box,
  boxes: Boxes,
) {
  on_page = boxes.filter(box => box.shares_with(page))
  kept = boxes.filter(box => on_page.is_empty() or on_page.any(other => other.shares_with(box)))
  view = "viewBox='{page.x} {page.y} {page.width} {page.height}'"
  expect reading("<svg {view}>{rects(boxes)}</svg>") == reading("<svg>{rects(kept)}</svg>")
}

test "whatever lies wholly off the page changes nothing, before the paper or after it" {
  scrap = each(
    "<circle cx='25' cy='25' r='7'/>",
    "<circle cx='25' cy='10' r='5'/>",
    "<path d='M-5-5H25V25H22V-2H-5z'/>",
    "<path d='M30 0C15 5 15 15 30 20' transform='translate(2)'/>",
    "<circle cx='50' r='5'/><circle cx='55' r='5'/>",
    "<rect y='1e9' width='1' height='1e9'/>",
    "<rect x='-150%' width='100%' height='10%'/>",
    "<circle cx='50' r='5' mask='url(#a)'/>",
  )
  paper = each("", "<rect width='100%' height='100%' fill='white'/>")
  body = each(scrap + paper + framed, paper + framed + scrap)
  expect outline.parse("<svg viewBox='0 0 20 20'>{body}</svg>", 10_000) == frame()
}

test "a shape counts whole if it's partly on the page, or shares area with one that is" {
  body = each(
    "<circle cx='25' cy='25' r='7.1'/><rect width='9' height='9'/>",
    "<circle r='90'/><rect width='9' height='9'/>",
    "<rect width='60' height='20'/><circle cx='50' cy='10' r='3'/>",
    "<rect width='60' height='20'/><circle cx='60' cy='10' r='3'/>",
    "<rect width='60' height='20'/><rect x='59.99' width='9' height='9'/>",
  )
  expect reading("<svg viewBox='0 0 20 20'>{body}</svg>") == reading("<svg>{body}</svg>")
}

test "nothing is a scrap without a viewBox that can be read" {
  page = each("width='20' height='20'", "viewBox='0 0 20'", "viewBox='0 0 0 20'", "viewBox='none'")
  body = "{framed}<circle cx='50' r='5'/>"
  expect reading("<svg {page}>{body}</svg>") == reading("<svg>{body}</svg>")
}

test "the page moves with the outer element" {
  svg = "<svg viewBox='0 0 20 20' transform='translate(-50)'>{framed}<circle cx='60' cy='9' r='5'/></svg>"
  expect outline.parse(svg, 10_000) == frame()
}

expect refusal("<svg viewBox='0 0 1e300 1e300'>{framed}</svg>") == "accepted"

const wide_paper = "<rect x='-40' y='-40' width='100' height='100' fill='white'/>"

test "paper under a drawing changes nothing, wherever the page is" (page: Box, boxes: Boxes) {
  view = "viewBox='{page.x} {page.y} {page.width} {page.height}'"
  expect reading("<svg {view}>{wide_paper}{rects(boxes)}</svg>")
    == reading("<svg {view}>{rects(boxes)}</svg>")
}

test "a speck off the page is a scrap on the paper, across its edge, or under it" {
  speck = "<circle cx='{each(40, 60)}' r='5'/>"
  paper = wide_paper.repeat(each(1, 2))
  body = each(speck + paper + framed, paper + speck + framed, paper + framed + speck)
  expect outline.parse("<svg viewBox='0 0 20 20'>{body}</svg>", 10_000) == frame()
}

test "a white rectangle with nothing on it is the picture, and a speck beside it is a scrap" {
  speck = "<circle cx='90' r='5'/>"
  body = each(speck + wide_paper, wide_paper + speck)
  expect reading("<svg viewBox='0 0 20 20'>{body}</svg>") == reading("<svg>{wide_paper}</svg>")
}

test "a white rectangle that isn't the paper keeps its hole off the page" {
  white = "<rect width='60' height='9' fill='white'/><circle cx='50' cy='4' r='3'/>"
  other = "<rect y='10' width='9' height='9'/>"
  body = each(white + other, other + white)
  expect reading("<svg viewBox='0 0 20 20'>{body}</svg>") == reading("<svg>{body}</svg>")
}
