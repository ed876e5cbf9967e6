// Shapes and jars for the tests, in whole millimeters.
import random
import ./geometry { Point }
import ./jar { Kind }
import ./layout
import ./outline
import ./plan { Plan }
import ./silhouette { Silhouette }

pub const hare_drawing: Str = embed "../examples/hare.svg"

// At a width of 400 mm, its arms are 24 mm wide, and 140 mm long.
pub const cross_drawing =
  `<svg><path d="M47 0h6v35h12v12h35v6h-35v12h-12v35h-6v-35h-12v-12h-35v-6h35v-12h12z"/></svg>`

// At a width of 300 mm, its body is 200 mm tall. Its ears are 100 mm long, and 19 and 60 mm wide.
pub const uneven_ears_drawing = `<svg><path d="M0 100H80V0H99V100H160V0H220V100H300V300H0z"/></svg>`

pub fn point(x: Int, y: Int) -> Point { Point { x: x * 100, y: y * 100 } }

pub fn polygon(corners: [(Int, Int)]) -> List<Point> { corners.map(((x, y)) => point(x, y)) }

pub fn rectangle(left: Int, top: Int, right: Int, bottom: Int) -> List<Point> {
  polygon([(left, top), (right, top), (right, bottom), (left, bottom)])
}

// A square of 100 mm, with a hole of 30 mm in its middle.
pub fn frame() -> Silhouette {
  Silhouette.of_loops([rectangle(0, 0, 100, 100), rectangle(35, 35, 65, 65)])
}

// A drawing of that frame.
pub const framed = "<rect width='20' height='20'/><rect x='7' y='7' width='6' height='6'/>"

pub fn in_svg(body: Str) -> Text { "<svg xmlns='http://www.w3.org/2000/svg'>{body}</svg>" }

// Why a drawing is refused at a width of 100 mm.
pub fn refusal(svg: Str) -> Text {
  _ = outline.parse(svg, 10_000) catch e { return e.message }
  "accepted"
}

// Its edges at that width, or why it's refused.
pub fn reading(svg: Str) -> Text {
  shape = outline.parse(svg, 10_000) catch e { return e.message }
  "{shape.edges}"
}

// What becomes of the middle of a square that's 20 units wide, once this is drawn on it.
pub fn hole_or_refusal(body: Str) -> Text {
  shape = outline.parse(in_svg("<rect width='20' height='20'/>{body}"), 10_000) catch e {
    return e.message
  }

  if shape.surrounds(point(50, 50)) { "solid" } else { "hole" }
}

// Each row is a diameter, a color and a count.
pub fn jar_of(rows: Str) -> List<Kind> {
  jar.parse("diameter,color,count\n{rows}") catch e { panic("{e.message}") }
}

// Each row is a diameter and a count. They're generic so that each test can draw from its own
// ranges.
pub fn red_jar<Diameter: Shown, Count: Shown>(rows: [(Diameter, Count)]) -> List<Kind> {
  jar_of(rows.map(((diameter, count)) => "{diameter},red,{count}").join("\n"))
}

// A body of 80 by 60 mm, with two upright ears of these widths. They're 40 mm long, and start at
// x = 5 and x = 45.
pub fn eared(first: Int, second: Int) -> Silhouette {
  ears = [(5, 5 + first), (45, 45 + second)].flat_map(((left, right)) => polygon([
    (left, 40),
    (left, 0),
    (right, 0),
    (right, 40),
  ]))
  Silhouette.of_loops([ears + polygon([(80, 40), (80, 100), (0, 100), (0, 40)])])
}

// From one to five sizes, each in two colors or more, and in uneven amounts.
fn mixed_jar(edit rng: random.Rng) -> List<Kind> {
  colors = ["red", "navy", "gold", "tan", "teal", "pink"][..2 + rng.below(5)]
  var rows = ""
  for diameter in ["6", "8.5", "11.25", "15", "22"][..1 + rng.below(5)] {
    for at, color in colors {
      if at < 2 or rng.below(4) > 0 { rows.add("{diameter},{color},{1 + rng.below(60)}\n") }
    }
  }

  jar_of(rows)
}

// A silhouette with no straight walls, a hole and several narrow parts.
pub fn hare(width: Int) -> Silhouette {
  outline.parse(hare_drawing, width * 100) catch e { panic("{e.message}") }
}

pub type HareWidth = Int where 60 <= it <= 300

pub fn mixed_plan(seed: u32, width: HareWidth) -> Plan {
  var rng = random.new(seed)
  layout.make(hare(width), mixed_jar(edit rng))
}

// A rectangle with red buttons at these centers, and of these diameters. It's all in hundredths.
pub fn plan_of(width: Int, height: Int, buttons: [(Point, Int)]) -> Plan {
  corners = [(0, 0), (width, 0), (width, height), (0, height)].map(((x, y)) => Point { x, y })
  rows = buttons.map(((_, diameter)) => "{geometry.in_mm(diameter)},red,1\n").join("")

  // There's always one to spare, which is too large for sheets.
  stock = jar_of("{rows}120,navy,1")
  var plan = Plan.new(Silhouette.of_loops([corners]), stock)
  for (center, diameter) in buttons {
    kind = stock.find_where(kind => kind.diameter == diameter) else panic("it's in the jar")
    plan.glue(kind, center, :fill) catch refusal { panic("{refusal}") }
  }

  plan
}
