import math { tau }
import random
import vectors { vec2 }
import ./curves { Vector, direction }
import ./outline
import ./samples { frame, framed, hole_or_refusal, in_svg, reading }

test "a hole that's drawn twice, as a fill and as a stroke, is still a hole" {
  eye = "<circle cx='10' cy='10' r='3'"
  expect hole_or_refusal("{eye} fill='white'/>{eye} fill='none' stroke='black'/>") == "hole"
}

// Each copy is of the outline or the hole, and is drawn from any corner, in either direction.
test "copies of a shape don't change the silhouette" (copies: List<(Bool, u8, Bool)>) {
  var body: Text = framed
  for (is_hole, start, is_reversed) in copies {
    corners = if is_hole {
      ["7,7", "13,7", "13,13", "7,13"]
    } else {
      ["0,0", "20,0", "20,20", "0,20"]
    }

    points = List.filled_by(4, i => corners[(start + if is_reversed { 4 - i } else { i }) % 4])
    body.add("<polygon points='{points.join(" ")}'/>")
  }

  expect outline.parse(in_svg(body), 10_000) == frame()
}

test "two shapes with the same corners in another order aren't copies" {
  svg = in_svg("<polygon points='0,0 9,0 9,9 0,9'/><polygon points='0,0 9,9 9,0 0,9'/>")
  expect outline.parse(svg, 10_000).edges.size == 8
}

fn polygon(corners: [Vector]) -> Text {
  "<polygon points='{corners.map(corner => "{corner.x},{corner.y}").join(" ")}'/>"
}

// A ragged loop around the origin, whose corners are from one to two times `size` away.
fn ragged(size: F64, edit rng: random.Rng) -> List<Vector> {
  count = 8 + rng.below(9)
  List.filled_by(count, i => direction(tau * F64(i) / F64(count)) * (size * (1.0 + rng.float())))
}

// The same loop from another corner, in either direction, with more nodes, and with each of them
// moved by under `reach`.
fn redrawn(corners: [Vector], reach: F64, edit rng: random.Rng) -> List<Vector> {
  var nodes = List<Vector>()
  start = rng.below(corners.size)
  for i in start..start + corners.size {
    (from, to) = (corners[i % corners.size], corners[(i + 1) % corners.size])
    pieces = 1 + rng.below(4)
    for piece in 0..pieces {
      shift = direction(tau * rng.float()) * (reach * rng.float())
      nodes.push(from.mix(to, F64(piece) / F64(pieces)) + shift)
    }
  }

  if rng.below(2) == 0 { nodes.reversed() } else { nodes }
}

type Width = Int where 5000 <= it <= 1_000_000

test "a copy of the outline or a hole changes nothing, however it's drawn" (
  seed: u32,
  width: Width,
  are_holes: List<Bool>,
) {
  var rng = random.new(seed), copies = ""
  (outer, hole) = (ragged(25.0, edit rng), ragged(8.0, edit rng))
  xs = outer.map(corner => corner.x).sorted_by(x => x)
  reach = 9.9 * (xs[xs.size - 1] - xs[0]) / F64(width)
  for is_hole in are_holes {
    copies.add(polygon(redrawn(if is_hole { hole } else { outer }, reach, edit rng)))
  }

  originals = polygon(outer) + polygon(hole)
  expect outline.parse("<svg>{originals}{copies}</svg>", width)
    == outline.parse("<svg>{originals}</svg>", width)
}

// From here on, the drawings are 100 units wide, and are read at 100 mm unless a test says
// otherwise.
const square = "<rect x='-50' y='-50' width='100' height='100'/>"

// In hundredths of a millimeter.
type Distance = Int where -20 <= it <= 20

fn is_rim_ignored(distance: Distance, width: Int, turn: u8) -> Bool {
  radius = 30.0 + F64(distance) * 100.0 / F64(width)
  arc = "A{radius} {radius} 0 0 1"
  first = "{square}<circle r='30'/>"
  second = "<path transform='rotate({turn})' d='M{radius} 0{arc} {-radius} 0{arc} {radius} 0'/>"
  outline.parse("<svg>{first}{second}</svg>", width) == outline.parse("<svg>{first}</svg>", width)
}

test "a second circle is a copy just when it's within 0.1 mm of the first" (
  distance: Distance,
  turn: u8,
) {
  expect is_rim_ignored(distance, 10_000, turn) == (distance.abs() <= 10)
}

test "the 0.1 mm between copies is at finished size, however large that is" {
  (distance, width) = (each(-11, -10, 0, 10, 11), each(10_000, 200_000))
  expect is_rim_ignored(distance, width, each(0, 7)) == (distance.abs() <= 10)
}

test "two outlines that part anywhere aren't copies, whichever comes first" (distance: Distance) {
  depth = F64(distance.abs()) / 100.0
  whole = [vec2(0.0, 0.0), vec2(100.0, 0.0), vec2(100.0, 50.0), vec2(0.0, 50.0)].list()

  // All of the whole one is near this, but the tip of the crack may not be near the whole one.
  cracked = whole + [vec2(0.0, 20.01), vec2(depth, 20.0), vec2(0.0, 19.99)]
  (first, second) = each((whole, cracked), (cracked, whole))
  is_ignored = reading("<svg>{polygon(first)}{polygon(second)}</svg>")
    == reading("<svg>{polygon(first)}</svg>")
  expect is_ignored == (distance.abs() <= 10)
}

test "a copy of a copy is left out" {
  rims = "<circle r='30.08'/><circle r='30.16'/>"
  expect reading("<svg>{square}<circle r='30'/>{rims}</svg>")
    == reading("<svg>{square}<circle r='30'/></svg>")
}
