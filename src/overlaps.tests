import random
import ./outline
import ./plain
import ./samples { refusal }
import ./silhouette { Silhouette }

fn is_overlap(body: Str) -> Bool {
  said = refusal("<svg>{body}</svg>")
  expect said == "accepted" or said.contains("overlap")
  said != "accepted"
}

// On so small a grid, loops often touch, share sides, double back and cross themselves.
fn random_loop(edit rng: random.Rng) -> List<(Int, Int)> {
  (left, top, size) = (rng.below(3), rng.below(3), 2 + rng.below(4))
  stops = List.filled_by(2 + rng.below(3), _ => (left + rng.below(size), top + rng.below(size)))
  List
    .filled_by(stops.size, i => [stops[i], (stops[(i + 1) % stops.size].0, stops[i].1)])
    .flat_map(pair => pair.list())
}

// Which of the grid's squares the loop is around.
fn squares_in(corners: [(Int, Int)]) -> Set<Int> {
  shape = Silhouette.of_loops([samples.polygon(corners.map(((x, y)) => (x * 2, y * 2)))])
  Set.of(List.filled_by(49, i => i).filter(i => {
    plain.is_inside(shape, plain.place(samples.point(i % 7 * 2 + 1, i / 7 * 2 + 1)))
  }))
}

test "a drawing is refused just when two shapes share a square, and each has one of its own" (
  seed: u32,
  turn: u8,
) {
  var rng = random.new(seed)
  for _ in 0..10 {
    loops = List.filled_by(2 + rng.below(2), _ => random_loop(edit rng))
    areas = loops.map(squares_in)
    polygons = loops.map(corners => {
      "<polygon points='{corners.map(((x, y)) => "{x},{y}").join(" ")}'/>"
    })

    around = "<circle r='12'/><circle r='11'/><circle r='10'/>"
    expect is_overlap("{around}<g transform='rotate({turn})'>{polygons.join("")}</g>")
      == areas.any(a => areas.any(b => a.has_any(b) and not a.has_all(b) and not b.has_all(a)))
  }
}

// In hundredths of a millimeter. The drawing's frame makes its units as large.
type Crossing = Int where -5 <= it <= 25 and it != 10

test "circles may cross by under 0.1 mm, from outside or inside" (crossing: Crossing, turn: u8) {
  width = each(10_000, 200_000)
  (large, small) = (width / 4, width / 10)
  distance = each(large + small - crossing, large - small + crossing)
  svg = """
    <svg><rect x='{-width / 2}' y='{-width / 2}' width='{width}' height='{width}'/>
    <circle r='{large}'/><circle transform='rotate({turn})' cx='{distance}' r='{small}'/></svg>
    """
  is_refused = {
    _ = outline.parse(svg, width)
    false
  } catch e {
    e.message.contains("overlap")
  }

  expect is_refused == (crossing > 10)
}

test "one overlap is found in a floor of tiles that touch" (column: u8, row: u8) {
  growth = each(0.0, 0.099, 0.1, 3.0)
  tiles = List.filled_by(25, i => {
    width = if (i % 5, i / 5) == (column % 4, row % 5) { 20.0 + growth } else { 20.0 }
    "<rect x='{i % 5 * 20}' y='{i / 5 * 20}' width='{width}' height='20'/>"
  })

  expect is_overlap(tiles.join("")) == (growth >= 0.1)
}

const crossed = "d='M0 0H6V6H0z M3 3H9V9H3z'"

test "loops may overlap within one path whose fill rule is evenodd, however that's set" {
  body = each(
    "<path fill-rule='evenodd' {crossed}/>",
    "<g style='fill-rule: EvenOdd'><path {crossed}/></g>",
    "<style>.a \{ fill-rule: evenodd }</style><path class='a' {crossed}/>",
    "<style>svg > path \{ fill-rule: evenodd }</style><path {crossed}/>",
    "<g fill-rule='evenodd'><path {crossed}/><path fill='none' stroke='red' {crossed}/></g>",
  )
  expect not is_overlap(body)
}

test is_overlap {
  "<path {crossed}/>"                                      => true
  "<g fill-rule='evenodd'><path fill-rule='nonzero' {crossed}/></g>" => true
  "<g fill-rule='evenodd'><path d='M0 0H6V6H0z'/><path d='M3 3H9V9H3z'/></g>" => true
  "<rect y='4' width='9' height='1'/><rect x='4' width='1' height='9'/>" => true
  "<rect width='100' height='100'/><rect x='50' y='80' width='0.11' height='40'/>" => true
  "<rect width='100' height='100'/><rect x='50' y='80' width='0.05' height='40'/>" => false
  "<path d='M0 0L9 9V0L0 9z'/><path d='M0 0L7 7V2L0 9z'/>" => false
  "<path d='M0 0L9 9V0L0 9z'/><path d='M9 0V9L4.5 4.5L5 0H4L4.5 4.5z'/>" => true
  "<circle r='4'/><circle cx='4' r='4' display='none'/><path d='M0 0H9'/>" => false
}

expect refusal("<svg><path id='ears' {crossed}/></svg>")
  == `two loops of a <path id="ears"> overlap, so merge or subtract them first`
