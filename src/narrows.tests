import ./geometry { Disc }
import ./layout
import ./outline
import ./samples { eared, jar_of, point, polygon, rectangle }
import ./silhouette { Silhouette }

// What the narrow parts take, if anything under 30 mm is narrow and buttons up to 12 mm are small.
fn reserved(shape: Silhouette, rows: Str) -> List<Disc> {
  var board = Board.new(shape, jar_of(rows))
  reserve(edit board, Border.new(shape, board), 3000.0, 1200)
  board.spots.map(spot => spot.disc)
}

fn is_in_first_ear(disc: Disc) -> Bool { disc.center.x < 4000 and disc.center.y < 4000 }
fn is_in_second_ear(disc: Disc) -> Bool { disc.center.x > 4000 and disc.center.y < 4000 }

test "two ears share the few buttons that fit them" {
  discs = reserved(eared(9, 9), "8,red,4\n20,red,50").filter(disc => disc.diameter == 800)
  expect discs.count(is_in_first_ear) == 2 and discs.count(is_in_second_ear) == 2
}

test "the thinner ear picks before the wider one" {
  discs = reserved(eared(26, 9), "8,red,3\n12,red,50")
  expect discs.count(disc => disc.diameter == 800 and is_in_second_ear(disc)) == 3
  expect discs.count(is_in_first_ear) >= 6
}

test "a tapering tip gets the smallest button, as far in as it goes" {
  spike = Silhouette.of_loops([polygon([(0, 20), (120, 0), (120, 40)])])
  first = reserved(spike, "6,red,1\n8,red,50\n12,red,50")[0]
  expect first.diameter == 600 and first.center.x < 2000
}

// Whether a wedge on the end of a broad bar is narrow. It's 100 mm long, and twice `flare` wide.
fn is_wedge_narrow(flare: Int) -> Bool {
  (top, bottom) = (100 - flare, 100 + flare)
  bar = polygon([(0, 100), (100, top), (200, top), (200, bottom), (100, bottom)])
  not reserved(Silhouette.of_loops([bar]), "4,red,50").is_empty()
}

// These walls are 57 and 63 degrees apart, and the limit is 60.
expect is_wedge_narrow(54) and not is_wedge_narrow(61)

test "a square's corners and a large round shape aren't narrow" {
  expect reserved(Silhouette.of_loops([rectangle(0, 0, 60, 60)]), "4,red,50").is_empty()
  expect reserved(outline.parse("<svg><circle r='1'/></svg>", 6000), "4,red,50").is_empty()
}

test "a neck is narrow, and so is the strip between a hole and the edge" {
  (shape, middle) = each(
    (Silhouette.of_loops([rectangle(0, 0, 99, 99), rectangle(10, 40, 30, 60)]), point(5, 50)),
    (
      Silhouette.of_loops([
        polygon([
          (0, 0),
          (40, 0),
          (40, 20),
          (60, 20),
          (60, 0),
          (99, 0),
          (99, 50),
          (60, 50),
          (60, 30),
          (40, 30),
          (40, 50),
          (0, 50),
        ]),
      ]),
      point(50, 25),
    ),
  )
  distances =
    reserved(shape, "8,red,2").map(disc => (disc.center.vector() - middle.vector()).length())

  // Each is 20 mm long, so a button of 8 mm that reaches into it is within 14 mm of its middle.
  expect distances.size == 2 and distances.all(distance => distance < 1400.0)
}

test "a corner of the body isn't narrow just because an ear's mouth is beside it" {
  expect reserved(eared(5, 3), "8,red,1\n10,red,1").is_empty()
}

// A body of 300 by 200 mm. Its ears are 100 mm long, and 19 and 60 mm wide.
const uneven_ears = `<svg><path d="M0 100H80V0H99V100H160V0H220V100H300V300H0z"/></svg>`

test "a wide ear takes none of the only buttons that fit a thin ear, while that has room" {
  shape = outline.parse(uneven_ears, 30_000)
  plan = each(
    layout.make(shape, jar_of("5,red,50\n20,navy,5"), narrow_width: 8000),
    layout.make(shape, jar_of("5,red,70\n20,navy,200")),
  )
  in_thin_ear = plan.buttons.count(button => {
    Disc { center, diameter } = button.disc
    diameter == 500 and 8000 < center.x < 9900 and center.y < 10_000
  })

  expect in_thin_ear == plan.stock[0].count
}
