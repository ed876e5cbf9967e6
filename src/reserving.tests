import vectors { vec2 }
import ./geometry { Disc }
import ./layout
import ./outline
import ./plain
import ./samples { eared, jar_of, point, polygon, uneven_ears_drawing }
import ./silhouette { Silhouette }

// What the narrow parts take, if anything under 30 mm is narrow and buttons up to 12 mm are small.
pub fn reserved(shape: Silhouette, rows: Str) -> List<Disc> {
  var board = Board.new(shape, jar_of(rows))
  reserve(edit board, Border.new(shape, board), 3000.0, 1200)
  board.spots.map(spot => spot.disc)
}

fn is_in_first_ear(disc: Disc) -> Bool { disc.center.x < 4000 and disc.center.y < 4000 }
fn is_in_second_ear(disc: Disc) -> Bool { disc.center.x > 4000 and disc.center.y < 4000 }

test "two ears share the few buttons that fit them" {
  discs = reserved(eared(9, 9), "8,red,4\n20,red,50").filter(disc => disc.diameter == 800)
  expect discs.count(is_in_first_ear) == 2 and discs.count(is_in_second_ear) == 2
}

test "the thinner ear picks before the wider one" {
  discs = reserved(eared(26, 9), "8,red,3\n12,red,50")
  expect discs.count(disc => disc.diameter == 800 and is_in_second_ear(disc)) == 3
  expect discs.count(is_in_first_ear) >= 6
}

test "a tapering tip gets the smallest button, as far in as it goes" {
  spike = Silhouette.of_loops([polygon([(0, 20), (120, 0), (120, 40)])])
  first = reserved(spike, "6,red,1\n8,red,50\n12,red,50")[0]
  expect first.diameter == 600 and first.center.x < 2000
}

test "a wide ear takes none of the only buttons that fit a thin ear, while that has room" {
  shape = outline.parse(uneven_ears_drawing, 30_000)
  plan = each(
    layout.make(shape, jar_of("5,red,50\n20,navy,5"), narrow_width: 8000),
    layout.make(shape, jar_of("5,red,70\n20,navy,200")),
  )
  in_thin_ear = plan.buttons.count(button => {
    Disc { center, diameter } = button.disc
    diameter == 500 and 8000 < center.x < 9900 and center.y < 10_000
  })

  expect in_thin_ear == plan.stock[0].count
}

// Ears of these widths, which are 60 mm long and start 60 mm apart. With a shallow body, that's
// narrow too.
fn comb(ears: [Int], depth: Int) -> Silhouette {
  var corners = List<(Int, Int)>()
  for at, width in ears {
    left = 20 + at * 60
    corners.extend([(left, 60), (left, 0), (left + width, 0), (left + width, 60)])
  }

  Silhouette.of_loops([polygon(corners + [(280, 60), (280, 60 + depth), (0, 60 + depth), (0, 60)])])
}

fn in_ear(discs: [Disc], at: Int) -> List<Disc> {
  discs.filter(disc => disc.center.y < 6000 and (disc.center.x - 2000) / 6000 == at)
}

// The first row is of small buttons, which are what ears compete for.
test "no ear has room for a button that went to one that more sizes fit" (seed: u32) {
  var rng = random.new(seed)
  ears = List.filled_by(2 + rng.below(3), _ => 5 + rng.below(40))
  rows = List.filled_by(2 + rng.below(3), at => {
    "{if at == 0 { 3 + rng.below(4) } else { 7 + rng.below(24) }}.5,red,{1 + rng.below(120)}"
  })

  stock = jar_of(rows.join("\n"))
  plan = layout.make(comb(ears, each(46, 99)), stock, narrow_width: 5000)
  discs = plan.buttons.map(button => button.disc)
  choices = ears.map(width => stock.count(kind => kind.diameter < width * 100))
  for thin, width in ears {
    wider = List.filled_by(ears.size, at => at).filter(at => choices[at] > choices[thin])
    taken = wider.flat_map(at => in_ear(discs, at)).map(disc => disc.diameter).min() else continue

    // What the ear opens into reaches a little way into its mouth.
    for y in 0..2 * (60 - width / 4) {
      near = discs.filter(disc => (disc.center.y - y * 50).abs() < 3200)
      for x in 0..2 * width {
        place = plain.place(point(20 + thin * 60, 0)) + vec2(F64(x), F64(y)) * 0.5
        expect not plain.has_room(plan.shape, near, taken, place)
      }
    }
  }
}

type Plenty = Int where 2 <= it <= 130

// Their middles are filled as all gaps are, from the largest.
test "ears that the same sizes fit take turns to line their walls, beside a wider one" (
  count: Plenty,
) {
  plan = layout.make(comb([19, 44, 19], 99), jar_of("5,red,{count}\n20,navy,9"), narrow_width: 5000)
  discs = plan.buttons.map(button => button.disc).filter(disc => plain.is_on_wall(plan.shape, disc))
  expect (in_ear(discs, 0).size - in_ear(discs, 2).size).abs() <= 3
}
