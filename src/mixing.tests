import colors
import random
import ./samples { jar_of, point }

// Buttons of 10 mm that touch, in rows of `side`.
fn grid(side: Int) -> List<Disc> {
  List.filled_by(side * side, i => Disc {
    center: point(5 + i % side * 10, 5 + i / side * 10),
    diameter: 1000,
  })
}

type Counts = List<u8> where 1 <= it.size <= 6

test "each color is used in the jar's proportions, and never beyond its stock" (
  counts: Counts,
  wanted: u8,
) {
  stock = List.filled_by(counts.size, at => {
    Kind { diameter: 1000, color: "{at}", paint: colors.rgb(0, 0, 0), count: counts[at] }
  })

  total = counts.sum(count => Int(count))
  places = min(Int(wanted), total)
  kinds = choose_kinds(grid(16)[..places], stock)
  for at, count in counts {
    used = kinds.count(kind => kind == at)
    expect used <= count
    expect (used * total - Int(count) * places).abs() < max(total, 1)
  }
}

test "buttons of one color seldom touch" {
  kinds = choose_kinds(grid(12), jar_of("10,red,36\n10,blue,36\n10,tan,36\n10,gold,36"))
  var alike = 0
  for at, kind in kinds {
    if at % 12 > 0 and kinds[at - 1] == kind { alike += 1 }
    if at >= 12 and kinds[at - 12] == kind { alike += 1 }
  }

  // Of the 264 pairs that touch, a shuffle would make about 65 alike.
  expect alike <= 3
}

test "a rare color reaches every quarter of the picture" {
  discs = grid(20)
  kinds = choose_kinds(discs, jar_of("10,tan,388\n10,red,12"))
  var in_quarter = [0; 4]
  for at, disc in discs {
    if kinds[at] == 1 {
      in_quarter[disc.center.x / 10_000 + disc.center.y / 10_000 * 2] += 1
    }
  }

  expect in_quarter.all(count => 2 <= count <= 4)
}

test "a color is kept apart from itself in other sizes" {
  row = List.filled_by(12, i => Disc {
    center: point(6 + i * 10, 6),
    diameter: if i % 2 == 0 { 1200 } else { 800 },
  })

  stock = jar_of("8,red,3\n8,blue,3\n8,tan,3\n12,red,3\n12,blue,3\n12,tan,3")
  kinds = choose_kinds(row, stock)
  for at, kind in kinds {
    expect stock[kind].diameter == row[at].diameter
    expect at == 0 or stock[kind].color != stock[kinds[at - 1]].color
  }
}

// Few places go to each size, so nearly every share has to be rounded. The sizes' colors are in
// similar amounts, as they are when buttons are bought in mixed bags.
test "over all sizes, each color is used within two buttons of its share" (seed: u32) {
  var rng = random.new(seed), stock = List<Kind>(), discs = List<Disc>()
  bag = List.filled_by(2 + rng.below(7), _ => 1 + rng.below(9))
  var shares = List.filled(bag.size, 0.0)
  for row in 0..1 + rng.below(60) {
    diameter = 500 + row
    counts = bag.map(count => count + rng.below(2))
    places = 1 + rng.below(bag.size)
    for column in 0..places {
      discs.push(Disc { center: point(column * 6, row * 6), diameter })
    }

    for color, count in counts {
      stock.push(Kind { diameter, color: "{color}", paint: colors.rgb(0, 0, 0), count: u32(count) })
      shares[color] += F64(count * places) / F64(counts.sum())
    }
  }

  kinds = choose_kinds(discs, stock)
  for color, share in shares {
    expect (F64(kinds.count(kind => stock[kind].color == "{color}")) - share).abs() < 2.0
  }
}
