// Tries "the colors are spread evenly" on whole plans, from jars of mixed sizes and colors.
import random
import vectors { vec2 }
import ./geometry { Disc }
import ./layout
import ./outline
import ./plain
import ./plan { Plan }
import ./samples { HareWidth, cross_drawing, hare, jar_of, mixed_plan }

// `chances` has each color's share of the jar's buttons of this size. Colors are judged against
// those, since one that only comes in a small size has to go where the small buttons go.
data Seen { disc: Disc, color: Size, chances: List<F64> }

fn seen_in(plan: Plan) -> List<Seen> {
  colors = Set.of(plan.stock.map(kind => kind.color)).keys()
  plan.buttons.map(button => {
    same_size = plan.stock.filter(kind => kind.diameter == button.disc.diameter)
    total = same_size.sum(kind => F64(kind.count))
    Seen {
      disc: button.disc,
      color: colors.find(plan.stock[button.kind].color) else panic("it's in the jar"),
      chances: colors.map(color => {
        same_size.sum(kind => if kind.color == color { F64(kind.count) / total } else { 0.0 })
      }),
    }
  })
}

// The worst in any neighborhood, for any color. `error` is how far its count among 30 buttons is
// from its share of them. `missing` is its share of a patch that has none of it.
data Unevenness { error: F64 = 0.0, missing: F64 = 0.0 }

fn unevenness(plan: Plan) -> Unevenness {
  all = seen_in(plan)
  var worst = Unevenness {}
  for middle in all {
    center = middle.disc.center
    var near = List.filled_by(all.size, at => at)
    near.sort_by_int(at => {
      (x, y) = (all[at].disc.center.x - center.x, all[at].disc.center.y - center.y)
      x * x + y * y
    })

    for color in 0..middle.chances.size {
      error =
        near.first_items(30).sum(at => F64(Int(all[at].color == color)) - all[at].chances[color])
      patch = near[..near.find_where(at => all[at].color == color) else near.size]
      worst.error = max(worst.error, error.abs())
      worst.missing = max(worst.missing, patch.sum(at => all[at].chances[color]))
    }
  }

  worst
}

test "each size is used in the jar's proportions of color" (seed: u32, width: HareWidth) {
  plan = mixed_plan(seed, width)
  all = seen_in(plan)
  for _, same_size in all.group_by(seen => seen.disc.diameter) {
    for color, chance in same_size[0].chances {
      expect (
        F64(same_size.count(seen => seen.color == color)) - chance * F64(same_size.size)
      ).abs() < 1.0
    }
  }
}

test "a jar that's half red and half navy in every size makes a picture that's half of each" {
  rows = List.filled_by(170, i => {
    size = geometry.in_mm(800 + 10 * i)
    "{size},red,2\n{size},navy,2"
  })

  plan = layout.make(hare(150), jar_of(rows.join("\n")))
  red = plan.buttons.count(button => plan.stock[button.kind].color == "red")
  expect (2 * red - plan.buttons.size).abs() <= 1
}

// The worst of 2,000 such plans had an error of 7.4, and 5.4 missing.
test "every neighborhood has about its share of every color" (seed: u32, width: HareWidth) {
  worst = unevenness(mixed_plan(seed, width))
  expect worst.error < 8.5 and worst.missing < 6.5
}

// Trading once left the sparse middle of these pictures with hardly any of one color.
test "no color is herded to the buttons that stand alone" {
  (width, rows) = each(
    (
      250,
      "6,red,48 6,navy,54 8.5,red,46 8.5,navy,9 11.25,red,25 11.25,navy,9 15,red,34 15,navy,22",
    ),
    (
      282,
      "6,red,56 6,navy,5 6,gold,12 8.5,red,39 8.5,navy,17 8.5,gold,17 11.25,red,59 11.25,navy,25 11.25,gold,15",
    ),
  )
  worst = unevenness(layout.make(hare(width), jar_of(rows.replace(" ", "\n"))))
  expect worst.error < 6.0 and worst.missing < 4.0
}

test "buttons of one color touch far less often than by chance" (seed: u32, width: HareWidth) {
  all = seen_in(mixed_plan(seed, width))
  var touching = 0.0, alike = 0.0, by_chance = 0.0
  for at, a in all {
    for b in all[..at] {
      if plain.gap_between(a.disc, b.disc) > 1.0 { continue }
      touching += 1.0
      if a.color == b.color { alike += 1.0 }
      for color, chance in a.chances { by_chance += chance * b.chances[color] }
    }
  }

  // Touching buttons form triangles, so a color that's over a third of them can't avoid itself.
  commonest = all.group_by(seen => seen.color).map((_, same) => same.size).max() else 0
  if commonest * 3 <= all.size and touching >= 100.0 { expect alike < by_chance / 2.0 }
}

// For each button, how many of its nearest 30 have the commonest color there. The fewest come
// first.
fn patch_sizes(plan: Plan) -> List<Int> {
  sizes = plan.buttons.map(middle => {
    near = plan.buttons.sorted_by(other => {
      (plain.place(other.disc.center) - plain.place(middle.disc.center)).length()
    })

    by_color = near.first_items(30).group_by(button => plan.stock[button.kind].color)
    by_color.map((_, same) => same.size).max() else 0
  })

  sizes.sorted()
}

test "red buttons of 10 mm are mixed with navy ones of 10.2 mm" {
  expect patch_sizes(layout.make(hare(300), jar_of("10,red,500\n10.2,navy,500"))).max()
      is some(most)
    and most <= 22
}

type LargeHare = Int where 150 <= it <= 300

// The worst of 500 such plans was 7 over.
test "colors in sizes of their own are mixed, if those are within a fifth of each other" (
  seed: u32,
  width: LargeHare,
) {
  var rng = random.new(seed)
  colors = ["red", "navy", "gold", "tan", "teal", "pink"][..2 + rng.below(5)]
  rows = colors.map(color => "{geometry.in_mm(1000 + rng.below(251))},{color},999")
  sizes = patch_sizes(layout.make(hare(width), jar_of(rows.join("\n"))))
  expect sizes[sizes.size - 1] <= 30 / colors.size + 10
}

type WideHare = Int where 280 <= it <= 400

// Every size fits nearly all along these walls, and none runs out. A color may be rare. Colors that
// share a size are counted together, since those are spread over the picture and not along its
// walls. The worst of 500 such plans was 4.4 off.
test "any stretch of wall has its share of each color, from sizes within a fifth of each other" (
  seed: u32,
  width: WideHare,
) {
  var rng = random.new(seed)
  colors = ["red", "navy", "gold", "tan"][..2 + rng.below(3)]
  rows = colors.map(color => {
    "{geometry.in_mm(800 + 50 * rng.below(5))},{color},{1000 + rng.below(9000)}"
  })

  plan = layout.make(hare(width), jar_of(rows.join("\n")))
  total = plan.stock.sum(kind => F64(kind.count))
  on_walls =
    plan.buttons.map(button => button.disc).filter(disc => plain.is_on_wall(plan.shape, disc))
  for middle in on_walls {
    by_distance = on_walls.map(other => (plain.gap_between(middle, other), other.diameter))
    near = by_distance.sorted_by(pair => pair.0)[..20].map(pair => pair.1)
    for diameter, kinds in plan.stock.group_by(kind => kind.diameter) {
      share = 20.0 * kinds.sum(kind => F64(kind.count)) / total
      expect (F64(near.count(seen => seen == diameter)) - share).abs() < 5.0
    }
  }
}

test "a millimeter doesn't keep a color off a disc's edge" {
  disc = outline.parse("<svg><circle r='1'/></svg>", 30_000)
  plan = layout.make(disc, jar_of("10,red,700\n11,navy,200"))
  edge = plan.buttons.filter(button => button.stage == :edge)
  expect edge.count(button => plan.stock[button.kind].color == "navy") * 10 >= edge.size
}

test "a millimeter doesn't keep a color off the hare's ears or its front leg" {
  plan = layout.make(hare(300), jar_of("10,red,300\n11,navy,250"))
  (left, top, right, bottom) = each((45, 0, 95, 100), (100, 10, 170, 100), (35, 315, 102, 390))
  on_walls = plan.buttons.filter(button => {
    at = plain.place(button.disc.center)
    F64(left) < at.x < F64(right)
      and F64(top) < at.y < F64(bottom)
      and plain.is_on_wall(plan.shape, button.disc)
  })

  expect on_walls.size >= 10
  for kind in 0..2 {
    expect on_walls.count(button => button.kind == kind) * 4 >= on_walls.size
  }
}

// The colors in each of the cross's arms, from its tip inward.
fn arms_of(rows: Str) -> List<List<Text>> {
  plan = layout.make(outline.parse(cross_drawing, 40_000), jar_of(rows))
  [vec2(1.0, 0.0), vec2(0.0, 1.0), vec2(-1.0, 0.0), vec2(0.0, -1.0)].map(outward => {
    by_reach = plan.buttons.map(button => {
      reach = (plain.place(button.disc.center) - vec2(200.0, 200.0)).dot(outward)
      (-reach, plan.stock[button.kind].color)
    })

    by_reach.filter(pair => pair.0 < -60.0).sorted_by(pair => pair.0).map(pair => pair.1)
  })
}

test "a tenth of a millimeter doesn't keep a color out of the cross's arms" {
  for arm in arms_of(each("11.4,red,300\n11.5,navy,290", "11.4,red,30\n11.5,navy,29")) {
    expect ["red", "navy"].all(color => arm.count(seen => seen == color) * 3 >= arm.size)
    expect arm.size >= 12 and arm.chunks_by(color => color).all(run => run.size <= 4)
  }
}
