// Checks whole plans against plain searches, which use none of the packing's code.
import math
import random
import ./curves { Vector }
import ./plain
import ./plan { Stage }
import ./samples { HareWidth, eared, jar_of, mixed_plan, red_jar }

type EarWidth = Int where 3 <= it <= 25
type Diameter = Int where 6 <= it <= 22
type Count = Int where 1 <= it <= 25
type Rows = List<(Diameter, Count)> where 1 <= it.size <= 4

// The places of a 1 mm grid in this box that have room for another button.
fn free_places(
  shape: Silhouette,
  buttons: [Button],
  diameter: Length,
  box: (Int, Int, Int, Int),
) -> List<Vector> {
  (left, top, right, bottom) = box
  discs = buttons.map(button => button.disc)
  var places = List<Vector>()
  for x in left..=right {
    for y in top..=bottom { places.push(plain.place(samples.point(x, y))) }
  }

  places.filter(place => plain.has_room(shape, discs, diameter, place))
}

test "no button goes elsewhere, or stays in the jar, while an ear has room for it" (
  first: EarWidth,
  second: EarWidth,
  rows: Rows,
) {
  plan = make(eared(first, second), red_jar(rows), narrow_width: 3000)
  picked = plan.buttons.filter(button => button.stage == :narrow)
  for at, kind in plan.stock {
    if picked.count(button => button.kind == at) == kind.count { continue }

    // The broad part reaches up to 7 mm into the mouth of the widest ear.
    expect free_places(plan.shape, picked, kind.diameter, (0, 0, 80, 32)) == []
  }

  // What they picked went to the ears or their mouths, which are never deeper than they're wide.
  expect picked.all(button => button.disc.center.y < (40 + max(first, second)) * 100)
}

test "the ears get the only small buttons, though the body has gaps that they'd fit" {
  plan = make(eared(9, 9), jar_of("8,red,8\n18,blue,99"))
  small = plan.buttons.filter(button => button.disc.diameter == 800)
  expect small.size == 8 and small.all(button => button.disc.center.y < 4000)

  // A gap would even take one that's a little larger.
  expect not free_places(plan.shape, plan.buttons, 810, (0, 45, 80, 100)).is_empty()
}

test "in any shape, no button goes elsewhere while there's room for it between two close walls" (
  seed: u32,
) {
  var rng = random.new(seed)
  shape = Silhouette.of_loops(List.filled_by(1 + rng.below(3), _ => {
    List.filled_by(3 + rng.below(5), _ => samples.point(rng.below(90), rng.below(90)))
  }))

  plan = make(shape, jar_of("{3 + rng.below(5)},red,999\n12,red,99"), narrow_width: 2000)
  for place in plain.passed_over(plan, plain.between_walls(shape, 18.0)) {
    expect plain.is_broad(shape, place, 19.0)
  }
}

// Whether the only ear of this width counts as narrow, when no narrow width is given. The other ear
// is too thin for any button, and the body's widest place is about 60 mm.
fn is_narrow_by_default(ear: Int, rows: Str) -> Bool {
  make(eared(ear, 1), jar_of(rows)).buttons.any(button => button.stage == :narrow)
}

test is_narrow_by_default {
  // Five small buttons.
  19, "4,red,50"                     => true
  21, "4,red,50"                     => false
  24, "5,red,50"                     => true
  26, "5,red,50"                     => false

  // Half of the widest place, if that's less.
  29, "8,red,50"                     => true
  33, "8,red,50"                     => false

  // Small is the size at the middle of a row of the whole jar, and not that of the middle button.
  21, "4,red,26\n4,tan,25\n5,red,40" => false
  21, "4,red,49\n5,red,40"           => true
}

test "a narrow width that's given replaces the default, whether it's less or more" {
  (ear, width, is_narrow) = each((15, 1400, false), (15, 1600, true), (35, 3600, true))
  plan = make(eared(ear, 1), jar_of("4,red,50"), narrow_width: width)
  expect plan.buttons.any(button => button.stage == :narrow) == is_narrow
}

test "an ear's walls get small buttons, and the edge gets none from the largest quarter" {
  plan = make(eared(24, 1), jar_of("4,red,150\n6,red,200\n9,red,100\n14,red,30"))
  for stage, largest in Map.of_pairs([(Stage.narrow, 600), (:edge, 900)]) {
    on_walls = plan.buttons.filter(button => {
      button.stage == stage and plain.is_on_wall(plan.shape, button.disc)
    })

    expect on_walls.map(button => button.disc.diameter).max() == largest
  }
}

type Corners = List<(Place, Place)> where 3 <= it.size <= 7
type Place = Int where 0 <= it <= 70

// These loops may cross themselves and each other, double back, or have no area. `make` panics if
// the search proposes a button that overlaps, isn't inside or isn't in stock.
test "in any shape, no button stays in the jar while there's a gap for it" (
  outer: Corners,
  inner: Corners,
  rows: Rows,
) {
  shape =
    Silhouette.of_loops([outer, inner].map(corners => corners.map(((x, y)) => samples.point(x, y))))
  plan = make(shape, red_jar(rows))
  if plan.left.find_where(count => count > 0) is some(smallest) {
    expect free_places(shape, plan.buttons, plan.stock[smallest].diameter, (0, 0, 70, 70)) == []
  }
}

// A larger hare empties most of these jars, and then there's nothing to check.
type SmallHare = Int where 60 <= it <= 150

test "in a curved shape, no button stays in a mixed jar while there's a gap for it" (
  seed: u32,
  width: SmallHare,
) {
  plan = mixed_plan(seed, width)
  smallest = plan.left.find_where(count => count > 0) else return
  for y in 0..=width * 13 / 10 {
    // Buttons that are further from this row can't be in the way.
    near =
      plan.buttons.map(button => button.disc).filter(disc => (disc.center.y - y * 100).abs() < 2500)
    for x in 0..=width {
      here = plain.place(samples.point(x, y))
      expect not plain.has_room(plan.shape, near, plan.stock[smallest].diameter, here)
    }
  }
}

test "the stages come in order, and a full jar covers most of the picture" {
  plan = make(eared(15, 20), jar_of("5,red,99\n8,red,99\n12,red,99\n20,red,4"))
  expect plan.buttons.map(button => Int(button.stage)).is_sorted()
  expect Stage.all.all(stage => plan.buttons.any(button => button.stage == stage))

  covered = plan.buttons.sum(button => (F64(button.disc.diameter) / 200.0).powi(2) * math.pi)
  expect covered / (80.0 * 60.0 + 35.0 * 40.0) > 0.7
}

// By chance, hardly any would be. The worst of 600 such plans had three quarters.
test "within a stage, the next number is usually one of the nearest buttons" (
  seed: u32,
  width: HareWidth,
) {
  for _, buttons in mixed_plan(seed, width).buttons.group_by(button => Int(button.stage)) {
    if buttons.size < 25 { continue }
    var near = 0
    for at, button in buttons[..buttons.size - 1] {
      step = plain.gap_between(button.disc, buttons[at + 1].disc)
      if buttons.count(other => plain.gap_between(button.disc, other.disc) < step) <= 6 {
        near += 1
      }
    }

    expect near * 10 >= buttons.size * 6
  }
}

test "the edge is numbered corners first, and then along the outline" {
  plan = make(Silhouette.of_loops([samples.rectangle(0, 0, 41, 41)]), jar_of("10,red,12"))

  // Each is given by its column and row.
  expect plan.buttons
      .map(button => "{button.disc.center.x / 1000}{button.disc.center.y / 1000}")
      .join(" ")
    == "00 30 33 03 10 20 31 32 23 13 02 01"
}
