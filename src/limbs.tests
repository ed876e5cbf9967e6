// Tries "narrow parts pick first" on whole plans. The shapes are built around a limb, so the tests
// know where it is without asking the program.
import math { pi }
import vectors { vec2 }
import ./curves { Vector, direction }
import ./geometry { Length, Point }
import ./jar { Kind }
import ./layout
import ./plain
import ./samples { jar_of, red_jar }
import ./silhouette { Silhouette }

// Lengths are in millimeters, and angles in degrees.
const limb_length = 70.0
type BaseWidth = Int where 8 <= it <= 25
type TipWidth = Int where 0 <= it <= 25
type Bend = Int where -90 <= it <= 90
type Lean = Int where -40 <= it <= 40
type Heading = Int where 0 <= it < 360

// A limb on a broad body. It follows an arc, and may taper or flare on the way to its tip.
data Limb {
  base: BaseWidth,
  tip: TipWidth,
  is_rounded: Bool = false,
  bend: Bend = 0,
  lean: Lean = 0,        // against the body
  heading: Heading = 0,  // of the whole shape
  start: u8 = 0,         // the corner that its outline is drawn from
  is_reversed: Bool = false,
}

// `along` goes from 0 at the base to 1 at the tip, and `across` from -1 at one wall to 1 at the
// other.
fn Limb.at(self, along: F64, across: F64) -> Vector {
  turn = F64(@bend).to_radians() * along
  chord = limb_length * along * if turn == 0.0 { 1.0 } else { (turn / 2.0).sin() / (turn / 2.0) }
  width = F64(@base) + F64(@tip - @base) * along
  spine = vec2(200.0, 200.0) + @toward(turn / 2.0) * chord
  spine + @toward(turn + pi / 2.0) * (across * width / 2.0)
}

fn Limb.toward(self, angle: F64) -> Vector { direction(F64(@heading).to_radians() + angle) }

// A point of a rounded tip, whose rim is at a depth of 1.
fn Limb.in_cap(self, fraction: F64, depth: F64) -> Vector {
  angle = F64(@bend).to_radians() + (fraction - 0.5) * pi
  @at(1.0, 0.0) + @toward(angle) * (depth * F64(@tip) / 2.0)
}

fn Limb.shape(self) -> Silhouette {
  shoulder = @toward(F64(@lean).to_radians() + pi / 2.0) * 25.0
  (left, right) = (@at(0.0, -1.0) - shoulder, @at(0.0, 1.0) + shoulder)
  feet = [right, left].map(top => top + @toward(pi) * (80.0 - @depth_of(top)))
  var corners: List<Vector> = [right, feet[0], feet[1], left]
  corners.append(fractions(14).map(along => @at(along, -1.0)))
  if @is_rounded {
    corners.append(fractions(12).map(fraction => @in_cap(fraction, 1.0)))
  }

  corners.append(fractions(14).reversed().map(along => @at(along, 1.0)))
  if @is_reversed { corners.reverse() }

  Silhouette.of_loops([
    List.filled_by(corners.size, at => {
      Point.nearest(corners[(at + @start) % corners.size] * 100.0)
    }),
  ])
}

// How far the point is into the body, from the limb's base.
fn Limb.depth_of(self, point: Vector) -> F64 { (point - @at(0.0, 0.0)).dot(@toward(pi)) }

// Points all over the limb, apart from its first fifth, where the body reaches into it.
fn Limb.places(self) -> List<Vector> {
  var places = List<Vector>()
  for across in fractions(40) {
    for along in fractions(100)[20..] { places.push(@at(along, across * 2.0 - 1.0)) }
    if @is_rounded {
      places.append(fractions(20).map(depth => @in_cap(across, depth)))
    }
  }

  places
}

fn fractions(steps: Int) -> List<F64> { List.filled_by(steps + 1, i => F64(i) / F64(steps)) }

type Diameter = Int where 3 <= it <= 22
type Count = Int where 1 <= it <= 60
type Rows = List<(Diameter, Count)> where 1 <= it.size <= 4

fn check_picks_first(limb: Limb, stock: [Kind]) {
  plan = layout.make(limb.shape(), stock, narrow_width: 3000)
  expect plain.passed_over(plan, limb.places()) == []

  // Calling everything narrow would pass that too. A sharp shoulder is narrow, but not this far in.
  for button in plan.buttons {
    expect button.stage != :narrow or limb.depth_of(plain.place(button.disc.center)) < 35.0
  }
}

test "a limb of any form has no room for a button that went elsewhere" (limb: Limb, rows: Rows) {
  check_picks_first(limb, red_jar(rows))
}

// A generated jar seldom outlasts a wide limb, and then there's nothing to pass over.
test "a limb of any form is filled first from a jar with small buttons to spare" (limb: Limb) {
  check_picks_first(limb, jar_of("3,red,300\n6,red,99\n12,red,99"))
}

test "the corners of a square tip pick first, wherever the outline starts" {
  limb = Limb { base: 22, tip: 24, bend: 7, start: each(0, 18, 19), is_reversed: each(false, true) }
  check_picks_first(limb, jar_of(each("3,red,14\n5,red,41\n7,red,13", "3,red,300")))
}

// This goes by where the buttons end up, and not by the stage that the program says they're from.
test "a limb gets the only small buttons, though the body has gaps for them" (limb: Limb) {
  plan = layout.make(limb.shape(), jar_of("4,red,4\n28,blue,99"), narrow_width: 3000)
  small = plan.buttons.filter(button => button.disc.diameter == 400)
  expect small.size == 4
  expect small.all(button => limb.depth_of(plain.place(button.disc.center)) < 35.0)
}

// The limb's width where the point is, if that's in the limb.
fn Limb.width_at(self, point: Vector) -> F64? {
  along = try fractions(100).min_by(along => (@at(along, 0.0) - point).length())
  width = F64(@base) + F64(@tip - @base) * along
  if along > 0.0 and (@at(along, 0.0) - point).length() <= width / 2.0 { width } else { none }
}

// Only the small buttons fit where it's under 15 mm. Places that are near that width are let off,
// since a tapering limb can be measured in several ways.
test "the thin end of a limb has no room for a button that went to its wide end" (
  form: Limb,
  count: Count,
) {
  limb = each(
    Limb { ..form, base: 25, tip: form.tip / 2 },
    Limb { ..form, base: 8 + form.base / 6, tip: 25 },
  )
  plan = layout.make(limb.shape(), jar_of("3,red,{count + 20}\n15,navy,99"), narrow_width: 3000)
  discs = plan.buttons.map(button => button.disc)
  is_taken = discs.any(disc => {
    disc.diameter == 300 and limb.width_at(plain.place(disc.center)) is some(width) and width > 18.0
  })

  for place in limb.places() {
    if plain.has_room(plan.shape, discs, 300, place) {
      expect not (is_taken and limb.width_at(place) is some(width) and width < 13.0)
    }
  }
}
