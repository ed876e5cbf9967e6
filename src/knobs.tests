// Tries "narrow parts pick first" on parts that are no longer than they're wide, such as a nose.
import math { tau }
import vectors { vec2 }
import ./curves { direction }
import ./geometry { Point, in_mm }
import ./layout
import ./samples { jar_of, polygon, rectangle }
import ./silhouette { Silhouette }

test "a small diamond beside the body gets one of the few buttons that fit it" {
  diamond = polygon([(56, 80), (50, 86), (44, 80), (50, 74)])
  shape = Silhouette.of_loops([rectangle(0, 0, 100, 60), diamond])
  plan = layout.make(shape, jar_of("7,red,3"))
  expect plan.buttons.count(button => button.disc.center.y > 6000) == 1
}

type Sides = Int where 4 <= it <= 16
type Width = Int where 600 <= it <= 1900  // from side to side, in hundredths of a millimeter
type Turn = Int where 0 <= it < 360

// A regular polygon below a broad body. It stands apart, or hangs by a corner from a stalk that's
// too thin for any button.
data Knob { sides: Sides, width: Width, turn: Turn, has_stalk: Bool }

fn Knob.shape(self) -> Silhouette {
  step = tau / F64(@sides)
  top = -tau / 4.0 + if @has_stalk { 0.0 } else { F64(@turn).to_radians() }
  reach = F64(@width) / 2.0 / (step / 2.0).cos()
  corners = List.filled_by(@sides, i => {
    Point.nearest(vec2(3000.0, 6000.0) + direction(top + step * F64(i)) * reach)
  })

  if not @has_stalk {
    return Silhouette.of_loops([rectangle(0, 0, 60, 40), corners])
  }

  Silhouette.of_loops([
    polygon([(29, 40), (0, 40), (0, 0), (60, 0), (60, 40), (31, 40)]) + corners + corners[..1],
  ])
}

test "a knob of any form gets the only button, however loosely that fits it" (knob: Knob) {
  for percent in 60..=95 by 5 {
    stock = jar_of("{in_mm(knob.width * percent / 100)},red,1")
    plan = layout.make(knob.shape(), stock, narrow_width: 2000)
    expect plan.buttons.map(button => button.disc.center.y > 4500) == [true]
  }
}
