// The curves of a drawing, before it's scaled and cut into straight edges.
import math { tau }
import vectors { Vec2, vec2 }

pub type Vector = Vec2<F64>

// A cubic Bézier curve. Lines and arcs are turned into these too, so a transform only has to move
// four points.
pub data Curve { from: Vector, first: Vector, second: Vector, to: Vector }

// Curves that follow one another. A straight line closes the loop if they don't.
pub type Contour = List<Curve>

pub fn control_points(contour: Contour) -> List<Vector> {
  contour.flat_map(curve => [curve.from, curve.first, curve.second, curve.to])
}

// Whether it keeps to one straight line, or one point, apart from rounding errors.
pub fn is_straight(contour: Contour) -> Bool {
  start = contour[0].from
  offsets = control_points(contour).map(point => point - start)
  longest = offsets.max_by(offset => offset.length()) else panic("a contour has a curve")
  rounding = 1e-12 * (start.length() + longest.length())
  offsets.all(offset => offset.cross(longest).abs() <= rounding * longest.length())
}

// An upright box, from its top left corner to its bottom right.
pub data Bounds { low: Vector, high: Vector }

pub fn Bounds.of(points: [Vector]) -> Bounds {
  var low = points[0], high = points[0]
  for point in points {
    low = low.min(point)
    high = high.max(point)
  }

  Bounds { low, high }
}

pub fn Bounds.size(self) -> Vector { @high - @low }

pub fn Bounds.grown(self, margin: F64) -> Bounds {
  Bounds { low: @low - vec2(margin, margin), high: @high + vec2(margin, margin) }
}

pub fn Bounds.joined(self, other: Bounds) -> Bounds {
  Bounds { low: @low.min(other.low), high: @high.max(other.high) }
}

pub fn Bounds.holds(self, other: Bounds) -> Bool {
  @low.min(other.low) == @low and @high.max(other.high) == @high
}

pub fn Bounds.meets(self, other: Bounds) -> Bool {
  @low.x <= other.high.x
    and other.low.x <= @high.x
    and @low.y <= other.high.y
    and other.low.y <= @high.y
}

// The contour's box, if it goes once around that box's sides, apart from an editor's rounding.
pub fn upright_rectangle(contour: Contour) -> Bounds? {
  rounding = 1e-4
  box = Bounds.of(control_points(contour))
  var area = 0.0
  for side in contour + [line(contour[contour.size - 1].to, contour[0].from)] {
    // Here the box is a square from 0 to 1.
    points = control_points([side]).map(point => (point - box.low).over(box.size()))
    Bounds { low, high } = Bounds.of(points)
    if min(min(high.x, high.y), 1.0 - max(low.x, low.y)) > rounding { return none }
    area += points[0].cross(points[3]) / 2.0
  }

  if (area.abs() - 1.0).abs() <= 4.0 * rounding { box } else { none }
}

// The ends of the straight pieces that the contour is cut into.
pub fn corners(contour: Contour, piece_count: fn(Curve) -> Int) -> List<Vector> {
  var points: List<Vector> = [contour[0].from]
  for curve in contour {
    count = piece_count(curve)
    for i in 1..count { points.push(curve.at(F64(i) / F64(count))) }
    points.push(curve.to)
  }

  points
}

pub fn corners_within(contour: Contour, tolerance: F64) -> List<Vector> {
  corners(contour, curve => {
    curve.pieces_within(tolerance).to_int() else panic("a curve that fits the page has few pieces")
  })
}

pub fn line(from: Vector, to: Vector) -> Curve {
  Curve { from, first: from.mix(to, 1.0 / 3.0), second: from.mix(to, 2.0 / 3.0), to }
}

pub fn quadratic(from: Vector, control: Vector, to: Vector) -> Curve {
  Curve { from, first: from.mix(control, 2.0 / 3.0), second: to.mix(control, 2.0 / 3.0), to }
}

pub fn Curve.at(self, t: F64) -> Vector {
  middle = @first.mix(@second, t)
  @from.mix(@first, t).mix(middle, t).mix(middle.mix(@second.mix(@to, t), t), t)
}

// How many straight pieces keep within `tolerance` of the curve (Wang's formula).
pub fn Curve.pieces_within(self, tolerance: F64) -> F64 {
  bend = max((@from - @first * 2.0 + @second).length(), (@first - @second * 2.0 + @to).length())
  max((0.75 * bend / tolerance).sqrt().ceil(), 1.0)
}

pub fn direction(angle: F64) -> Vector { vec2(angle.cos(), angle.sin()) }

// `tilt` is the direction of the first radius.
pub data Ellipse { center: Vector, radii: Vector, tilt: Vector = vec2(1.0, 0.0) }

// Sixteen curves stay within a ten-millionth of the radius, even for a whole turn.
pub fn Ellipse.arc(self, start: F64, sweep: F64) -> List<Curve> {
  step = sweep / 16.0
  handle = 4.0 / 3.0 * (step / 4.0).tan()
  List.filled_by(16, i => {
    from = direction(start + step * F64(i))
    to = direction(start + step * F64(i + 1))
    Curve {
      from: @place(from),
      first: @place(from + from.perpendicular() * handle),
      second: @place(to - to.perpendicular() * handle),
      to: @place(to),
    }
  })
}

pub fn Ellipse.whole(self) -> Contour { @arc(0.0, tau) }

fn Ellipse.place(self, on_unit_circle: Vector) -> Vector {
  @center + on_unit_circle.times(@radii).rotate(@tilt)
}

// An arc as SVG gives it: by its ends, and which of the four arcs between them is meant.
pub data Arc { radii: Vector, tilt: Vector, is_large: Bool, is_clockwise: Bool }

pub fn Arc.between(self, from: Vector, to: Vector) -> List<Curve> {
  if from == to { return [] }
  if @radii.x == 0.0 or @radii.y == 0.0 { return [line(from, to)] }

  // Work where the ellipse is a unit circle and the chord's middle is the origin. Radii that are
  // too short to span the chord grow until they do.
  unscaled = ((from - to) * 0.5).rotate(vec2(@tilt.x, -@tilt.y)).over(@radii.abs())

  // Such an arc is nearer to its chord than points that are measured from its center would be.
  if not @is_large and unscaled.length() < 1e-8 { return [line(from, to)] }

  growth = max(unscaled.length(), 1.0)
  radii = @radii.abs() * growth
  half_chord = unscaled * (1.0 / growth)
  offset = max(1.0 / half_chord.length_squared() - 1.0, 0.0).sqrt()
  center = half_chord.perpendicular() * if @is_large == @is_clockwise { offset } else { -offset }

  start = half_chord - center
  short_sweep = 2.0 * min(half_chord.length(), 1.0).asin()
  sweep = if @is_large { tau - short_sweep } else { short_sweep }
  Ellipse { center: from.mix(to, 0.5) + center.times(radii).rotate(@tilt), radii, tilt: @tilt }.arc(
    start.y.atan2(start.x),
    if @is_clockwise { sweep } else { -sweep },
  )
}
