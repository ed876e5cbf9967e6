// SVG's `transform` attribute.
import scan
import vectors { vec2 }
import ./curves { Curve, Vector }
import ./path_data

// Where the two axes and the origin end up. The default moves nothing.
pub data Transform {
  x: Vector = vec2(1.0, 0.0),
  y: Vector = vec2(0.0, 1.0),
  origin: Vector = vec2(0.0, 0.0),
}

pub fn Transform.move(self, point: Vector) -> Vector { @turn(point) + @origin }

pub fn Transform.move_curve(self, curve: Curve) -> Curve {
  Curve {
    from: @move(curve.from),
    first: @move(curve.first),
    second: @move(curve.second),
    to: @move(curve.to),
  }
}

// Applies `inner` first, and then this one.
pub fn Transform.after(self, inner: Transform) -> Transform {
  Transform { x: @turn(inner.x), y: @turn(inner.y), origin: @move(inner.origin) }
}

fn Transform.turn(self, vector: Vector) -> Vector { @x * vector.x + @y * vector.y }

pub fn parse(text: Str) -> Transform {
  var input = scan.new(text), whole = Transform {}
  while input.skip_to_token() is not none {
    start = input.offset()
    name = input.eat_until('(').trim()
    input.expect_token("(")
    step = named(name, path_data.numbers(input.eat_until(')')))
      else fail input.error_at(start, "unknown transform")
    input.expect_token(")")
    _ = input.eat_token(",")
    whole = whole.after(step)
  }

  whole
}

fn named(name: Str, values: [F64]) -> Transform? {
  match (name, values) {
    ("matrix", [a, b, c, d, e, f]) => Transform { x: vec2(a, b), y: vec2(c, d), origin: vec2(e, f) }
    ("translate", [x]) => shift(x, 0.0)
    ("translate", [x, y]) => shift(x, y)
    ("scale", [both]) => Transform { x: vec2(both, 0.0), y: vec2(0.0, both) }
    ("scale", [x, y]) => Transform { x: vec2(x, 0.0), y: vec2(0.0, y) }
    ("rotate", [degrees]) => rotation(degrees)
    ("rotate", [degrees, x, y]) => shift(x, y).after(rotation(degrees)).after(shift(-x, -y))
    ("skewX", [degrees]) => Transform { y: vec2(degrees.to_radians().tan(), 1.0) }
    ("skewY", [degrees]) => Transform { x: vec2(1.0, degrees.to_radians().tan()) }
    else => none
  }
}

fn shift(x: F64, y: F64) -> Transform { Transform { origin: vec2(x, y) } }

fn rotation(degrees: F64) -> Transform {
  x = curves.direction(degrees.to_radians())
  Transform { x, y: x.perpendicular() }
}
