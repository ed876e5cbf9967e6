fn shown(point: Vector) -> Text { "{point.x.round() + 0.0},{point.y.round() + 0.0}" }

// The middle and the end of each curve, with a bar between contours.
fn traced(text: Str) -> Text {
  parse(text)
    .map(contour => contour.map(curve => "{shown(curve.at(0.5))} {shown(curve.to)}").join(" "))
    .join(" | ")
}

test traced {
  ""                                  => ""
  "M0 0 L20 0 20 20z"                 => "10,0 20,0 20,10 20,20"
  "m10,10 20,0 v20 h-20 V10 H0"       => "20,10 30,10 30,20 30,30 20,30 10,30 10,20 10,10 5,10 0,10"
  "M10 10 h10 z m0 10 h10"            => "15,10 20,10 | 15,20 20,20"
  "M0 0 C0 40 40 40 40 0 s40-40 40 0" => "20,30 40,0 60,-30 80,0"
  "M0 0 Q20 40 40 0 t40 0"            => "20,20 40,0 60,-20 80,0"
  "M0 0 Q20 40 40 0 S80 0 80 0"       => "20,20 40,0 60,0 80,0"
  "M0 0 A0 50 0 0 1 60 0"             => "30,0 60,0"
}

fn arc_middle(text: Str) -> Text { shown(parse(text)[0][7].to) }

test arc_middle {
  "M0 0 A50 50 0 0 1 60 0"  => "30,-10"
  "M0 0 A50 50 0 0 0 60 0"  => "30,10"
  "M0 0 A50 50 0 1 1 60 0"  => "30,-90"
  "M0 0 a50 50 0 1060 0"    => "30,90"
  "M0 0 A1 1 0 0 1 60 0"    => "30,-30"
  "M0 0 A60 30 90 0 1 60 0" => "30,-60"
}

expect numbers("1-2.5.5, 1e2 +3E-1 4.") == [1.0, -2.5, 0.5, 100.0, 0.3, 4.0]

fn refusal(text: Str) -> Text {
  _ = parse(text) catch e { return "{e.message} at {e.offset}" }
  "accepted"
}

test refusal {
  "1 2"                 => "expected a command at 0"
  "M0 0 L5"             => "expected a number at 7"
  "M0 0 h5 z 3"         => "expected a command at 10"
  "M0 0 X5"             => "unknown command X at 5"
  "M0 0 A5 5 0 2 0 1 1" => "expected 0 or 1 at 12"
}

test "an arc with an enormous radius runs straight between its ends" {
  for curve in parse("M0 0 A1e18 1e18 0 0 1 60 0")[0] {
    expect curve.to.y.abs() < 0.001 and -0.001 < curve.to.x < 60.001
  }
}

type Exponent = Int where -20 <= it <= 90

test "the short arc of any radius stays in the circle that its ends span" (
  x: i8,
  y: i8,
  exponent: Exponent,
  is_clockwise: Bool,
) {
  middle = vec2(F64(x), F64(y)) * 0.5
  for contour in parse("M0 0 A1e{exponent} 1e{exponent} 0 0 {Int(is_clockwise)} {x} {y}") {
    expect contour.all(curve => (curve.at(0.5) - middle).length() < middle.length() + 0.0001)
    expect (contour[contour.size - 1].to - middle * 2.0).length() < 0.0001
  }
}
