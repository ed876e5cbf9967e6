// Where the point (10, 20) ends up.
fn moved(text: Str) -> Text {
  point = (parse(text) catch e { return e.message }).move(vec2(10.0, 20.0))
  "{point.x.round()},{point.y.round()}"
}

test moved {
  ""                            => "10,20"
  "matrix(1 2 3 4 5 6)"         => "75,106"
  "translate(5)"                => "15,20"
  "translate(5, 1) scale(2)"    => "25,41"
  "scale(2,-1), translate(5 1)" => "30,-21"
  "rotate(90)"                  => "-20,10"
  "rotate(90 5 5)"              => "-10,10"
  "skewX(45)"                   => "30,20"
  "skewY(45)"                   => "10,30"
  "rotate(1 2)"                 => "unknown transform"
}
