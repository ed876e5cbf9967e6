import vectors { vec2 }

type Place = Int where 0 <= it <= 6
type Places = List<(Place, Place)> where it.size >= 1

// On so small a grid, points often coincide or lie in a row.
test "the thickness is the least width across any line through two of the points" (
  places: Places,
  angle: u8,
) {
  points = places.map(((x, y)) => vec2(F64(x), F64(y)).rotate(curves.direction(F64(angle))))
  var least = F64.infinity()
  for from in points {
    for to in points {
      along = (to - from).normalize() else continue
      offsets = points.map(point => along.cross(point)).sorted_by(offset => offset)
      least = min(least, offsets[offsets.size - 1] - offsets[0])
    }
  }

  expect (thickness(points) - if least.is_finite() { least } else { 0.0 }).abs() < 1e-9
}
