type Number = Int where 1 <= it <= 9_999_999

test "figures stay on their button, and take up under half of it" (
  number: Number,
  diameter: Length,
) {
  box = Figures.of(number, diameter).box(vec2(0.0, 0.0))
  radius = F64(diameter) / 200.0
  expect box.low.length() < radius and box.high.length() < radius
  expect box.size().x * box.size().y < 3.14 * radius * radius / 2.0
}
