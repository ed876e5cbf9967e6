import ./samples { frame, jar_of, point }

test "a button is refused if it's outside, overlaps another or has run out" {
  var plan = Plan.new(frame(), jar_of("10,red,2\n10,blue,5"))
  plan.glue(0, point(5, 5), :edge)
  expect plan.glue(0, point(14, 5), :edge) fails :overlap
  expect plan.glue(0, point(50, 4), :edge) fails :outside
  expect plan.glue(0, point(50, 50), :edge) fails :outside
  plan.glue(0, point(15, 5), :edge)
  expect plan.glue(0, point(25, 5), :edge) fails :none_left
  plan.glue(1, point(25, 5), :edge)

  expect plan.left == [0, 4]
  expect plan.used(0) == 2 and plan.used(1) == 1
}
