// Tries "narrow parts pick first" on parts that are no longer than they're wide, such as a nose.
import ./layout
import ./samples { jar_of, polygon, rectangle }
import ./silhouette { Silhouette }

test "a small diamond beside the body gets one of the few buttons that fit it" {
  diamond = polygon([(56, 80), (50, 86), (44, 80), (50, 74)])
  shape = Silhouette.of_loops([rectangle(0, 0, 100, 60), diamond])
  plan = layout.make(shape, jar_of("7,red,3"))
  expect plan.buttons.count(button => button.disc.center.y > 6000) == 1
}
