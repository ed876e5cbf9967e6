import ./outline
import ./reserving { reserved }
import ./samples { eared, point, polygon, rectangle }
import ./silhouette { Silhouette }

// Whether a wedge on the end of a broad bar is narrow. It's 100 mm long, and twice `flare` wide.
fn is_wedge_narrow(flare: Int) -> Bool {
  (top, bottom) = (100 - flare, 100 + flare)
  bar = polygon([(0, 100), (100, top), (200, top), (200, bottom), (100, bottom)])
  not reserved(Silhouette.of_loops([bar]), "4,red,50").is_empty()
}

// These walls are 57 and 63 degrees apart, and the limit is 60.
expect is_wedge_narrow(54) and not is_wedge_narrow(61)

test "a square's corners and a large round shape aren't narrow" {
  expect reserved(Silhouette.of_loops([rectangle(0, 0, 60, 60)]), "4,red,50").is_empty()
  expect reserved(outline.parse("<svg><circle r='1'/></svg>", 6000), "4,red,50").is_empty()
}

test "a neck is narrow, and so is the strip between a hole and the edge" {
  (shape, middle) = each(
    (Silhouette.of_loops([rectangle(0, 0, 99, 99), rectangle(10, 40, 30, 60)]), point(5, 50)),
    (
      Silhouette.of_loops([
        polygon([
          (0, 0),
          (40, 0),
          (40, 20),
          (60, 20),
          (60, 0),
          (99, 0),
          (99, 50),
          (60, 50),
          (60, 30),
          (40, 30),
          (40, 50),
          (0, 50),
        ]),
      ]),
      point(50, 25),
    ),
  )
  distances =
    reserved(shape, "8,red,2").map(disc => (disc.center.vector() - middle.vector()).length())

  // Each is 20 mm long, so a button of 8 mm that reaches into it is within 14 mm of its middle.
  expect distances.size == 2 and distances.all(distance => distance < 1400.0)
}

test "a corner of the body isn't narrow just because an ear's mouth is beside it" {
  expect reserved(eared(5, 3), "8,red,1\n10,red,1").is_empty()
}
