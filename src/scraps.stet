// A shape that's left beside the page isn't part of the picture.
import ./grounds { Ground }
import ./page { Page }
import ./shapes { Shape }

// A shape that doesn't count is kept, and has no say in which of the others are.
pub fn without_scraps(shapes: [Shape], page: Page, counts: fn(Shape) -> Bool) -> List<Shape> {
  reach_page = shapes.map(shape => shape.is_on_page and counts(shape))
  if not reach_page.has(true) or not reach_page.has(false) { return shapes }

  // Only a shape that runs off the page can share area with one that's wholly off it.
  var overhangs = List<Ground>(), kept = List<Shape>()
  for at, shape in shapes {
    if reach_page[at] and not page.surely_holds(shape.contour) {
      overhangs.push(Ground.of(shape.contour))
    }
  }

  for at, shape in shapes {
    if reach_page[at]
        or not counts(shape)
        or overhangs.any(ground => ground.shares_with(shape.contour)) {
      kept.push(shape)
    }
  }

  kept
}
