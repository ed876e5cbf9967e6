// A shape that's left beside the page isn't part of the picture.
import ./areas { Area }
import ./curves { Bounds, Contour }
import ./shapes { Shape }

// The finished size depends on which shapes are scraps, so these are fractions of a shape's own
// size: how far its straight sides may stray from a curve, and from a straight line.
const curve_tolerance = 1e-5
const rounding = 1e-7

pub fn first_on_page(shapes: [Shape], view_box: Contour?) -> Shape? {
  page = Ground.of(try view_box)
  shapes.first_where(shape => page.shares_with(shape.contour))
}

// With no page, or no shape on it, that's all of them.
pub fn on_page(shapes: [Shape], view_box: Contour?) -> List<Shape> {
  page = Ground.of(view_box else return shapes)
  found = shapes.filter(shape => page.shares_with(shape.contour))
  if found.is_empty() { shapes } else { found }
}

// A shape that doesn't count is kept, and has no say in which of the others are.
pub fn without_scraps(
  shapes: [Shape],
  view_box: Contour?,
  counts: fn(Shape) -> Bool,
) -> List<Shape> {
  page = Ground.of(view_box else return shapes)
  reach_page = shapes.map(shape => counts(shape) and page.shares_with(shape.contour))
  if not reach_page.has(true) or not reach_page.has(false) { return shapes }

  // Only a shape that runs off the page can share area with one that's wholly off it.
  var overhangs = List<Ground>(), kept = List<Shape>()
  for at, shape in shapes {
    is_within_page = curves.control_points(shape.contour).all(point => page.area.has(point, 0.0))
    if reach_page[at] and not is_within_page { overhangs.push(Ground.of(shape.contour)) }
  }

  for at, shape in shapes {
    if reach_page[at]
        or not counts(shape)
        or overhangs.any(ground => ground.shares_with(shape.contour)) {
      kept.push(shape)
    }
  }

  kept
}

// What a contour is around. `error` is how far the area's sides may be from it.
data Ground { area: Area, error: F64 }

fn Ground.of(contour: Contour) -> Ground {
  size = Bounds.of(curves.control_points(contour)).size().max_abs_component()
  is_curved = contour.any(curve => not curves.is_straight([curve]))
  Ground {
    area: Area.of(curves.corners_within(contour, size * curve_tolerance)),
    error: size * if is_curved { curve_tolerance } else { rounding },
  }
}

// Most contours are plainly apart or plainly start inside, and needn't be cut into sides.
fn Ground.shares_with(self, contour: Contour) -> Bool {
  if not @area.box.meets(Bounds.of(curves.control_points(contour))) { return false }
  if @area.has(contour[0].from, @error * 2.0) { return true }
  other = Ground.of(contour)
  other.area.shares_with(@area, (@error + other.error) * 2.0)
}
