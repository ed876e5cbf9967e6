// Compares what two contours are around, in the drawing's own units.
import ./areas { Area }
import ./curves { Bounds, Contour }

// The finished size isn't known yet, so these are fractions of a shape's own size: how far its
// straight sides may stray from a curve, and from a straight line.
const curve_tolerance = 1e-5
const rounding = 1e-7

// What a contour is around. `error` is how far the area's sides may be from it.
pub type Ground { area: Area, error: F64 }

// The contour mustn't be straight.
pub fn Ground.of(contour: Contour) -> Ground {
  size = Bounds.of(curves.control_points(contour)).size().max_abs_component()
  is_curved = contour.any(curve => not curves.is_straight([curve]))
  Ground {
    area: Area.of(curves.corners_within(contour, size * curve_tolerance)),
    error: size * if is_curved { curve_tolerance } else { rounding },
  }
}

// Most contours are plainly apart or plainly start inside, and needn't be cut into sides.
pub fn Ground.shares_with(self, contour: Contour) -> Bool {
  if not @area.box.meets(Bounds.of(curves.control_points(contour))) { return false }
  if @area.has(contour[0].from, @error * 2.0) { return true }
  other = Ground.of(contour)
  other.area.shares_with(@area, (@error + other.error) * 2.0)
}

pub fn Ground.has_control_points_of(self, contour: Contour) -> Bool {
  curves.control_points(contour).all(point => @area.has(point, 0.0))
}
