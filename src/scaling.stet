// Brings shapes to their finished size, where together they're as wide as was asked.
import ./curves { Bounds, Vector }
import ./geometry { Length, Point, max_length }
import ./shapes { BadOutline, Shape, box_around }
import ./silhouette { Silhouette }

// How far the straight edges may stray from a curve, in hundredths of a millimeter.
const curve_tolerance = 2.0

// Shapes that are cut into straight edges. The loops are in the drawing's units, and `origin` is
// their top left corner.
pub type Scaled { loops: List<List<Vector>>, origin: Vector, pub readonly scale: F64 }

// How finely to cut the curves depends on the scale, so that's measured roughly first.
pub fn Scaled.of(shapes: [Shape], width: Length) -> Scaled {
  tolerance = curve_tolerance / rough_scale(shapes, width)
  loops = shapes.map(shape => curves.corners_within(shape.contour, tolerance))
  box = Bounds.of(loops.flatten())
  Scaled { loops, origin: box.low, scale: scale_of(box, width) }
}

pub fn Scaled.silhouette(self) -> Silhouette {
  Silhouette.of_loops(
    @loops.map(points => points.map(point => Point.nearest((point - @origin) * @scale)))
  )
}

pub fn rough_scale(shapes: [Shape], width: Length) -> F64 { scale_of(box_around(shapes), width) }

fn scale_of(box: Bounds, width: Length) -> F64 {
  size = box.size()
  scale = F64(width) / size.x
  if (size.y * scale).round() > F64(max_length) {
    fail BadOutline { message: "at this width it would be over 100 m tall" }
  }

  scale
}
