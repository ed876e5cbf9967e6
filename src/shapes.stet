// The closed loops that a drawing shows.
import ./curves { Bounds, Contour, Vector }
import ./objections { Objection }

// Why a drawing is refused.
pub data BadOutline { message: Text }

// At finished size, in hundredths of a millimeter. Shapes that cross by less than this only touch.
pub const least_crossing = 10.0

// The element that drew a shape. `first_shape` is the position of its first one among all that the
// drawing has, before any are left out. So it tells elements apart, and says which came first.
// `name` is for messages.
pub data Element { first_shape: Int, name: Text, is_evenodd: Bool }

pub data Shape {
  contour: Contour,
  box: Bounds,
  thickness: F64,
  element: Element,
  is_straight: Bool,  // it has no area at all
  is_on_page: Bool,   // it shares some area with the viewBox
  is_white: Bool?,    // it's plain white, as paper is, or none if its style leaves that open
  objection: Objection?,
}

// Cuts it into straight sides at finished size, which `scale` brings it to. They stray from its
// curves by at most `tolerance`, at that size.
pub fn Shape.corners_at(self, scale: F64, tolerance: F64) -> List<Vector> {
  curves.corners_within(@contour, tolerance / scale).map(corner => corner * scale)
}

// In a path whose fill rule is evenodd, an overlap is drawn as the hole that it's read as.
pub fn Shape.may_overlap(self, other: Shape) -> Bool {
  @element.is_evenodd and @element.first_shape == other.element.first_shape
}

pub fn box_around(shapes: [Shape]) -> Bounds {
  Bounds.of(shapes.flat_map(shape => [shape.box.low, shape.box.high]))
}
