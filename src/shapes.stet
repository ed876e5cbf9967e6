// The closed loops that a drawing shows.
import ./curves { Bounds, Contour }

// Why a drawing is refused.
pub data BadOutline { message: Text }

// At finished size, in hundredths of a millimeter. Shapes that cross by less than this only touch.
pub const least_crossing = 10.0

// The element that drew a shape. `number` tells it from the drawing's others, and `name` is for
// messages.
pub data Element { number: Int, name: Text, is_evenodd: Bool }

// `is_white` says that it's plain white, as paper is, and is none if its style leaves that open.
// `objection` is a reason to refuse the drawing, unless this shape is left out of the picture.
// `firm_objection` is one that holds unless the shape is a line.
pub data Shape {
  contour: Contour,
  box: Bounds,
  thickness: F64,
  element: Element,
  is_white: Bool?,
  objection: Text?,
  firm_objection: Text?,
}

// In a path whose fill rule is evenodd, an overlap is drawn as the hole that it's read as.
pub fn Shape.may_overlap(self, other: Shape) -> Bool {
  @element.is_evenodd and @element.number == other.element.number
}
