// A white background is the paper that the picture is drawn on, and isn't part of it.
import ./curves { Bounds }
import ./geometry { Length }
import ./shapes { Shape, least_crossing }

// There's no telling whether the shape that this element drew is the paper.
pub data UnknownPaint { element: Text }

// A copy of the paper goes with it.
pub fn without_paper(shapes: [Shape], width: Length) -> List<Shape> {
  sheet = blank_rectangle(shapes[0]) else return shapes
  slack = sheet.size().x * least_crossing / F64(width)
  others = shapes.filter(shape => {
    not (blank_rectangle(shape) is some(other)
      and other.grown(slack).holds(sheet)
      and sheet.grown(slack).holds(other))
  })

  holds_all = others.all(shape => {
    sheet.grown(slack).holds(Bounds.of(curves.corners(shape.contour, _ => 64)))
  })

  if not holds_all or others.is_empty() { return shapes }
  if shapes[0].is_blank is none { fail UnknownPaint { element: shapes[0].element.name } }
  others
}

fn blank_rectangle(shape: Shape) -> Bounds? {
  if shape.is_blank != false { curves.upright_rectangle(shape.contour) } else { none }
}
