// A white background is the paper that the picture is drawn on, and isn't part of it.
import ./copies
import ./curves { Bounds }
import ./geometry { Length }
import ./shapes { BadOutline, Shape, least_crossing }

// A white rectangle that may be the paper. `slack` is how far a shape may cross its edge, and
// `scale` brings the drawing to finished size.
pub type Paper { shape: Shape, box: Bounds, slack: F64, scale: F64 }

// The finished size isn't known until the paper is gone, so it's taken to be the size that the
// paper would have as the picture. That's the one at which the slack is `least_crossing` long.
pub fn Paper.of(shape: Shape, width: Length) -> Paper? {
  box = try white_rectangle(shape)
  slack = box.size().x * least_crossing / F64(width)
  Paper { shape, box, slack, scale: least_crossing / slack }
}

// A white copy of the paper goes with it, even one that's not quite a rectangle.
pub fn Paper.is_drawn_by(self, shape: Shape) -> Bool {
  if shape.is_white == false { return false }
  other = Bounds.of(curves.control_points(shape.contour))
  other.grown(@slack).holds(@box)
    and @holds(other)
    and (white_rectangle(shape) is not none or copies.are_copies(@shape, shape, @scale))
}

pub fn Paper.holds(self, other: Bounds) -> Bool { @box.grown(@slack).holds(other) }

// The other shapes, if the first is their paper.
pub fn on_paper(shapes: [Shape], width: Length) -> List<Shape>? {
  paper = try Paper.of(shapes[0], width)
  others = shapes.filter(shape => not paper.is_drawn_by(shape))
  holds_all = others.all(shape => paper.holds(shape.box))
  if not holds_all or others.is_empty() { return none }
  if shapes[0].is_white is none {
    fail BadOutline {
      message: "a style may decide whether a {shapes[0].element.name} is white paper, so its fill and stroke have to be saved on the shape itself",
    }
  }

  others
}

fn white_rectangle(shape: Shape) -> Bounds? {
  if shape.is_white != false { curves.upright_rectangle(shape.contour) } else { none }
}
