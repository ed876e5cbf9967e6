// A white background is the paper that the picture is drawn on, and isn't part of it.
import ./copies
import ./curves { Bounds, Contour }
import ./geometry { Length }
import ./scraps { without_scraps }
import ./shapes { Shape, least_crossing }

// There's no telling whether the shape that this element drew is the paper.
pub data UnknownPaint { element: Text }

// Leaves out the scraps and the paper. The paper doesn't count when scraps are looked for, but it's
// only known to be the paper once they're gone. So it's supposed to be, and counts after all if
// not.
pub fn picture_among(shapes: [Shape], view_box: Contour?, width: Length) -> List<Shape> {
  if Paper.of(scraps.first_on_page(shapes, view_box) else shapes[0], width) is some(paper) {
    kept = without_scraps(shapes, view_box, shape => not paper.is_drawn_by(shape))
    if on_paper(kept, width) is some(picture) { return picture }
  }

  kept = without_scraps(shapes, view_box, _ => true)
  on_paper(kept, width) else kept
}

// Shapes that are no paper and no scraps, whichever of the shapes turn out to be lines.
pub fn part_of_picture(shapes: [Shape], view_box: Contour?, width: Length) -> List<Shape> {
  on_page = scraps.on_page(shapes, view_box)
  thickest = on_page.max_by(shape => shape.thickness) else panic("there are shapes")
  paper = Paper.of(thickest, width) else return on_page
  held = shapes.filter(shape => paper.holds(shape.box) and not paper.is_drawn_by(shape))
  if held.is_empty() { on_page } else { scraps.on_page(held, view_box) }
}

// A white rectangle that may be the paper. `slack` is how far a shape may cross its edge.
data Paper { shape: Shape, box: Bounds, slack: F64 }

fn Paper.of(shape: Shape, width: Length) -> Paper? {
  box = try white_rectangle(shape)
  Paper { shape, box, slack: box.size().x * least_crossing / F64(width) }
}

// A white copy of the paper goes with it, even one that's not quite a rectangle.
fn Paper.is_drawn_by(self, shape: Shape) -> Bool {
  if shape.is_white == false { return false }
  other = Bounds.of(curves.control_points(shape.contour))
  other.grown(@slack).holds(@box)
    and @holds(other)
    and (white_rectangle(shape) is not none
      or copies.are_copies(@shape, shape, least_crossing / @slack))
}

fn Paper.holds(self, other: Bounds) -> Bool { @box.grown(@slack).holds(other) }

// The other shapes, if the first is their paper.
fn on_paper(shapes: [Shape], width: Length) -> List<Shape>? {
  paper = try Paper.of(shapes[0], width)
  others = shapes.filter(shape => not paper.is_drawn_by(shape))
  holds_all = others.all(shape => paper.holds(shape.box))
  if not holds_all or others.is_empty() { return none }
  if shapes[0].is_white is none { fail UnknownPaint { element: shapes[0].element.name } }
  others
}

fn white_rectangle(shape: Shape) -> Bounds? {
  if shape.is_white != false { curves.upright_rectangle(shape.contour) } else { none }
}
