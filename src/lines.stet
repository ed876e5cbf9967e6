// Finds the shapes that are so thin that they're only lines, or specks.
//
// How thin a shape is at finished size depends on how wide the picture is. That depends on the
// paper and the scraps, which can only be told once the lines are gone. So the shapes are measured
// against more and more of the picture, since what's thin beside a part of it is thin beside the
// whole.
import ./curves { Bounds, Contour }
import ./geometry { Length }
import ./paper
import ./shapes { Shape }

// At finished size, in hundredths of a millimeter. The rest is for rounding errors.
const line_thickness = 10.0 + 1e-4

// If they're all that thin, they're all kept.
pub fn without_lines(shapes: [Shape], view_box: Contour?, width: Length) -> List<Shape> {
  whole = box_around(shapes)
  if not shapes.any(shape => is_thin(shape, whole, width)) { return shapes }

  var kept = thick_beside(paper.part_of_picture(shapes, view_box, width), shapes, width)
  if kept.is_empty() { return shapes }
  kept = thick_beside(paper.picture_among(kept, view_box, width), kept, width)
  if kept.is_empty() { shapes } else { kept }
}

fn thick_beside(picture: [Shape], shapes: [Shape], width: Length) -> List<Shape> {
  box = box_without_lines(picture, width)
  shapes.filter(shape => not is_thin(shape, box, width))
}

// Each shape is measured against the thicker ones that count, so that a line makes no other thin.
fn box_without_lines(picture: [Shape], width: Length) -> Bounds {
  whole = box_around(picture)
  if picture.all(shape => is_thin(shape, whole, width)) { return whole }
  thickest_first = picture.sorted_by(shape => -shape.thickness)
  var box = thickest_first[0].box
  for shape in thickest_first {
    if not is_thin(shape, box, width) { box = box.joined(shape.box) }
  }

  box
}

fn box_around(shapes: [Shape]) -> Bounds {
  Bounds.of(shapes.flat_map(shape => [shape.box.low, shape.box.high]))
}

// Whether it's a line, if it and the box together are `width` wide.
fn is_thin(shape: Shape, box: Bounds, width: Length) -> Bool {
  shape.thickness * F64(width) <= line_thickness * box.joined(shape.box).size().x
}
