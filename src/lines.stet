// Finds the shapes that are so thin that they're only lines, or specks.
import ./curves { Bounds }
import ./geometry { Length }
import ./shapes { Shape, box_around }

// At finished size, in hundredths of a millimeter. The rest is for rounding errors.
const line_thickness = 10.0 + 1e-4

// Whether any is a line, if they're all in the picture.
pub fn has_any(shapes: [Shape], width: Length) -> Bool {
  whole = box_around(shapes)
  shapes.any(shape => is_thin(shape, whole, width))
}

// The shapes that aren't lines, if `picture` is `width` wide.
pub fn thick_beside(picture: [Shape], shapes: [Shape], width: Length) -> List<Shape> {
  box = box_without_lines(picture, width)
  shapes.filter(shape => not is_thin(shape, box, width))
}

// Each shape is measured against the thicker ones that count, so that a line makes no other thin.
fn box_without_lines(picture: [Shape], width: Length) -> Bounds {
  whole = box_around(picture)
  if picture.all(shape => is_thin(shape, whole, width)) { return whole }
  thickest_first = picture.sorted_by(shape => -shape.thickness)
  var box = thickest_first[0].box
  for shape in thickest_first {
    if not is_thin(shape, box, width) { box = box.joined(shape.box) }
  }

  box
}

// Whether it's a line, if it and the box together are `width` wide.
fn is_thin(shape: Shape, box: Bounds, width: Length) -> Bool {
  shape.thickness * F64(width) <= line_thickness * box.joined(shape.box).size().x
}
