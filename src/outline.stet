// Reads the outline and its holes from an SVG drawing.
import ./copies
import ./curves { Bounds, Vector }
import ./drawing { Drawing }
import ./geometry { Length, Point, max_length }
import ./lines
import ./objections
import ./overlaps
import ./paper
import ./shapes { BadOutline, Element, Shape }
import ./silhouette { Silhouette }
import ./switches

// How far the straight edges may stray from a curve, in hundredths of a millimeter.
const curve_tolerance = 2.0

// Scales the drawing's shapes so that together they're `width` wide, with the top left at 0, 0.
pub fn parse(svg: Str, width: Length) -> Silhouette {
  picture = picture_in(drawing.read(svg), width) catch paper.UnknownPaint(e) {
    fail BadOutline {
      message: "a style may decide whether a {e.element} is white paper, so its fill and stroke have to be saved on the shape itself",
    }
  }

  // A copy may reach a little past its original, so the scale is measured again without it.
  kept = copies.without_copies(picture, rough_scale(picture, width))
  tolerance = curve_tolerance / rough_scale(kept, width)
  cuts = kept.map(shape => curves.corners_within(shape.contour, tolerance))
  (origin, scale) = fit(cuts, width)
  if overlaps.find(kept, scale) is some((first, second)) {
    fail overlap_of(first.element, second.element)
  }

  Silhouette.of_loops(
    cuts.map(points => points.map(point => Point.nearest((point - origin) * scale)))
  )
}

// Leaves out the lines, the scraps and the paper, and refuses what can't be read among the rest.
fn picture_in(drawing: Drawing, width: Length) -> List<Shape> {
  if drawing.shapes.is_empty() { fail BadOutline { message: "it has no shapes" } }
  with_area = drawing.shapes.filter(shape => not curves.is_straight(shape.contour))
  if with_area.is_empty() { fail BadOutline { message: "its shapes have no area" } }

  shapes = lines.without_lines(with_area, drawing.page.view_box, width)
  switches.check(drawing.choices, shapes)
  objections.raise(shapes, gone: :lines)

  picture = paper.picture_among(shapes, drawing.page.view_box, width)
  objections.raise(picture, gone: :lines_scraps_and_paper)

  picture
}

// How finely to cut the curves depends on the scale, so that's measured on a rough cut first.
fn rough_scale(shapes: [Shape], width: Length) -> F64 {
  fit(shapes.map(shape => [shape.box.low, shape.box.high]), width).1
}

fn overlap_of(first: Element, second: Element) -> BadOutline {
  both = if first == second {
    "two loops of a {first.name}"
  } else {
    "a {first.name} and a {second.name}"
  }

  BadOutline { message: "{both} overlap, so merge or subtract them first" }
}

// Returns the top left corner of the loops, and the scale that makes them `width` wide.
fn fit(loops: [List<Vector>], width: Length) -> (Vector, F64) {
  box = Bounds.of(loops.flatten())
  size = box.size()
  scale = F64(width) / size.x
  if (size.y * scale).round() > F64(max_length) {
    fail BadOutline { message: "at this width it would be over 100 m tall" }
  }

  (box.low, scale)
}
