// The page that a drawing's outer <svg> describes.
import html { Tag }
import vectors { vec2 }
import ./curves { Contour, Vector }
import ./grounds { Ground }
import ./path_data
import ./transform { Transform }

// Beyond any drawing, but within the numbers that one may have.
const far = 1e50

// `size` is what percentages are of, if the drawing gives it in its own units.
pub data Page { size: Vector? = none, view_box: Ground? = none }

// `placement` is the element's own transform. A viewBox that's malformed or has no area is ignored.
pub fn Page.of(root: Tag, placement: Transform) -> Page {
  if numbers(root, "viewbox") is [x, y, width, height] and width > 0.0 and height > 0.0 {
    corners = [
      vec2(x, y),
      vec2(x + width, y),
      vec2(x + width, y + height),
      vec2(x, y + height),
    ].map(corner => placement.move(corner))
    sides = List.filled_by(4, at => curves.line(corners[at], corners[(at + 1) % 4]))
    if corners.all(corner => corner.length() < far) and not curves.is_straight(sides) {
      return Page { size: vec2(width, height), view_box: Ground.of(sides) }
    }
  }

  Page { size: plain_size(root) }
}

// With no viewBox, nothing is on the page. The contour mustn't be straight.
pub fn Page.shares_with(self, contour: Contour) -> Bool {
  @view_box is some(ground) and ground.shares_with(contour)
}

// A curve keeps between its control points, so it's on the page if they are.
pub fn Page.surely_holds(self, contour: Contour) -> Bool {
  @view_box is some(ground) and ground.has_control_points_of(contour)
}

fn plain_size(root: Tag) -> Vector? {
  ([width], [height]) = (numbers(root, "width"), numbers(root, "height")) else return none
  vec2(width, height)
}

fn numbers(tag: Tag, name: Str) -> List<F64> {
  path_data.numbers((tag.get(name) else "").trim().trim_suffix("px")) catch _ { [] }
}

// Returns a <rect> with numbers for its percentages, if it has any and they can be worked out. One
// that fills a page of unknown size is taken to be behind everything.
pub fn Page.measure(self, tag: Tag) -> Tag? {
  if tag.name != "rect" { return none }
  if @size is none and fills_page(tag) {
    lengths = [("x", -far), ("y", -far), ("width", far * 2.0), ("height", far * 2.0)]
    return with_lengths(tag, lengths)
  }

  size = try @size
  wholes = [("x", size.x), ("y", size.y), ("width", size.x), ("height", size.y)]
  lengths =
    wholes.filter_map(((name, whole)) => (name, (try percentage(tag, name)) / 100.0 * whole))
  if lengths.is_empty() { none } else { with_lengths(tag, lengths) }
}

// The first of a <rect>'s attributes that's in percent, unless it's a background whose true size is
// known. Such a rectangle is only measured to tell whether it can be left out.
pub fn Page.stray_percentage(self, tag: Tag) -> Str? {
  if tag.name != "rect" or (@size is not none and fills_page(tag)) { return none }
  ["width", "height", "x", "y"].first_where(name => percentage(tag, name) is not none)
}

fn fills_page(tag: Tag) -> Bool {
  percentage(tag, "width") == 100.0 and percentage(tag, "height") == 100.0
}

fn percentage(tag: Tag, name: Str) -> F64? {
  (try (try tag.get(name)).trim().strip_suffix("%")).to_float()
}

// The first of two attributes with the same name is the one that counts.
fn with_lengths(tag: Tag, lengths: [(Str, F64)]) -> Tag {
  Tag {
    ..tag,
    attributes: lengths.map(((name, length)) => ("{name}", "{length}")) + tag.attributes,
  }
}
