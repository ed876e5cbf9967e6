// The page that a drawing's outer <svg> describes.
import html { Tag }
import vectors { vec2 }
import ./curves { Bounds, Vector }
import ./path_data

// Beyond any drawing, but within the numbers that one may have.
const far = 1e50

// `size` is what percentages are of, if the drawing gives it in its own units.
pub data Page { size: Vector? = none }

pub fn Page.of(root: Tag) -> Page { Page { size: view_box(root)?.size() else plain_size(root) } }

// As in SVG, one that's malformed or has no area is ignored.
fn view_box(root: Tag) -> Bounds? {
  [x, y, width, height] = numbers(root, "viewbox") else return none
  if width <= 0.0 or height <= 0.0 { return none }
  Bounds { low: vec2(x, y), high: vec2(x + width, y + height) }
}

fn plain_size(root: Tag) -> Vector? {
  ([width], [height]) = (numbers(root, "width"), numbers(root, "height")) else return none
  vec2(width, height)
}

fn numbers(tag: Tag, name: Str) -> List<F64> {
  path_data.numbers((tag.get(name) else "").trim().trim_suffix("px")) catch _ { [] }
}

// Returns a <rect> with numbers for its percentages, if it has any and they can be worked out. One
// that fills a page of unknown size is taken to be behind everything.
pub fn Page.measure(self, tag: Tag) -> Tag? {
  if tag.name != "rect" { return none }
  if @size is none and fills_page(tag) {
    lengths = [("x", -far), ("y", -far), ("width", far * 2.0), ("height", far * 2.0)]
    return with_lengths(tag, lengths)
  }

  size = try @size
  wholes = [("x", size.x), ("y", size.y), ("width", size.x), ("height", size.y)]
  lengths =
    wholes.filter_map(((name, whole)) => (name, (try percentage(tag, name)) / 100.0 * whole))
  if lengths.is_empty() { none } else { with_lengths(tag, lengths) }
}

// Whether the <rect> is a background whose true size is known.
pub fn Page.is_filled_by(self, tag: Tag) -> Bool { @size is not none and fills_page(tag) }

fn fills_page(tag: Tag) -> Bool {
  percentage(tag, "width") == 100.0 and percentage(tag, "height") == 100.0
}

fn percentage(tag: Tag, name: Str) -> F64? {
  (try (try tag.get(name)).trim().strip_suffix("%")).to_float()
}

// The first of two attributes with the same name is the one that counts.
fn with_lengths(tag: Tag, lengths: [(Str, F64)]) -> Tag {
  Tag {
    ..tag,
    attributes: lengths.map(((name, length)) => ("{name}", "{length}")) + tag.attributes,
  }
}
