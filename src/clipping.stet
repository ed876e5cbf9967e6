// Editors often clip a drawing to its page, which changes nothing. This tells such a clip from one
// that may cut a shape.
import html { Tag }
import ./curves { Contour }

// The tags of each <clipPath> and of what's in it, by a reference such as "url(#page)".
pub type Clips { by_reference: Map<Text, List<Tag>> }

// Editors round a clip that fits a shape exactly, so it may cut off this fraction of its own side.
const rounding = 0.001

pub fn read(svg: Str) -> Clips {
  var by_reference = Map<Text, List<Tag>>(), reference: Text? = none
  for token in html.tokenizer(svg) {
    if token is :end(name) and name == "clippath" { reference = none }
    :start(tag) = token else continue
    if tag.name == "clippath" and not tag.is_self_closing {
      reference = tag.get("id").map(id => "url(#{id.lower_ascii()})")
    }

    if reference is some(open) { by_reference.get_or_insert(open, []).push(tag) }
  }

  Clips { by_reference }
}

// The one shape that a clip is made of, if there's no more to it than that.
pub fn Clips.only_shape(self, reference: Str) -> Tag? {
  [clip, shape] =
    try @by_reference.get(reference.replace("\"", "").replace("'", "")) else return none
  is_plain = (clip.get("clippathunits") else "userSpaceOnUse") == "userSpaceOnUse"
    and clip.get("transform") is none
    and [clip, shape].all(tag => tag.get("clip-path") is none)
  if is_plain and shape.name is "rect" | "path" | "polygon" { shape } else { none }
}

// A line is ignored anyway, so it doesn't matter what cuts one.
pub fn may_cut(windows: [Contour?], contour: Contour) -> Bool {
  windows.any(window => not (window is some(known) and is_within(contour, known)))
    and not curves.is_straight(contour)
}

// An upright rectangle is still one if others cut it.
pub fn may_reshape(windows: [Contour?], contour: Contour) -> Bool {
  may_cut(
    windows.filter(window => {
      not (window is some(known) and curves.upright_rectangle(known) is not none)
    }),
    contour,
  )
}

// Whether the window has straight sides, and the whole contour is on the inner side of each.
fn is_within(contour: Contour, window: Contour) -> Bool {
  if curves.is_straight(window) or window.any(side => not curves.is_straight([side])) {
    return false
  }

  points = contour.flat_map(curve => List.filled_by(17, i => curve.at(F64(i) / 16.0)))
  sides = window + [curves.line(window[window.size - 1].to, window[0].from)]
  perimeter = sides.sum(side => (side.to - side.from).length())
  [1.0, -1.0].any(inward => sides.all(side => {
    span = side.to - side.from

    // A side that only closes a rounding error could face any way.
    if span.length() < perimeter * 1e-6 { return true }
    points.all(point => span.cross(point - side.from) * inward >= -rounding * span.length_squared())
  }))
}
