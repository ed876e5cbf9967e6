// Reads the outline and its holes from an SVG drawing.
import html { Tag }
import scan
import ./clipping { Clips }
import ./copies
import ./curves { Bounds, Contour, Vector, corners }
import ./elements { contours_of, name_of, own_transform, unsupported }
import ./geometry { Length, Point, max_length }
import ./hulls
import ./lines
import ./overlaps
import ./page { Page }
import ./paper
import ./shapes { BadOutline, Element, Shape }
import ./silhouette { Silhouette }
import ./style { Property, StyleSheet, Style, Values }
import ./transform { Transform }
import ./xml_names

// How far the straight edges may stray from a curve, in hundredths of a millimeter.
const curve_tolerance = 2.0

// Scales the drawing's shapes so that together they're `width` wide, with the top left at 0, 0.
pub fn parse(svg: Str, width: Length) -> Silhouette {
  drawing = read_shapes(svg) catch style.UnknownSelector(e) {
    reason = if e.transform is some(property) { ", since it sets {property.written}" } else { "" }
    fail BadOutline {
      message: "the style for {e.selector} has to be saved on the shapes themselves{reason}",
    }
  }

  picture = picture_in(drawing, width) catch paper.UnknownPaint(e) {
    fail BadOutline {
      message: "a style may decide whether a {e.element} is white paper, so its fill and stroke have to be saved on the shape itself",
    }
  }

  // A copy may reach a little past its original, so the scale is measured again without it.
  kept = copies.without_copies(picture, rough_scale(picture, width))
  tolerance = curve_tolerance / rough_scale(kept, width)
  cuts = kept.map(shape => curves.corners_within(shape.contour, tolerance))
  (origin, scale) = fit(cuts, width)
  if overlaps.find(kept, scale) is some((first, second)) {
    fail overlap_of(first.element, second.element)
  }

  Silhouette.of_loops(
    cuts.map(points => points.map(point => Point.nearest((point - origin) * scale)))
  )
}

// Leaves out the lines, the scraps and the paper, and refuses what can't be read among the rest.
fn picture_in(drawing: Drawing, width: Length) -> List<Shape> {
  if drawing.shapes.is_empty() { fail BadOutline { message: "it has no shapes" } }
  with_area = drawing.shapes.filter(shape => not curves.is_straight(shape.contour))
  if with_area.is_empty() { fail BadOutline { message: "its shapes have no area" } }

  shapes = lines.without_lines(with_area, drawing.page.view_box, width)
  for branch in drawing.branches { branch.check(shapes) }
  for shape in shapes {
    if shape.firm_objection is some(message) { fail BadOutline { message } }
  }

  picture = paper.picture_among(shapes, drawing.page.view_box, width)
  for shape in picture {
    if shape.objection is some(message) { fail BadOutline { message } }
  }

  picture
}

// How finely to cut the curves depends on the scale, so that's measured on a rough cut first.
fn rough_scale(shapes: [Shape], width: Length) -> F64 {
  fit(shapes.map(shape => [shape.box.low, shape.box.high]), width).1
}

fn overlap_of(first: Element, second: Element) -> BadOutline {
  both = if first == second {
    "two loops of a {first.name}"
  } else {
    "a {first.name} and a {second.name}"
  }

  BadOutline { message: "{both} overlap, so merge or subtract them first" }
}

// Returns the top left corner of the loops, and the scale that makes them `width` wide.
fn fit(loops: [List<Vector>], width: Length) -> (Vector, F64) {
  box = Bounds.of(loops.flatten())
  size = box.size()
  scale = F64(width) / size.x
  if (size.y * scale).round() > F64(max_length) {
    fail BadOutline { message: "at this width it would be over 100 m tall" }
  }

  (box.low, scale)
}

// What an element passes on to those inside it. They can make themselves visible, but not shown.
// They can only be seen through all of the `windows`, where none is one whose shape isn't known.
// `motion` is a property by which CSS moves them, and `may_resize` says that it may scale them too.
// `is_conditional` says that only some viewers show them.
data Context {
  transform: Transform = Transform {},
  is_shown: Bool = true,
  is_conditional: Bool = false,
  is_switch: Bool = false,
  style: Style = Style {},
  motion: Property? = none,
  may_resize: Bool = false,
  windows: List<Contour?> = [],
}

// An element whose end hasn't come yet. The shapes in it start at `first_shape`.
data Open { tag: Tag, context: Context, first_shape: Int }

data Drawing { shapes: List<Shape>, branches: List<Branch>, page: Page }

fn read_shapes(source: Str) -> Drawing {
  svg = xml_names.resolve(source)
  style_sheet = read_style_sheet(svg)
  clips = clipping.read(svg)
  var shapes = List<Shape>(), branches = List<Branch>(), open = List<Open>(), page = Page {}
  for token in html.tokenizer(svg) {
    match token {
      :start(tag) if tag.name == "svg" or not open.is_empty() => {
        outer = open.last()?.context else Context {}
        first_shape = shapes.size
        context = enter(
          tag,
          style_sheet,
          clips,
          page,
          outer,
          edit shapes,
        ) catch scan.ParseError(e) {
          fail BadOutline { message: "in a <{tag.name}>: {e.message}" }
        }

        if tag.name == "svg" and context.is_shown and not open.is_empty() { fail unsupported(tag) }
        if open.is_empty() { page = Page.of(tag, context.transform) }
        if tag.is_self_closing {
          note_branch(open, first_shape, shapes.size, edit branches)
        } else {
          open.push(Open { tag, context, first_shape })
        }
      }
      :end(name) => {
        closed = open.pop() else continue
        if name != closed.tag.name {
          fail BadOutline {
            message: "its </{name}> doesn't match the <{closed.tag.name}> that's open",
          }
        }

        note_branch(open, closed.first_shape, shapes.size, edit branches)
        if open.is_empty() { return Drawing { shapes, branches, page } }
      }
      else => {}
    }
  }

  fail BadOutline { message: "it isn't a complete SVG drawing" }
}

// An element in a <switch>. It drew the shapes from `start` to `end`, and the choices before it
// drew those from `first` on.
data Branch { switch: Text, first: Int, start: Int, end: Int }

fn note_branch(open: [Open], start: Int, end: Int, edit branches: List<Branch>) {
  if open.last() is some(parent) and parent.tag.name == "switch" {
    branches.push(Branch { switch: name_of(parent.tag), first: parent.first_shape, start, end })
  }
}

// A viewer shows only one of a <switch>'s choices, and which one depends on the viewer.
fn Branch.check(self, shapes: [Shape]) {
  if has_any(shapes, @first, @start) and has_any(shapes, @start, @end) {
    fail BadOutline {
      message: "a {@switch} has shapes in more than one choice, so delete all but one",
    }
  }
}

// Whether any of the shapes that were drawn from `start` to `end` is still among these.
fn has_any(shapes: [Shape], start: Int, end: Int) -> Bool {
  next = shapes.get(shapes.partition_point(shape => shape.element.number < start))
  next is some(shape) and shape.element.number < end
}

// A rule applies to the whole drawing, wherever its <style> is.
fn read_style_sheet(svg: Str) -> StyleSheet {
  var css = "", is_in_style = false
  for token in html.tokenizer(svg) {
    match token {
      :start(tag) => is_in_style = tag.name == "style" and not tag.is_self_closing
      :end(_) => is_in_style = false
      :text(text) if is_in_style => css.add(text)
      else => {}
    }
  }

  style.parse(css)
}

// Adds the element's own shape, if it has one.
fn enter(
  tag: Tag,
  style_sheet: StyleSheet,
  clips: Clips,
  page: Page,
  outer: Context,
  edit shapes: List<Shape>,
) -> Context {
  own = style_sheet.style_for(tag, outer.style)
  values = own.values
  if not outer.is_shown or is_hidden(tag, values) { return Context { is_shown: false } }

  placement = outer.transform.after(own_transform(tag, values))
  motion = own.motion() else outer.motion
  may_resize = own.may_resize() or outer.may_resize
  is_conditional = outer.is_conditional or (has_condition(tag) and not outer.is_switch)
  var windows = outer.windows
  if (values.get(:mask) else "none") != "none" { windows.push(none) }
  if values.get(:clip_path) is some(reference) and reference != "none" {
    windows.push(window_of(reference, style_sheet, clips, placement))
  }

  if (values.get(:visibility) else "visible") is not "hidden" | "collapse" {
    if own.geometry(tag.name) is some(property) and style_sheet.paints(own) != false {
      fail set_by_style(tag, property)
    }

    is_evenodd = own.possible.get(:fill_rule) == "evenodd"
    element = Element { number: shapes.size, name: name_of(tag), is_evenodd }
    for contour in contours_of(page.measure(tag) else tag, placement) {
      is_painted = style_sheet.paints(own)
      if is_painted == false { continue }
      points = rough_corners(contour)
      firm_objection = motion.map(property => set_by_style(tag, property).message)

      // Only an exact line is still a line at any size.
      if may_resize and not curves.is_straight(contour) and firm_objection is some(message) {
        fail BadOutline { message }
      }

      objection: Text? = if page.stray_percentage(tag) is some(attribute) {
        elements.unit_mistake(tag, attribute).message
      } else if clipping.may_cut(windows, contour) {
        "a clip or a mask may cut a <{tag.name}>, so it has to be applied or removed first"
      } else if is_painted is none or is_conditional {
        "a {element.name} may or may not be shown, so delete it, or save it with a plain fill and no conditions"
      } else {
        none
      }

      is_white: Bool? = if clipping.may_reshape(windows, contour) {
        false
      } else {
        own.is_plain_white()
      }

      shapes.push(Shape {
        contour,
        box: Bounds.of(points),
        thickness: hulls.thickness(points),
        element,
        is_white,
        objection,
        firm_objection,
      })
    }
  }

  Context {
    transform: placement,
    is_shown: tag.name is "svg" | "g" | "a" | "switch" | "foreignobject",
    is_conditional,
    is_switch: tag.name == "switch",
    style: own,
    motion,
    may_resize,
    windows,
  }
}

fn rough_corners(contour: Contour) -> List<Vector> {
  points = curves.control_points(contour)
  if points.any(point => not (point.max_abs_component() < 1e100 and point.is_finite())) {
    fail BadOutline { message: "it has a number that's too large" }
  }

  corners(contour, curve => {
    is_line = curve.pieces_within(1e-12 * (curve.to - curve.from).length()) == 1.0
    if is_line { 1 } else { 64 }
  })
}

fn has_condition(tag: Tag) -> Bool {
  tag.get("systemlanguage") is not none or tag.get("requiredextensions") is not none
}

fn set_by_style(tag: Tag, property: Property) -> BadOutline {
  BadOutline {
    message: "a style sets {property.written} for a {name_of(tag)}, but only attributes can size or move a shape",
  }
}

fn window_of(
  reference: Str,
  style_sheet: StyleSheet,
  clips: Clips,
  placement: Transform,
) -> Contour? {
  shape = try clips.only_shape(reference)
  own = style_sheet.style_for(shape, Style {})
  if (own.geometry(shape.name) else own.motion()) is not none { return none }
  [window] = contours_of(shape, placement.after(own_transform(shape, own.values))) else return none
  window
}

// A name that still has a prefix is an editor's own, and isn't drawn.
fn is_hidden(tag: Tag, values: Values) -> Bool {
  tag.name is "defs" | "clippath" | "mask" | "marker" | "pattern" | "symbol" | "metadata"
    or tag.name.has(':')
    or values.get(:display) == "none"
    or style.is_clear(values.get(:opacity))
}
