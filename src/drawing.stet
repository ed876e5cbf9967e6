// Walks an SVG drawing, and gathers the shapes that it shows.
import html { Tag }
import scan
import ./clipping { Clips }
import ./contexts { Context }
import ./curves { Bounds, Contour, Vector, corners }
import ./elements { name_of }
import ./hulls
import ./objections
import ./page { Page }
import ./shapes { BadOutline, Element, Shape }
import ./style { StyleSheet }
import ./switches { Choice }
import ./xml_names

// The shapes are in the order that they're drawn.
pub data Drawing { shapes: List<Shape> = [], choices: List<Choice> = [], page: Page = Page {} }

pub fn read(source: Str) -> Drawing {
  walk(xml_names.resolve(source)) catch style.UnknownSelector(e) {
    reason = if e.transform is some(property) { ", since it sets {property.written}" } else { "" }
    fail BadOutline {
      message: "the style for {e.selector} has to be saved on the shapes themselves{reason}",
    }
  }
}

// An element whose end hasn't come yet. The shapes in it start at `first_shape`.
data Open { tag: Tag, context: Context, first_shape: Int }

type Reader {
  style_sheet: StyleSheet,
  clips: Clips,
  open: List<Open> = [],
  drawing: Drawing = Drawing {},
}

fn walk(svg: Str) -> Drawing {
  var reader = Reader { style_sheet: read_style_sheet(svg), clips: clipping.read(svg) }
  for token in html.tokenizer(svg) {
    match token {
      :start(tag) if tag.name == "svg" or not reader.open.is_empty() => {
        reader.start(tag) catch scan.ParseError(e) {
          fail BadOutline { message: "in a <{tag.name}>: {e.message}" }
        }
      }
      :end(name) => {
        closed = reader.open.pop() else continue
        reader.end(closed, name)
        if reader.open.is_empty() { return take reader.drawing }
      }
      else => {}
    }
  }

  fail BadOutline { message: "it isn't a complete SVG drawing" }
}

// A rule applies to the whole drawing, wherever its <style> is.
fn read_style_sheet(svg: Str) -> StyleSheet {
  var css = "", is_in_style = false
  for token in html.tokenizer(svg) {
    match token {
      :start(tag) => is_in_style = tag.name == "style" and not tag.is_self_closing
      :end(_) => is_in_style = false
      :text(text) if is_in_style => css.add(text)
      else => {}
    }
  }

  style.parse(css)
}

fn Reader.start(edit self, tag: Tag) {
  outer = @open.last()?.context else Context {}
  context = outer.enter(tag, @style_sheet, @clips)
  if @open.is_empty() {
    @drawing.page = Page.of(tag, context.transform)
  } else if tag.name == "svg" and context.is_shown {
    fail elements.unsupported(tag)
  }

  first_shape = @drawing.shapes.size
  if context.is_visible() { @add_shapes(tag, context) }
  if tag.is_self_closing {
    @note_choice(first_shape)
  } else {
    @open.push(Open { tag, context, first_shape })
  }
}

fn Reader.end(edit self, closed: Open, name: Str) {
  if name != closed.tag.name {
    fail BadOutline { message: "its </{name}> doesn't match the <{closed.tag.name}> that's open" }
  }

  @note_choice(closed.first_shape)
}

// Notes the element that has just ended, if it's in a <switch>. Its shapes begin at `start`.
fn Reader.note_choice(edit self, start: Int) {
  if @open.last() is some(parent) and parent.tag.name == "switch" {
    @drawing.choices.push(Choice {
      switch_name: name_of(parent.tag),
      switch_start: parent.first_shape,
      start,
      end: @drawing.shapes.size,
    })
  }
}

// Adds a shape for each of the element's own loops.
fn Reader.add_shapes(edit self, tag: Tag, context: Context) {
  objections.check_geometry(tag, context, @style_sheet)
  element = Element {
    first_shape: @drawing.shapes.size,
    name: name_of(tag),
    is_evenodd: context.style.possible.get(:fill_rule) == "evenodd",
  }

  for contour in elements.contours_of(@drawing.page.measure(tag) else tag, context.transform) {
    is_painted = @style_sheet.paints(context.style)
    if is_painted == false { return }
    points = rough_corners(contour)
    objections.check_scaling(tag, context, contour)
    is_straight = curves.is_straight(contour)
    @drawing.shapes.push(Shape {
      box: Bounds.of(points),
      thickness: hulls.thickness(points),
      element,
      is_straight,
      is_on_page: not is_straight and @drawing.page.shares_with(contour),
      is_white: is_white(context, contour),
      objection: objections.find(tag, context, contour, @drawing.page, is_painted),
      contour,
    })
  }
}

// A white rectangle that a clip or a mask cuts to another shape isn't paper.
fn is_white(context: Context, contour: Contour) -> Bool? {
  if clipping.may_reshape(context.windows, contour) {
    false
  } else {
    context.style.is_plain_white()
  }
}

fn rough_corners(contour: Contour) -> List<Vector> {
  points = curves.control_points(contour)
  if points.any(point => not (point.max_abs_component() < 1e100 and point.is_finite())) {
    fail BadOutline { message: "it has a number that's too large" }
  }

  corners(contour, curve => {
    is_line = curve.pieces_within(1e-12 * (curve.to - curve.from).length()) == 1.0
    if is_line { 1 } else { 64 }
  })
}
