// The reasons why a shape may not be shown as it's read. Some only matter if the shape counts,
// which isn't known until the whole drawing is read, so those are kept with the shape as an
// objection.
import html { Tag }
import ./clipping
import ./contexts { Context }
import ./curves { Contour }
import ./elements { name_of }
import ./page { Page }
import ./shapes { BadOutline, Shape }
import ./style { Property, StyleSheet }

// The shapes that an objection doesn't hold for. A copy is never let off for being one.
pub type LetOff = lines | lines_scraps_and_paper

pub data Objection { refusal: BadOutline, let_off: LetOff }

// No shape is let off this, since CSS could make anything of it.
pub fn check_geometry(tag: Tag, context: Context, style_sheet: StyleSheet) {
  if context.style.geometry(tag.name) is some(property)
      and style_sheet.paints(context.style) != false {
    fail set_by_style(tag, property)
  }
}

// Only an exactly straight line is let off this, since no other is still a line at any size.
pub fn check_scaling(tag: Tag, context: Context, contour: Contour) {
  if context.may_resize and not curves.is_straight(contour) and context.motion is some(property) {
    fail set_by_style(tag, property)
  }
}

// `is_painted` is none if that depends on a rule that may not apply.
pub fn find(
  tag: Tag,
  context: Context,
  contour: Contour,
  page: Page,
  is_painted: Bool?,
) -> Objection? {
  // A line is a line anywhere, but a scrap could be moved onto the page.
  if context.motion is some(property) {
    return Objection { refusal: set_by_style(tag, property), let_off: :lines }
  }

  refusal = if page.stray_percentage(tag) is some(attribute) {
    elements.unit_mistake(tag, attribute)
  } else if clipping.may_cut(context.windows, contour) {
    BadOutline {
      message: "a clip or a mask may cut a <{tag.name}>, so it has to be applied or removed first",
    }
  } else if is_painted is none or context.is_conditional {
    BadOutline {
      message: "a {name_of(tag)} may or may not be shown, so delete it, or save it with a plain fill and no conditions",
    }
  } else {
    return none
  }

  Objection { refusal, let_off: :lines_scraps_and_paper }
}

// Once these kinds of shape are `gone`, an objection that lets off no others refuses the drawing.
pub fn raise(shapes: [Shape], gone: LetOff) {
  for shape in shapes {
    if shape.objection is some(objection) and objection.let_off == gone { fail objection.refusal }
  }
}

fn set_by_style(tag: Tag, property: Property) -> BadOutline {
  BadOutline {
    message: "a style sets {property.written} for a {name_of(tag)}, but only attributes can size or move a shape",
  }
}
