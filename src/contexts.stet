// What's in force for an element of a drawing, from itself and from the elements around it.
import html { Tag }
import ./clipping { Clips }
import ./curves { Contour }
import ./elements { contours_of, own_transform }
import ./style { Property, Style, StyleSheet, Values }
import ./transform { Transform }

// The default is what's around the outer <svg>.
pub data Context {
  is_shown: Bool = true,  // if it isn't, nothing inside it can be
  is_group: Bool = true,  // only a group shows what's inside it
  is_switch: Bool = false,
  is_conditional: Bool = false,  // only some viewers show it
  transform: Transform = Transform {},
  style: Style = Style {},
  motion: Property? = none,      // a property by which CSS moves it
  may_resize: Bool = false,      // that motion may scale it too
  windows: List<Contour?> = [],  // its clips and masks, with none for one of unknown shape
}

// The context of an element that's directly inside this one.
pub fn Context.enter(self, tag: Tag, style_sheet: StyleSheet, clips: Clips) -> Context {
  own = style_sheet.style_for(tag, @style)
  values = own.values
  if not @is_shown or not @is_group or is_hidden(tag, values) { return Context { is_shown: false } }

  placement = @transform.after(own_transform(tag, values))
  var windows = @windows
  if (values.get(:mask) else "none") != "none" { windows.push(none) }
  if values.get(:clip_path) is some(reference) and reference != "none" {
    windows.push(window_of(reference, style_sheet, clips, placement))
  }

  Context {
    is_group: tag.name is "svg" | "g" | "a" | "switch" | "foreignobject",
    is_switch: tag.name == "switch",
    is_conditional: @is_conditional or (has_condition(tag) and not @is_switch),
    transform: placement,
    motion: own.motion() else @motion,
    may_resize: own.may_resize() or @may_resize,
    style: own,
    windows,
  }
}

// An element may be visible in a group that isn't, as long as the group is shown.
pub fn Context.is_visible(self) -> Bool {
  @is_shown and (@style.values.get(:visibility) else "visible") is not "hidden" | "collapse"
}

// A name that still has a prefix is an editor's own, and isn't drawn.
fn is_hidden(tag: Tag, values: Values) -> Bool {
  tag.name is "defs" | "clippath" | "mask" | "marker" | "pattern" | "symbol" | "metadata"
    or tag.name.has(':')
    or values.get(:display) == "none"
    or style.is_clear(values.get(:opacity))
}

fn has_condition(tag: Tag) -> Bool {
  tag.get("systemlanguage") is not none or tag.get("requiredextensions") is not none
}

fn window_of(
  reference: Str,
  style_sheet: StyleSheet,
  clips: Clips,
  placement: Transform,
) -> Contour? {
  shape = try clips.only_shape(reference)
  own = style_sheet.style_for(shape, Style {})
  if (own.geometry(shape.name) else own.motion()) is not none { return none }
  [window] = contours_of(shape, placement.after(own_transform(shape, own.values))) else return none
  window
}
