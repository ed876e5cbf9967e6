// A viewer shows only one of a <switch>'s choices, and which one depends on the viewer.
import ./shapes { BadOutline, Shape }

// An element that's directly in a <switch>. The numbers are positions among the drawing's shapes,
// as an element's `first_shape` is. It drew those from `start` up to `end`, and the choices before
// it drew those from `switch_start` on.
pub data Choice { switch_name: Text, switch_start: Int, start: Int, end: Int }

// Refuses a switch that has some of these shapes in more than one choice. They have to be in the
// order that they were drawn.
pub fn check(choices: [Choice], shapes: [Shape]) {
  for choice in choices {
    if has_any(shapes, choice.switch_start, choice.start)
        and has_any(shapes, choice.start, choice.end) {
      fail BadOutline {
        message: "a {choice.switch_name} has shapes in more than one choice, so delete all but one",
      }
    }
  }
}

// Whether any of the shapes that were drawn from `start` up to `end` is still among these.
fn has_any(shapes: [Shape], start: Int, end: Int) -> Bool {
  next = shapes.get(shapes.partition_point(shape => shape.element.first_shape < start))
  next is some(shape) and shape.element.first_shape < end
}
