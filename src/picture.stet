// Chooses which of a drawing's shapes are the picture, by README.md's five rules. Each rule's own
// module measures the shapes, and this one gives the order.
import ./copies
import ./drawing { Drawing }
import ./geometry { Length }
import ./lines
import ./objections
import ./overlaps
import ./page { Page }
import ./paper { Paper, on_paper }
import ./scaling { Scaled }
import ./scraps { without_scraps }
import ./shapes { BadOutline, Shape }
import ./switches

pub fn choose(drawing: Drawing, width: Length) -> Scaled {
  if drawing.shapes.is_empty() { fail BadOutline { message: "it has no shapes" } }

  // 1. Lines are left out.
  thick = without_lines(drawing.shapes, drawing.page, width)
  switches.check(drawing.choices, thick)
  objections.raise(thick, gone: :lines)

  // 2 and 3. So are the scraps, and then the paper.
  wanted = without_scraps_and_paper(thick, drawing.page, width)
  objections.raise(wanted, gone: :lines_scraps_and_paper)

  // 4. Copies count once. One may reach a little past its original, so the scale is measured again.
  originals = copies.without_copies(wanted, scaling.rough_scale(wanted, width))
  scaled = Scaled.of(originals, width)

  // 5. Overlaps are refused.
  overlaps.check(originals, scaled.scale)
  scaled
}

// How thin a shape is at finished size depends on how wide the picture is. That depends on the
// paper and the scraps, which can only be told once the lines are gone. So the shapes are measured
// against more and more of the picture, since what's thin beside a part of it is thin beside the
// whole. If they're all that thin, only the exactly straight ones go.
fn without_lines(drawn: [Shape], page: Page, width: Length) -> List<Shape> {
  shapes = drawn.filter(shape => not shape.is_straight)
  if shapes.is_empty() { fail BadOutline { message: "its shapes have no area" } }
  if not lines.has_any(shapes, width) { return shapes }

  var thick = lines.thick_beside(first_guess(shapes, width), shapes, width)
  if thick.is_empty() { return shapes }
  thick = lines.thick_beside(without_scraps_and_paper(thick, page, width), thick, width)
  if thick.is_empty() { shapes } else { thick }
}

// Some shapes that are neither scraps nor the paper, whichever turn out to be lines. The paper has
// to come first, but a line may still be ahead of it. So this goes by the thickest shape on the
// page, which is the paper if there is any, since that holds all the others.
fn first_guess(shapes: [Shape], width: Length) -> List<Shape> {
  on_page = on_page_or_all(shapes)
  thickest = on_page.max_by(shape => shape.thickness) else panic("there are shapes")
  paper = Paper.of(thickest, width) else return on_page
  held = shapes.filter(shape => paper.holds(shape.box) and not paper.is_drawn_by(shape))
  if held.is_empty() { on_page } else { on_page_or_all(held) }
}

fn on_page_or_all(shapes: [Shape]) -> List<Shape> {
  found = shapes.filter(shape => shape.is_on_page)
  if found.is_empty() { shapes } else { found }
}

// The paper doesn't count when scraps are looked for, but it's only known to be the paper once
// they're gone. So the first shape on the page is supposed to be, and counts after all if it's not.
fn without_scraps_and_paper(shapes: [Shape], page: Page, width: Length) -> List<Shape> {
  first = shapes.first_where(shape => shape.is_on_page) else shapes[0]
  if Paper.of(first, width) is some(paper) {
    kept = without_scraps(shapes, page, shape => not paper.is_drawn_by(shape))
    if on_paper(kept, width) is some(picture) { return picture }
  }

  kept = without_scraps(shapes, page, _ => true)
  on_paper(kept, width) else kept
}
