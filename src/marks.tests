import ./geometry { Point }
import ./printed { pages_of }
import ./samples { mixed_plan, plan_of }
import ./sheets { SheetSize }

// Sheets that are side by side, one above the other or corner to corner have to share two marks,
// and no mark may touch another, or any figures. Returns the smallest mark's radius.
fn check_marks(plan: Plan, size: SheetSize) -> F64 {
  grid = sheets.cut(plan, size) catch refusal { panic("{refusal}") }
  pages = pages_of(plan, size)[..grid.count()]
  columns = grid.across.count
  for at, page in pages {
    for before, other in pages[..at] {
      (across, down) = ((at % columns - before % columns).abs(), at / columns - before / columns)
      if across > 1 or down > 1 { continue }
      shared = page.whole_marks().filter(mark => other.window_box().holds(mark.box()))
      expect shared.size >= 2
      expect shared == other.whole_marks().filter(mark => page.window_box().holds(mark.box()))

      // Marks that are close together wouldn't keep a sheet straight.
      expect across == down
        or Bounds.of(shared.map(mark => mark.center)).size().length()
          > F64(if across == 1 { grid.down.window } else { grid.across.window }) / 100.0
            - 2.0 * F64(grid.across.overlap) / 100.0
    }

    for index, mark in page.marks {
      for other in page.marks[..index] {
        expect (mark.center - other.center).length() >= mark.radius + other.radius
      }

      for face in page.faces {
        for line in face.writing {
          // These are the measures of DejaVu Sans, which is a wide font.
          half_width = 0.318 * line.size * F64(line.text.size)
          x = mark.center.x.clamp(face.x - half_width, face.x + half_width)
          y = mark.center.y.clamp(face.y + line.y - 0.76 * line.size, face.y + line.y)
          expect (mark.center - vec2(x, y)).length() >= mark.radius
        }
      }
    }
  }

  pages.flat_map(page => page.marks).map(mark => mark.radius).min_by(radius => radius) else 0.0
}

test "the hare's overlaps have marks that coincide, and hide no figures" (
  seed: u32,
  size: SheetSize,
) {
  set_time_limit(120s)
  expect check_marks(mixed_plan(seed, 300), size) > 0.8
}

// Rows of buttons that touch, all over the square where the first four A4 sheets meet.
fn crowded_corner(diameter: Int, shift: Int) -> Plan {
  var buttons = List<(Point, Int)>()
  for y in 230_00 + shift..280_00 by diameter {
    for x in 160_00 + shift..205_00 by diameter { buttons.push((Point { x, y }, diameter)) }
  }

  plan_of(340_00, 480_00, buttons)
}

type Diameter = Int where 2_00 <= it <= 40_00
type Shift = Int where 0 <= it <= 15_00

test "marks find room among buttons of any size" (diameter: Diameter, shift: Shift) {
  expect check_marks(crowded_corner(diameter, shift), :a4) > min(1.0, F64(diameter) / 800.0)
}

test "there's room beside a button that fills the square where four sheets meet" {
  (x, y, diameter) = each((182_50, 254_50, 15_00), (140_00, 212_00, 100_00))
  expect check_marks(plan_of(360_00, 420_00, [(Point { x, y }, diameter)]), :a4) > 1.5
}

test "a single sheet has no marks" {
  expect pages_of(plan_of(100_00, 100_00, []))[0].marks.is_empty()
}
