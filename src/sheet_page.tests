import ./printed { numbers_of, pages_of }
import ./samples { mixed_plan, plan_of }
import ./sheets { SheetSize }
import ./silhouette { Silhouette }

test "a sheet shows each button in its window as the plan does, and adds its diameter" (
  seed: u32,
  size: SheetSize,
) {
  set_time_limit(120s)
  plan = mixed_plan(seed, 300)
  var whole = Set<Int>()
  for page in pages_of(plan, size) {
    [left, top, width, height] = page.window else continue
    var shown = Set<Int>()
    for face in page.faces {
      [number, diameter] = face.writing else panic("a button has two figures")
      at = (number.text.to_int() else panic("it's a number")) - 1
      button = plan.buttons[at]
      center = button.disc.center.vector() / 100.0
      expect shown.add(at) and (face.x, face.y) == (center.x, center.y)
      expect face.radius * 2.0 == F64(button.disc.diameter) / 100.0
      expect face.paint == plan.stock[button.kind].paint.text()
      expect diameter.text == "{face.radius * 2.0}" and diameter.size < number.size
    }

    for at, button in plan.buttons {
      (center, radius) = (button.disc.center.vector() / 100.0, F64(button.disc.diameter) / 200.0)
      depth = min(
        min(center.x - left, left + width - center.x),
        min(center.y - top, top + height - center.y),
      )
      if depth > 0.001 - radius { expect shown.has(at) }
      if depth > radius - 0.001 { whole.add(at) }
    }
  }

  expect whole.size == plan.buttons.size
}

test "sheets are in reading order, and name their neighbors below the window" {
  pages = pages_of(plan_of(530_00, 500_00, []))[..6]
  expect pages.map(page => "{page.window} {page.texts()[..2].join(". ")}") == [
    "[0, 0, 190, 262] Sheet 1 of 6. Right: sheet 2. Below: sheet 4.",
    "[175, 0, 190, 262] Sheet 2 of 6. Left: sheet 1. Right: sheet 3. Below: sheet 5.",
    "[350, 0, 190, 262] Sheet 3 of 6. Left: sheet 2. Below: sheet 6.",
    "[0, 247, 190, 262] Sheet 4 of 6. Right: sheet 5. Above: sheet 1.",
    "[175, 247, 190, 262] Sheet 5 of 6. Left: sheet 4. Right: sheet 6. Above: sheet 2.",
    "[350, 247, 190, 262] Sheet 6 of 6. Left: sheet 5. Above: sheet 3.",
  ]
  for page in pages {
    expect page.writing.all(writing => 262.0 < writing.y - writing.size and writing.y < 276.0)
    expect page.of_class("ruler")[0].get("d") == "M1 273v2h100v-2"
  }
}

test "a sheet that's left out has no page, and isn't named as a neighbor" {
  pages = pages_of(plan_of(530_00, 750_00, []), left_out: [2, 4])
    .filter(page => not page.window.is_empty())
  expect pages.map(page => "{page.window[..2]} {page.texts()[..2].join(". ")}") == [
    "[0, 0] Sheet 1 of 9. Right: sheet 2. Below: sheet 4.",
    "[175, 0] Sheet 2 of 9. Left: sheet 1.",
    "[0, 247] Sheet 4 of 9. Above: sheet 1. Below: sheet 7.",
    "[350, 247] Sheet 6 of 9. Below: sheet 9.",
    "[0, 494] Sheet 7 of 9. Right: sheet 8. Above: sheet 4.",
    "[175, 494] Sheet 8 of 9. Left: sheet 7. Right: sheet 9.",
    "[350, 494] Sheet 9 of 9. Left: sheet 8. Above: sheet 6.",
  ]
}

test "a page is as large as its paper, and its window is at true size" {
  (size, width, height, paper_width, paper_height) = each(
    (SheetSize.a4, 190, 262, 210.0, 297.0),
    (SheetSize.a4, 277, 175, 297.0, 210.0),
    (SheetSize.letter, 195, 244, 215.9, 279.4),
    (SheetSize.letter, 259, 180, 279.4, 215.9),
  )
  pages = pages_of(plan_of(width * mm, height * mm, []), size)
  for page in pages {
    root = page.tags[0]
    expect root.get("width") == "{paper_width}mm" and root.get("height") == "{paper_height}mm"
    expect numbers_of(root, "viewbox") == [-10.0, -10.0, paper_width, paper_height]
  }

  window = pages[0].of_class("window")[0]
  expect window.get("width") == "{width}" and window.get("height") == "{height}"
  expect pages[0].window == [0.0, 0.0, F64(width), F64(height)]

  // No button fits, and the outline is still there.
  expect pages[0].of_class("outline")[0].get("d")
    == "M0 0L{width} 0L{width} {height}L0 {height}L0 0"
}

type Place = Int where 0 <= it <= 12
type Corners = List<(Place, Place)> where it.size <= 12
type Loops = List<Corners> where it.size <= 3

test "an outline looks the same in the window, once its corners outside are cut" (loops: Loops) {
  edges =
    Silhouette.of_loops(loops.map(corners => corners.map(((x, y)) => samples.point(x, y)))).edges
  kept = edges_for(Window { left: 4_00, top: 4_00, right: 8_00, bottom: 8_00 }, edges)
  for x in 4_00..=8_00 by 50 {
    for y in 4_00..=8_00 by 50 {
      disc = Disc { center: Point { x, y }, diameter: 80 }
      expect kept.filter(edge => disc.crosses(edge)) == edges.filter(edge => disc.crosses(edge))
      expect kept.count(edge => edge.is_right_of(disc.center)) % 2
        == edges.count(edge => edge.is_right_of(disc.center)) % 2
    }
  }

  // Each stroke of the path still ends where it began.
  for stroke in svg_parts.path_of(kept).split('M').filter(part => not part.is_empty()) {
    expect stroke.cut('L').0 == stroke.cut_last('L').1
  }
}

test "a sheet doesn't carry the parts of the outline that are far from it" {
  hare = samples.hare(1000).edges
  expect edges_for(Window { left: 0, top: 0, right: 190_00, bottom: 262_00 }, hare).size * 10
    < hare.size
}
