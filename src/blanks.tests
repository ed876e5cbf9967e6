import ./geometry { Point }
import ./plan { Plan }
import ./printed { PrintedPage, pages_of }
import ./samples { plan_of, point }

fn left_out_of(plan: Plan) -> List<Int> {
  grid = sheets.cut(plan, :a4) catch refusal { panic("{refusal}") }
  to_leave_out(grid, counting.lists(plan, grid), marks.place(plan, grid))
}

// It takes an upright A4 sheet for each character, and those that are `#` get a button.
fn plan_like(rows: [Str]) -> Plan {
  var buttons = List<(Point, Int)>()
  for row, cells in rows {
    for column, cell in cells.bytes {
      if cell == '#' {
        buttons.push((point(175 * column + 90, 247 * row + 130), 10_00))
      }
    }
  }

  plan_of((175 * rows[0].size + 15) * 100, (247 * rows.size + 15) * 100, buttons)
}

// Each picture has `#` for a sheet with a button, `.` for one that's left out, and `o` for a blank
// one that's saved.
fn check_picture(picture: Str) {
  left_out = left_out_of(plan_like(picture.words().list()))
  cells = picture.replace(" ", "")
  expect left_out == List.filled_by(cells.size, at => at).filter(at => cells[at] == '.')
}

test "blank sheets are left out, at the edge or in the middle" {
  check_picture(each("#", "##", "#.", ".#", "##. ###", "### #.# ###", "..# ..# ###", "... .#. ..."))
}

test "sheets that meet at a corner are joined there, and need no blank one" {
  check_picture(each("#. .#", ".# #.", ".#. #.# .#."))
}

test "if no button fits, nothing is left out" { check_picture(each("o", "oo", "ooo ooo")) }

test "blank sheets are kept where the rest can't be joined without them, by a short way" {
  check_picture(
    each(
      "#o#",
      "# o o #",
      ".#oo#.",
      "#o# ...",
      "..... #ooo# ..... .....",
      "#... .o.. ..o. ...#",
      "#.# .o. #.#",
    )
  )
}

test "the end of a row isn't joined to the start of the next" {
  expect left_out_of(plan_like(["..#", "#.."])).size == 3
}

test "a wide overlap can join the sheets on either side of a blank one" {
  // The first and the third window share 10 mm, which has room for marks, or else 2 mm.
  (width, diameter, expected) = each((370, 100, List.filled(1, 1)), (378, 96, List<Int>()))
  buttons = [(point(60, 130), diameter * 100), (point(310, 130), diameter * 100)]
  expect left_out_of(plan_of(width * 100, 262_00, buttons)) == expected
}

// Lays the sheets together one at a time, by the marks that are printed on them.
fn can_be_laid_together(pages: [PrintedPage]) -> Bool {
  var laid = pages[..1].map(page => page.whole_marks())
  var loose = pages[1..].map(page => page.whole_marks())
  while loose.find_where(marks => laid.any(other => marks.count(mark => other.has(mark)) >= 2))
      is some(at) {
    laid.push(loose.remove(at))
  }

  loose.is_empty()
}

type Side = Int where 1 <= it <= 7
type Cell = Int where 0 <= it <= 48
type Cells = List<Cell> where 1 <= it.size <= 6
type Diameter = Int where 10 <= it <= 100

test "the saved sheets have every button, can be laid together, and have no blank one to spare" (
  across: Side,
  down: Side,
  cells: Cells,
  diameter: Diameter,
) {
  set_time_limit(120s)
  centers = cells.map(cell => (cell % 7 % across, cell / 7 % down))
  buttons = Set.of(centers).map(((x, y)) => (point(110 * x + 55, 110 * y + 55), diameter * 100))
  plan = plan_of(across * 110_00, down * 110_00, buttons)
  pages = pages_of(plan, left_out: left_out_of(plan))
  saved = pages.filter(page => not page.window.is_empty())
  expect can_be_laid_together(saved)

  // A sheet is blank if all that it shows whole is whole on an earlier one.
  var seen = Set<Text>()
  for at, page in saved {
    whole = page.faces.filter(face => page.window_box().holds(face.box()))
    if whole.filter(face => seen.add(face.writing[0].text)).is_empty() {
      expect not can_be_laid_together(saved[..at] + saved[at + 1..])
    }
  }

  expect seen.size == buttons.size
}
