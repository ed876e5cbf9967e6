// Cuts the picture into sheets for a home printer. Lengths are in hundredths of a millimeter.
import ./geometry { Coordinate, Point, mm }
import ./plan { Button, Plan }

const least_overlap = 15 * mm
pub const max_overlap = 100 * mm
pub const max_sheets = 200

pub table SheetSize | title: Str | short_side: Int | long_side: Int {
  a4                | "A4"       | 21_000          | 29_700
  letter            | "Letter"   | 21_590          | 27_940
}

pub type Way = upright | sideways

// How much of the picture a sheet shows, across and down, in millimeters.
table window_mm(size: SheetSize, way: Way) -> (Int, Int) {
  :a4     | :upright  => (190, 262)
  :a4     | :sideways => (277, 175)
  :letter | :upright  => (195, 244)
  :letter | :sideways => (259, 180)
}

type Overlap = Int where least_overlap <= it <= max_overlap
type WindowSide = Int where max_overlap < it <= 297 * mm
type Count = Int where 1 <= it <= geometry.max_length

// A line of windows, across the picture or down it. The first starts at 0.
pub data Run { window: WindowSide, overlap: Overlap, count: Count }

pub fn Run.start(self, at: Int) -> Int { at * (@window - @overlap) }

pub fn Run.end(self, at: Int) -> Int { @start(at) + @window }

// This many windows, each laid over the one before, are at least so long.
spec fn reaches(count: Int, window: Int, overlap: Int, length: Int) -> Bool {
  count * window - (count - 1) * overlap >= length
}

spec fn is_fewest(run: Run, length: Int) -> Bool {
  reaches(run.count, run.window, run.overlap, length)
    and every fewer in 1..run.count { not reaches(fewer, run.window, run.overlap, length) }
}

fn Run.covering(length: Coordinate, window: WindowSide, overlap: Overlap) -> Run {
  claim result.window == window and result.overlap == overlap and is_fewest(result, length)

  count = if length <= window { 1 } else { 1 + (length - window).ceil_div(window - overlap) }
  Run { window, overlap, count }
}

// A sheet's number is its position in reading order, plus one.
pub data Grid { size: SheetSize, way: Way, across: Run, down: Run }

pub fn Grid.count(self) -> Int { @across.count * @down.count }

pub fn Grid.summary(self) -> Text {
  "{@across.count} across, {@down.count} down, {@size.title} {@way.name}, overlap {@across.overlap / mm} mm"
}

// The part of the picture that a sheet shows.
pub data Window { left: Int, top: Int, right: Int, bottom: Int }

pub fn Grid.window(self, sheet: Int) -> Window {
  (column, row) = (sheet % @across.count, sheet / @across.count)
  Window {
    left: @across.start(column),
    top: @down.start(row),
    right: @across.end(column),
    bottom: @down.end(row),
  }
}

// The sheets cover everything from 0, 0 to the `corner`.
fn Grid.covering(corner: Point, size: SheetSize, way: Way, overlap: Overlap) -> Grid {
  (width, height) = window_mm(size, way)
  Grid {
    size,
    way,
    across: Run.covering(corner.x, width * mm, overlap),
    down: Run.covering(corner.y, height * mm, overlap),
  }
}

fn overlap_for(buttons: [Button]) -> Int {
  claim result % mm == 0 and result >= 1500
  claim every button in buttons { button.disc.diameter <= result }
  claim result == 1500 or any button in buttons { button.disc.diameter > result - mm }

  largest = buttons.map(button => button.disc.diameter).max() else return least_overlap
  max(Int(largest).round_up(mm), least_overlap)
}

pub type Refusal = overlap_too_wide | too_many_sheets

pub fn cut(plan: Plan, size: SheetSize) -> Grid {
  // It's refused just when a button is over 100 mm, or both ways need over 200 sheets.
  claim fails
    == ((any button in plan.buttons { button.disc.diameter > 10_000 }) or every way: Way {
      Grid.covering(plan.shape.far_corner(), size, way, overlap_for(plan.buttons)).count() > 200
    })

  // The windows overlap as they should, and no fewer would cover the silhouette.
  claim if succeeds {
    result.size == size
      and result.across.overlap == overlap_for(plan.buttons)
      and result.down.overlap == result.across.overlap
      and result.across.window == window_mm(size, result.way).0 * mm
      and result.down.window == window_mm(size, result.way).1 * mm
      and is_fewest(result.across, plan.shape.far_corner().x)
      and is_fewest(result.down, plan.shape.far_corner().y)
  }

  // The other way needs more sheets, or as many if this one is upright.
  claim if succeeds {
    other_way: Way = if result.way == :upright { :sideways } else { :upright }
    other = Grid.covering(plan.shape.far_corner(), size, other_way, result.across.overlap)
    result.count() < other.count() or (result.count() == other.count() and result.way == :upright)
  }

  overlap = Overlap.of(overlap_for(plan.buttons)) else fail Refusal.overlap_too_wide
  corner = plan.shape.far_corner()
  upright = Grid.covering(corner, size, :upright, overlap)
  sideways = Grid.covering(corner, size, :sideways, overlap)
  grid = if sideways.count() < upright.count() { sideways } else { upright }
  if grid.count() > max_sheets { fail Refusal.too_many_sheets }
  grid
}
