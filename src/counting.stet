// Says which sheet each button is counted out on. A sheet is given by its position in reading
// order.
import ./geometry { Coordinate, Disc, Length }
import ./plan { Plan }
import ./sheets { Grid, Run }

// The button may touch the window's edge. Lengths are doubled, since a radius may end in a half.
spec fn is_whole_in(run: Run, at: Int, center: Int, diameter: Int) -> Bool {
  start = at * (run.window - run.overlap)
  2 * start <= 2 * center - diameter and 2 * center + diameter <= 2 * (start + run.window)
}

spec fn shows_whole(grid: Grid, sheet: Int, disc: Disc) -> Bool {
  is_whole_in(grid.across, sheet % grid.across.count, disc.center.x, disc.diameter)
    and is_whole_in(grid.down, sheet / grid.across.count, disc.center.y, disc.diameter)
}

pub spec fn belongs_to(grid: Grid, sheet: Int, disc: Disc) -> Bool {
  shows_whole(grid, sheet, disc)
    and every earlier in 0..sheet { not shows_whole(grid, earlier, disc) }
}

// It's the first window to reach the button's far side. The overlap is as wide as the button, so
// that one shows its near side too.
fn first_window(run: Run, center: Coordinate, diameter: Length) -> Int {
  require diameter <= run.overlap
  require 0 <= 2 * center - diameter, 2 * center + diameter <= 2 * run.end(run.count - 1)
  claim 0 <= result < run.count and is_whole_in(run, result, center, diameter)
  claim every earlier in 0..result { not is_whole_in(run, earlier, center, diameter) }

  far_side = center + (diameter + 1) / 2
  if far_side <= run.window {
    0
  } else {
    (far_side - run.window).ceil_div(run.window - run.overlap)
  }
}

fn home_of(grid: Grid, disc: Disc) -> Int {
  claim 0 <= result < grid.count() and belongs_to(grid, result, disc)

  column = first_window(grid.across, disc.center.x, disc.diameter)
  row = first_window(grid.down, disc.center.y, disc.diameter)
  row * grid.across.count + column
}

// The numbers of one sheet's buttons, for each kind in the plan's `stock`.
pub data SheetList { numbers: List<List<Int>> }

pub fn SheetList.total(self) -> Int { @numbers.sum(listed => listed.size) }

pub fn lists(plan: Plan, grid: Grid) -> List<SheetList> {
  claim result.size == grid.count()
  claim every list in result { list.numbers.size == plan.stock.size }

  // A button is listed under its own kind, on the first sheet that shows it whole, and nowhere
  // else.
  claim every sheet, list in result {
    every kind, listed in list.numbers {
      every at, button in plan.buttons {
        listed.has(at + 1) == (button.kind == kind and belongs_to(grid, sheet, button.disc))
      }
    }
  }

  // No button is left out.
  claim every at, button in plan.buttons {
    any list in result { list.numbers[button.kind].has(at + 1) }
  }

  // For every size and color, the lists add up to what's used.
  claim every kind in 0..plan.stock.size {
    result.sum(list => list.numbers[kind].size) == plan.used(kind)
  }

  grouped(plan, plan.buttons.map(button => home_of(grid, button.disc)), grid.count())
}

// `homes` has each button's sheet.
fn grouped(plan: Plan, homes: [Int], count: Size) -> List<SheetList> {
  require homes.size == plan.buttons.size, every home in homes { 0 <= home < count }
  claim result.size == count and every list in result { list.numbers.size == plan.stock.size }
  claim has_first(result, plan, homes, homes.size)
  claim every kind in 0..plan.stock.size {
    result.sum(list => list.numbers[kind].size) == plan.used(kind)
  }

  var lists = List.filled(count, SheetList { numbers: List.filled(plan.stock.size, List<Int>()) })
  for at, button in plan.buttons {
    invariant lists.size == count and every list in lists { list.numbers.size == plan.stock.size }
    invariant has_first(lists, plan, homes, at)
    invariant every kind in 0..plan.stock.size {
      lists.sum(list => list.numbers[kind].size)
        == plan.buttons[..at].count(each => each.kind == kind)
    }

    lists[homes[at]].numbers[button.kind].push(at + 1)
  }

  lists
}

// The lists have the first `done` buttons, each under its own sheet and kind.
spec fn has_first(lists: [SheetList], plan: Plan, homes: [Int], done: Int) -> Bool {
  every sheet, list in lists {
    every kind, listed in list.numbers {
      every at, button in plan.buttons {
        listed.has(at + 1) == (at < done and button.kind == kind and homes.get(at) == sheet)
      }
    }
  }
}
