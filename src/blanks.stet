// Chooses the sheets that --skip-blank leaves out. A sheet is given by its position in reading
// order.
import graph { Graph }
import ./counting { SheetList }
import ./marks { Mark }
import ./plan { Plan }
import ./sheet_page
import ./sheets { Grid }

// It's every blank sheet, except those that the others can't be laid together without.
pub fn to_leave_out(grid: Grid, lists: [SheetList], marks: [Mark]) -> List<Int> {
  // Only sheets with empty lists are left out, in rising order.
  claim every sheet in result { 0 <= sheet < lists.size and lists[sheet].total() == 0 }
  claim every at in 1..result.size { result[at - 1] < result[at] }

  // If no button fits, nothing is.
  claim if lists.all(list => list.total() == 0) { result.is_empty() }

  every_sheet = List.filled_by(lists.size, sheet => sheet)
  homes = every_sheet.filter(sheet => lists[sheet].total() > 0)
  blank = every_sheet.filter(sheet => lists[sheet].total() == 0)
  first_home = homes.first() else return []
  joins = joins_of(grid, marks)

  // Those that join the fewest sheets with buttons go first, and then the farthest from any, so
  // that a gap is bridged where it's short.
  in_turn = blank.sorted_by(sheet => {
    joined = joins.successors(sheet).count(other => homes.has(other))
    (joined, -squared_distance(grid, sheet, homes))
  })

  var is_saved = List.filled(lists.size, true)
  for sheet in in_turn {
    // allow(slow-guard): the list that it checks has one sheet.
    is_joined = joins.reached_along([first_home], (_, next) => is_saved[next] and next != sheet)
    is_saved[sheet] = not homes.all(home => is_joined[home])
  }

  blank.filter(sheet => not is_saved[sheet])
}

// No button loses its sheet: the first that shows it whole is always saved.
pub fn keeps_every_button(plan: Plan, grid: Grid, marks: [Mark]) -> ProofOnly<Bool> {
  claim result

  left_out = to_leave_out(grid, counting.lists(plan, grid), marks)
  proof_only(
    every sheet in left_out {
      every button in plan.buttons { not counting.belongs_to(grid, sheet, button.disc) }
    }
  )
}

// Two marks that are whole on both sheets fix where one lies on the other.
fn joins_of(grid: Grid, marks: [Mark]) -> Graph {
  windows = List.filled_by(grid.count(), sheet => sheet_page.box_of(grid.window(sheet)))
  Graph.of(windows, (edges, window) => {
    whole = marks.filter(mark => window.holds(mark.box()))
    for sheet, other in windows {
      if whole.count(mark => other.holds(mark.box())) >= 2 { edges.add(sheet) }
    }
  })
}

// To the nearest of the others.
fn squared_distance(grid: Grid, sheet: Int, others: [Int]) -> Int {
  from = grid.window(sheet)
  distances = others.map(other => {
    to = grid.window(other)
    (to.left - from.left).pow(2) + (to.top - from.top).pow(2)
  })

  distances.min() else panic("some sheet has buttons")
}
