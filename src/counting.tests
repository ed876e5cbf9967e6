import ./geometry { Point }
import ./samples { mixed_plan, plan_of }

fn totals(plan: Plan) -> List<Int> { lists(plan, sheets.cut(plan, :a4)).map(list => list.total()) }

test "a button that touches the first window's edge belongs to it, and one a hair over doesn't" {
  // The first of the four windows ends at 190 and 262 mm.
  (x, y, diameter, expected) = each(
    (185_00, 257_00, 10_00, [1, 0, 0, 0]),
    (185_01, 257_00, 10_00, [0, 1, 0, 0]),
    (185_00, 257_01, 10_00, [0, 0, 1, 0]),
    (185_00, 257_00, 10_01, [0, 0, 0, 1]),
    (182_51, 254_51, 15_00, [0, 0, 0, 1]),
    (182_51, 254_51, 14_99, [0, 0, 0, 1]),
    (360_00, 504_00, 10_00, [0, 0, 0, 1]),
    (5_00, 5_00, 10_00, [1, 0, 0, 0]),
  )
  expect totals(plan_of(365_00, 509_00, [(Point { x, y }, diameter)])) == expected
}

test "a button that three sheets show whole belongs to the first" {
  // With an overlap of 100 mm, windows start at 0, 90 and 180 mm.
  plan = plan_of(370_00, 262_00, [(samples.point(185, 9), 8_00), (samples.point(310, 60), 100_00)])
  expect totals(plan) == [1, 0, 1]
}

test "a whole plan's lists are what looking through the sheets in order gives" (
  seed: u32,
  size: sheets.SheetSize,
) {
  set_time_limit(120s)
  plan = mixed_plan(seed, 300)
  grid = sheets.cut(plan, size)
  var expected = List<SheetList>(), seen = Set<Int>()
  for row in 0..grid.down.count {
    for column in 0..grid.across.count {
      var numbers = List.filled(plan.stock.size, List<Int>())
      for at, button in plan.buttons {
        (center, radius) = (button.disc.center.vector(), F64(button.disc.diameter) / 2.0)
        is_whole = F64(grid.across.start(column)) <= center.x - radius
          and center.x + radius <= F64(grid.across.end(column))
          and F64(grid.down.start(row)) <= center.y - radius
          and center.y + radius <= F64(grid.down.end(row))
        if is_whole and seen.add(at) { numbers[button.kind].push(at + 1) }
      }

      expected.push(SheetList { numbers })
    }
  }

  expect lists(plan, grid) == expected and seen.size == plan.buttons.size
}
