import ./samples { plan_of }

// A plan of this size, with one button of the diameter in its middle, if it's given.
fn plan_for(width: Int, height: Int, diameter: Int? = none) -> Plan {
  center = Point { x: width / 2, y: height / 2 }
  plan_of(width, height, if diameter is some(given) { [(center, given)] } else { [] })
}

fn summary(plan: Plan, size: SheetSize) -> Text {
  grid = cut(plan, size) catch refusal { return "{refusal.name}" }
  "{grid.across.count} by {grid.down.count}, {grid.way.name}, {grid.across.overlap / mm}"
}

test "a picture that's a hair over a window needs another" {
  (size, width, height, way) = each(
    (SheetSize.a4, 190_00, 262_00, "upright"),
    (SheetSize.a4, 277_00, 175_00, "sideways"),
    (SheetSize.letter, 195_00, 244_00, "upright"),
    (SheetSize.letter, 259_00, 180_00, "sideways"),
  )
  expect summary(plan_for(width, height), size) == "1 by 1, {way}, 15"
  expect cut(plan_for(width + 1, height), size).count() == 2
  expect cut(plan_for(width, height + 1), size).count() == 2
}

test "the overlap is the largest used diameter, rounded up, from 15 to 100 mm" {
  (diameter, expected) = each(
    (7_00, "1 by 1, upright, 15"),
    (15_00, "1 by 1, upright, 15"),
    (15_01, "1 by 1, upright, 16"),
    (100_00, "1 by 1, upright, 100"),
    (100_01, "overlap_too_wide"),
  )
  expect summary(plan_for(150_00, 150_00, diameter), :a4) == expected
}

test "200 sheets are the most, and a wide overlap is the first refusal" {
  longest = 277_00 + 199 * 262_00
  expect summary(plan_for(longest, 100_00), :a4) == "200 by 1, sideways, 15"
  expect summary(plan_for(longest + 1, 100_00), :a4) == "too_many_sheets"
  expect summary(plan_for(geometry.max_length, geometry.max_length, 101_00), :a4)
    == "overlap_too_wide"
}

fn count_by_laying(length: Int, window: Int, overlap: Int) -> Int {
  var count = 1, end = window * 100
  while end < length { (count, end) = (count + 1, end + (window - overlap) * 100) }
  count
}

type Side = Int where 100_00 <= it <= 3000_00
type Diameter = Int where 1 <= it <= 100_00

test "the sheets are those that laying them out one by one needs" (
  width: Side,
  height: Side,
  diameter: Diameter,
  size: SheetSize,
) {
  overlap = max(15, (diameter + 99) / 100)
  windows = if size == :a4 { [(190, 262), (277, 175)] } else { [(195, 244), (259, 180)] }
  counts = windows.map(((across, down)) => {
    (count_by_laying(width, across, overlap), count_by_laying(height, down, overlap))
  })

  is_upright = counts[0].0 * counts[0].1 <= counts[1].0 * counts[1].1
  (columns, rows) = counts[if is_upright { 0 } else { 1 }]
  way = if is_upright { "upright" } else { "sideways" }
  expect summary(plan_for(width, height, diameter), size)
    == if columns * rows > 200 {
      "too_many_sheets"
    } else {
      "{columns} by {rows}, {way}, {overlap}"
    }
}
