// Refuses two shapes that share some area, where neither holds the other.
import ./areas { Area }
import ./curves { Bounds, Vector }
import ./obstacles { Obstacle, Square }
import ./shapes { BadOutline, Element, Shape, least_crossing }

// How far the straight sides may stray from a curve, in hundredths of a millimeter. It's finer than
// the silhouette's, so that it hardly adds to a crossing.
const curve_tolerance = 0.25

// A square of the page is split while more shapes than this pass through it, but only so often.
const few_shapes = 4
const most_splits = 10

// The refusal names the first such pair. `scale` brings the shapes to their finished size.
pub fn check(shapes: [Shape], scale: F64) {
  if shapes.size == 1 { return }
  loops = shapes.map(shape => shape.corners_at(scale, curve_tolerance))

  // A crossing of just the limit has to be found, in spite of rounding.
  depth = least_crossing - 0.03
  var areas = Map<Int, Area>()
  for (first, second) in neighbors(loops) {
    if shapes[first].may_overlap(shapes[second]) { continue }
    for at in [first, second] { _ = areas.get_or_insert_by(at, () => Area.of(loops[at])) }
    if overlap(areas[first], areas[second], depth) {
      fail refusal_of(shapes[first].element, shapes[second].element)
    }
  }
}

fn refusal_of(first: Element, second: Element) -> BadOutline {
  both = if first == second {
    "two loops of a {first.name}"
  } else {
    "a {first.name} and a {second.name}"
  }

  BadOutline { message: "{both} overlap, so merge or subtract them first" }
}

// It's quickest to start from the smaller, which is usually a hole.
fn overlap(a: Area, b: Area, depth: F64) -> Bool {
  if a.box.size().length() > b.box.size().length() { return overlap(b, a, depth) }
  a.shares_with(b, depth) and not b.holds(a, depth) and not a.holds(b, depth)
}

data Side { owner: Int, segment: Obstacle }

// Two loops can only overlap if their sides meet. This lists every such pair in order, and some
// that are only near each other.
fn neighbors(loops: [List<Vector>]) -> List<(Int, Int)> {
  var sides = List<Side>(), groups = Set<List<Int>>(), pairs = Set<(Int, Int)>()
  for owner, corners in loops {
    for segment in obstacles.sides_of(corners) { sides.push(Side { owner, segment }) }
  }

  gather(sides, Square.around(Bounds.of(loops.flatten())), most_splits, edit groups)
  boxes = loops.map(corners => Bounds.of(corners))
  for group in groups {
    for at, first in group {
      for second in group[at + 1..] {
        if boxes[first].meets(boxes[second]) { pairs.add((first, second)) }
      }
    }
  }

  pairs.keys().sorted()
}

// Adds a list of the loops that pass through each part of the square.
fn gather(sides: [Side], square: Square, splits_left: Int, edit groups: Set<List<Int>>) {
  var owners = sides.map(side => side.owner)
  owners.dedup()
  if owners.size <= few_shapes or splits_left == 0 {
    groups.add(owners)
    return
  }

  for quarter in square.quarters() {
    reach = quarter.half * 1.42  // Just past its corners.
    near = sides.filter(side => side.segment.seen_from(quarter.center).distance <= reach)
    gather(near, quarter, splits_left - 1, edit groups)
  }
}
