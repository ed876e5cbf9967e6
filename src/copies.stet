// Finds the shapes that only repeat an earlier one. A copy that lies on its original would be a
// hole in it that leaves nothing.
import ./areas { Area }
import ./curves { Bounds }
import ./shapes { Shape }

// Lengths are at finished size, in hundredths of a millimeter. Two outlines are copies if they're
// everywhere within this of each other.
const copy_distance = 10.0

// How far the straight sides may stray from a curve while it's compared, and while it's only boxed.
const fine_tolerance = 0.02
const rough_tolerance = 2.0

// Copies that are just the limit apart have to be found, in spite of those errors.
const reach = copy_distance + 2.0 * fine_tolerance
const box_reach = copy_distance + 2.0 * rough_tolerance

// A copy of a copy is left out too. `scale` brings the shapes to their finished size.
pub fn without_copies(shapes: [Shape], scale: F64) -> List<Shape> {
  boxes = shapes.map(shape => Bounds.of(shape.corners_at(scale, rough_tolerance)))
  by_left = List.filled_by(shapes.size, at => at).sorted_by(at => boxes[at].low.x)
  var areas = Map<Int, Area>(), originals = List<Shape>()
  for at, box in boxes {
    start = by_left.partition_point(other => boxes[other].low.x < box.low.x - box_reach)
    end = by_left.partition_point(other => boxes[other].low.x <= box.low.x + box_reach)
    is_copy = by_left[start..end].any(other => {
      if other >= at or not are_close(box, boxes[other]) { return false }
      for one in [at, other] {
        _ = areas.get_or_insert_by(one, () => area_of(shapes[one], scale))
      }

      coincide(areas[at], areas[other])
    })

    if not is_copy { originals.push(shapes[at]) }
  }

  originals
}

pub fn are_copies(a: Shape, b: Shape, scale: F64) -> Bool {
  coincide(area_of(a, scale), area_of(b, scale))
}

fn area_of(shape: Shape, scale: F64) -> Area { Area.of(shape.corners_at(scale, fine_tolerance)) }

fn coincide(a: Area, b: Area) -> Bool {
  a.runs_along(b, reach, fine_tolerance) and b.runs_along(a, reach, fine_tolerance)
}

fn are_close(a: Bounds, b: Bounds) -> Bool {
  a.grown(box_reach).holds(b) and b.grown(box_reach).holds(a)
}
