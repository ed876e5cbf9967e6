// Finds the shapes that only repeat an earlier one. A copy that lies on its original would be a
// hole in it that leaves nothing.
import ./curves { Bounds, Vector }
import ./obstacles { Obstacle, Obstacles, Square }
import ./shapes { Shape }

// Lengths are at finished size, in hundredths of a millimeter. Two outlines are copies if they're
// everywhere within this of each other.
const copy_distance = 10.0

// How far the straight sides may stray from a curve while it's compared, and while it's only boxed.
const fine_tolerance = 0.02
const rough_tolerance = 2.0

// Copies that are just the limit apart have to be found, in spite of those errors.
const reach = copy_distance + 2.0 * fine_tolerance
const box_reach = copy_distance + 2.0 * rough_tolerance

// A copy of a copy is left out too. `scale` brings the shapes to their finished size.
pub fn without_copies(shapes: [Shape], scale: F64) -> List<Shape> {
  boxes = shapes.map(shape => Bounds.of(cut(shape, scale, rough_tolerance)))
  by_left = List.filled_by(shapes.size, at => at).sorted_by(at => boxes[at].low.x)
  var loops = Map<Int, Loop>(), originals = List<Shape>()
  for at, box in boxes {
    start = by_left.partition_point(other => boxes[other].low.x < box.low.x - box_reach)
    end = by_left.partition_point(other => boxes[other].low.x <= box.low.x + box_reach)
    is_copy = by_left[start..end].any(other => {
      if other >= at or not are_close(box, boxes[other]) { return false }
      for one in [at, other] {
        _ = loops.get_or_insert_by(one, () => Loop.of(shapes[one], scale))
      }

      loops[at].is_copy_of(loops[other])
    })

    if not is_copy { originals.push(shapes[at]) }
  }

  originals
}

pub fn are_copies(a: Shape, b: Shape, scale: F64) -> Bool {
  Loop.of(a, scale).is_copy_of(Loop.of(b, scale))
}

fn cut(shape: Shape, scale: F64, tolerance: F64) -> List<Vector> {
  curves.corners_within(shape.contour, tolerance / scale).map(corner => corner * scale)
}

fn are_close(a: Bounds, b: Bounds) -> Bool {
  a.grown(box_reach).holds(b) and b.grown(box_reach).holds(a)
}

// `tree` has the same sides, for finding those near a point.
type Loop { sides: List<Obstacle>, tree: Obstacles }

fn Loop.of(shape: Shape, scale: F64) -> Loop {
  corners = cut(shape, scale, fine_tolerance)
  sides = obstacles.sides_of(corners)
  var tree = Obstacles.new(Square.around(Bounds.of(corners)))
  for side in sides { tree.add(side) }
  Loop { sides, tree }
}

fn Loop.is_copy_of(self, other: Loop) -> Bool {
  @sides.all(side => other.is_near_all_of(side)) and other.sides.all(side => @is_near_all_of(side))
}

// Halves the piece until one side is near both of its ends, and so near all of it.
fn Loop.is_near_all_of(self, piece: Obstacle) -> Bool {
  middle = piece.from.mix(piece.to, 0.5)
  near = @tree.meeting(Bounds.of([middle]).grown(reach))
    .filter(side => side.seen_from(middle).distance <= reach)
  if near.is_empty() { return false }

  is_settled = (piece.to - piece.from).length() < fine_tolerance or near.any(side => {
    max(side.seen_from(piece.from).distance, side.seen_from(piece.to).distance) <= reach
  })

  is_settled
    or (@is_near_all_of(Obstacle { ..piece, to: middle })
      and @is_near_all_of(Obstacle { ..piece, from: middle }))
}
