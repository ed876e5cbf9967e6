// Compares two loops, which may touch, share sides or cross themselves.
//
// Two loops divide the page into parts, by which of them a point is in. A part counts only if it's
// deep enough: at some point of it, the distances to the two loops add up to a given depth. Where
// one loop crosses the other, that's how far it crosses. Every part lies beside a side of a loop,
// so that's where such points are looked for.
import ./curves { Bounds, Vector }
import ./obstacles { Obstacle, Obstacles, Square }

// Lengths under this fraction of the depth are taken for rounding errors.
const precision = 0.001

// The inside of one loop, by the rule that the silhouette has.
pub type Area { pub readonly box: Bounds, sides: Obstacles }

pub fn Area.of(corners: [Vector]) -> Area {
  box = Bounds.of(corners)
  var sides = Obstacles.new(Square.around(box))
  for side in obstacles.sides_of(corners) { sides.add(side) }
  Area { box, sides }
}

// Whether the point is inside, and at least this far from the loop.
pub fn Area.has(self, point: Vector, depth: F64) -> Bool {
  @sides.surround(point) and @sides.nearest(point, depth) is none
}

pub fn Area.shares_with(self, other: Area, depth: F64) -> Bool {
  Search { inside: self, other, is_in_other: true, depth }.succeeds_in(other.box)
}

pub fn Area.holds(self, other: Area, depth: F64) -> Bool {
  not Search { inside: other, other: self, is_in_other: false, depth }.succeeds_in(other.box)
}

// Whether all of this loop is within `reach` of the other. A piece that's shorter than `shortest`
// is judged by its middle.
pub fn Area.runs_along(self, other: Area, reach: F64, shortest: F64) -> Bool {
  @sides.all(side => other.is_near_all_of(side, reach, shortest))
}

// Halves the piece until one side is near both of its ends, and so near all of it.
fn Area.is_near_all_of(self, piece: Obstacle, reach: F64, shortest: F64) -> Bool {
  middle = piece.from.mix(piece.to, 0.5)
  near = @sides.meeting(Bounds.of([middle]).grown(reach))
    .filter(side => side.seen_from(middle).distance <= reach)
  if near.is_empty() { return false }

  is_settled = (piece.to - piece.from).length() < shortest or near.any(side => {
    max(side.seen_from(piece.from).distance, side.seen_from(piece.to).distance) <= reach
  })

  is_settled
    or (@is_near_all_of(Obstacle { ..piece, to: middle }, reach, shortest)
      and @is_near_all_of(Obstacle { ..piece, from: middle }, reach, shortest))
}

// A search for a deep point that's in one area, and is or isn't in the other.
data Search { inside: read Area, other: read Area, is_in_other: Bool, depth: F64 }

// `box` is one that holds every such point.
fn Search.succeeds_in(self, box: Bounds) -> Bool {
  @succeeds_along(@inside.sides, box, @other.sides)
    or @succeeds_along(@other.sides, @inside.box, @inside.sides)
}

fn Search.succeeds_along(self, sides: Obstacles, box: Bounds, walls: Obstacles) -> Bool {
  sides.meeting(box).any(side => {
    near = walls.meeting(side.bounds().grown(@depth))
    @succeeds_beside(side, (side.to - side.from).length(), near)
  })
}

// Halves a piece of a side until it's clear of the other loop's walls, or runs along one of them.
// Either way, what's beside its middle is what's beside all of it.
fn Search.succeeds_beside(self, piece: Obstacle, length: F64, walls: [Obstacle]) -> Bool {
  across = (piece.to - piece.from).perpendicular().normalize() else return false
  middle = piece.from.mix(piece.to, 0.5)
  near = walls.filter(wall => wall.gap_to(piece) < @depth)
  hair = @depth * precision
  is_settled = near.is_empty() or length < hair or near.any(wall => {
    max(wall.seen_from(piece.from).distance, wall.seen_from(piece.to).distance) < @depth
  })

  if is_settled {
    step = across * if near.is_empty() { hair } else { @depth }
    return @is_found_at(middle + step) or @is_found_at(middle - step)
  }

  @succeeds_beside(Obstacle { ..piece, to: middle }, length / 2.0, near)
    or @succeeds_beside(Obstacle { ..piece, from: middle }, length / 2.0, near)
}

fn Search.is_found_at(self, point: Vector) -> Bool {
  if @other.sides.surround(point) != @is_in_other or not @inside.sides.surround(point) {
    return false
  }

  // A point that's on a loop could have been put on either side of it.
  (first, second) = (@inside.sides.distance(point, @depth), @other.sides.distance(point, @depth))
  min(first, second) > @depth * precision / 2.0 and first + second >= @depth
}
