// Fills the largest remaining gap, again and again.
//
// The room at two points differs by no more than the distance between them. So the room at the
// center of a square puts a bound on the room anywhere in it, and splitting the square with the
// highest bound closes in on the largest gap. New buttons only take room away, so the bounds stay
// true, and one queue of squares serves for the whole job.
import ./board { Board, only_adds, room_for }
import ./curves { Vector }
import ./geometry { Length }
import ./near_sizes { NearSizes }
import ./obstacles { Nearest, Obstacles, Square }
import ./plan { Stage }

// A gap is measured to within this fraction of its size.
const precision = 0.01

// A button is moved to the side of its gap if the gap is less than this many times its size.
const snug_ratio = 3.0

data Cell { square: Square, bound: F64 }

fn is_roomier(a: Cell, b: Cell) -> Bool { a.bound > b.bound }

data Gap { middle: Vector, room: F64 }

// Where the centers of buttons may go: in one of `discs`, and in none of `except`.
pub type Region = everywhere | within(discs: Obstacles, except: Obstacles)

// Whether the region may come within `reach` of the point.
fn Region.is_near(self, point: Vector, reach: F64) -> Bool {
  :within(discs, except) = self else return true
  discs.nearest(point, reach) is not none and except.nearest(point, -reach) is none
}

pub fn Region.has(self, point: Vector) -> Bool { @is_near(point, 0.0) }

// Goes on until no button that's left fits anywhere in the region.
pub fn fill(edit board: Board, stage: Stage, region: Region = :everywhere) {
  claim only_adds(old board.spots, board.spots, stage)

  // It stops only when a search of this region, on the board as it's left, has found no gap.
  claim last next_gap(_, searched, within) returned none
    and identical(searched, board)
    and identical(within, region)

  var queue = whole_board(board)
  while next_gap(edit queue, board, region) is some(gap) {
    diameter = size_for(board, gap)
    board.place(settle(board, gap, diameter, region), diameter, stage)
  }
}

// The largest size that fits, unless one that's nearly as large has colors that the neighbors lack.
fn size_for(board: Board, gap: Gap) -> Length {
  largest = board.largest_left(gap.room) else panic("a gap fits the smallest button")
  near = NearSizes.of(board, largest).up_to(largest)
  if near.has_choice() { near.for_gap(board, gap.middle, gap.room) } else { largest }
}

// The width of the largest gap, or none if no button fits.
pub fn widest(board: Board) -> F64? {
  var queue = whole_board(board)
  (try next_gap(edit queue, board, :everywhere)).room * 2.0
}

// Whether a button of this size would fit in the region, even if none is left.
pub fn has_room(board: Board, region: Region, diameter: Length) -> Bool {
  var queue = whole_board(board)
  next_gap_for(diameter, edit queue, board, region) is not none
}

fn whole_board(board: Board) -> Heap<Cell> {
  Heap.of([Cell { square: board.square, bound: F64.infinity() }], is_roomier)
}

fn next_gap(edit queue: Heap<Cell>, board: Board, region: Region) -> Gap? {
  next_gap_for(try board.smallest_left(), edit queue, board, region)
}

fn next_gap_for(diameter: Length, edit queue: Heap<Cell>, board: Board, region: Region) -> Gap? {
  needed = room_for(diameter)
  loop {
    square = (try queue.pop(is_roomier)).square
    reach = square.half * 2.0.sqrt()
    if not region.is_near(square.center, reach) { continue }
    room = signed_room(board, square.center)
    bound = room + reach
    if bound < needed { continue }

    if queue.peek() is some(next) and next.bound > bound {
      queue.push(Cell { square, bound }, is_roomier)
    } else if reach > bound * precision {
      for quarter in square.quarters() { queue.push(Cell { square: quarter, bound }, is_roomier) }
    } else if room >= needed and region.has(square.center) {
      queue.push(Cell { square, bound }, is_roomier)
      return Gap { middle: square.center, room }
    }
  }
}

// The room at a point, which is negative outside the silhouette.
fn signed_room(board: Board, point: Vector) -> F64 {
  if board.walls.surround(point) { board.room_at(point) } else { -board.walls.distance(point) }
}

// In wide open space a button stays in the middle, which scatters the large ones over the picture.
// In a tighter gap it moves to where it touches two buttons and comes closest to a third, which
// leaves the rest of the gap in one piece.
fn settle(board: Board, gap: Gap, diameter: Length, region: Region) -> Vector {
  Gap { middle, room } = gap
  needed = room_for(diameter)
  if room > needed * snug_ratio { return middle }

  neighbors = board.buttons.all_within(middle, room + needed)
  var best = middle, least_slack = F64.infinity()
  for i, a in neighbors {
    for j, b in neighbors {
      if i == j { continue }
      center = touching(a, b, needed) else continue
      if (center - middle).length() > room { continue }
      var slack = room * 2.0
      for k, c in neighbors {
        if k != i and k != j {
          slack = min(slack, (center - c.core).length() - c.radius - needed)
        }
      }

      if -0.01 < slack < least_slack and board.fits(center, diameter) and region.has(center) {
        best = center
        least_slack = slack
      }
    }
  }

  best
}

// The point that's `distance` from both discs, on one side. Swapping the discs gives the other.
fn touching(a: Nearest, b: Nearest, distance: F64) -> Vector? {
  span = b.core - a.core
  (from_a, from_b) = (a.radius + distance, b.radius + distance)
  along = 0.5 + (from_a * from_a - from_b * from_b) / (2.0 * span.length_squared())
  across_squared = from_a * from_a / span.length_squared() - along * along
  if across_squared < 0.0 { return none }
  a.core + span * along + span.perpendicular() * across_squared.sqrt()
}
