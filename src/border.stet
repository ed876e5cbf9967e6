// Places along the outline and the holes, where a button can sit against the wall.
import ./board { Board, only_adds, room_for }
import ./curves { Vector }
import ./geometry { Edge, Length }
import ./near_sizes { NearSizes, Tally }
import ./plan { Stage }
import ./silhouette { Silhouette }

// Stations are this fraction of the smallest button's radius apart, unless that would make more
// than about `max_stations` of them.
const spacing = 0.05
const max_stations = 1_000_000.0

// The angle between stations that fan out around a corner.
const fan_step = 0.04

// A wall that turns inward by more than this angle has a corner there.
const corner_angle = 0.5

// A point of a wall, and the direction from there into the silhouette.
pub data Station { point: Vector, inward: Vector, is_before_corner: Bool = false }

pub fn Station.at_depth(self, depth: F64) -> Vector { @point + @inward * depth }

// The stations are in order along each loop. `loop_ends` has the position after each loop's last.
pub data Border { stations: List<Station> = [], loop_ends: List<Size> = [] }

pub fn Border.new(shape: Silhouette, board: Board) -> Border {
  smallest = board.smallest_left() else return Border {}
  perimeter = shape.edges.sum(edge => span(edge).length())
  step = max(room_for(smallest) * spacing, perimeter / max_stations)

  // A loop may run either way, or cross itself, so try both of its sides.
  var stations = List<Station>(), loop_ends = List<Size>()
  for side in [1.0, -1.0] {
    var loop_start = 0
    for at, edge in shape.edges {
      is_last = edge.to == shape.edges[loop_start].from
      next = shape.edges[if is_last { loop_start } else { at + 1 }]
      if is_last { loop_start = at + 1 }
      for station in along(edge, next, side, step) {
        if board.walls.surround(station.at_depth(0.01)) { stations.push(station) }
      }

      if is_last { loop_ends.push(stations.size) }
    }
  }

  Border { stations, loop_ends }
}

fn span(edge: Edge) -> Vector { edge.to.vector() - edge.from.vector() }

// The stations on one side of an edge, and around its end if the wall turns away there.
fn along(edge: Edge, next: Edge, side: F64, step: F64) -> List<Station> {
  inward = span(edge).perpendicular().normalize_or_zero() * side
  count = steps_in(span(edge).length(), step)
  var stations = List.filled_by(count, i => {
    Station { point: edge.from.vector() + span(edge) * ((F64(i) + 0.5) / F64(count)), inward }
  })

  turn = span(edge).cross(span(next)).atan2(span(edge).dot(span(next)))
  stations[count - 1].is_before_corner = turn * side > corner_angle
  if turn * side < 0.0 {
    fan_count = steps_in(turn.abs(), fan_step)
    for i in 1..fan_count {
      rotation = curves.direction(turn * F64(i) / F64(fan_count))
      stations.push(Station { point: edge.to.vector(), inward: inward.rotate(rotation) })
    }
  }

  stations
}

fn steps_in(amount: F64, step: F64) -> Int {
  (amount / step).ceil().to_int() else panic("the number of stations is limited")
}

// Puts buttons against the wall at this station or beside it, until none that's left fits there.
// `wanted` gives the size to try first, and smaller ones are tried if that doesn't fit.
pub fn Border.occupy(
  self,
  edit board: Board,
  at: Size,
  stage: Stage,
  edit tally: Tally,
  wanted: fn(Board) -> Length,
) {
  claim only_adds(old board.spots, board.spots, stage)
  claim if board.smallest_left() is some(smallest) { seat(board, @stations[at], smallest) is none }

  while board.smallest_left() is some(smallest)
      and seat(board, @stations[at], smallest) is not none {
    (center, diameter) = @best_seat(board, at, max(wanted(board), smallest), edit tally)
      else panic("the smallest size fits here")
    board.place(center, diameter, stage)
  }
}

// The largest size up to `limit` that fits, or a near one that fits too, for its color.
fn Border.best_seat(
  self,
  board: Board,
  at: Size,
  limit: Length,
  edit tally: Tally,
) -> (Vector, Length)? {
  (center, usual) = try @largest_seat(board, at, limit)
  near = NearSizes.of(board, usual)
  if not near.has_choice() { return (center, usual) }

  (_, largest) = try @largest_seat(board, at, near.largest())
  @largest_seat(board, at, near.up_to(largest).for_wall(board, center, edit tally))
}

fn Border.largest_seat(self, board: Board, at: Size, limit: Length) -> (Vector, Length)? {
  for supply in reverse board.supplies {
    if supply.diameter <= limit and @snug_seat(board, at, supply.diameter) is some(center) {
      return (center, supply.diameter)
    }
  }

  none
}

// Slides a button along the wall, by at most its radius, to where it just touches something.
fn Border.snug_seat(self, board: Board, at: Size, diameter: Length) -> Vector? {
  room = room_for(diameter)
  here = seat(board, @stations[at], diameter)
  for direction in [-1, 1] {
    var previous = here, next = at + direction
    while @stations.get(next) is some(station)
        and (station.at_depth(room) - @stations[at].at_depth(room)).length() <= room {
      there = seat(board, station, diameter)
      if (there is none) != (here is none) { return there else previous }
      previous = there
      next += direction
    }
  }

  here
}

// Where the center of a button at this station would be, if it fits.
fn seat(board: Board, station: Station, diameter: Length) -> Vector? {
  room = room_for(diameter)
  var center = station.at_depth(room)

  // On a curve, the next short edge may be a little nearer than this one, so back away from it.
  if board.walls.nearest(center, room) is some(wall) {
    if wall.distance < room * 0.95 { return none }
    center = wall.core + (center - wall.core) * ((room + 0.5) / wall.distance)
  }

  if board.fits(center, diameter) { center } else { none }
}
