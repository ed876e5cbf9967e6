// The picture while places are being found. It chooses sizes but not colors, and works in floats,
// in hundredths of a millimeter.
import random
import vectors { vec2 }
import ./curves { Vector }
import ./geometry { Disc, Length, Point }
import ./jar { Kind }
import ./obstacles { Obstacle, Obstacles, Square }
import ./palettes { Palettes }
import ./plan { Stage }
import ./silhouette { Silhouette }

// The space that's kept around each button. It's more than rounding a center, and cutting the
// outline's curves into edges, can take away.
pub const play = 5.0

pub data Spot { disc: Disc, stage: Stage }

// The buttons of one size that haven't been given a place.
pub data Supply { diameter: Length, left: Int }

// `supplies` goes from the smallest size to the largest, and a size is dropped when it runs out.
pub type Board {
  pub readonly square: Square,
  pub readonly walls: Obstacles,
  pub readonly buttons: Obstacles,
  pub readonly supplies: List<Supply>,
  pub readonly palettes: Palettes,
  pub readonly spots: List<Spot> = [],
}

pub fn Board.new(shape: Silhouette, stock: [Kind]) -> Board {
  claim result.spots.is_empty()

  corner = shape.far_corner()
  half = F64(max(corner.x, corner.y)) / 2.0
  square = Square { center: vec2(half, half), half }
  var walls = Obstacles.new(square)
  for edge in shape.edges {
    walls.add(Obstacle { from: edge.from.vector(), to: edge.to.vector() })
  }

  var counts = Map<Length, Int>()
  for kind in stock {
    if kind.count > 0 { counts.get_or_insert(kind.diameter, 0) += kind.count }
  }

  supplies = counts.map((diameter, left) => Supply { diameter, left })
  Board {
    square,
    walls,
    buttons: Obstacles.new(square),
    supplies: supplies.sorted_by(supply => supply.diameter),
    palettes: Palettes.new(stock),
  }
}

// How far from everything else the center of such a button has to be.
pub fn room_for(diameter: Length) -> F64 { F64(diameter) / 2.0 + play }

// The distance to the nearest wall or button, or `limit` if that's less.
pub fn Board.room_at(self, point: Vector, limit: F64 = F64.infinity()) -> F64 {
  @walls.distance(point, @buttons.distance(point, limit))
}

// A button that was set exactly against something may be too close by a rounding error.
pub fn Board.fits(self, center: Vector, diameter: Length) -> Bool {
  needed = room_for(diameter) - 0.01
  @room_at(center, needed) >= needed and @walls.surround(center)
}

pub fn Board.smallest_left(self) -> Length? { @supplies.first()?.diameter }

pub fn Board.largest_left(self, room: F64) -> Length? {
  @supplies.last_where(supply => room_for(supply.diameter) <= room)?.diameter
}

// Lays the buttons that are left in a row, from the smallest up, and returns the size that's this
// fraction of the way along it.
pub fn Board.size_at(self, fraction: F64) -> Length? { size_along(@supplies, fraction) }

// Picks a size as a hand in the jar would, which finds wide buttons more often than slim ones. That
// varies a row, and leaves some of every size for the filling.
pub fn Board.draw_size(self, largest: Length, edit rng: random.Rng) -> Length {
  size_along(@supplies.filter(supply => supply.diameter <= largest), rng.float()) else largest
}

fn size_along(supplies: [Supply], fraction: F64) -> Length? {
  var mark = fraction * supplies.sum(supply => supply.row_length())
  for supply in supplies {
    mark -= supply.row_length()
    if mark <= 0.0 { return supply.diameter }
  }

  none
}

fn Supply.row_length(self) -> F64 { F64(@left) * F64(@diameter) }

// The earlier spots are all kept, and any that follow them are from this stage.
pub spec fn only_adds(before: [Spot], after: [Spot], stage: Stage) -> Bool {
  before.size <= after.size and every at, spot in after {
    if at < before.size { spot == before[at] } else { spot.stage == stage }
  }
}

pub fn Board.place(edit self, center: Vector, diameter: Length, stage: Stage) {
  claim only_adds(old @spots, @spots, stage)
  claim @spots.size == old @spots.size + 1 and @spots[old @spots.size].disc.diameter == diameter

  at = @supplies.find_where(supply => supply.diameter == diameter)
    else panic("only a size that's left is placed")
  @supplies[at].left -= 1
  if @supplies[at].left == 0 { _ = @supplies.remove(at) }

  point = Point.nearest(center)
  @buttons.add(obstacles.disc(point.vector(), F64(diameter) / 2.0))
  @spots.push(Spot { disc: Disc { center: point, diameter }, stage })
}
