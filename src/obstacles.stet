// A quadtree of edges and discs, which finds those that are near a point.
import vectors { vec2 }
import ./curves { Bounds, Vector }

const leaf_capacity = 8

// A segment with a thickness. An edge has no radius, and a disc has no length.
pub data Obstacle { from: Vector, to: Vector, radius: F64 = 0.0 }

// `core` is the nearest point of an obstacle's segment, and `distance` is to its rim, so it's
// negative inside a disc.
pub data Nearest { distance: F64, core: Vector, radius: F64 }

pub fn Nearest.diameter(self) -> Int {
  (@radius * 2.0).round().to_int() else panic("a disc has a size")
}

pub fn disc(center: Vector, radius: F64) -> Obstacle {
  Obstacle { from: center, to: center, radius }
}

pub fn sides_of(corners: [Vector]) -> List<Obstacle> {
  List.filled_by(corners.size, at => Obstacle {
    from: corners[at],
    to: corners[(at + 1) % corners.size],
  })
}

pub fn Obstacle.bounds(self) -> Bounds { Bounds.of([@from, @to]).grown(@radius) }

// The least distance between two edges.
pub fn Obstacle.gap_to(self, other: Obstacle) -> F64 {
  if @parts_ends_of(other) and other.parts_ends_of(self) { return 0.0 }
  min(
    min(@seen_from(other.from).distance, @seen_from(other.to).distance),
    min(other.seen_from(@from).distance, other.seen_from(@to).distance),
  )
}

// Whether the other's ends are on opposite sides of the line through this one.
fn Obstacle.parts_ends_of(self, other: Obstacle) -> Bool {
  span = @to - @from
  span.cross(other.from - @from) * span.cross(other.to - @from) < 0.0
}

pub fn Obstacle.seen_from(self, point: Vector) -> Nearest {
  span = @to - @from
  along = (point - @from).dot(span)
  core = if along <= 0.0 { @from } else { @from + span * min(along / span.length_squared(), 1.0) }
  Nearest { distance: (point - core).length() - @radius, core, radius: @radius }
}

pub data Square { center: Vector, half: F64 }

pub fn Square.around(box: Bounds) -> Square {
  Square { center: box.low.mix(box.high, 0.5), half: box.size().max_abs_component() / 2.0 }
}

pub fn Square.quarters(self) -> [Square; 4] {
  half = @half / 2.0
  [
    Square { center: @center + vec2(-half, -half), half },
    Square { center: @center + vec2(half, -half), half },
    Square { center: @center + vec2(-half, half), half },
    Square { center: @center + vec2(half, half), half },
  ]
}

// An obstacle goes in the square that has its middle. `low` and `high` are the corners of a box
// around all that's in the node or below it, which may reach outside the square.
pub type Obstacles {
  square: Square,
  low: Vector = vec2(F64.infinity(), F64.infinity()),
  high: Vector = vec2(-F64.infinity(), -F64.infinity()),
  items: List<Obstacle> = [],
  children: List<Obstacles> = [],
}

pub fn Obstacles.new(square: Square) -> Obstacles { Obstacles { square } }

pub fn Obstacles.add(edit self, item: Obstacle) {
  margin = vec2(item.radius, item.radius)
  @low = @low.min(item.from.min(item.to) - margin)
  @high = @high.max(item.from.max(item.to) + margin)
  if not @children.is_empty() {
    return @children[@quarter_with(item.from.mix(item.to, 0.5))].add(item)
  }

  @items.push(item)
  if @items.size > leaf_capacity and @square.half > 1.0 {
    @children = @square.quarters().map(square => Obstacles { square })
    for moved in replace(edit @items, []) { @add(moved) }
  }
}

// Returns the nearest obstacle, if there's one closer than `limit`.
pub fn Obstacles.nearest(self, point: Vector, limit: F64 = F64.infinity()) -> Nearest? {
  var best = Nearest { distance: limit, core: point, radius: 0.0 }
  @improve(point, edit best)
  if best.distance < limit { best } else { none }
}

// The distance to the nearest obstacle, or `limit` if that's less.
pub fn Obstacles.distance(self, point: Vector, limit: F64 = F64.infinity()) -> F64 {
  @nearest(point, limit)?.distance else limit
}

pub fn Obstacles.all_within(self, point: Vector, reach: F64) -> List<Nearest> {
  var found = List<Nearest>()
  @collect(point, reach, edit found)
  found
}

pub fn Obstacles.all(self, is_true_of: fn(Obstacle) -> Bool) -> Bool {
  @items.all(is_true_of) and @children.all(child => child.all(is_true_of))
}

// The obstacles whose own boxes meet this one.
pub fn Obstacles.meeting(self, box: Bounds) -> List<Obstacle> {
  if not box.meets(Bounds { low: @low, high: @high }) { return [] }
  var found = @items.filter(item => box.meets(item.bounds()))
  for child in @children { found.append(child.meeting(box)) }
  found
}

// Whether a ray that goes right from the point meets an odd number of segments.
pub fn Obstacles.surround(self, point: Vector) -> Bool {
  if point.y < @low.y or point.y > @high.y or point.x > @high.x { return false }
  var is_odd = false
  for item in @items {
    if (item.from.y > point.y) == (item.to.y > point.y) { continue }
    crossing = item.from.mix(item.to, (point.y - item.from.y) / (item.to.y - item.from.y))
    if crossing.x > point.x { is_odd = not is_odd }
  }

  for child in @children {
    if child.surround(point) { is_odd = not is_odd }
  }

  is_odd
}

fn Obstacles.improve(self, point: Vector, edit best: Nearest) {
  if @is_beyond(point, best.distance) { return }
  for item in @items {
    seen = item.seen_from(point)
    if seen.distance < best.distance { best = seen }
  }

  // Starting with the point's own quarter lets most of the others be skipped.
  own = @quarter_with(point)
  for i in 0..@children.size { @children[own ^ i].improve(point, edit best) }
}

fn Obstacles.collect(self, point: Vector, reach: F64, edit found: List<Nearest>) {
  if @is_beyond(point, reach) { return }
  for item in @items {
    seen = item.seen_from(point)
    if seen.distance < reach { found.push(seen) }
  }

  for child in @children { child.collect(point, reach, edit found) }
}

fn Obstacles.is_beyond(self, point: Vector, reach: F64) -> Bool {
  outside = (@low - point).max(point - @high).max(vec2(0.0, 0.0)).length_squared()
  outside > if reach > 0.0 { reach * reach } else { 0.0 }
}

fn Obstacles.quarter_with(self, point: Vector) -> Int {
  (if point.x < @square.center.x { 0 } else { 1 }) + if point.y < @square.center.y { 0 } else { 2 }
}
