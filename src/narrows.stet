// Finds the narrow parts, such as ears and legs, and gives them their pick of the small buttons.
//
// A place is narrow if a disc of less than the narrow width touches walls on both sides of it. That
// takes in tapering tips, necks, and the strip between a hole and the edge, but not plain corners.
// A corner that's shut in by narrow places, as at the tip of a square ear, is narrow too.
import random
import ./board { Board, only_adds, room_for }
import ./border { Border, Station }
import ./curves { Vector }
import ./gaps { Region }
import ./geometry { Length }
import ./obstacles { Obstacles }

// The cosine of the largest angle between two walls that still face each other, 60 degrees.
const facing = 0.5

// A disc may reach over a wall by this fraction of its radius while it's measured, so that the
// short edges of a curve don't count as corners.
const roughness = 0.02

// The largest disc, up to the narrow width, that touches the wall at a station. `touch` is the
// other wall that stops it from growing.
data Span { center: Vector, radius: F64, touch: Touch }
type Touch = nothing | beside | across

// A station in a narrow part. A stretch is a run of such stations, such as the rim of one ear.
data Site { station: Size, width: F64, stretch: Int }

data Narrows { region: Region, sites: List<Site> }

// Five small buttons abreast, but at most half the widest place, so that a small picture still has
// a broad part.
pub fn usual_width(board: Board, small: Length) -> F64 {
  min(5.0 * F64(small), (gaps.widest(board) else 0.0) / 2.0)
}

// Lines the narrow parts and fills them, until they have no room for any button that's left. Their
// walls only get buttons over `small` when the others have run out.
pub fn reserve(edit board: Board, border: Border, narrow_width: F64, small: Length) {
  claim only_adds(old board.spots, board.spots, :narrow)

  // It always looks for narrow parts, and fills the whole region that it finds.
  claim any find(_, _, width) returned _ { identical(width, narrow_width) }
  claim after find returned some(found) {
    any gaps.fill(_, _, filled) returned _ { identical(filled, found.region) }
  }

  narrows = find(board, border, narrow_width) else return
  var rng = random.new(1)
  for site in thinnest_first(narrows.sites, board) {
    border.occupy(edit board, site.station, :narrow, now => size_for(site, now, small, edit rng))
  }

  gaps.fill(edit board, :narrow, narrows.region)
}

// Two buttons abreast follow both walls. Where no two fit, one that nearly spans the part is best.
fn size_for(site: Site, board: Board, small: Length, edit rng: random.Rng) -> Length {
  if board.largest_left(site.width / 4.0) is some(abreast) {
    return board.draw_size(min(abreast, small), edit rng)
  }

  min(board.largest_left(site.width / 2.0) else board.smallest_left() else small, small)
}

fn find(board: Board, border: Border, narrow_width: F64) -> Narrows? {
  least_radius = room_for(try board.smallest_left()) * (1.0 - 2.0 * roughness)
  spans = border.stations.map(station => span_at(station, board.walls, narrow_width / 2.0))
  is_across = spans.map(span => span.touch == :across and span.radius >= least_radius)
  var shut_in = shut_in_widths(spans, is_across, border.loop_ends)
  for at, span in spans {
    shut_in[at] =
      shut_in[at] else width_beyond(border.stations[at], span, board.walls, narrow_width)
  }

  across = discs_of(spans, board, at => is_across[at])
  narrow = discs_of(
    spans,
    board,
    at => is_across[at] or (shut_in[at] is not none and spans[at].radius >= least_radius),
  )

  // The last disc at the base of an ear bulges into the head, where the full-size discs reach too.
  broad = discs_of(spans, board, at => spans[at].touch == :nothing)
  region = Region.within(narrow, except: broad)

  // This also takes in the walls around a blunt tip, which face nothing themselves.
  var sites = List<Site>(), stretch = 0
  for at, span in spans {
    width = across.nearest(span.center, 0.0).map(disc => disc.radius * 2.0) else shut_in[at]
    if region.has(span.center) and width is some(known) {
      sites.push(Site { station: at, width: known, stretch })
    } else {
      stretch += 1
    }
  }

  Narrows { region, sites }
}

// A run of wall is shut in if it leads from one narrow span to the next, and no full-size disc
// touches it. Its stations get the width of the part that they're in, and not of their own corner,
// so that they don't pick ahead of a thinner part.
fn shut_in_widths(spans: [Span], is_narrow: [Bool], loop_ends: [Size]) -> List<F64?> {
  var widths = List<F64?>(), start = 0
  widths.grow_to(spans.size, none)
  for end in loop_ends {
    narrow = List.filled_by(end - start, i => start + i).filter(at => is_narrow[at])
    for i, from in narrow {
      to = narrow[(i + 1) % narrow.size]
      count = (to - from - 1).floor_mod(end - start)
      run = List.filled_by(count, step => start + (from - start + 1 + step) % (end - start))
      if run.any(at => spans[at].touch == :nothing) { continue }
      for at in run { widths[at] = max(spans[from].radius, spans[to].radius) * 2.0 }
    }

    start = end
  }

  widths
}

// Neighboring discs are nearly the same, so this keeps only those that have moved on a little.
fn discs_of(spans: [Span], board: Board, is_wanted: fn(Int) -> Bool) -> Obstacles {
  var discs = Obstacles.new(board.square), last: Vector? = none
  for at, span in spans {
    if not is_wanted(at) { continue }
    if last is some(center) and (span.center - center).length() < span.radius / 8.0 { continue }
    discs.add(obstacles.disc(span.center, span.radius))
    last = span.center
  }

  discs
}

// Shrinks a disc of radius `limit` until it's clear of the walls.
fn span_at(station: Station, walls: Obstacles, limit: F64) -> Span {
  var radius = limit
  while radius >= board.play
      and walls.nearest(station.at_depth(radius), radius * (1.0 - roughness)) is some(wall) {
    radius = radius_through(station, wall.core)
  }

  center = station.at_depth(radius)
  if radius == limit { return Span { center, radius, touch: :nothing } }

  // A little deeper, the nearest wall is the one that stopped the disc, and not the station's own.
  wall = walls.nearest(station.at_depth(radius * (1.0 + roughness))) else panic("there are walls")
  is_across = (wall.core - center).dot(station.inward) > radius * facing
  Span { center, radius, touch: if is_across { :across } else { :beside } }
}

// In a part that's no longer than it's wide, only the disc at its very middle touches the far wall,
// and there may be no station for that one. So if a side wall stops a disc just short of a wall
// that faces it, within the narrow width, this returns how wide the part is.
fn width_beyond(station: Station, span: Span, walls: Obstacles, narrow_width: F64) -> F64? {
  if span.touch != :beside { return none }
  far_side = station.at_depth(2.0 * span.radius * (1.0 - roughness))
  wall = try walls.nearest(far_side, span.radius / 2.0)
  is_facing = (wall.core - far_side).dot(station.inward) > wall.distance * facing
  width = 2.0 * radius_through(station, wall.core)
  if is_facing and width < narrow_width { width } else { none }
}

// The radius of the disc that touches the wall at the station, and has this point on its rim.
fn radius_through(station: Station, point: Vector) -> F64 {
  chord = point - station.point
  chord.length_squared() / (2.0 * chord.dot(station.inward))
}

// Places that fewer sizes fit go first, since they have the least choice. Among equals, the
// stretches take turns, so that two ears share what there is.
fn thinnest_first(sites: [Site], board: Board) -> List<Site> {
  var turns_taken = Map<(Int, Int), Int>(), queue = List<((Int, Int), Site)>()

  // Widths are rounded to a millimeter, so that the sites on parallel walls stay in order.
  for site in sites.sorted_by(site => (site.width / 100.0).round()) {
    choices = board.supplies.count(supply => room_for(supply.diameter) * 2.0 <= site.width)
    edit turn = turns_taken.get_or_insert((choices, site.stretch), 0)
    queue.push(((choices, turn), site))
    turn += 1
  }

  queue.sorted_by(entry => entry.0).map(entry => entry.1)
}
