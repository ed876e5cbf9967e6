// Finds the narrow parts, such as ears and legs, and gives them their pick of the small buttons.
//
// A place is narrow if a disc of less than the narrow width touches walls on both sides of it. That
// takes in tapering tips, necks, and the strip between a hole and the edge, but not plain corners.
// A corner that's shut in by narrow places, as at the tip of a square ear, is narrow too.
import random
import ./board { Board, only_adds, room_for }
import ./border { Border, Station }
import ./curves { Vector }
import ./gaps { Region }
import ./geometry { Length, mm }
import ./near_sizes { Tally }
import ./obstacles { Obstacles }

// The cosine of the largest angle between two walls that still face each other, 60 degrees.
const facing = 0.5

// A disc may reach over a wall by this fraction of its radius while it's measured, so that the
// short edges of a curve don't count as corners.
const roughness = 0.02

// The discs in the mouth of a part are less than this many times as wide as the part, since its
// corners have to face each other.
const mouth_ratio = 1.2

// The largest disc, up to the narrow width, that touches the wall at a station. `touch` is the
// other wall that stops it from growing.
data Span { center: Vector, radius: F64, touch: Touch }
type Touch = nothing | beside | across

// A station in a narrow part. A stretch is a run of such stations, such as the rim of one ear.
data Site { station: Size, width: F64, stretch: Int }

// The narrow places that the same sizes fit. Its sites are in the order that they pick in, and
// `discs` are the positions of its spans.
data Tier { sites: List<Site> = [], discs: List<Size> = [], widest: F64 = 0.0 }

// The tiers that fewer sizes fit come first, since they have the least choice.
data Narrows { region: Region, spans: List<Span>, tiers: List<Tier> }

// Five small buttons abreast, but at most half the widest place, so that a small picture still has
// a broad part.
pub fn usual_width(board: Board, small: Length) -> F64 {
  min(5.0 * F64(small), (gaps.widest(board) else 0.0) / 2.0)
}

// Lines the narrow parts and fills them, until they have no room for any button that's left. Their
// walls get buttons up to `small`, or within a fifth of one, until those have run out.
pub fn reserve(edit board: Board, border: Border, narrow_width: F64, small: Length) {
  claim only_adds(old board.spots, board.spots, :narrow)
  claim every gaps.fill(_, stage, _) returned _ { stage == :narrow }

  // It always looks for narrow parts, and fills the whole region that it finds, on the board that
  // it keeps.
  claim any find(_, _, width) returned _ { identical(width, narrow_width) }
  claim after find returned some(found) {
    any gaps.fill(filled, _, region) returned _ {
      identical(region, found.region) and filled.spots == board.spots
    }
  }

  narrows = find(board, border, narrow_width) else return

  // The rows are neatest if every wall is lined before any middle is filled.
  untouched = board
  pick(edit board, border, narrows.tiers.flat_map(tier => tier.sites), small)
  gaps.fill(edit board, :narrow, narrows.region)
  if not narrows.is_starved(board, untouched.smallest_left()) { return }

  // There are too few small buttons for that, so each tier is finished before the next begins.
  board = untouched
  for tier in narrows.tiers {
    pick(edit board, border, tier.sites, small)
    gaps.fill(edit board, :narrow, narrows.region_of(tier, board))
  }

  gaps.fill(edit board, :narrow, narrows.region)
}

fn pick(edit board: Board, border: Border, sites: [Site], small: Length) {
  claim only_adds(old board.spots, board.spots, :narrow)

  var rng = random.new(1), tally = Tally.new()
  for site in sites {
    border.occupy(
      edit board,
      site.station,
      :narrow,
      edit tally,
      now => size_for(site, now, small, edit rng),
    )
  }
}

// Whether a tier has room for a button that went to a later one. `smallest` is the jar's smallest
// size, for which no room is left if it has lasted.
fn Narrows.is_starved(self, board: Board, smallest: Length?) -> Bool {
  if board.smallest_left() == smallest { return false }
  var later = board.spots.map(spot => spot.disc).filter(disc => @region.has(disc.center.vector()))
  for tier in @tiers {
    region = @region_of(tier, board)
    later.retain(disc => not region.has(disc.center.vector()))
    taken = later.map(disc => disc.diameter).min() else return false
    if gaps.has_room(board, region, taken) { return true }
  }

  false
}

// It leaves out where the tier's last discs bulge into a wider part.
fn Narrows.region_of(self, tier: Tier, board: Board) -> Region {
  wider = discs_of(@spans, board, at => match @spans[at].touch {
    :nothing => true
    :across => @spans[at].radius * 2.0 > tier.widest * mouth_ratio
    :beside => false
  })

  Region.within(discs_of(tier.discs.map(at => @spans[at]), board, _ => true), except: wider)
}

// Two buttons abreast follow both walls. Where no two fit, one that nearly spans the part is best.
fn size_for(site: Site, board: Board, small: Length, edit rng: random.Rng) -> Length {
  if board.largest_left(site.width / 4.0) is some(abreast) {
    return board.draw_size(min(abreast, small), edit rng)
  }

  min(board.largest_left(site.width / 2.0) else board.smallest_left() else small, small)
}

fn find(board: Board, border: Border, narrow_width: F64) -> Narrows? {
  least_radius = room_for(try board.smallest_left()) * (1.0 - 2.0 * roughness)
  spans = border.stations.map(station => span_at(station, board.walls, narrow_width / 2.0))
  is_across = spans.map(span => span.touch == :across and span.radius >= least_radius)
  var shut_in = shut_in_widths(spans, is_across, border.loop_ends)
  for at, span in spans {
    shut_in[at] =
      shut_in[at] else width_beyond(border.stations[at], span, board.walls, narrow_width)
  }

  widths = List.filled_by(spans.size, at => {
    if is_across[at] { return spans[at].radius * 2.0 }
    if spans[at].radius >= least_radius { shut_in[at] } else { none }
  })

  across = discs_of(spans, board, at => is_across[at])
  narrow = discs_of(spans, board, at => widths[at] is not none)

  // The last disc at the base of an ear bulges into the head, where the full-size discs reach too.
  broad = discs_of(spans, board, at => spans[at].touch == :nothing)
  region = Region.within(narrow, except: broad)

  // This also takes in the walls around a blunt tip, which face nothing themselves.
  var sites = List<Site>(), stretch = 0
  for at, span in spans {
    width = across.nearest(span.center, 0.0).map(disc => disc.radius * 2.0) else shut_in[at]
    if region.has(span.center) and width is some(known) {
      sites.push(Site { station: at, width: known, stretch })
    } else {
      stretch += 1
    }
  }

  Narrows { region, tiers: tiers_of(sites, widths, board), spans }
}

// A run of wall is shut in if it leads from one narrow span to the next, and no full-size disc
// touches it. Its stations get the width of the part that they're in, and not of their own corner,
// so that they don't pick ahead of a thinner part.
fn shut_in_widths(spans: [Span], is_narrow: [Bool], loop_ends: [Size]) -> List<F64?> {
  var widths = List<F64?>(), start = 0
  widths.grow_to(spans.size, none)
  for end in loop_ends {
    narrow = List.filled_by(end - start, i => start + i).filter(at => is_narrow[at])
    for i, from in narrow {
      to = narrow[(i + 1) % narrow.size]
      count = (to - from - 1).floor_mod(end - start)
      run = List.filled_by(count, step => start + (from - start + 1 + step) % (end - start))
      if run.any(at => spans[at].touch == :nothing) { continue }
      for at in run { widths[at] = max(spans[from].radius, spans[to].radius) * 2.0 }
    }

    start = end
  }

  widths
}

// Neighboring discs are nearly the same, so this keeps only those that have moved on a little.
fn discs_of(spans: [Span], board: Board, is_wanted: fn(Int) -> Bool) -> Obstacles {
  var discs = Obstacles.new(board.square), last: Vector? = none
  for at, span in spans {
    if not is_wanted(at) { continue }
    if last is some(center) and (span.center - center).length() < span.radius / 8.0 { continue }
    discs.add(obstacles.disc(span.center, span.radius))
    last = span.center
  }

  discs
}

// Shrinks a disc of radius `limit` until it's clear of the walls.
fn span_at(station: Station, walls: Obstacles, limit: F64) -> Span {
  var radius = limit
  while radius >= board.play
      and walls.nearest(station.at_depth(radius), radius * (1.0 - roughness)) is some(wall) {
    radius = radius_through(station, wall.core)
  }

  center = station.at_depth(radius)
  if radius == limit { return Span { center, radius, touch: :nothing } }

  // A little deeper, the nearest wall is the one that stopped the disc, and not the station's own.
  wall = walls.nearest(station.at_depth(radius * (1.0 + roughness))) else panic("there are walls")
  is_across = (wall.core - center).dot(station.inward) > radius * facing
  Span { center, radius, touch: if is_across { :across } else { :beside } }
}

// In a part that's no longer than it's wide, only the disc at its very middle touches the far wall,
// and there may be no station for that one. So if a side wall stops a disc just short of a wall
// that faces it, within the narrow width, this returns how wide the part is.
fn width_beyond(station: Station, span: Span, walls: Obstacles, narrow_width: F64) -> F64? {
  if span.touch != :beside { return none }
  far_side = station.at_depth(2.0 * span.radius * (1.0 - roughness))
  wall = try walls.nearest(far_side, span.radius / 2.0)
  is_facing = (wall.core - far_side).dot(station.inward) > wall.distance * facing
  width = 2.0 * radius_through(station, wall.core)
  if is_facing and width < narrow_width { width } else { none }
}

// The radius of the disc that touches the wall at the station, and has this point on its rim.
fn radius_through(station: Station, point: Vector) -> F64 {
  chord = point - station.point
  chord.length_squared() / (2.0 * chord.dot(station.inward))
}

// `widths` has the width of the part that each span is in, if that's narrow.
fn tiers_of(sites: [Site], widths: [F64?], board: Board) -> List<Tier> {
  var tiers = List.filled(board.supplies.size + 1, Tier {})
  for at, found in widths {
    width = found else continue
    edit tier = tiers[sizes_that_fit(width, board)]
    tier.discs.push(at)
    tier.widest = max(tier.widest, width)
  }

  for choices, equals in sites.group_by(site => sizes_that_fit(site.width, board)) {
    tiers[choices].sites = in_turns(equals)
  }

  tiers.filter(tier => not (tier.sites.is_empty() and tier.discs.is_empty()))
}

fn sizes_that_fit(width: F64, board: Board) -> Int {
  board.supplies.partition_point(supply => room_for(supply.diameter) * 2.0 <= width)
}

// The stretches take turns, so that two ears share what there is. Each goes from its thinnest site.
fn in_turns(sites: [Site]) -> List<Site> {
  var turns_taken = Map<Int, Int>(), queue = List<(Int, Site)>()

  // Widths are rounded to a millimeter, so that the sites on parallel walls stay in order.
  for site in sites.sorted_by(site => (site.width / F64(mm)).round()) {
    edit turn = turns_taken.get_or_insert(site.stretch, 0)
    queue.push((turn, site))
    turn += 1
  }

  queue.sorted_by(entry => entry.0).map(entry => entry.1)
}
