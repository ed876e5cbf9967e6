// Finds the narrow parts, such as ears and legs, and the order that they pick in.
//
// A place is narrow if a disc of less than the narrow width touches walls on both sides of it. That
// takes in tapering tips, necks, and the strip between a hole and the edge, but not plain corners.
// A corner that's shut in by narrow places, as at the tip of a square ear, is narrow too.
import ./board { Board, room_for }
import ./border { Border, Station }
import ./curves { Vector }
import ./gaps { Region }
import ./geometry { Length, mm }
import ./obstacles { Obstacles }

// The cosine of the largest angle between two walls that still face each other, 60 degrees.
const facing = 0.5

// A disc may reach over a wall by this fraction of its radius while it's measured, so that the
// short edges of a curve don't count as corners.
const roughness = 0.02

// The discs in the mouth of a part are less than this many times as wide as the part, since its
// corners have to face each other.
const mouth_ratio = 1.2

// The largest disc, up to the narrow width, that touches the wall at a station.
data Span {
  center: Vector,
  radius: F64,
  touch: Touch,          // the other wall that stops it from growing
  has_room: Bool,        // the smallest button may fit in it
  shut_in: F64? = none,  // the width of the narrow part that it's in a corner of
}

type Touch = nothing | beside | across

fn Span.crosses_part(self) -> Bool { @has_room and @touch == :across }

// The width of the part that it's in, if that's narrow and a button may fit here.
fn Span.part_width(self) -> F64? {
  if not @has_room { return none }
  if @touch == :across { @radius * 2.0 } else { @shut_in }
}

// A station in a narrow part. A stretch is a run of such stations, such as the rim of one ear.
pub data Site { station: Size, width: F64, stretch: Int }

// The narrow places that the same sizes fit. Its sites are in the order that they pick in, and
// `discs` are the positions of its spans.
pub type Tier { pub readonly sites: List<Site> = [], discs: List<Size> = [], widest: F64 = 0.0 }

// The tiers that fewer sizes fit come first, since they have the least choice.
pub type Narrows { pub readonly region: Region, pub readonly tiers: List<Tier>, spans: List<Span> }

// Five small buttons abreast, but at most half the widest place, so that a small picture still has
// a broad part.
pub fn usual_width(board: Board, small: Length) -> F64 {
  min(5.0 * F64(small), (gaps.widest(board) else 0.0) / 2.0)
}

pub fn find(board: Board, border: Border, narrow_width: F64) -> Narrows? {
  least_radius = room_for(try board.smallest_left()) * (1.0 - 2.0 * roughness)
  var spans = border.stations.map(station => {
    span_at(station, board.walls, narrow_width / 2.0, least_radius)
  })

  mark_shut_in(edit spans, border.loop_ends)
  for at, edit span in spans {
    span.shut_in =
      span.shut_in else width_beyond(border.stations[at], span, board.walls, narrow_width)
  }

  // The last disc at the base of an ear bulges into the head, where the full-size discs reach too.
  narrow = discs_of(spans, board, span => span.part_width() is not none)
  broad = discs_of(spans, board, span => span.touch == :nothing)
  region = Region.within(narrow, except: broad)

  Narrows { tiers: tiers_of(sites_in(region, spans, board), spans, board), region, spans }
}

// It leaves out where the tier's last discs bulge into a wider part.
pub fn Narrows.region_of(self, tier: Tier, board: Board) -> Region {
  wider = discs_of(@spans, board, span => match span.touch {
    :nothing => true
    :across => span.radius * 2.0 > tier.widest * mouth_ratio
    :beside => false
  })

  Region.within(discs_of(tier.discs.map(at => @spans[at]), board, _ => true), except: wider)
}

// This also takes in the walls around a blunt tip, which face nothing themselves.
fn sites_in(region: Region, spans: [Span], board: Board) -> List<Site> {
  across = discs_of(spans, board, span => span.crosses_part())
  var sites = List<Site>(), stretch = 0
  for at, span in spans {
    width = across.nearest(span.center, 0.0).map(disc => disc.radius * 2.0) else span.shut_in
    if region.has(span.center) and width is some(known) {
      sites.push(Site { station: at, width: known, stretch })
    } else {
      stretch += 1
    }
  }

  sites
}

// A run of wall is shut in if it leads from one span across a narrow part to the next, and no
// full-size disc touches it. Its spans get the width of the part that they're in, and not of their
// own corner, so that they don't pick ahead of a thinner part.
fn mark_shut_in(edit spans: [Span], loop_ends: [Size]) {
  var start = 0
  for end in loop_ends {
    narrow = List.filled_by(end - start, i => start + i).filter(at => spans[at].crosses_part())
    for i, from in narrow {
      to = narrow[(i + 1) % narrow.size]
      count = (to - from - 1).floor_mod(end - start)
      run = List.filled_by(count, step => start + (from - start + 1 + step) % (end - start))
      if run.any(at => spans[at].touch == :nothing) { continue }
      width = max(spans[from].radius, spans[to].radius) * 2.0
      for at in run { spans[at].shut_in = width }
    }

    start = end
  }
}

// Neighboring discs are nearly the same, so this keeps only those that have moved on a little.
fn discs_of(spans: [Span], board: Board, is_wanted: fn(Span) -> Bool) -> Obstacles {
  var discs = Obstacles.new(board.square), last: Vector? = none
  for span in spans {
    if not is_wanted(span) { continue }
    if last is some(center) and (span.center - center).length() < span.radius / 8.0 { continue }
    discs.add(obstacles.disc(span.center, span.radius))
    last = span.center
  }

  discs
}

// Shrinks a disc of radius `limit` until it's clear of the walls.
fn span_at(station: Station, walls: Obstacles, limit: F64, least_radius: F64) -> Span {
  var radius = limit
  while radius >= board.play
      and walls.nearest(station.at_depth(radius), radius * (1.0 - roughness)) is some(wall) {
    radius = radius_through(station, wall.core)
  }

  center = station.at_depth(radius)
  has_room = radius >= least_radius
  if radius == limit { return Span { center, radius, has_room, touch: :nothing } }

  // A little deeper, the nearest wall is the one that stopped the disc, and not the station's own.
  wall = walls.nearest(station.at_depth(radius * (1.0 + roughness))) else panic("there are walls")
  is_across = (wall.core - center).dot(station.inward) > radius * facing
  Span { center, radius, has_room, touch: if is_across { :across } else { :beside } }
}

// In a part that's no longer than it's wide, only the disc at its very middle touches the far wall,
// and there may be no station for that one. So if a side wall stops a disc just short of a wall
// that faces it, within the narrow width, this returns how wide the part is.
fn width_beyond(station: Station, span: Span, walls: Obstacles, narrow_width: F64) -> F64? {
  if span.touch != :beside { return none }
  far_side = station.at_depth(2.0 * span.radius * (1.0 - roughness))
  wall = try walls.nearest(far_side, span.radius / 2.0)
  is_facing = (wall.core - far_side).dot(station.inward) > wall.distance * facing
  width = 2.0 * radius_through(station, wall.core)
  if is_facing and width < narrow_width { width } else { none }
}

// The radius of the disc that touches the wall at the station, and has this point on its rim.
fn radius_through(station: Station, point: Vector) -> F64 {
  chord = point - station.point
  chord.length_squared() / (2.0 * chord.dot(station.inward))
}

fn tiers_of(sites: [Site], spans: [Span], board: Board) -> List<Tier> {
  var tiers = List.filled(board.supplies.size + 1, Tier {})
  for at, span in spans {
    width = span.part_width() else continue
    edit tier = tiers[sizes_that_fit(width, board)]
    tier.discs.push(at)
    tier.widest = max(tier.widest, width)
  }

  for choices, equals in sites.group_by(site => sizes_that_fit(site.width, board)) {
    tiers[choices].sites = in_turns(equals)
  }

  tiers.filter(tier => not (tier.sites.is_empty() and tier.discs.is_empty()))
}

fn sizes_that_fit(width: F64, board: Board) -> Int {
  board.supplies.partition_point(supply => room_for(supply.diameter) * 2.0 <= width)
}

// The stretches take turns, so that two ears share what there is. Each goes from its thinnest site.
fn in_turns(sites: [Site]) -> List<Site> {
  var turns_taken = Map<Int, Int>(), queue = List<(Int, Site)>()

  // Widths are rounded to a millimeter, so that the sites on parallel walls stay in order.
  for site in sites.sorted_by(site => (site.width / F64(mm)).round()) {
    edit turn = turns_taken.get_or_insert(site.stretch, 0)
    queue.push((turn, site))
    turn += 1
  }

  queue.sorted_by(entry => entry.0).map(entry => entry.1)
}
