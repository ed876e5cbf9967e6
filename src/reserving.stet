// Gives the narrow parts their pick of the small buttons, before anything else takes one.
import random
import ./board { Board, only_adds }
import ./border { Border }
import ./gaps
import ./geometry { Length }
import ./narrows { Narrows, Site }
import ./near_sizes { Tally }

// Lines the narrow parts and fills them, until they have no room for any button that's left. Their
// walls get buttons up to `small`, or within a fifth of one, until those have run out.
pub fn reserve(edit board: Board, border: Border, narrow_width: F64, small: Length) {
  claim only_adds(old board.spots, board.spots, :narrow)
  claim every gaps.fill(_, stage, _) returned _ { stage == :narrow }

  // It always looks for narrow parts, and fills the whole region that it finds, on the board that
  // it keeps.
  claim any narrows.find(_, _, width) returned _ { identical(width, narrow_width) }
  claim after narrows.find returned some(found) {
    any gaps.fill(filled, _, region) returned _ {
      identical(region, found.region) and filled.spots == board.spots
    }
  }

  parts = narrows.find(board, border, narrow_width) else return

  // The rows are neatest if every wall is lined before any middle is filled.
  untouched = board
  pick(edit board, border, parts.tiers.flat_map(tier => tier.sites), small)
  gaps.fill(edit board, :narrow, parts.region)
  if not is_starved(parts, board, untouched.smallest_left()) { return }

  // There are too few small buttons for that, so each tier is finished before the next begins.
  board = untouched
  for tier in parts.tiers {
    pick(edit board, border, tier.sites, small)
    gaps.fill(edit board, :narrow, parts.region_of(tier, board))
  }

  gaps.fill(edit board, :narrow, parts.region)
}

fn pick(edit board: Board, border: Border, sites: [Site], small: Length) {
  claim only_adds(old board.spots, board.spots, :narrow)

  var rng = random.new(1), tally = Tally.new()
  for site in sites {
    border.occupy(
      edit board,
      site.station,
      :narrow,
      edit tally,
      now => size_for(site, now, small, edit rng),
    )
  }
}

// Two buttons abreast follow both walls. Where no two fit, one that nearly spans the part is best.
fn size_for(site: Site, board: Board, small: Length, edit rng: random.Rng) -> Length {
  if board.largest_left(site.width / 4.0) is some(abreast) {
    return board.draw_size(min(abreast, small), edit rng)
  }

  min(board.largest_left(site.width / 2.0) else board.smallest_left() else small, small)
}

// Whether a tier has room for a button that went to a later one. `smallest` is the jar's smallest
// size, for which no room is left if it has lasted.
fn is_starved(parts: Narrows, board: Board, smallest: Length?) -> Bool {
  if board.smallest_left() == smallest { return false }
  var later =
    board.spots.map(spot => spot.disc).filter(disc => parts.region.has(disc.center.vector()))
  for tier in parts.tiers {
    region = parts.region_of(tier, board)
    later.retain(disc => not region.has(disc.center.vector()))
    taken = later.map(disc => disc.diameter).min() else return false
    if gaps.has_room(board, region, taken) { return true }
  }

  false
}
