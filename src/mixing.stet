// Gives each place a color, so that the colors are spread evenly.
import vectors { vec2 }
import ./geometry { Disc, Length, Point, max_length }
import ./jar { Kind }
import ./obstacles { Obstacles, Square }
import ./tour

// A button may trade colors with this many of the next ones of its size along the tour.
const partner_count = 12
const trading_rounds = 6

spec fn has_size(stock: [Kind], kind: Int, diameter: Int) -> Bool {
  0 <= kind < stock.size and stock[kind].diameter == diameter
}

// Each disc has a kind of its own size.
pub spec fn keeps_sizes(kinds: [Size], discs: [Disc], stock: [Kind]) -> Bool {
  kinds.size == discs.size and every at, disc in discs { has_size(stock, kinds[at], disc.diameter) }
}

// Returns a position in `stock` for each disc. The stock has to have enough of each size.
pub fn choose_kinds(discs: [Disc], stock: [Kind]) -> List<Size> {
  claim keeps_sizes(result, discs, stock)

  order =
    List.filled_by(discs.size, at => Size(at)).sorted_by(at => tour.position(discs[at].center))
  by_size = order.group_by(at => discs[at].diameter)
  var first_with_color = Map<Text, Size>()
  colors =
    List.filled_by(stock.size, at => Size(first_with_color.get_or_insert(stock[at].color, at)))

  kinds = deal(discs, order, portions(by_size, stock, colors), colors)
  var totals = List.filled(stock.size, 0)
  for kind in kinds { totals[colors[kind]] += 1 }

  var mix = Mix { kinds, neighbors: neighbors_of(discs), colors, totals }
  for _ in 0..trading_rounds {
    for diameter, places in by_size {
      prove every place in places { place < discs.size and discs[place].diameter == diameter }
      for i, place in places {
        for partner in places[i + 1..].first_items(partner_count) {
          mix.trade_if_better(place, partner)
        }
      }
    }
  }

  mix.kinds
}

// How many of one kind are still to be dealt, and its share of the places of its size.
data Portion { kind: Size, left: Int, share: F64 }

spec fn are_by_size(portions: Map<Length, List<Portion>>, stock: [Kind]) -> Bool {
  every diameter, choices in portions {
    every portion in choices { has_size(stock, portion.kind, diameter) }
  }
}

// Divides the places of each size among its colors, in the jar's proportions.
fn portions(
  by_size: Map<Length, List<Size>>,
  stock: [Kind],
  colors: [Size],
) -> Map<Length, List<Portion>> {
  claim are_by_size(result, stock)

  var all = Map<Length, List<Portion>>(), owed = List.filled(colors.size, 0.0)
  for diameter, places in by_size {
    counts = stock.map(kind => if kind.diameter == diameter { Int(kind.count) } else { 0 })
    due = divide(places.size, counts, colors, edit owed)
    for at, kind in stock {
      if kind.diameter != diameter { continue }
      portion = Portion { kind: at, left: due[at], share: F64(due[at]) / F64(places.size) }
      all.get_or_insert(diameter, []).push(portion)
    }
  }

  all
}

// Gives each kind its share of the places, rounded down or up, which is never above its count.
// `owed` is what each color has lost to rounding so far, and those that have lost most round up.
fn divide(places: Int, counts: [Int], colors: [Size], edit owed: List<F64>) -> List<Int> {
  total = counts.sum()
  var due = counts.map(count => count * places / total), short = List<Size>()
  for kind, count in counts {
    rest = count * places % total
    owed[colors[kind]] += F64(rest) / F64(total)
    if rest > 0 { short.push(kind) }
  }

  short.sort_by(kind => -owed[colors[kind]])
  for kind in short[..places - due.sum()] {
    due[kind] += 1
    owed[colors[kind]] -= 1.0
  }

  due
}

spec fn offers(portions: Map<Length, List<Portion>>, diameter: Length, kind: Int) -> Bool {
  portions.get(diameter) is some(choices) and any portion in choices { portion.kind == kind }
}

// Walks the tour, and gives each place the color that has fallen furthest behind its share. So
// every part of the picture gets its share of each color, even of a rare one.
fn deal(
  discs: [Disc],
  order: [Size],
  take portions: Map<Length, List<Portion>>,
  colors: [Size],
) -> List<Size> {
  claim result.size == discs.size
  claim every place in order {
    place < discs.size and offers(old portions, discs[place].diameter, result[place])
  }

  var kinds = List.filled(discs.size, Size(0)), owed = List.filled(colors.size, 0.0)
  for at, place in order {
    invariant every done in order[..at] {
      done < discs.size and offers(old portions, discs[done].diameter, kinds[done])
    }

    edit choices = portions.get(discs[place].diameter) else panic("every size has its portions")
    for portion in choices { owed[colors[portion.kind]] += portion.share }
    best = choices.find_max_by(portion => (portion.left > 0, owed[colors[portion.kind]]))
      else panic("every size has its portions")
    choices[best].left -= 1
    kinds[place] = choices[best].kind
    owed[colors[kinds[place]]] -= 1.0
  }

  kinds
}

// `closeness` is 1 for buttons that touch, and falls away quickly.
data Neighbor { place: Size, closeness: F64 }

// Buttons are neighbors if the smaller of them couldn't lie twice over between them.
fn neighbors_of(discs: [Disc]) -> List<List<Neighbor>> {
  half = F64(max_length) / 2.0
  var tree = Obstacles.new(Square { center: vec2(half, half), half }), places = Map<Point, Size>()
  for place, disc in discs {
    tree.add(obstacles.disc(disc.center.vector(), F64(disc.diameter) / 2.0))
    places[disc.center] = place
  }

  discs.map(disc => {
    radius = F64(disc.diameter) / 2.0
    tree.all_within(disc.center.vector(), 5.0 * radius).filter_map(other => {
      center = Point.nearest(other.core)
      if center == disc.center or other.distance - radius >= 4.0 * other.radius { return none }
      place = places.get(center) else panic("every disc in the tree has a place")
      Neighbor {
        place,
        closeness: ((radius + other.radius) / (other.distance + other.radius)).powi(4),
      }
    })
  })
}

// `kinds` and `neighbors` are by place. `colors` is by kind, and is the same for kinds of one
// color. `totals` is by color, and counts its places.
type Mix {
  kinds: List<Size>,
  neighbors: List<List<Neighbor>>,
  colors: List<Size>,
  totals: List<Int>,
}

fn Mix.color_at(self, place: Size) -> Size { @colors[@kinds[place]] }

// Whether its neighbors come to less than one button that touches it.
fn Mix.is_alone(self, place: Size) -> Bool { @neighbors[place].sum(other => other.closeness) < 1.0 }

// How closely a place is surrounded by its own color.
fn Mix.sameness(self, place: Size) -> F64 {
  color = @color_at(place)
  @neighbors[place].sum(other => if @color_at(other.place) == color {
    other.closeness
  } else {
    0.0
  })
}

// A much rarer color only moves for its own sake. Otherwise the common one, which can't avoid
// itself, would herd it away from the edge and undo its even spread.
fn Mix.pair_sameness(self, a: Size, b: Size) -> F64 {
  (total_a, total_b) = (@totals[@color_at(a)], @totals[@color_at(b)])
  if total_a * 3 < total_b { return @sameness(a) }
  if total_b * 3 < total_a { return @sameness(b) }
  @sameness(a) + @sameness(b)
}

fn Mix.trade_if_better(edit self, a: Size, b: Size) {
  claim @kinds == old @kinds
    or @kinds == (old @kinds).with_item_at(a, old @kinds[b]).with_item_at(b, old @kinds[a])

  if @kinds[a] == @kinds[b] { return }

  // Any color does well where nothing is near, so such places would collect the hardest to place.
  if @is_alone(a) or @is_alone(b) { return }
  before = @pair_sameness(a, b)
  @kinds.swap(a, b)
  if @pair_sameness(a, b) >= before { @kinds.swap(a, b) }
}
