// The finished plan. The search for places is free to be clever and to round, because every button
// that it proposes has to get past the exact checks here.
import ./geometry { Disc, Point, are_apart }
import ./jar { Kind }
import ./silhouette { Silhouette, lies_within }

// The stages of the work, in order.
pub table Stage | title: Str {
  narrow        | "narrow parts"
  edge          | "edge"
  fill          | "filling"
}

// `kind` is a position in the plan's `stock`.
pub data Button { disc: Disc, kind: Size, stage: Stage }

pub type Refusal = none_left | outside | overlap

// A button's number is its position in `buttons`, plus one. `left` has a count for each kind.
pub type Plan {
  pub readonly shape: Silhouette,
  pub readonly stock: List<Kind>,
  pub readonly buttons: List<Button>,
  pub readonly left: List<u32>,
}
  // No two buttons overlap.
  claim every i in 0..@buttons.size {
    every j in 0..i { are_apart(@buttons[i].disc, @buttons[j].disc) }
  }

  // Every button is inside the outline, and off the holes.
  claim every button in @buttons { lies_within(button.disc, @shape) }

  // Every button is one of the jar's kinds, at that kind's size.
  claim every button in @buttons {
    button.kind < @stock.size and button.disc.diameter == @stock[button.kind].diameter
  }

  // For every size and color, the used and leftover buttons add up to the stock.
  claim @left.size == @stock.size
  claim every kind in 0..@stock.size {
    @buttons.count(button => button.kind == kind) + @left[kind] == @stock[kind].count
  }

pub fn Plan.new(shape: Silhouette, stock: [Kind]) -> Plan {
  claim result.shape == shape and result.stock == stock and result.buttons.is_empty()

  Plan { shape, stock, buttons: [], left: stock.map(kind => kind.count) }
}

spec fn has_room(shape: Silhouette, buttons: [Button], disc: Disc) -> Bool {
  lies_within(disc, shape) and every other in buttons { are_apart(disc, other.disc) }
}

// Takes a button from the jar, and gives it the next number.
pub fn Plan.glue(edit self, kind: Size, center: Point, stage: Stage) {
  require kind < @stock.size
  claim @shape == old @shape and @stock == old @stock
  claim succeeds
    == (old @left[kind] > 0
      and has_room(@shape, old @buttons, Disc { center, diameter: @stock[kind].diameter }))
  claim if fails { @buttons == old @buttons }
  claim if succeeds {
    disc = Disc { center, diameter: @stock[kind].diameter }
    @buttons == old @buttons + [Button { disc, kind, stage }]
  }

  disc = Disc { center, diameter: @stock[kind].diameter }
  if @left[kind] == 0 { fail Refusal.none_left }
  if not @shape.holds(disc) { fail Refusal.outside }
  if @buttons.any(other => disc.overlaps(other.disc)) { fail Refusal.overlap }
  @left[kind] -= 1
  @buttons.push(Button { disc, kind, stage })
}

// How many buttons of this kind are in the picture.
pub fn Plan.used(self, kind: Size) -> Int {
  require kind < @stock.size
  claim result == @buttons.count(button => button.kind == kind)

  Int(@stock[kind].count) - @left[kind]
}
