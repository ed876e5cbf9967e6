// Which colors a place is likely to get, before any have been dealt.
import ./jar { Kind }

// Each color's share.
pub type Palette = Map<Text, F64>

// Adds each share, times `amount` and over `out_of`.
pub fn add(edit total: Palette, palette: Palette, amount: F64, out_of: F64 = 1.0) {
  for color, share in palette { total.get_or_insert(color, 0.0) += share * amount / out_of }
}

pub type Palettes { by_size: Map<Int, Palette> }

pub fn Palettes.new(stock: [Kind]) -> Palettes {
  var by_size = Map<Int, Palette>()
  for diameter, kinds in stock.filter(kind => kind.count > 0).group_by(kind => kind.diameter) {
    total = kinds.sum(kind => F64(kind.count))
    by_size[diameter] = Map.of(kinds, kind => (kind.color, F64(kind.count) / total))
  }

  Palettes { by_size }
}

// The palette of a group of buttons, given as diameters and counts.
pub fn Palettes.blend(self, group: [(Int, Int)]) -> Palette {
  total = group.sum(((_, count)) => F64(count))
  var blend: Palette = Map()
  for (diameter, count) in group {
    add(edit blend, @of_size(diameter), F64(count), out_of: total)
  }

  blend
}

// How much of the palette has the color of a button of this size, on average.
pub fn Palettes.share_in(self, palette: Palette, diameter: Int) -> F64 {
  @of_size(diameter).map((color, share) => share * (palette.get(color) else 0.0)).sum()
}

pub fn Palettes.of_size(self, diameter: Int) -> read Palette {
  @by_size.get(diameter) else panic("every button's size is in the jar")
}
