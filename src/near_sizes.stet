// Lets color choose among sizes that are within a fifth of each other. Otherwise a color that comes
// in a size of its own would fill a whole part of the picture.
//
// A place gets the size whose colors it lacks most, but for a size to be a tenth off the usual one,
// its colors have to be a tenth further behind their share. Gaps and walls differ in three ways:
// - A gap's usual size is the largest that fits, so it can only take a smaller one. A wall's is
//   drawn from the jar, so a larger one may fit too.
// - A gap has buttons all around it, and goes by those alone. A wall's row is only just being laid,
//   so a tally carries what each color is owed from one place to the next.
// - A gap's neighbors count alike. A wall has few, so it looks further, and nearer ones count more.
import ./board { Board, Supply }
import ./curves { Vector }
import ./geometry { Length }
import ./palettes { Palette }

// A wall's neighbors count if they're within this many diameters.
const wall_reach = 4.0

fn are_near(a: Length, b: Length) -> Bool { 5 * min(a, b) >= 4 * max(a, b) }

// The sizes that are left for a place, from the smallest up. `usual` is the one that it would get
// if colors didn't matter, and is among them.
pub type NearSizes { usual: Length, supplies: [Supply] }

pub fn NearSizes.of(board: Board, usual: Length) -> NearSizes {
  all = board.supplies
  start =
    all.partition_point(supply => supply.diameter < usual and not are_near(supply.diameter, usual))
  end = all.partition_point(supply => supply.diameter < usual or are_near(supply.diameter, usual))
  NearSizes { usual, supplies: all[start..end] }
}

pub fn NearSizes.up_to(self, limit: Length) -> NearSizes {
  count = @supplies.partition_point(supply => supply.diameter <= limit)
  NearSizes { usual: @usual, supplies: @supplies[..count] }
}

pub fn NearSizes.has_choice(self) -> Bool { @supplies.size > 1 }

pub fn NearSizes.largest(self) -> Length { @supplies[@supplies.size - 1].diameter }

// The share that each color should have, where there's this choice.
fn NearSizes.fair_shares(self, board: Board) -> Palette {
  board.palettes.blend(@supplies.map(supply => (Int(supply.diameter), supply.left)))
}

// Sizes often tie, so even how a score is rounded decides which of them a plan gets.
fn NearSizes.best(self, score: fn(Length) -> F64) -> Length {
  @supplies.max_by(supply => score(supply.diameter))?.diameter
    else panic("the usual size is a choice")
}

// Chooses for a gap, which has `room` around its middle.
pub fn NearSizes.for_gap(self, board: Board, middle: Vector, room: F64) -> Length {
  fair = @fair_shares(board)
  neighbors = board.buttons.all_within(middle, room + F64(@usual) / 2.0)
  around = board.palettes.blend(neighbors.map(neighbor => (neighbor.diameter(), 1)))
  @best(diameter => {
    lack = board.palettes.share_in(fair, diameter) - board.palettes.share_in(around, diameter)
    lack + F64(diameter) / F64(@usual)
  })
}

// How many buttons each color is behind its share, along the walls.
pub type Tally { owed: Palette }

pub fn Tally.new() -> Tally { Tally { owed: Map() } }

// Chooses for a place against a wall. Several walls may be lined by turns, so by the tally alone,
// one wall could get every turn of one color.
pub fn NearSizes.for_wall(self, board: Board, center: Vector, edit tally: Tally) -> Length {
  fair = @fair_shares(board)
  palettes.add(edit tally.owed, fair, 1.0)

  var lack = copy tally.owed
  for neighbor in board.buttons.all_within(center, wall_reach * F64(@usual)) {
    closeness = F64(@usual) / neighbor.distance
    palettes.add(edit lack, fair, closeness)
    palettes.add(edit lack, board.palettes.of_size(neighbor.diameter()), -closeness)
  }

  chosen = @best(diameter => {
    board.palettes.share_in(lack, diameter) - F64((diameter - @usual).abs()) / F64(@usual)
  })

  palettes.add(edit tally.owed, board.palettes.of_size(chosen), -1.0)
  chosen
}
