// Lets color choose among near sizes, for the buttons that line a wall.
//
// Each color gets its share of the places where there's a choice. Several walls may be lined by
// turns, so it also goes by the neighbors, or one wall could get every turn of one color.
import ./board { Board, Supply }
import ./curves { Vector }
import ./geometry { Length }
import ./palettes { Palette }

// Neighbors count if they're within this many diameters.
const reach = 4.0

// How many buttons each color is behind its share.
pub type Tally { owed: Palette }

pub fn Tally.new() -> Tally { Tally { owed: Map() } }

// `usual` is the size that the place would get if colors didn't matter, and is one of the choices.
pub fn Tally.choose(
  edit self,
  board: Board,
  choices: [Supply],
  usual: Length,
  center: Vector,
) -> Length {
  in_jar = board.palettes.blend(choices.map(supply => (Int(supply.diameter), supply.left)))
  palettes.add(edit @owed, in_jar, 1.0)

  var lack = copy @owed
  for neighbor in board.buttons.all_within(center, reach * F64(usual)) {
    closeness = F64(usual) / neighbor.distance
    palettes.add(edit lack, in_jar, closeness)
    palettes.add(edit lack, board.palettes.of_size(neighbor.diameter()), -closeness)
  }

  // The usual size wins if the colors are much the same.
  chosen = choices.map(supply => supply.diameter).max_by(diameter => {
    board.palettes.share_in(lack, diameter) - F64((diameter - usual).abs()) / F64(usual)
  }) else panic("the usual size is a choice")

  palettes.add(edit @owed, board.palettes.of_size(chosen), -1.0)
  chosen
}
