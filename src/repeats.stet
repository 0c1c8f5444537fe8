// The repeats of the block down the wall, and which of them are set just as the first is.
import ./grid { Block, BlockSide, Wall, WallIndex }
import ./opening { Opening, has_edge_above, open_places }

// The rows of the wall that one repeat of the block takes, as far as the bottom edge.
pub data Repeat { top: WallIndex, height: BlockSide, is_as_first: Bool }

// The first row below the repeat.
pub fn Repeat.bottom(self) -> Int { @top + @height }

// Every repeat has the same colors, so only an opening can make one differ from the first.
pub fn down_wall(wall: Wall, block: Block, openings: [Opening]) -> List<Repeat> {
  gaps = gaps_by_row(wall, openings)
  var repeats = List<Repeat>(), top = 0
  while top < wall.height {
    height = min(block.height, wall.height - top)
    is_as_first = top > 0 and gaps[top..top + height] == gaps[..height]
    repeats.push(Repeat { top, height, is_as_first })
    top += height
  }

  repeats
}

// A number for each row of the wall, which two rows share if they have the same gaps. This looks
// along the wall only where an opening begins or ends.
fn gaps_by_row(wall: Wall, openings: [Opening]) -> List<Int> {
  var numbers = List<Int>(), seen = List<List<Bool>>(), number = 0
  for y in 0..wall.height {
    if y == 0 or has_edge_above(openings, y) {
      places = open_places(openings, y, wall.width)
      number = seen.find(places) else seen.size
      if number == seen.size { seen.push(places) }
    }

    numbers.push(number)
  }

  numbers
}
