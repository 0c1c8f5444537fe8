// The repeats of the block down the wall, and which of them are set just as the first is.
import ./grid { Block, BlockSide, Wall, WallIndex }
import ./opening { Opening, has_edge_above, is_open, open_places }
import ./palette { Color }
import ./pattern { Pattern }

// The rows of the wall that one repeat of the block takes, as far as the bottom edge.
pub data Repeat { top: WallIndex, height: BlockSide, is_as_first: Bool }

// The first row below the repeat.
pub fn Repeat.bottom(self) -> Int { @top + @height }

spec fn have_same_gaps(wall: Wall, openings: [Opening], a: Int, b: Int) -> Bool {
  every x in 0..wall.width { is_open(openings, x, a) == is_open(openings, x, b) }
}

// Every repeat has the same colors, so only an opening can make one differ from the first.
pub fn down_wall(wall: Wall, block: Block, openings: [Opening]) -> List<Repeat> {
  // Each row of the wall is in one repeat, in order.
  claim result.flat_map(repeat => range_list(repeat.top, repeat.top + repeat.height))
    == range_list(0, wall.height)
  claim every repeat in result {
    repeat.top % block.height == 0 and repeat.height == min(block.height, wall.height - repeat.top)
  }

  claim every repeat in result {
    repeat.is_as_first
      == (repeat.top > 0
        and every y in 0..repeat.height { have_same_gaps(wall, openings, repeat.top + y, y) })
  }

  // The rows that such a repeat points to are all in the first, which points to none.
  claim result.size > 0 and result[0].top == 0 and not result[0].is_as_first
  claim every repeat in result {
    if repeat.is_as_first { repeat.height <= result[0].height <= repeat.top }
  }

  gaps = gaps_by_row(wall, openings)
  var repeats = List<Repeat>(), top = 0
  while top < wall.height {
    height = min(block.height, wall.height - top)
    is_as_first = top > 0 and gaps[top..top + height] == gaps[..height]
    repeats.push(Repeat { top, height, is_as_first })
    top += height
  }

  repeats
}

// A number for each row of the wall, which two rows share if they have the same gaps. This looks
// along the wall only where an opening begins or ends.
fn gaps_by_row(wall: Wall, openings: [Opening]) -> List<Int> {
  claim result.size == wall.height
  claim every a in 0..wall.height {
    every b in 0..wall.height {
      (result[a] == result[b]) == have_same_gaps(wall, openings, a, b)
    }
  }

  var numbers = List<Int>(), seen = List<List<Bool>>(), number = 0
  for y in 0..wall.height {
    invariant numbers.size == y and (y == 0 or number == numbers[y - 1])
    invariant every a in 0..seen.size {
      every b in 0..a { seen[a] != seen[b] }
    }

    invariant every places in seen { places.size == wall.width }
    invariant every above in 0..y {
      0 <= numbers[above] < seen.size
        and every x in 0..wall.width { seen[numbers[above]][x] == is_open(openings, x, above) }
    }

    if y == 0 or has_edge_above(openings, y) {
      places = open_places(openings, y, wall.width)
      number = seen.find(places) else seen.size
      if number == seen.size { seen.push(places) }
    }

    numbers.push(number)
  }

  numbers
}

// The tile that the screen shows in this place, or none in an opening.
spec fn tile_at(pattern: Pattern, openings: [Opening], x: Size, y: Size) -> Color? {
  if is_open(openings, x, y) { return none }
  pattern.rows[y % pattern.block.height][x % pattern.block.width]
}

// Setting the first rows again never gives a wrong tile, a tile in an opening or a hole in the
// wall.
pub proof fn first_rows_fit(pattern: Pattern, wall: Wall, openings: [Opening], x: Size, y: Size) {
  require x < wall.width
  claim every repeat in down_wall(wall, pattern.block, openings) {
    if repeat.is_as_first and y < repeat.height {
      tile_at(pattern, openings, x, repeat.top + y) == tile_at(pattern, openings, x, y)
    }
  }
}
