// Windows, doors and niches: the parts of the wall that get no tiles.
import ./grid { Spot, Wall, WallSide }

pub const max_openings = 100

// A rectangle, which may run past the wall's right or bottom edge.
pub data Opening { top_left: Spot, width: WallSide, height: WallSide }

// Oldest first.
pub type Openings = List<Opening> where it.size <= max_openings, "must have at most 100 openings"

pub spec fn Opening.covers(self, x: Int, y: Int) -> Bool {
  0 <= x - @top_left.x < @width and 0 <= y - @top_left.y < @height
}

// The first column to the right of the opening.
pub fn Opening.right(self) -> Int { @top_left.x + @width }

// The first row below the opening.
pub fn Opening.bottom(self) -> Int { @top_left.y + @height }

pub fn Opening.has(self, spot: Spot) -> Bool {
  claim result == @covers(spot.x, spot.y)

  @top_left.x <= spot.x < @right() and @top_left.y <= spot.y < @bottom()
}

// The part of the opening that's on the wall, if any.
pub fn Opening.part_on(self, wall: Wall) -> Opening? {
  Opening {
    top_left: @top_left,
    width: try WallSide.of(min(@right(), wall.width) - @top_left.x),
    height: try WallSide.of(min(@bottom(), wall.height) - @top_left.y),
  }
}

// Whether the place at this column and row gets no tile.
pub spec fn is_open(openings: [Opening], x: Int, y: Int) -> Bool {
  any opening in openings { opening.covers(x, y) }
}

// Whether any opening begins in this row, or ended in the one above.
pub fn has_edge_above(openings: [Opening], y: Int) -> Bool {
  claim result or every x: Int { is_open(openings, x, y) == is_open(openings, x, y - 1) }

  openings.any(opening => y == opening.top_left.y or y == opening.bottom())
}

// For each place in this row of the wall, whether it's in an opening.
pub fn open_places(openings: [Opening], y: Int, width: WallSide) -> List<Bool> {
  claim result.size == width and every x in 0..width { result[x] == is_open(openings, x, y) }

  var places = List.filled(width, false)
  for opening in openings {
    if opening.top_left.y <= y < opening.bottom() {
      for x in opening.top_left.x..min(opening.right(), width) { places[x] = true }
    }
  }

  places
}
