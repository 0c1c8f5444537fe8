// Windows, doors and niches: the parts of the wall that get no tiles.
import ./grid { Spot, WallSide }

pub const max_openings = 100

// A rectangle, which may run past the wall's right or bottom edge.
pub data Opening { top_left: Spot, width: WallSide, height: WallSide }

// Oldest first.
pub type Openings = List<Opening> where it.size <= max_openings, "must have at most 100 openings"

pub spec fn Opening.covers(self, x: Int, y: Int) -> Bool {
  0 <= x - @top_left.x < @width and 0 <= y - @top_left.y < @height
}

// The first column to the right of the opening.
pub fn Opening.right(self) -> Int { @top_left.x + @width }

// The first row below the opening.
pub fn Opening.bottom(self) -> Int { @top_left.y + @height }

pub fn Opening.has(self, spot: Spot) -> Bool {
  claim result == @covers(spot.x, spot.y)

  @top_left.x <= spot.x < @right() and @top_left.y <= spot.y < @bottom()
}
