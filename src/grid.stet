// Sizes and positions, all counted in tiles from the top left.

pub const max_wall_side = 10_000

pub type WallSide = Int where 1 <= it <= max_wall_side
pub type WallIndex = Int where 0 <= it < max_wall_side

pub data Wall { width: WallSide, height: WallSide }

// The place of one tile on the wall.
pub data Spot { x: WallIndex, y: WallIndex }

pub fn Wall.tile_count(self) -> Int { @width * @height }

// Returns the spot on the wall that's closest to this position.
pub fn Wall.nearest_spot(self, x: Int, y: Int) -> Spot {
  Spot { x: x.clamp(0, @width - 1), y: y.clamp(0, @height - 1) }
}
