// Sizes and positions, all counted in tiles from the top left.

pub const max_wall_side = 10_000
pub const max_block_side = 1000

pub type WallSide = Int where 1 <= it <= max_wall_side
pub type WallIndex = Int where 0 <= it < max_wall_side
pub type BlockSide = Int where 1 <= it <= max_block_side
pub type BlockIndex = Int where 0 <= it < max_block_side

pub data Wall { width: WallSide, height: WallSide }

// The place of one tile on the wall.
pub data Spot { x: WallIndex, y: WallIndex }

// The rectangle that repeats across the wall, starting at its top left.
pub data Block { width: BlockSide, height: BlockSide }

// A place in the block, which stands for one spot in each repeat.
pub data Cell { x: BlockIndex, y: BlockIndex }

// Returns the spot on the wall that's closest to this position.
pub fn Wall.nearest_spot(self, x: Int, y: Int) -> Spot {
  Spot { x: x.clamp(0, @width - 1), y: y.clamp(0, @height - 1) }
}

pub fn Block.has(self, cell: Cell) -> Bool { cell.x < @width and cell.y < @height }

pub fn Block.cell_at(self, spot: Spot) -> Cell { Cell { x: spot.x % @width, y: spot.y % @height } }
