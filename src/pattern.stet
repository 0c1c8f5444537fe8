// The color of every tile, worked out from what was painted.
import ./grid { Block, Cell, Spot }
import ./palette { Color, ground }
import ./symmetry { Symmetry, partners_form_families }

// A cell that the user painted. Its partners aren't stored, since they depend on the symmetry.
pub data Stroke { cell: Cell, color: Color }

// A cell shows the latest stroke on it or on any of its partners.
pub spec fn color_shown(strokes: [Stroke], symmetry: Symmetry, block: Block, cell: Cell) -> Color {
  latest = strokes.last() else return ground
  if symmetry.pairs(block, latest.cell, cell) { return latest.color }
  color_shown(strokes[..strokes.size - 1], symmetry, block, cell)
}

pub type Pattern { pub readonly block: Block, pub readonly rows: List<List<Color>> }
  claim @rows.size == @block.height and every row in @rows { row.size == @block.width }

// Strokes are given oldest first.
pub fn Pattern.new(strokes: [Stroke], symmetry: Symmetry, block: Block) -> Pattern {
  require symmetry.fits(block)
  claim result.block == block
  claim every cell: Cell {
    if block.has(cell) {
      result.rows[cell.y][cell.x] == color_shown(strokes, symmetry, block, cell)
    }
  }

  var rows = List.filled(block.height, List.filled(block.width, ground))
  for at, stroke in strokes {
    invariant every cell: Cell {
      if block.has(cell) {
        rows[cell.y][cell.x] == color_shown(strokes[..at], symmetry, block, cell)
      }
    }

    fill(edit rows, symmetry.partners(block, stroke.cell), stroke.color, block)
  }

  Pattern { block, rows }
}

fn fill(edit rows: List<List<Color>>, cells: [Cell], color: Color, block: Block) {
  proved require rows.size == block.height and every row in rows { row.size == block.width }
  claim rows.size == block.height and every row in rows { row.size == block.width }
  claim every cell: Cell {
    if block.has(cell) {
      rows[cell.y][cell.x] == if cells.has(cell) { color } else { (old rows)[cell.y][cell.x] }
    }
  }

  for cell in cells { rows[cell.y][cell.x] = color }
}

pub fn Pattern.color_at(self, spot: Spot) -> Color {
  claim result == @rows[spot.y % @block.height][spot.x % @block.width]

  cell = @block.cell_at(spot)
  @rows[cell.y][cell.x]
}

// However the strokes were made, the pattern has the symmetry.
pub proof fn partners_match(strokes: [Stroke], symmetry: Symmetry, block: Block, a: Cell, b: Cell) {
  require symmetry.pairs(block, a, b)
  claim color_shown(strokes, symmetry, block, a) == color_shown(strokes, symmetry, block, b)

  if strokes.last() is some(latest) {
    partners_form_families(symmetry, block, latest.cell, a, b)
    partners_form_families(symmetry, block, a, b, a)
    partners_form_families(symmetry, block, latest.cell, b, a)
    partners_match(strokes[..strokes.size - 1], symmetry, block, a, b)
  }
}
