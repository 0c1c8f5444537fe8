// The symmetries, and which cells each one makes partners.
//
// Square tiles allow twelve of the seventeen wallpaper groups, since the other five turn by thirds.
// Each is listed as the moves that carry the repeating block onto itself.
part proofs/symmetry

import ./grid { Block, BlockIndex, BlockSide, Cell }

// The eight ways to lay a square back on itself. The axes are swapped before they're flipped.
table Turn     | swaps: Bool | flips_x: Bool | flips_y: Bool {
  same         | false       | false         | false
  left_right   | false       | true          | false
  top_bottom   | false       | false         | true
  half         | false       | true          | true
  diagonal     | true        | false         | false
  quarter      | true        | true          | false
  quarter_back | true        | false         | true
  antidiagonal | true        | true          | true
}

// A slide by half of the block, which follows the turn.
table Slide | moves_x: Bool | moves_y: Bool {
  stay      | false         | false
  across    | true          | false
  down      | false         | true
  both      | true          | true
}

const all_moves: List<(Turn, Slide)> =
  Turn.all.flat_map(turn => Slide.all.map(slide => (turn, slide)))

// `group` is the crystallographers' name.
pub table Symmetry   | group: Str | title: Str {
  plain              | "p1"       | "Plain repeat"
  half_drop          | "p1"       | "Half drop"
  half_turn          | "p2"       | "Half turns"
  mirror_left_right  | "pm"       | "Left-right mirrors"
  mirror_top_bottom  | "pm"       | "Top-bottom mirrors"
  glide_across       | "pg"       | "Glides across"
  glide_down         | "pg"       | "Glides down"
  dropped_left_right | "cm"       | "Left-right, half drop"
  dropped_top_bottom | "cm"       | "Top-bottom, half drop"
  falling_diagonal   | "cm"       | "Falling diagonal"
  rising_diagonal    | "cm"       | "Rising diagonal"
  both_mirrors       | "pmm"      | "Mirrors both ways"
  zigzag_across      | "pmg"      | "Mirrors, glides across"
  zigzag_down        | "pmg"      | "Mirrors, glides down"
  both_glides        | "pgg"      | "Glides both ways"
  dropped_mirrors    | "cmm"      | "Both mirrors, half drop"
  both_diagonals     | "cmm"      | "Both diagonals"
  quarter_turn       | "p4"       | "Quarter turns"
  kaleidoscope       | "p4m"      | "Kaleidoscope"
  mirrored_pinwheels | "p4g"      | "Mirrored pinwheels"
}

// Whether this is one of the symmetry's moves.
table has_move(symmetry: Symmetry, turn: Turn, slide: Slide) -> Bool {
  _                   | :same                               | :stay => true
  :half_drop          | :same                               | :both => true
  :half_turn          | :half                               | :stay => true
  :mirror_left_right  | :left_right                         | :stay => true
  :mirror_top_bottom  | :top_bottom                         | :stay => true
  :glide_across       | :top_bottom                         | :across => true
  :glide_down         | :left_right                         | :down => true
  :dropped_left_right | :same or :left_right                | :stay or :both => true
  :dropped_top_bottom | :same or :top_bottom                | :stay or :both => true
  :falling_diagonal   | :diagonal                           | :stay => true
  :rising_diagonal    | :antidiagonal                       | :stay => true
  :both_mirrors       | :left_right or :top_bottom or :half | :stay => true
  :zigzag_across      | :left_right                         | :stay => true
  :zigzag_across      | :top_bottom or :half                | :across => true
  :zigzag_down        | :top_bottom                         | :stay => true
  :zigzag_down        | :left_right or :half                | :down => true
  :both_glides        | :half                               | :stay => true
  :both_glides        | :left_right or :top_bottom          | :both => true
  :dropped_mirrors    | :same or :left_right or :top_bottom or :half | :stay or :both => true
  :both_diagonals     | :diagonal or :antidiagonal or :half | :stay => true
  :quarter_turn       | :quarter or :half or :quarter_back  | :stay => true
  :kaleidoscope       | _                                   | :stay => true
  :mirrored_pinwheels | :quarter or :half or :quarter_back  | :stay => true
  :mirrored_pinwheels | :left_right or :top_bottom          | :both => true
  :mirrored_pinwheels | :diagonal or :antidiagonal          | :both => true
  else => false
}

// Swapping the axes needs a square, and a slide must be a whole number of tiles.
fn move_fits(turn: Turn, slide: Slide, block: Block) -> Bool {
  (not turn.swaps or block.width == block.height)
    and (not slide.moves_x or block.width % 2 == 0)
    and (not slide.moves_y or block.height % 2 == 0)
}

pub fn Symmetry.fits(self, block: Block) -> Bool {
  claim result == every turn: Turn, slide: Slide {
    if has_move(self, turn, slide) { move_fits(turn, slide, block) }
  }

  is_square = block.width == block.height
  (has_even_width, has_even_height) = (block.width % 2 == 0, block.height % 2 == 0)
  match self {
    :plain | :half_turn | :mirror_left_right | :mirror_top_bottom | :both_mirrors => true
    :glide_across | :zigzag_across => has_even_width
    :glide_down | :zigzag_down => has_even_height
    :half_drop | :dropped_left_right | :dropped_top_bottom | :dropped_mirrors | :both_glides =>
      has_even_width and has_even_height
    :falling_diagonal | :rising_diagonal | :both_diagonals | :quarter_turn | :kaleidoscope =>
      is_square
    :mirrored_pinwheels => is_square and has_even_width
  }
}

// The symmetries that a block of this shape is offered.
pub fn fitting(block: Block) -> List<Symmetry> {
  claim every symmetry: Symmetry { result.has(symmetry) == symmetry.fits(block) }

  Symmetry.all.filter(symmetry => symmetry.fits(block))
}

// Where a move takes a cell. What slides out of the block comes back in from the next repeat.
fn moved(cell: Cell, turn: Turn, slide: Slide, block: Block) -> Cell {
  require block.has(cell) and move_fits(turn, slide, block)

  (x, y) = if turn.swaps { (cell.y, cell.x) } else { (cell.x, cell.y) }
  Cell {
    x: moved_along(x, turn.flips_x, slide.moves_x, block.width),
    y: moved_along(y, turn.flips_y, slide.moves_y, block.height),
  }
}

fn moved_along(at: BlockIndex, flips: Bool, slides: Bool, side: BlockSide) -> BlockIndex {
  require at < side

  // A tile's center is at + 1/2, so its image in the block's edge is -(at + 1).
  claim result
    == ((if flips { -(at + 1) } else { at }) + if slides { side / 2 } else { 0 }).floor_mod(side)

  flipped = if flips { side - 1 - at } else { at }
  slid = if slides { flipped + side / 2 } else { flipped }
  if slid < side { slid } else { slid - side }
}

// Two cells of the block are partners if one of the symmetry's moves takes the first to the second.
pub spec fn Symmetry.pairs(self, block: Block, from: Cell, to: Cell) -> Bool {
  @fits(block) and block.has(from) and any turn: Turn, slide: Slide {
    has_move(self, turn, slide) and moved(from, turn, slide, block) == to
  }
}

// Returns the cell's partners, including itself. A cell on a mirror line or at the center of a turn
// has fewer than the others, and one outside the block has none.
pub fn Symmetry.partners(self, block: Block, cell: Cell) -> List<Cell> {
  require @fits(block)
  claim every other: Cell { result.has(other) == @pairs(block, cell, other) }

  var found = List<Cell>()
  if not block.has(cell) { return found }
  for at, (turn, slide) in all_moves {
    invariant every other: Cell {
      found.has(other) == any move in all_moves[..at] {
        has_move(self, move.0, move.1) and moved(cell, move.0, move.1, block) == other
      }
    }

    if has_move(self, turn, slide) { found.push_unique(moved(cell, turn, slide, block)) }
  }

  found
}

// Partners form separate families, so it doesn't matter which one of a family is painted.
pub proof fn partners_form_families(symmetry: Symmetry, block: Block, a: Cell, b: Cell, c: Cell) {
  claim if symmetry.fits(block) and block.has(a) { symmetry.pairs(block, a, a) }
  claim if symmetry.pairs(block, a, b) { block.has(b) and symmetry.pairs(block, b, a) }
  claim if symmetry.pairs(block, a, b) and symmetry.pairs(block, b, c) {
    symmetry.pairs(block, a, c)
  }

  if symmetry.pairs(block, a, b) and symmetry.pairs(block, b, c) {
    prove every t1: Turn, s1: Slide, t2: Turn, s2: Slide {
      if has_move(symmetry, t1, s1) and has_move(symmetry, t2, s2) {
        symmetry.pairs(block, a, moved(moved(a, t1, s1, block), t2, s2, block))
      }
    } by {
      two_moves_are_one(symmetry, block, a, t1, s1, t2, s2)
    }
  }
}
