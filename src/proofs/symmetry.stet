part of symmetry

// One move after another does the same as a third move of the same symmetry.
proof fn two_moves_are_one(
  symmetry: Symmetry,
  block: Block,
  cell: Cell,
  t1: Turn,
  s1: Slide,
  t2: Turn,
  s2: Slide,
) {
  require symmetry.fits(block), block.has(cell)
  claim if has_move(symmetry, t1, s1) and has_move(symmetry, t2, s2) {
    symmetry.pairs(block, cell, moved(moved(cell, t1, s1, block), t2, s2, block))
  }

  if has_move(symmetry, t1, s1) and has_move(symmetry, t2, s2) {
    (turn, slide) = (combined_turn(t1, t2), combined_slide(s1, t2, s2))
    prove has_move(symmetry, turn, slide)
    prove moved(moved(cell, t1, s1, block), t2, s2, block) == moved(cell, turn, slide, block)
  }
}

spec fn combined_turn(first: Turn, second: Turn) -> Turn {
  flips_x = second.flips_x != if second.swaps { first.flips_y } else { first.flips_x }
  flips_y = second.flips_y != if second.swaps { first.flips_x } else { first.flips_y }
  match (first.swaps != second.swaps, flips_x, flips_y) {
    (false, false, false) => :same
    (false, true, false) => :left_right
    (false, false, true) => :top_bottom
    (false, true, true) => :half
    (true, false, false) => :diagonal
    (true, true, false) => :quarter
    (true, false, true) => :quarter_back
    (true, true, true) => :antidiagonal
  }
}

spec fn combined_slide(first: Slide, turn: Turn, second: Slide) -> Slide {
  moves_x = second.moves_x != if turn.swaps { first.moves_y } else { first.moves_x }
  moves_y = second.moves_y != if turn.swaps { first.moves_x } else { first.moves_y }
  match (moves_x, moves_y) {
    (false, false) => :stay
    (true, false) => :across
    (false, true) => :down
    (true, true) => :both
  }
}
