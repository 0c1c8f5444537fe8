part of design

// Removing strokes changes a cell only if they reached it, and bares it if all that did are gone.
proof fn after_removing(
  strokes: [Stroke],
  keep: fn(Stroke) -> Bool,
  symmetry: Symmetry,
  block: Block,
  cell: Cell,
) {
  claim if every stroke in strokes {
    keep(stroke) or not symmetry.pairs(block, stroke.cell, cell)
  } {
    color_shown(strokes.filter(keep), symmetry, block, cell)
      == color_shown(strokes, symmetry, block, cell)
  }

  claim if every stroke in strokes {
    not keep(stroke) or not symmetry.pairs(block, stroke.cell, cell)
  } {
    color_shown(strokes.filter(keep), symmetry, block, cell) == ground
  }

  if strokes.last() is some(latest) {
    earlier = strokes[..strokes.size - 1]
    after_removing(earlier, keep, symmetry, block, cell)
  }
}

// Lifting the paint from one cell changes only its partners.
proof fn after_lifting(strokes: [Stroke], symmetry: Symmetry, block: Block, cell: Cell) {
  claim every other: Cell {
    symmetry.pairs(block, cell, other)
      or color_shown(strokes.filter(stroke => stroke.cell != cell), symmetry, block, other)
        == color_shown(strokes, symmetry, block, other)
  } by {
    // No stroke that's lifted reached `other`, so this is the first claim of `after_removing`.
    after_removing(strokes, stroke => stroke.cell != cell, symmetry, block, other)
  }
}

// Lifting the paint from a whole family of partners bares it, and changes nothing else.
proof fn after_erasing(
  strokes: [Stroke],
  symmetry: Symmetry,
  block: Block,
  cell: Cell,
  partners: [Cell],
) {
  require every other: Cell { partners.has(other) == symmetry.pairs(block, cell, other) }
  claim every other: Cell {
    color_shown(strokes.filter(stroke => not partners.has(stroke.cell)), symmetry, block, other)
      == if symmetry.pairs(block, cell, other) {
        ground
      } else {
        color_shown(strokes, symmetry, block, other)
      }
  } by {
    prove every stroke in strokes {
      if symmetry.pairs(block, stroke.cell, other) {
        partners.has(stroke.cell) == symmetry.pairs(block, cell, other)
      }
    } by {
      partners_form_families(symmetry, block, cell, stroke.cell, other)
      partners_form_families(symmetry, block, stroke.cell, other, cell)
      partners_form_families(symmetry, block, cell, other, stroke.cell)
    }

    after_removing(strokes, stroke => not partners.has(stroke.cell), symmetry, block, other)
  }
}
