// A design is what the user chose and painted. All that the wall shows is worked out from it.
part proofs/design

import json { Json }
import ./grid { Block, Cell, Spot, Wall }
import ./opening { Opening, Openings, max_openings }
import ./palette { Color, Name, Palette, Shade, ground }
import ./pattern { Pattern, Stroke, color_shown }
import ./symmetry { Symmetry, partners_form_families }
import ./tally { Percent }

// Only `openings` has a default, so that a file that lacks another field is refused and not guessed
// at.
pub type Design {
  pub readonly wall: Wall,
  pub readonly block: Block,
  pub readonly symmetry: Symmetry,
  pub readonly palette: Palette,
  pub readonly allowance: Percent,
  // Oldest first. A stroke is kept while a later one covers it, or the block is too small for it.
  pub readonly strokes: List<Stroke>,
  // An opening is kept while the wall is too small for it.
  pub readonly openings: Openings = [],
}
  claim @symmetry.fits(@block), "the symmetry doesn't fit the block"

// A design without openings has to be written as it was before there were any, since drafts know
// their design by that text.
pub Design is Json {
  is_saved = true
  omits_defaults = true
}

pub type Change =
  | paint(Cell, Color)
  | erase(Cell)
  | set_symmetry(Symmetry)
  | set_block(Block)
  | set_wall(Wall)
  | set_allowance(Percent)
  | rename(Color, Name)
  | set_shade(Color, Shade)
  | add_opening(Opening)
  | remove_opening(Spot)

pub fn Design.new() -> Design {
  Design {
    wall: Wall { width: 60, height: 36 },
    block: Block { width: 12, height: 12 },
    symmetry: :kaleidoscope,
    palette: Palette.new(),
    allowance: 10,
    strokes: [],
  }
}

pub fn Design.to_json(self) -> Text { "{json.encode(self)}\n" }

pub spec fn Design.shows(self, cell: Cell) -> Color {
  color_shown(@strokes, @symmetry, @block, cell)
}

pub spec fn Design.is_shown_by(self, pattern: Pattern) -> Bool {
  pattern.block == @block and every cell: Cell {
    if @block.has(cell) { pattern.rows[cell.y][cell.x] == @shows(cell) }
  }
}

pub fn Design.pattern(self) -> Pattern {
  claim @is_shown_by(result)

  Pattern.new(@strokes, @symmetry, @block)
}

// The newest opening that has this spot.
pub fn Design.opening_at(self, spot: Spot) -> Opening? {
  @openings.last_where(opening => opening.has(spot))
}

// One that's already there takes no more room.
pub fn Design.has_room_for(self, opening: Opening) -> Bool {
  @openings.size < max_openings or @openings.has(opening)
}

// The cell and its partners now show this color, and every other cell shows what it did.
spec fn fills_partners(before: Design, after: Design, cell: Cell, color: Color) -> Bool {
  every other: Cell {
    after.shows(other)
      == if before.symmetry.pairs(before.block, cell, other) { color } else { before.shows(other) }
  }
}

// Only the cell's own paint is replaced. The rest is kept, whether or not it shows, and so is its
// order, which decides what another symmetry would show.
spec fn is_painted(before: Design, after: Design, cell: Cell, color: Color) -> Bool {
  fills_partners(before, after, cell, color)
    and after.strokes
      == before.strokes.filter(stroke => stroke.cell != cell) + [Stroke { cell, color }]
}

// Only the paint on the cell and its partners is removed. The rest is kept in its order, even if
// it's covered or outside the block.
spec fn is_erased(before: Design, after: Design, cell: Cell) -> Bool {
  fills_partners(before, after, cell, ground)
    and after.strokes
      == before.strokes.filter(stroke => not before.symmetry.pairs(before.block, cell, stroke.cell))
}

// A setting changes when it's set, and at no other time, unless the symmetry no longer fits.
spec fn has_settings_after(before: Design, after: Design, change: Change) -> Bool {
  wall = if change is :set_wall(chosen) { chosen } else { before.wall }
  block = if change is :set_block(chosen) { chosen } else { before.block }
  allowance = if change is :set_allowance(chosen) { chosen } else { before.allowance }
  symmetry = match change {
    :set_symmetry(chosen) => chosen
    else => if before.symmetry.fits(block) { before.symmetry } else { :plain }
  }

  (after.wall, after.block, after.allowance, after.symmetry) == (wall, block, allowance, symmetry)
    and match change {
      :rename(color, name) => after.palette.is_renamed(before.palette, color, name)
      :set_shade(color, shade) => after.palette.is_reshaded(before.palette, color, shade)
      else => after.palette == before.palette
    }
}

// A new opening goes last, and removing takes just the newest that covers the spot. Nothing else
// moves, trims or reorders them.
spec fn openings_after(before: [Opening], change: Change) -> [Opening] {
  match change {
    :add_opening(added) => if before.has(added) { before } else { before + [added] }
    :remove_opening(spot) => {
      newest = before.find_last_where(opening => opening.covers(spot.x, spot.y)) else return before
      before.without(newest)
    }
    else => before
  }
}

// All that a change does. Each function between a key and `Design.apply` claims this.
pub spec fn is_changed(before: Design, after: Design, change: Change) -> Bool {
  has_settings_after(before, after, change)
    and after.openings == openings_after(before.openings, change)
    and match change {
      :paint(cell, color) => is_painted(before, after, cell, color)
      :erase(cell) => is_erased(before, after, cell)
      else => after.strokes == before.strokes
    }
}

pub fn Design.apply(edit self, change: Change) {
  claim is_changed(old self, self, change)

  match change {
    :paint(cell, color) => @paint(cell, color)
    :erase(cell) => @erase(cell)
    :set_symmetry(symmetry) => @set_symmetry(symmetry)
    :set_block(block) => @set_block(block)
    :set_wall(wall) => @wall = wall
    :set_allowance(allowance) => @allowance = allowance
    :rename(color, name) => @palette.rename(color, name)
    :set_shade(color, shade) => @palette.set_shade(color, shade)
    // allow(slow-guard): there are at most 100 openings to look through.
    :add_opening(opening) => @add_opening(opening)
    :remove_opening(spot) => @remove_opening(spot)
  }
}

fn Design.paint(edit self, cell: Cell, color: Color) {
  claim is_painted(old self, self, cell, color)

  proof after_lifting(@strokes, @symmetry, @block, cell)
  @strokes.retain(stroke => stroke.cell != cell)
  @strokes.push(Stroke { cell, color })
}

// Removes the paint from the cell and from all of its partners, since any of it would show here.
fn Design.erase(edit self, cell: Cell) {
  claim is_erased(old self, self, cell)

  partners = @symmetry.partners(@block, cell)
  proof after_erasing(@strokes, @symmetry, @block, cell, partners)
  @strokes.retain(stroke => not partners.has(stroke.cell))
}

fn Design.set_symmetry(edit self, symmetry: Symmetry) {
  require symmetry.fits(@block)

  @symmetry = symmetry
}

fn Design.set_block(edit self, block: Block) {
  if not @symmetry.fits(block) { @symmetry = :plain }
  @block = block
}

fn Design.add_opening(edit self, opening: Opening) {
  require @has_room_for(opening)

  if not @openings.has(opening) { @openings.push(opening) }
}

fn Design.remove_opening(edit self, spot: Spot) {
  newest = @openings.find_last_where(opening => opening.has(spot)) else return
  _ = @openings.remove(newest)
}

// A change to a design has only one result, so replaying it gives the same design again.
pub proof fn one_result(before: Design, change: Change, first: Design, second: Design) {
  require is_changed(before, first, change), is_changed(before, second, change)
  claim first == second
}
