// The editor's state, and what the user can do to it. This module knows nothing about the screen.
import ./design { Change, Design }
import ./grid { Cell, Spot }
import ./palette { Color }
import ./pattern { Pattern }
import ./symmetry { Symmetry }
import ./tally { Counts }

pub type Dialog = symmetries(selected: Size)

pub type App {
  pub readonly design: Design,
  pub readonly pattern: Pattern,
  pub readonly counts: Counts,
  pub dialog: Dialog? = none,
  pub brush: Color = 1,
  // Whether tiles carry their color's digit, for shades that are hard to tell apart.
  pub shows_digits: Bool = false,
  pub readonly cursor: Spot = Spot { x: 0, y: 0 },
  // The spot at the top left of the screen.
  pub readonly corner: Spot = Spot { x: 0, y: 0 },
}
  // The tiles and the counts on the screen are never out of date.
  claim @pattern == @design.pattern()
  claim @counts == tally.count(@pattern, @design.wall)

pub fn App.new(design: Design) -> App {
  pattern = design.pattern()
  App { design, pattern, counts: tally.count(pattern, design.wall) }
}

pub fn App.cursor_cell(self) -> Cell { @design.block.cell_at(@cursor) }

pub fn App.paint(edit self) { @change(:paint(@cursor_cell(), @brush)) }

pub fn App.erase(edit self) { @change(:erase(@cursor_cell())) }

pub fn App.set_symmetry(edit self, chosen: Symmetry) {
  require chosen.fits(@design.block)
  claim @design.symmetry == chosen and @design.strokes == old @design.strokes

  @change(:set_symmetry(chosen))
}

// Steps forward or back through the symmetries that fit the block, going round at the ends.
pub fn App.try_symmetry(edit self, step: Int) {
  claim @design.strokes == old @design.strokes

  offered = symmetry.fitting(@design.block)
  @set_symmetry(offered[(@symmetry_position() + step).floor_mod(offered.size)])
}

// Where the design's symmetry is among those that fit its block.
pub fn App.symmetry_position(self) -> Size {
  symmetry.fitting(@design.block).find(@design.symmetry) else panic("a design's symmetry fits")
}

// How many painted cells are covered by a partner's paint, or are outside the block.
pub fn App.hidden_count(self) -> Size {
  @design.strokes.count(stroke => {
    cell = stroke.cell
    not @design.block.has(cell) or @pattern.rows[cell.y][cell.x] != stroke.color
  })
}

fn App.change(edit self, change: Change) {
  @design.apply(change)
  @pattern = @design.pattern()
  @counts = tally.count(@pattern, @design.wall)
}

// The cursor stops at the wall's edges.
pub fn App.move_by(edit self, dx: Int, dy: Int) {
  @cursor = @design.wall.nearest_spot(@cursor.x + dx, @cursor.y + dy)
}

// Scrolls as little as it takes to show the cursor, on a screen with room for this many tiles.
pub fn App.scroll_to_cursor(edit self, across: Size, down: Size) {
  @corner = @design.wall.nearest_spot(
    first_shown(@corner.x, @cursor.x, across, @design.wall.width),
    first_shown(@corner.y, @cursor.y, down, @design.wall.height),
  )
}

fn first_shown(first: Int, cursor: Int, room: Size, length: Int) -> Int {
  if room == 0 { return first }
  min(first.clamp(cursor - room + 1, cursor), length - room)
}
