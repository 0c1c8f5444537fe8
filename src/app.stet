// The editor's state, and what the user can do to it. This module knows nothing about the screen.
import ./design { Change, Design }
import ./grid { Cell, Spot }
import ./palette { Color }
import ./pattern { Pattern }
import ./tally { Counts }

pub type App {
  pub readonly design: Design,
  pub readonly pattern: Pattern,
  pub readonly counts: Counts,
  pub brush: Color = 1,
  // Whether tiles carry their color's digit, for shades that are hard to tell apart.
  pub shows_digits: Bool = false,
  pub readonly cursor: Spot = Spot { x: 0, y: 0 },
  // The spot at the top left of the screen.
  pub readonly corner: Spot = Spot { x: 0, y: 0 },
}
  // The tiles and the counts on the screen are never out of date.
  claim @pattern == @design.pattern()
  claim @counts == tally.count(@pattern, @design.wall)

pub fn App.new(design: Design) -> App {
  pattern = design.pattern()
  App { design, pattern, counts: tally.count(pattern, design.wall) }
}

pub fn App.cursor_cell(self) -> Cell { @design.block.cell_at(@cursor) }

pub fn App.paint(edit self) { @change(:paint(@cursor_cell(), @brush)) }

pub fn App.erase(edit self) { @change(:erase(@cursor_cell())) }

fn App.change(edit self, change: Change) {
  @design.apply(change)
  @pattern = @design.pattern()
  @counts = tally.count(@pattern, @design.wall)
}

// The cursor stops at the wall's edges.
pub fn App.move_by(edit self, dx: Int, dy: Int) {
  @cursor = @design.wall.nearest_spot(@cursor.x + dx, @cursor.y + dy)
}

// Scrolls as little as it takes to show the cursor, on a screen with room for this many tiles.
pub fn App.scroll_to_cursor(edit self, across: Size, down: Size) {
  @corner = @design.wall.nearest_spot(
    first_shown(@corner.x, @cursor.x, across, @design.wall.width),
    first_shown(@corner.y, @cursor.y, down, @design.wall.height),
  )
}

fn first_shown(first: Int, cursor: Int, room: Size, length: Int) -> Int {
  if room == 0 { return first }
  min(first.clamp(cursor - room + 1, cursor), length - room)
}
