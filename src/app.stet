// The editor's state, and what the user can do to it. This module knows nothing about the screen.
import ./grid { Spot, Wall }

pub type App {
  pub readonly wall: Wall = Wall { width: 60, height: 36 },
  pub readonly cursor: Spot = Spot { x: 0, y: 0 },
  // The spot at the top left of the screen.
  pub readonly corner: Spot = Spot { x: 0, y: 0 },
}

pub fn App.new() -> App { App {} }

// The cursor stops at the wall's edges.
pub fn App.move_by(edit self, dx: Int, dy: Int) {
  @cursor = @wall.nearest_spot(@cursor.x + dx, @cursor.y + dy)
}

// Scrolls as little as it takes to show the cursor, on a screen with room for this many tiles.
pub fn App.scroll_to_cursor(edit self, across: Size, down: Size) {
  @corner = @wall.nearest_spot(
    first_shown(@corner.x, @cursor.x, across, @wall.width),
    first_shown(@corner.y, @cursor.y, down, @wall.height),
  )
}

fn first_shown(first: Int, cursor: Int, room: Size, length: Int) -> Int {
  if room == 0 { return first }
  min(first.clamp(cursor - room + 1, cursor), length - room)
}
