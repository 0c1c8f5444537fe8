// Draws the part of the wall that fits on the screen.
import extra/term_ui as ui
import extra/tui { Frame, Style }
import ./app { App }
import ./grid { Spot }

// Two characters side by side are about square.
const tile_columns = 2

pub fn show(edit app: App) {
  ui.with_size((columns, rows) => {
    app.scroll_to_cursor(columns / tile_columns, rows)
    ui.canvas((edit frame) => draw_tiles(edit frame, app))
  })
}

fn draw_tiles(edit frame: Frame, app: App) {
  for y in app.corner.y..min(app.corner.y + frame.rows, app.wall.height) {
    for x in app.corner.x..min(app.corner.x + frame.columns / tile_columns, app.wall.width) {
      face = if app.cursor == (Spot { x, y }) { "[]" } else { " ▕" }
      frame.put((x - app.corner.x) * tile_columns, y - app.corner.y, face, Style {
        underline: true,
      })
    }
  }
}
