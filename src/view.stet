// The screen's layout, and what each key does.
import extra/term_ui as ui
import extra/tui { Key, Style }
import ./app { App }
import ./wall_view

table Direction | arrow: Key | letter: Char | dx: Int | dy: Int {
  left          | :left      | 'h'          | -1      | 0
  down          | :down      | 'j'          | 0       | 1
  up            | :up        | 'k'          | 0       | -1
  right         | :right     | 'l'          | 1       | 0
}

// This runs several times for each key, so only a key's handler may change the design.
pub fn show(edit app: App) {
  wall_view.show(edit app)
  ui.label(status(app))
  ui.label("arrows move  q quit", style: Style { dim: true })

  movement_keys(edit app)
  if ui.is_pressed(:char('q')) { ui.quit() }
}

fn status(app: App) -> Text { "Row {app.cursor.y + 1}, column {app.cursor.x + 1}" }

fn movement_keys(edit app: App) {
  for direction in Direction.all {
    if ui.is_pressed(direction.arrow) or ui.is_pressed(:char(direction.letter)) {
      app.move_by(direction.dx, direction.dy)
    }
  }
}
