// The screen's layout, and what each key does.
import extra/term_ui as ui
import extra/tui { Key, Style }
import ./app { App, Prompt }
import ./design { Design }
import ./dialogs
import ./entry { Field }
import ./palette { color_count }
import ./quitting { Situation }
import ./save_state { SaveFailure }
import ./side_panel
import ./styles { quiet }
import ./wall_view

table Direction | arrow: Key | letter: Char | dx: Int | dy: Int {
  left          | :left      | 'h'          | -1      | 0
  down          | :down      | 'j'          | 0       | 1
  up            | :up        | 'k'          | 0       | -1
  right         | :right     | 'l'          | 1       | 0
}

// This runs several times for each key, so only a key's handler may change the design.
pub fn show(edit app: App, write: fn(Design) fails SaveFailure, situation: fn(App) -> Situation) {
  // A notice lasts until the next key, which is then handled as usual.
  ui.intercept_keys(_ => {
    app.notice.clear()
    false
  })

  ui.with_size((columns, _) => ui.row(height: :fill, () => {
    wall_view.show(edit app)
    side_panel.show(app, columns, dialogs.edges(app, columns))
  }))

  status_line(app)
  ui.label(
    "? keys  0-9 color  space paint  x erase  u undo  t symmetry  s save  q quit",
    style: quiet,
  )

  movement_keys(edit app)
  painting_keys(edit app)
  symmetry_keys(edit app)
  for field in Field.all {
    if ui.is_pressed(:char(field.key)) { app.dialog = :prompt(Prompt { field }) }
  }

  if ui.is_pressed(:char('O')) { app.remove_opening() }
  if ui.is_pressed(:char('?')) { app.dialog = :help }
  if ui.is_pressed(:char('s')) { _ = app.save(write) }
  if ui.is_pressed(:char('q')) {
    match situation(app).question() {
      some(question) => app.dialog = :quit(question)
      none => ui.quit()
    }
  }

  dialogs.show(edit app, save: (edit current) => current.save(write))
}

// The warning has room of its own, so that neither a notice nor a long name can hide it.
fn status_line(app: App) {
  ui.row(gap: 2, () => {
    if app.notice.is_empty() {
      ui.label(status(app), width: :fill)
    } else {
      ui.text(app.notice, style: Style { bold: true }, width: :fill)
    }

    if app.save_state.is_chart_stale {
      ui.label("chart out of date", style: Style { color: :red, bold: true })
    }
  })
}

fn status(app: App) -> Text {
  here: Text = match app.design().opening_at(app.cursor) {
    some(opening) => "opening {opening.width} × {opening.height}"
    none => app.design().palette.name(app.pattern.color_at(app.cursor))
  }

  unsaved = if app.has_unsaved_changes() { "  (unsaved changes)" } else { "" }
  "Row {app.cursor.y + 1}, column {app.cursor.x + 1}: {here}{unsaved}"
}

fn movement_keys(edit app: App) {
  for direction in Direction.all {
    if ui.is_pressed(direction.arrow) or ui.is_pressed(:char(direction.letter)) {
      app.move_by(direction.dx, direction.dy)
    }

    // A whole block at a time, which lands on the same cell of the next repeat.
    if ui.is_pressed(direction.arrow, mods: :shift)
        or ui.is_pressed(:char(direction.letter.upper_ascii())) {
      app.move_by(direction.dx * app.design().block.width, direction.dy * app.design().block.height)
    }
  }
}

fn painting_keys(edit app: App) {
  for color in 0..color_count {
    if ui.is_pressed(:char(Char(u8('0' + color)))) { app.brush = color }
  }

  if ui.is_pressed(:char(' ')) or ui.is_pressed(:enter) { app.paint() }
  if ui.is_pressed(:char('x')) or ui.is_pressed(:delete) { app.erase() }
  if ui.is_pressed(:char('u')) { app.undo() }
  if ui.is_pressed(:char('r')) { app.redo() }
  if ui.is_pressed(:char('d')) { app.shows_digits = not app.shows_digits }
}

fn symmetry_keys(edit app: App) {
  if ui.is_pressed(:char('t')) { app.try_symmetry(1) }
  if ui.is_pressed(:char('T')) { app.try_symmetry(-1) }
  if ui.is_pressed(:char('m')) { app.dialog = :symmetries(app.symmetry_position()) }
}
