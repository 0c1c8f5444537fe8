// A Session runs the view with no terminal.
import extra/tui { Frame }

type Editor { app: App, session: ui.Session }

fn Editor.new(size: (Int, Int) = (80, 24)) -> Editor {
  Editor { app: App.new(), session: ui.Session.new(size) }
}

fn Editor.frame(edit self) -> Frame {
  @session.render((edit provider) => with ui.View = edit provider { show(edit @app) })
}

// Types the keys, and returns the text that's then on the screen.
fn Editor.press(edit self, keys: Str) -> Text {
  @session.send_keys(keys)
  @frame().text()
}

// Returns the cursor's column and row on the screen, in tiles.
fn cursor_on(screen: Str) -> (Int, Int)? {
  for row, line in screen.lines() {
    if line.cut_text("[]") is (before, some(_)) { return (before.char_count() / 2, row) }
  }

  none
}

test "arrows and letters move the cursor, which stops at the wall's edges" {
  var editor = Editor.new()
  expect cursor_on(editor.press("\x1b[C\x1b[C\x1b[B")) == (2, 1)
  expect editor.press("ljjk").contains("Row 3, column 4")
  expect editor.press("hhhhhhkkkk").contains("Row 1, column 1")
  expect editor.press("l".repeat(70) + "j".repeat(40)).contains("Row 36, column 60")
}

test "the wall scrolls only when the cursor would leave the screen" {
  var editor = Editor.new()
  expect cursor_on(editor.press("j".repeat(21))) == (0, 21) and editor.app.corner.y == 0
  expect cursor_on(editor.press("jj")) == (0, 21) and editor.app.corner.y == 2
  expect cursor_on(editor.press("k")) == (0, 20) and editor.app.corner.y == 2
}

test "a larger terminal shows more of the wall, and not blank space" {
  var editor = Editor.new()
  _ = editor.press("j".repeat(35))
  editor.session.resize((80, 60))
  expect cursor_on(editor.press("")) == (0, 35)
}
