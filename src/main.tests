// These tests run the real main on a simulated machine, so waiting takes no time.
import extra/tui
import server/scenarios { HostProcess, becomes_true, run_command, start_command }

fn on_a_machine(scene: fn()) { scenarios.run(main, autostart: false, scene) }

fn screen(editor: HostProcess) -> Text {
  var pane = tui.Pane.new(80, 24, 0)
  _ = pane.push(editor.terminal_output().bytes)
  pane.frame(0).text()
}

// Types the keys, and waits for the screen to show the text.
fn press(editor: HostProcess, keys: Str, expected: Str) {
  editor.type_text(keys)
  expect becomes_true(1s, () => screen(editor).contains(expected))
}

fn start_editor() -> HostProcess {
  editor = start_command("", has_terminal: true)
  press(editor, "", "Row 1, column 1")
  editor
}

fn has_left_the_screen(editor: HostProcess) -> Bool {
  editor.terminal_output().contains("\x1b[?1049l")
}

test "q quits, and the terminal is put back" with scenarios {
  on_a_machine(() => {
    editor = start_editor()
    press(editor, "l", "Row 1, column 2")
    editor.type_text("q")
    expect editor.wait_for_exit(1s) == 0 and has_left_the_screen(editor)
  })
}

test "Ctrl-C isn't a success" with scenarios {
  on_a_machine(() => {
    editor = start_editor()
    editor.type_text("\x03")
    expect editor.wait_for_exit(1s) == 130
  })
}

test "the terminal is put back after SIGTERM" with scenarios {
  on_a_machine(() => {
    editor = start_editor()
    editor.signal(:term)
    expect editor.wait_for_exit(1s) == 143 and has_left_the_screen(editor)
  })
}

test "it says so if there's no terminal" with scenarios {
  on_a_machine(() => {
    result = run_command("")
    expect result.exit_code == 1 and result.stderr.contains("can't use the terminal")
  })
}
