// Starts the editor on a simulated terminal, types into it and reads its screen.
//
// Keys are written as they're typed, and README.md lists them. So "l3 sq" moves right, chooses
// color 3, paints, saves and quits, and "a20\r" sets the allowance to 20.
import sim
import tasks
import unix
import extra/tui
import server/scenarios { HostProcess, becomes_true, start_command }

pub const ctrl_c = "\x03"

// Paints two cells of a new design and goes back to the first, which leaves `two_color_needs`.
pub const paint_two_colors = " l3 h"
pub const two_color_needs = "Ivory 1,980, Cobalt 60, Terracotta 120"

// Makes the wall so tall that its chart takes over 5,000 bytes, though its design doesn't.
pub const make_chart_large = "w60 9999\r"

// The status line begins with this on opening, unless the notice of a draft has taken its place.
pub const no_notice = "Row 1, column 1"
pub const draft_notice = "the changes that you hadn't saved"
pub const question = "Save your changes?"

pub fn screen(editor: HostProcess) -> Text {
  var pane = tui.Pane.new(80, 24, 0)
  _ = pane.push(editor.terminal_output().bytes)
  pane.frame(0).text()
}

// Waits for the first screen to show the text, which by default is a new design's symmetry.
pub fn open_editor(arguments: Str = "hall", showing: Str = "Kaleidoscope") -> HostProcess {
  editor = start_command(arguments, has_terminal: true)
  press(editor, "", showing)
  editor
}

// Types the keys, and waits for the screen to show the text.
pub fn press(editor: HostProcess, keys: Str, expected: Str) {
  editor.type_text(keys)
  expect becomes_true(1s, () => screen(editor).contains(expected))
}

// Types the keys, and returns the editor's exit code, or none if it's still running.
pub fn finish(editor: HostProcess, keys: Str) -> Int? {
  editor.type_text(keys)
  editor.wait_for_exit(1s)
}

// Presses Ctrl-C if there's no signal.
pub fn interrupt(editor: HostProcess, signal: unix.SignalKind?) {
  if signal is some(kind) { editor.signal(kind) } else { editor.type_text(ctrl_c) }
}

pub fn has_left_the_screen(editor: HostProcess) -> Bool {
  editor.terminal_output().contains("\x1b[?1049l")
}

pub fn warns(editor: HostProcess) -> Bool { screen(editor).contains("chart out of date") }

// The colors that the panel has a count for, each with the number under Need.
pub fn needs(editor: HostProcess) -> Text {
  rows = screen(editor).lines()[7..17].map(line => line.words().list().last_items(3).join(" "))
  rows.filter(row => not row.ends_with(" 0 0")).map(row => row.cut_last(' ').0).join(", ")
}

// Types the keys, and runs `meanwhile` just before the editor's nth file operation from then.
// Returns none if it doesn't make that many.
pub fn at_file_operation<R>(
  editor: HostProcess,
  keys: Str,
  n: Int,
  meanwhile: concurrent fn() -> R,
) -> R? {
  sim.pause_at_file_operation(
    n,
    1m,
    () => {
      editor.type_text(keys)
      _ = tasks.sleep(2s)
    },
    _ => meanwhile(),
  ).1
}
