// Sets up and examines the folder `hall`, which most scenes edit.
import io
import json
import server/scenarios { HostProcess, read_file, read_file_bytes, start_command, write_file }
import ../chart
import ../design { Design }
import ../samples { chart_of, design_after }
import ./editor { ctrl_c, finish, open_editor, press }

pub const hall_design = "hall/design.json"
pub const hall_draft = "hall/draft.json"
pub const hall_chart = "hall/setting-chart.txt"

pub const hall_needs = "Ivory 2,100, Cobalt 60"
pub const gold_wall_needs = "Ivory 5,440, Gold 320"

// Saves a new design whose first cell is Cobalt, which has `hall_needs`.
pub fn make_hall() { expect finish(open_editor(), " sq") == 0 }

// Saves the same design, and leaves a draft whose second cell is Terracotta, which has
// `two_color_needs`.
pub fn make_hall_with_draft() { expect finish(open_editor(), " sl3 {ctrl_c}") == 130 }

// Saves a wall of 120 by 48 with a Gold cell in its third row, which has `gold_wall_needs`.
pub fn make_gold_wall(folder: Str) { expect finish(open_editor(folder), "w120 x 48\rjj4 sq") == 0 }

// Keys that leave in `hall` nothing, a design, a draft, or both.
pub const earlier_visits = ["q", "a20\rsq", "a21\r{ctrl_c}", "a20\rsa21\r{ctrl_c}"]

// Where only a design's identity matters, it's known by its allowance.
pub fn design_with(allowance: Int) -> Design { design_after([:set_allowance(allowance)]) }

// The allowance of the design that's in this file, if there is one.
pub fn allowance_in(file: Path) -> Int? {
  json.decode<Design>(io.read(file)).allowance catch _ { none }
}

pub fn files_in_hall() -> List<(Text, Text?)> {
  io.list_names("hall").map(name => (name, read_file("hall/{name}")))
}

pub fn copy_file(from: Str, to: Str) {
  write_file(to, read_file_bytes(from) else panic("{from} is missing"))
}

// The first cell has this color when the folder is next opened.
pub fn expect_to_reopen_with(color: Str) { press(open_editor(), "h", "column 1: {color}") }

pub fn expect_hall_to_be_refused() {
  before = files_in_hall()
  editor = start_command("hall", has_terminal: true)
  expect editor.wait_for_exit(1s) == 1 and files_in_hall() == before
  message = editor.stderr() + editor.terminal_output()
  expect ["design.json", "draft.json", "Move one of them away"].all(it => message.contains(it))
}

// The last line of the order in `hall`'s chart.
pub fn chart_total() -> Text {
  chart = read_file(hall_chart) else panic("there's no chart")
  line = chart.lines().first_where(line => line.starts_with("Total")) else panic("no total")
  line.words().list().join(" ")
}

pub fn saved_chart(form: chart.Form) -> Text {
  chart_of(json.decode<Design>(io.read(hall_design)), form)
}

// Leaves the folder as a version without "as" lines would have saved it.
pub fn make_chart_long() { write_file(hall_chart, saved_chart(:long)) }

// Presses the keys, saves, and returns the chart's lines.
pub fn chart_after(editor: HostProcess, keys: Str) -> List<Text> {
  press(editor, "{keys}0", "▶ 0")
  press(editor, "1s", "Saved the design")
  (read_file(hall_chart) else panic("there's no chart")).lines().map(it => "{it}")
}

// How the chart of a new design's wall ends.
pub const two_repeats: List<Text> = [
  "Rows 13 to 24: as rows 1 to 12",
  "Rows 25 to 36: as rows 1 to 12",
]

// What's left of `two_color_needs` with the opening "5 x 14 at 1, 27".
pub const needs_with_window = "Ivory 1,910, Cobalt 60, Terracotta 120"
