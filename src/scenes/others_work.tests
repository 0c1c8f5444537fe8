// The editor never writes over the work of another editor, or a file that another program put
// there.
import io
import server/scenarios { main_host, read_file, run_command, start_command, write_file }
import ../main { on_a_machine }
import ./editor { at_file_operation, ctrl_c, finish, open_editor, press, question, screen }
import ./hall {
  allowance_in, design_with, earlier_visits, expect_to_reopen_with, files_in_hall, hall_design,
}

// Each way that an editor comes to write or remove a file, and then ends.
const last_keys = ["q", "sqD", "2 sqD", "2 qD", "2 {ctrl_c}", ctrl_c]

fn take_folder_away(is_renamed: Bool) {
  if is_renamed { io.rename("hall", "old-hall") } else { io.remove_tree("hall") }
}

fn move_in(text: Str, file: Path) {
  write_file("arriving.json", text)
  io.rename("arriving.json", file, durable: false)
}

// The number of writes, syncs, renames and removals so far.
fn disk_changes() -> Int {
  var count = 0
  main_host().edit_disk(disk => count = disk.changes_tried)
  count
}

test "a second editor is kept out until the first has finished" with scenarios {
  on_a_machine(() => {
    first = open_editor()
    second = start_command("hall", has_terminal: true)
    expect second.wait_for_exit(1s) == 1
    expect (second.stderr() + second.terminal_output()).contains("open in another editor")

    expect finish(first, " sq") == 0
    _ = open_editor(showing: "Row 1, column 1: Cobalt")
  })
}

test "of editors that start at the same time, just one gets the folder" with scenarios {
  on_a_machine(() => {
    editors = List.filled_by(3, _ => start_command("hall", has_terminal: true))
    exit_codes = editors.map(editor => editor.wait_for_exit(1s))
    expect exit_codes.count(code => code == 1) == 2
    expect editors.count(editor => screen(editor).contains("Row 1, column 1")) == 1
  })
}

test "an editor whose folder was renamed doesn't save over a new design of that name"
    with scenarios {
  on_a_machine(() => {
    first = open_editor()
    press(first, " s", "Saved the design")
    io.rename("hall", "old-hall")
    expect finish(open_editor(), "4 sq") == 0

    press(first, "2 s", "Not saved")
    expect finish(first, "qD") is not none
    expect_to_reopen_with("Gold")
  })
}

test "however an editor ends, it leaves the work that another has put in its folder"
    with scenarios {
  (is_renamed, others_keys, keys) = (each(true, false), each("4 sq", "4 {ctrl_c}"), each(last_keys))
  on_a_machine(() => {
    first = open_editor()
    press(first, " s", "Saved the design")
    take_folder_away(is_renamed)
    second = open_editor()
    expect finish(second, others_keys) is not none
    others_files = files_in_hall()

    first.type_text(keys)
    if keys == "q" and not io.exists(hall_design) {
      press(first, "", question)
      first.type_text("D")
    }

    expect first.wait_for_exit(1s) is not none
    expect not others_files.is_empty() and others_files.all(file => files_in_hall().has(file))
  })
}

test "an editor writes nothing in a folder that another has open" with scenarios {
  (is_renamed, keys) = (each(true, false), each(last_keys))
  on_a_machine(() => {
    first = open_editor()
    take_folder_away(is_renamed)
    second = open_editor()
    expect finish(first, keys) is not none and files_in_hall().is_empty()
    expect finish(second, " sq") == 0
  })
}

test "discarding after a refused save leaves another editor's draft, even of the same changes"
    with scenarios {
  on_a_machine(() => {
    first = open_editor()
    io.remove_tree("hall")
    expect finish(open_editor(), " {ctrl_c}") == 130
    _second = open_editor()
    before = files_in_hall()
    press(first, " s", "Not saved")
    expect finish(first, "qD") == 0
    expect files_in_hall() == before
  })
}

test "a save still works if the folder is gone or is a copy, and keeps others out" with scenarios {
  (is_renamed, is_copied_back) = (each(true, false), each(true, false))
  on_a_machine(() => {
    editor = open_editor()
    press(editor, " s", "Saved the design")
    files = files_in_hall()
    take_folder_away(is_renamed)
    if is_copied_back {
      for (name, text) in files {
        write_file("hall/{name}", text else panic("{name} isn't text"))
      }
    }

    press(editor, "4 ", "unsaved")
    press(editor, "s", "Saved the design")
    expect run_command("hall").stderr.contains("open in another editor")
    expect finish(editor, "q") == 0
    expect_to_reopen_with("Gold")
  })
}

test "a file that's replaced while it's open is kept, and moving it away lets me save"
    with scenarios {
  name = each("design.json", "draft.json")
  on_a_machine(() => {
    editor = open_editor()
    press(editor, "4 s", "Saved the design")
    backup = read_file(hall_design) else panic("it wasn't saved")
    press(editor, "2 ", "unsaved")
    press(editor, "s", "Saved the design")
    write_file("hall/{name}", backup)
    before = files_in_hall()
    press(editor, " 1 s", "Not saved")
    expect files_in_hall() == before

    io.rename("hall/{name}", "kept.json")
    expect finish(editor, "sq") == 0
    expect_to_reopen_with("Cobalt")
  })
}

test "whenever a file arrives, it's kept as if it had come before, or after my design was in place"
    with scenarios {
  set_time_limit(120s)
  earlier = each(earlier_visits)

  // A file is looked at just before the rename or removal that depends on it. Each such instant is
  // allowed, so long as nothing is written or synced in it.
  (keys, name, instants) =
    each(("s", "design.json", 1), ("s", "draft.json", 3), (ctrl_c, "draft.json", 1))
  arrival = design_with(11).to_json()
  on_a_machine(() => {
    var missed_at = Set<Int>(), operation = 0
    loop {
      operation += 1
      io.remove_tree("hall")
      expect finish(open_editor(), earlier) is not none
      editor = open_editor()
      (before, start) = (files_in_hall(), disk_changes())
      (changes, was_in_place) = at_file_operation(editor, "a22\r{keys}", operation, () => {
        seen = (disk_changes() - start, allowance_in(hall_design) == 22)
        move_in(arrival, "hall/{name}")
        seen
      }) else break

      if read_file("hall/{name}") != arrival
          or (screen(editor).contains("Saved") and not was_in_place) {
        missed_at.add(changes)
      } else if not was_in_place {
        expect files_in_hall().filter(it => it.0 != name) == before.filter(it => it.0 != name)
        if keys == "s" { expect screen(editor).contains("Not saved") }
      }

      editor.signal(:kill)
      expect editor.wait_for_exit(1s) is not none
    }

    expect operation > 10 and missed_at.size <= instants
  })
}
