// These tests run the real main on a simulated machine, so waiting takes no time. The ones here are
// about starting and ending, and src/scenes/ has a file for each other subject.
import file_details
import io
import sim
import tasks
import unix
import server/scenarios {
  HostProcess, becomes_true, main_host, read_file, run_command, start_command, write_file,
}
import ./scenes/editor {
  ctrl_c, draft_notice, finish, has_left_the_screen, interrupt, needs, no_notice, open_editor,
  press, question, screen, two_color_needs,
}
import ./scenes/hall {
  allowance_in, copy_file, design_with, earlier_visits, expect_to_reopen_with, files_in_hall,
  gold_wall_needs, hall_design, hall_draft, hall_needs, make_gold_wall, make_hall,
  make_hall_with_draft,
}

pub fn on_a_machine(scene: fn()) { scenarios.run(main, autostart: false, scene) }

test "q quits, and the terminal is put back" with scenarios {
  on_a_machine(() => {
    editor = open_editor(showing: no_notice)
    press(editor, "l", "Row 1, column 2")
    expect finish(editor, "q") == 0 and has_left_the_screen(editor)
  })
}

test "Ctrl-C isn't a success" with scenarios {
  on_a_machine(() => {
    editor = open_editor()
    expect finish(editor, ctrl_c) == 130
  })
}

test "the terminal is put back after SIGTERM" with scenarios {
  on_a_machine(() => {
    editor = open_editor()
    editor.signal(:term)
    expect editor.wait_for_exit(1s) == 143 and has_left_the_screen(editor)
  })
}

test "it says so if there's no terminal" with scenarios {
  on_a_machine(() => {
    result = run_command("hall")
    expect result.exit_code == 1 and result.stderr.contains("can't use the terminal")
  })
}

test "tiles show their digits from the start only if the terminal has few colors" with scenarios {
  (variables, has_digits) = each(
    ("TERM=xterm", true),
    ("TERM=xterm-256color NO_COLOR=1", true),
    ("TERM=xterm-256color", false),
    ("TERM=xterm COLORTERM=truecolor", false),
  )
  on_a_machine(() => {
    editor = open_editor("{variables} hall", showing: no_notice)
    press(editor, "lj7 l", "Row 2, column 3")
    expect screen(editor).lines()[1].starts_with("│ 7 []") == has_digits
  })
}

test "discarded changes aren't saved" with scenarios {
  on_a_machine(() => {
    expect finish(open_editor(), " s2 qD") == 0
    _ = open_editor(showing: "Row 1, column 1: Cobalt")
  })
}

test "a second editor is kept out until the first has finished" with scenarios {
  on_a_machine(() => {
    first = open_editor()
    second = start_command("hall", has_terminal: true)
    expect second.wait_for_exit(1s) == 1
    expect (second.stderr() + second.terminal_output()).contains("open in another editor")

    expect finish(first, " sq") == 0
    _ = open_editor(showing: "Row 1, column 1: Cobalt")
  })
}

test "of editors that start at the same time, just one gets the folder" with scenarios {
  on_a_machine(() => {
    editors = List.filled_by(3, _ => start_command("hall", has_terminal: true))
    exit_codes = editors.map(editor => editor.wait_for_exit(1s))
    expect exit_codes.count(code => code == 1) == 2
    expect editors.count(editor => screen(editor).contains("Row 1, column 1")) == 1
  })
}

test "changes outlast an interruption, without replacing the saved design" with scenarios {
  signal = each(none, some(unix.SignalKind.term), some(unix.SignalKind.hup))
  on_a_machine(() => {
    first = open_editor()
    press(first, " s2 ", "column 1: Turquoise")
    interrupt(first, signal)
    expect first.wait_for_exit(1s) is some(code) and code > 128

    second = open_editor(showing: draft_notice)
    press(second, "h", "column 1: Turquoise  (unsaved changes)")
    expect finish(second, "qD") == 0
    _ = open_editor(showing: "Row 1, column 1: Cobalt")
  })
}

test "changes that can't be kept are printed" with scenarios {
  on_a_machine(() => {
    editor = open_editor()
    main_host().edit_disk(disk => disk.free_bytes = 0)
    expect finish(editor, " {ctrl_c}") == 1 and editor.terminal_output().contains(`"strokes":[{`)
  })
}

// While the disk is stalled, whatever the editor does in its folder has to wait.
fn set_stalled(is_stalled: Bool) {
  main_host().edit_disk(disk => {
    _ = disk.stall(if is_stalled { "hall" } else { none })
  })
}

test "a second Ctrl-C doesn't stop the changes from being kept" with scenarios {
  on_a_machine(() => {
    editor = open_editor()
    press(editor, " ", "column 1: Cobalt")
    set_stalled(true)
    editor.type_text(ctrl_c)
    expect becomes_true(1s, () => has_left_the_screen(editor))

    // The terminal is back to normal, so it turns the key into a signal.
    editor.signal(:int)
    set_stalled(false)
    expect editor.wait_for_exit(1s) == 130
    expect_to_reopen_with("Cobalt")
  })
}

test "an editor that's busy when its terminal closes still keeps the changes" with scenarios {
  on_a_machine(() => {
    editor = open_editor()
    press(editor, " ", "column 1: Cobalt")
    set_stalled(true)
    editor.type_text("s")
    _ = tasks.sleep(1s)
    editor.signal(:hup)
    _ = tasks.sleep(12s)
    set_stalled(false)
    expect editor.wait_for_exit(1s) == 129
    expect_to_reopen_with("Cobalt")
  })
}

test "the warning of a power failure doesn't lose the changes" with scenarios {
  on_a_machine(() => {
    editor = open_editor()
    press(editor, " ", "column 1: Cobalt")
    editor.signal(:pwr)
    expect editor.wait_for_exit(1s) is some(code) and code > 128
    expect_to_reopen_with("Cobalt")
  })
}

// By default these do nothing, or only suspend a program.
const harmless_signals: List<unix.SignalKind> = [:winch, :chld, :cont, :urg, :tstp]

test "the changes are kept after every signal that can be caught" with scenarios {
  signal =
    each(unix.SignalKind.all.filter(it => it.can_be_received and not harmless_signals.has(it)))
  on_a_machine(() => {
    editor = open_editor()
    press(editor, " ", "column 1: Cobalt")
    editor.signal(signal)
    expect editor.wait_for_exit(1s) is some(code) and code > 128 and has_left_the_screen(editor)
    expect_to_reopen_with("Cobalt")
  })
}

test "a signal that wouldn't end another program doesn't end the editor" with scenarios {
  signal = each(harmless_signals.filter(it => it != :tstp))
  on_a_machine(() => {
    editor = open_editor()
    editor.signal(signal)
    expect editor.wait_for_exit(1s) is none
    press(editor, "l", "Row 1, column 2")
  })
}

test "the changes are kept after any two interruptions, even on a very slow disk" with scenarios {
  first: unix.SignalKind? = each(none, some(:int), some(:term), some(:hup), some(:pwr))
  second: unix.SignalKind = each(:int, :term, :hup, :quit, :xcpu, :usr1)
  on_a_machine(() => {
    editor = open_editor()
    press(editor, " ", "column 1: Cobalt")
    set_stalled(true)
    interrupt(editor, first)
    _ = tasks.sleep(1s)
    editor.signal(second)
    _ = tasks.sleep(5m)
    set_stalled(false)

    // The simulator can take a second to resume a call that blocks.
    expect editor.wait_for_exit(2s) is some(code) and code > 128
    expect_to_reopen_with("Cobalt")
  })
}

test "an editor whose folder was renamed doesn't save over a new design of that name"
    with scenarios {
  on_a_machine(() => {
    first = open_editor()
    press(first, " s", "Saved the design")
    io.rename("hall", "old-hall")
    expect finish(open_editor(), "4 sq") == 0

    press(first, "2 s", "Not saved")
    expect finish(first, "qD") is not none
    expect_to_reopen_with("Gold")
  })
}

fn take_folder_away(is_renamed: Bool) {
  if is_renamed { io.rename("hall", "old-hall") } else { io.remove_tree("hall") }
}

// Each way that an editor comes to write or remove a file, and then ends.
const last_keys = ["q", "sqD", "2 sqD", "2 qD", "2 {ctrl_c}", ctrl_c]

test "however an editor ends, it leaves the work that another has put in its folder"
    with scenarios {
  (is_renamed, others_keys, keys) = (each(true, false), each("4 sq", "4 {ctrl_c}"), each(last_keys))
  on_a_machine(() => {
    first = open_editor()
    press(first, " s", "Saved the design")
    take_folder_away(is_renamed)
    second = open_editor()
    expect finish(second, others_keys) is not none
    others_files = files_in_hall()

    first.type_text(keys)
    if keys == "q" and not io.exists(hall_design) {
      press(first, "", question)
      first.type_text("D")
    }

    expect first.wait_for_exit(1s) is not none
    expect not others_files.is_empty() and others_files.all(file => files_in_hall().has(file))
  })
}

test "an editor writes nothing in a folder that another has open" with scenarios {
  (is_renamed, keys) = (each(true, false), each(last_keys))
  on_a_machine(() => {
    first = open_editor()
    take_folder_away(is_renamed)
    second = open_editor()
    expect finish(first, keys) is not none and files_in_hall().is_empty()
    expect finish(second, " sq") == 0
  })
}

test "a file that's replaced while it's open is kept, and moving it away lets me save"
    with scenarios {
  name = each("design.json", "draft.json")
  on_a_machine(() => {
    editor = open_editor()
    press(editor, "4 s", "Saved the design")
    backup = read_file(hall_design) else panic("it wasn't saved")
    press(editor, "2 ", "unsaved")
    press(editor, "s", "Saved the design")
    write_file("hall/{name}", backup)
    before = files_in_hall()
    press(editor, " 1 s", "Not saved")
    expect files_in_hall() == before

    io.rename("hall/{name}", "kept.json")
    expect finish(editor, "sq") == 0
    expect_to_reopen_with("Cobalt")
  })
}

test "a save still works if the folder is gone or is a copy, and keeps others out" with scenarios {
  (is_renamed, is_copied_back) = (each(true, false), each(true, false))
  on_a_machine(() => {
    editor = open_editor()
    press(editor, " s", "Saved the design")
    files = files_in_hall()
    take_folder_away(is_renamed)
    if is_copied_back {
      for (name, text) in files {
        write_file("hall/{name}", text else panic("{name} isn't text"))
      }
    }

    press(editor, "4 ", "unsaved")
    press(editor, "s", "Saved the design")
    expect run_command("hall").stderr.contains("open in another editor")
    expect finish(editor, "q") == 0
    expect_to_reopen_with("Gold")
  })
}

// Moves hall's draft to the empty folder `mine`, and returns its text.
fn make_mine() -> Text {
  make_hall_with_draft()
  make_gold_wall("other")
  io.make_folders("mine")
  io.rename(hall_draft, "mine/draft.json")
  io.read_text("mine/draft.json")
}

test "looking at a draft by itself leaves it as it was" with scenarios {
  on_a_machine(() => {
    draft = make_mine()
    expect finish(open_editor("mine"), "lq") == 0
    expect io.list_names("mine") == ["draft.json"] and read_file("mine/draft.json") == draft
  })
}

test "changes to a draft by itself can be discarded, kept or saved" with scenarios {
  on_a_machine(() => {
    draft = make_mine()
    first = open_editor("mine")
    press(first, "jj4 q", question)
    expect finish(first, "D") == 0
    expect read_file("mine/draft.json") == draft

    expect finish(open_editor("mine"), "jj4 {ctrl_c}") == 130
    last = open_editor("mine")
    expect needs(last) == "Ivory 1,860, Cobalt 60, Terracotta 120, Gold 120"
    press(last, "s", "Saved the design")
    expect io.list_names("mine") == ["design.json", "setting-chart.txt"]
  })
}

test "beside a saved design, the question says that discarding deletes the draft" with scenarios {
  on_a_machine(() => {
    make_hall_with_draft()
    make_gold_wall("other")
    first = open_editor()
    press(first, "q", "Discarding deletes the draft")
    expect finish(first, "D") == 0
    expect read_file(hall_draft) is none

    second = open_editor()
    expect needs(second) == hall_needs
    press(second, "l q", question)
    expect not screen(second).contains("draft")
  })
}

test "a design that's removed while it's open counts as unsaved" with scenarios {
  is_interrupted = each(false, true)
  on_a_machine(() => {
    make_hall_with_draft()
    make_gold_wall("other")
    first = open_editor("other")
    io.remove("other/design.json")
    if is_interrupted {
      expect finish(first, ctrl_c) == 130
    } else {
      press(first, "q", "no longer has the design")
      expect finish(first, "s") == 0
    }

    second = open_editor("other")
    press(second, "l", "column 2")
    expect needs(second) == gold_wall_needs
    expect screen(second).contains("(unsaved changes)") == is_interrupted
  })
}

test "a design that another has replaced doesn't count as unsaved" with scenarios {
  (key, exit_code) = each(("q", 0), (ctrl_c, 130))
  on_a_machine(() => {
    make_hall_with_draft()
    make_gold_wall("other")
    editor = open_editor("other")
    copy_file(hall_design, "other/design.json")
    expect finish(editor, key) == exit_code and read_file("other/draft.json") is none
  })
}

// What can happen to `hall` while it's open.
type Mishap =
  | no_mishap
  | design_removed
  | design_emptied
  | design_is_folder
  | design_is_dead_link
  | design_replaced
  | draft_removed
  | folder_renamed

fn Mishap.happen(self) {
  match self {
    :no_mishap => {}
    :design_removed => io.remove(hall_design)
    :design_emptied => write_file(hall_design, "")
    :design_is_folder => {
      io.remove(hall_design)
      io.make_folders(hall_design)
    }
    :design_is_dead_link => {
      io.remove(hall_design)
      file_details.make_symlink("../nowhere", hall_design)
    }
    :design_replaced => write_file(hall_design, design_with(11).to_json())
    :draft_removed => io.remove(hall_draft)
    :folder_renamed => io.rename("hall", "old-hall")
  }
}

// The save gets as far as writing the draft.
fn fail_to_save(editor: HostProcess) {
  io.make_folders("hall/.design.staged/in-the-way")
  press(editor, "s", "Not saved")
  io.remove_tree("hall/.design.staged")
}

type Work = look | change | make_blank | change_and_save | fail_to_save | fail_to_save_and_undo

// Returns the allowance that's then on the screen. A blank design's is 10.
fn Work.do_in(self, editor: HostProcess, opened: Int) -> Int {
  if self is :look { return opened }

  allowance = if self is :make_blank { 10 } else { 22 }
  press(editor, "a{allowance}\r", "Breakage  {allowance}%")
  if self is :change_and_save { press(editor, "s", "Saved the design") }
  if self is :fail_to_save | :fail_to_save_and_undo { fail_to_save(editor) }
  if self is not :fail_to_save_and_undo { return allowance }

  press(editor, "u", "Breakage  {opened}%")
  opened
}

test "whatever happens to a folder, ending the editor loses only what I chose to discard"
    with scenarios {
  set_time_limit(120s)
  (earlier, work, mishap) = (each(earlier_visits), each(Work.all), each(Mishap.all))
  is_interrupted = each(false, true)
  on_a_machine(() => {
    expect finish(open_editor(), earlier) is not none
    opened = allowance_in(hall_draft) else allowance_in(hall_design)
    opened_draft = read_file(hall_draft)
    editor = open_editor()
    shown = work.do_in(editor, opened else 10)
    had_design = io.exists(hall_design)
    mishap.happen()
    (saved, draft) = (allowance_in(hall_design), allowance_in(hall_draft))

    is_asked = finish(editor, if is_interrupted { ctrl_c } else { "q" }) is none
    if is_asked {
      expect screen(editor).contains(question)
      expect screen(editor).contains("draft") == (saved is not none and draft is not none)
      expect finish(editor, "D") == 0
      expect read_file(hall_draft)
        == if saved is none and draft is not none { opened_draft } else { none }
    } else {
      is_kept = allowance_in(hall_draft) == shown or saved == shown
      has_no_changes = work is :change_and_save or (work is :look and opened_draft is none)
      is_blank = opened is none and shown == 10
      expect is_kept or is_blank or (mishap is :design_replaced and has_no_changes)
    }

    // With no saved design, there's no question about what's safe in the draft.
    if saved is none and draft is not none {
      if had_design and draft == shown { expect not is_asked }
      if opened_draft is not none and shown == opened and not is_interrupted {
        expect not is_asked and read_file(hall_draft) == opened_draft
      }
    }

    expect allowance_in(hall_design) == saved
  })
}

test "D deletes a draft only if the question said so, and a saved design is still there"
    with scenarios {
  (has_design, mishap) = (each(true, false), each(Mishap.all))
  on_a_machine(() => {
    expect finish(open_editor(), if has_design { "a20\rsa21\r{ctrl_c}" } else { "a21\r{ctrl_c}" })
      == 130
    editor = open_editor()
    press(editor, "a22\rq", question)
    mishap.happen()
    draft = read_file(hall_draft)
    expect finish(editor, "D") == 0
    is_deleted = has_design and allowance_in(hall_design) is not none
    expect read_file(hall_draft) == if is_deleted { none } else { draft }
  })
}

// Types the keys, and runs `meanwhile` just before the editor's nth file operation from then.
// Returns none if it doesn't make that many.
fn at_file_operation<R>(
  editor: HostProcess,
  keys: Str,
  n: Int,
  meanwhile: concurrent fn() -> R,
) -> R? {
  sim.pause_at_file_operation(
    n,
    1m,
    () => {
      editor.type_text(keys)
      _ = tasks.sleep(2s)
    },
    _ => meanwhile(),
  ).1
}

fn move_in(text: Str, file: Path) {
  write_file("arriving.json", text)
  io.rename("arriving.json", file, durable: false)
}

// The number of writes, syncs, renames and removals so far.
fn disk_changes() -> Int {
  var count = 0
  main_host().edit_disk(disk => count = disk.changes_tried)
  count
}

test "whenever a file arrives, it's kept as if it had come before, or after my design was in place"
    with scenarios {
  set_time_limit(120s)
  earlier = each(earlier_visits)

  // A file is looked at just before the rename or removal that depends on it. Each such instant is
  // allowed, so long as nothing is written or synced in it.
  (keys, name, instants) =
    each(("s", "design.json", 1), ("s", "draft.json", 3), (ctrl_c, "draft.json", 1))
  arrival = design_with(11).to_json()
  on_a_machine(() => {
    var missed_at = Set<Int>(), operation = 0
    loop {
      operation += 1
      io.remove_tree("hall")
      expect finish(open_editor(), earlier) is not none
      editor = open_editor()
      (before, start) = (files_in_hall(), disk_changes())
      (changes, was_in_place) = at_file_operation(editor, "a22\r{keys}", operation, () => {
        seen = (disk_changes() - start, allowance_in(hall_design) == 22)
        move_in(arrival, "hall/{name}")
        seen
      }) else break

      if read_file("hall/{name}") != arrival
          or (screen(editor).contains("Saved") and not was_in_place) {
        missed_at.add(changes)
      } else if not was_in_place {
        expect files_in_hall().filter(it => it.0 != name) == before.filter(it => it.0 != name)
        if keys == "s" { expect screen(editor).contains("Not saved") }
      }

      editor.signal(:kill)
      expect editor.wait_for_exit(1s) is not none
    }

    expect operation > 10 and missed_at.size <= instants
  })
}

test "a signal at any step of a save doesn't lose the changes" with scenarios {
  set_time_limit(120s)
  on_a_machine(() => {
    var operation = 0
    loop {
      operation += 1
      io.remove_tree("hall")
      expect finish(open_editor(), "sq") == 0
      editor = open_editor()
      if at_file_operation(editor, "a22\rs", operation, () => editor.signal(:term)) is none {
        break
      }

      expect editor.wait_for_exit(1s) == 143
      expect (allowance_in(hall_draft) else allowance_in(hall_design)) == 22
    }

    expect operation > 10
  })
}

test "the command line takes exactly one folder" with scenarios {
  on_a_machine(() => {
    expect run_command("").exit_code == 2 and run_command("hall other").exit_code == 2
    help = run_command("--help")
    expect help.exit_code == 0 and help.stdout.contains("usage: mosaic FOLDER")

    write_file("notes.txt", "")
    result = run_command("notes.txt")
    expect result.exit_code == 1 and result.stderr.contains("can't use the folder")
  })
}

test "changes that would replace somebody else's draft are printed, and open as a design"
    with scenarios {
  on_a_machine(() => {
    make_hall()
    make_gold_wall("other")
    editor = open_editor(showing: no_notice)
    press(editor, "l3 ", "unsaved")
    copy_file("other/design.json", hall_draft)
    before = files_in_hall()
    expect finish(editor, ctrl_c) == 1 and files_in_hall() == before

    output = editor.terminal_output()
    expect output.contains("can't keep your changes")
    (_, some(rest)) = output.cut_text(`{"wall"`) else panic("the design wasn't printed")
    write_file("mine/design.json", `{"wall"` + rest.lines()[0])
    expect needs(open_editor("mine")) == two_color_needs
  })
}

test "a draft that's removed while it's open makes q ask, and Ctrl-C brings it back"
    with scenarios {
  on_a_machine(() => {
    expect finish(open_editor(), " {ctrl_c}") == 130
    editor = open_editor()
    io.remove(hall_draft)
    press(editor, "q", "The folder no longer has the design that you had there.")
    editor.type_text("\x1b")
    expect becomes_true(1s, () => not screen(editor).contains(question))
    expect finish(editor, ctrl_c) == 130 and io.exists(hall_draft)
    expect needs(open_editor()) == hall_needs
  })
}

test "after only looking around, q doesn't ask, and leaves a new folder empty" with scenarios {
  on_a_machine(() => {
    editor = open_editor()
    press(editor, "?", "Move one tile")
    press(editor, "?lLLLLLJJJ", "Row 36, column 60")
    expect not screen(editor).contains("Move one tile")
    press(editor, "HK", "Row 24, column 48")
    expect finish(editor, "q") == 0
    expect files_in_hall().is_empty()
  })
}

test "discarding after a refused save leaves another editor's draft, even of the same changes"
    with scenarios {
  on_a_machine(() => {
    first = open_editor()
    io.remove_tree("hall")
    expect finish(open_editor(), " {ctrl_c}") == 130
    _second = open_editor()
    before = files_in_hall()
    press(first, " s", "Not saved")
    expect finish(first, "qD") == 0
    expect files_in_hall() == before
  })
}
