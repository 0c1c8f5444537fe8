// When `q` asks first, and what each way of ending the editor leaves in the folder.
import file_details
import io
import server/scenarios { HostProcess, becomes_true, read_file, write_file }
import ../main { on_a_machine }
import ./editor { ctrl_c, finish, needs, open_editor, press, question, screen }
import ./hall {
  allowance_in, copy_file, design_with, earlier_visits, files_in_hall, gold_wall_needs, hall_design,
  hall_draft, hall_needs, make_gold_wall, make_hall_with_draft,
}

// Moves hall's draft to the empty folder `mine`, and returns its text.
fn make_mine() -> Text {
  make_hall_with_draft()
  io.make_folders("mine")
  io.rename(hall_draft, "mine/draft.json")
  io.read_text("mine/draft.json")
}

test "after only looking around, q doesn't ask, and leaves a new folder empty" with scenarios {
  on_a_machine(() => {
    editor = open_editor()
    press(editor, "?", "Move one tile")
    press(editor, "?lLLLLLJJJ", "Row 36, column 60")
    expect not screen(editor).contains("Move one tile")
    press(editor, "HK", "Row 24, column 48")
    expect finish(editor, "q") == 0
    expect files_in_hall().is_empty()
  })
}

test "discarded changes aren't saved" with scenarios {
  on_a_machine(() => {
    expect finish(open_editor(), " s2 qD") == 0
    _ = open_editor(showing: "Row 1, column 1: Cobalt")
  })
}

test "looking at a draft by itself leaves it as it was" with scenarios {
  on_a_machine(() => {
    draft = make_mine()
    expect finish(open_editor("mine"), "lq") == 0
    expect io.list_names("mine") == ["draft.json"] and read_file("mine/draft.json") == draft
  })
}

test "changes to a draft by itself can be discarded, kept or saved" with scenarios {
  on_a_machine(() => {
    draft = make_mine()
    first = open_editor("mine")
    press(first, "jj4 q", question)
    expect finish(first, "D") == 0
    expect read_file("mine/draft.json") == draft

    expect finish(open_editor("mine"), "jj4 {ctrl_c}") == 130
    last = open_editor("mine")
    expect needs(last) == "Ivory 1,860, Cobalt 60, Terracotta 120, Gold 120"
    press(last, "s", "Saved the design")
    expect io.list_names("mine") == ["design.json", "setting-chart.txt"]
  })
}

test "beside a saved design, the question says that discarding deletes the draft" with scenarios {
  on_a_machine(() => {
    make_hall_with_draft()
    first = open_editor()
    press(first, "q", "Discarding deletes the draft")
    expect finish(first, "D") == 0
    expect read_file(hall_draft) is none

    second = open_editor()
    expect needs(second) == hall_needs
    press(second, "l q", question)
    expect not screen(second).contains("draft")
  })
}

test "a design that's removed while it's open counts as unsaved" with scenarios {
  is_interrupted = each(false, true)
  on_a_machine(() => {
    make_hall_with_draft()
    make_gold_wall("other")
    first = open_editor("other")
    io.remove("other/design.json")
    if is_interrupted {
      expect finish(first, ctrl_c) == 130
    } else {
      press(first, "q", "no longer has the design")
      expect finish(first, "s") == 0
    }

    second = open_editor("other")
    press(second, "l", "column 2")
    expect needs(second) == gold_wall_needs
    expect screen(second).contains("(unsaved changes)") == is_interrupted
  })
}

test "a draft that's removed while it's open makes q ask, and Ctrl-C brings it back"
    with scenarios {
  on_a_machine(() => {
    expect finish(open_editor(), " {ctrl_c}") == 130
    editor = open_editor()
    io.remove(hall_draft)
    press(editor, "q", "The folder no longer has the design that you had there.")
    editor.type_text("\x1b")
    expect becomes_true(1s, () => not screen(editor).contains(question))
    expect finish(editor, ctrl_c) == 130 and io.exists(hall_draft)
    expect needs(open_editor()) == hall_needs
  })
}

test "a design that another has replaced doesn't count as unsaved" with scenarios {
  (key, exit_code) = each(("q", 0), (ctrl_c, 130))
  on_a_machine(() => {
    make_hall_with_draft()
    make_gold_wall("other")
    editor = open_editor("other")
    copy_file(hall_design, "other/design.json")
    expect finish(editor, key) == exit_code and read_file("other/draft.json") is none
  })
}

// What can happen to `hall` while it's open.
type Mishap =
  | no_mishap
  | design_removed
  | design_emptied
  | design_is_folder
  | design_is_dead_link
  | design_replaced
  | draft_removed
  | folder_renamed

fn Mishap.happen(self) {
  match self {
    :no_mishap => {}
    :design_removed => io.remove(hall_design)
    :design_emptied => write_file(hall_design, "")
    :design_is_folder => {
      io.remove(hall_design)
      io.make_folders(hall_design)
    }
    :design_is_dead_link => {
      io.remove(hall_design)
      file_details.make_symlink("../nowhere", hall_design)
    }
    :design_replaced => write_file(hall_design, design_with(11).to_json())
    :draft_removed => io.remove(hall_draft)
    :folder_renamed => io.rename("hall", "old-hall")
  }
}

// The save gets as far as writing the draft.
fn fail_to_save(editor: HostProcess) {
  io.make_folders("hall/.design.staged/in-the-way")
  press(editor, "s", "Not saved")
  io.remove_tree("hall/.design.staged")
}

type Work = look | change | make_blank | change_and_save | fail_to_save | fail_to_save_and_undo

// Returns the allowance that's then on the screen. A blank design's is 10.
fn Work.do_in(self, editor: HostProcess, opened: Int) -> Int {
  if self is :look { return opened }

  allowance = if self is :make_blank { 10 } else { 22 }
  press(editor, "a{allowance}\r", "Breakage  {allowance}%")
  if self is :change_and_save { press(editor, "s", "Saved the design") }
  if self is :fail_to_save | :fail_to_save_and_undo { fail_to_save(editor) }
  if self is not :fail_to_save_and_undo { return allowance }

  press(editor, "u", "Breakage  {opened}%")
  opened
}

test "whatever happens to a folder, ending the editor loses only what I chose to discard"
    with scenarios {
  set_time_limit(120s)
  (earlier, work, mishap) = (each(earlier_visits), each(Work.all), each(Mishap.all))
  is_interrupted = each(false, true)
  on_a_machine(() => {
    expect finish(open_editor(), earlier) is not none
    opened = allowance_in(hall_draft) else allowance_in(hall_design)
    opened_draft = read_file(hall_draft)
    editor = open_editor()
    shown = work.do_in(editor, opened else 10)
    had_design = io.exists(hall_design)
    mishap.happen()
    (saved, draft) = (allowance_in(hall_design), allowance_in(hall_draft))

    is_asked = finish(editor, if is_interrupted { ctrl_c } else { "q" }) is none
    if is_asked {
      expect screen(editor).contains(question)
      expect screen(editor).contains("draft") == (saved is not none and draft is not none)
      expect finish(editor, "D") == 0
      expect read_file(hall_draft)
        == if saved is none and draft is not none { opened_draft } else { none }
    } else {
      is_kept = allowance_in(hall_draft) == shown or saved == shown
      has_no_changes = work is :change_and_save or (work is :look and opened_draft is none)
      is_blank = opened is none and shown == 10
      expect is_kept or is_blank or (mishap is :design_replaced and has_no_changes)
    }

    // With no saved design, there's no question about what's safe in the draft.
    if saved is none and draft is not none {
      if had_design and draft == shown { expect not is_asked }
      if opened_draft is not none and shown == opened and not is_interrupted {
        expect not is_asked and read_file(hall_draft) == opened_draft
      }
    }

    expect allowance_in(hall_design) == saved
  })
}

test "D deletes a draft only if the question said so, and a saved design is still there"
    with scenarios {
  (has_design, mishap) = (each(true, false), each(Mishap.all))
  on_a_machine(() => {
    expect finish(open_editor(), if has_design { "a20\rsa21\r{ctrl_c}" } else { "a21\r{ctrl_c}" })
      == 130
    editor = open_editor()
    press(editor, "a22\rq", question)
    mishap.happen()
    draft = read_file(hall_draft)
    expect finish(editor, "D") == 0
    is_deleted = has_design and allowance_in(hall_design) is not none
    expect read_file(hall_draft) == if is_deleted { none } else { draft }
  })
}
