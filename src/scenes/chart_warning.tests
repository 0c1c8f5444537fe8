// When the editor says "chart out of date".
import file_details
import io
import server/scenarios { main_host, read_file, read_file_bytes, write_file }
import ../folder/saving { changes_in_a_save }
import ../main { on_a_machine }
import ./editor {
  finish, make_chart_large, no_notice, open_editor, paint_two_colors, press, screen, warns,
}
import ./hall {
  chart_total, copy_file, expect_hall_to_be_refused, hall_chart, hall_design, hall_draft,
  make_chart_long, make_gold_wall, make_hall, make_hall_with_draft, saved_chart, two_repeats,
}

// Whether the folder, as it is now, calls for the warning.
fn has_wrong_chart() -> Bool {
  if not io.exists(hall_design) { return io.exists(hall_chart) }
  found = io.read(hall_chart) catch _ { return true }
  found != saved_chart(:short).bytes and found != saved_chart(:long).bytes
}

type Damage =
  | untouched
  | cut_to(Int)
  | changed_at(Int)
  | added_to
  | removed
  | unreadable
  | folder
  | dead_link

// A position is a percentage of the way through the chart.
fn damage_chart(damage: Damage) {
  var bytes = read_file_bytes(hall_chart) else panic("there's no chart")
  io.remove(hall_chart)
  match damage {
    :untouched | :unreadable => {}
    :cut_to(percent) => bytes.truncate((bytes.size - 1) * percent / 100)
    :changed_at(percent) => bytes[(bytes.size - 1) * percent / 100] ^= 1
    :added_to => bytes.push('\n')
    :removed => return
    :folder => return io.make_folders(hall_chart)
    :dead_link => return file_details.make_symlink("nowhere", hall_chart)
  }

  write_file(hall_chart, bytes)
  if damage is :unreadable { file_details.chmod(hall_chart, 0) }
}

const damages: List<Damage> = [
  :untouched,
  :cut_to(0),
  :cut_to(50),
  :cut_to(100),
  :changed_at(0),
  :changed_at(10),
  :changed_at(50),
  :changed_at(100),
  :added_to,
  :removed,
  :unreadable,
  :folder,
  :dead_link,
]

test "the chart of a design that was replaced is out of date until it's saved" with scenarios {
  on_a_machine(() => {
    make_hall_with_draft()
    make_gold_wall("other")
    copy_file("other/design.json", hall_design)
    io.remove(hall_draft)
    first = open_editor()
    expect warns(first)
    press(first, "l", "column 2")
    expect warns(first)
    expect finish(first, "q") == 0
    expect chart_total() == "Total 2,160 216 2,376"

    second = open_editor()
    press(second, "sl", "column 2")
    expect not warns(second) and chart_total() == "Total 5,760 576 6,336"
  })
}

test "unsaved changes don't make the chart out of date, but deleting it does" with scenarios {
  on_a_machine(() => {
    make_gold_wall("hall")
    first = open_editor()
    press(first, " ", "unsaved")
    expect not warns(first)
    expect finish(first, "qD") == 0

    io.remove(hall_chart)
    second = open_editor()
    expect warns(second)
    expect finish(second, "q") == 0
    expect read_file(hall_chart) is none
  })
}

test "a note that's added to the chart makes it out of date, and a save removes the note"
    with scenarios {
  on_a_machine(() => {
    make_hall()
    written = io.read_text(hall_chart)
    write_file(hall_chart, "{written}Grout: grey\n")
    editor = open_editor(showing: no_notice)
    expect warns(editor)
    press(editor, "s", "Saved the design")
    expect not warns(editor) and io.read_text(hall_chart) == written
  })
}

test "a chart that says as where an opening makes the rows differ is out of date" with scenarios {
  on_a_machine(() => {
    expect finish(open_editor(), "{paint_two_colors}o5 x 3 at 14, 27\rsq") == 0
    (first_repeat, _) = io.read_text(hall_chart).cut_text("Row 13: ")
    write_file(hall_chart, "{first_repeat}{two_repeats.join("\n")}\n")
    expect warns(open_editor(showing: no_notice))
  })
}

test "a design that differs only in its openings has another chart, and other drafts"
    with scenarios {
  on_a_machine(() => {
    make_hall_with_draft()
    expect finish(open_editor("other"), " o5\rsq") == 0
    copy_file("other/design.json", hall_design)
    expect_hall_to_be_refused()

    io.remove(hall_draft)
    expect warns(open_editor())
  })
}

test "after a save that leaves no chart, the editor stays open and warns, but q doesn't ask"
    with scenarios {
  on_a_machine(() => {
    editor = open_editor()
    main_host().edit_disk(disk => disk.max_file_size = 5000)
    press(editor, "{make_chart_large} qs", "The design is saved, but its chart isn't")
    expect warns(editor)
    expect finish(editor, "q") == 0
    expect warns(open_editor(showing: no_notice))
  })
}

test "whatever is in a folder, it opens with the warning exactly if its chart is wrong"
    with scenarios {
  (damage, has_design, has_draft) = (each(damages), each(true, false), each(true, false))
  is_long = each(true, false)
  on_a_machine(() => {
    if has_draft { make_hall_with_draft() } else { make_hall() }
    if is_long { make_chart_long() }
    damage_chart(damage)
    if not has_design { io.remove(hall_design) }
    before = io.list("hall")

    // Neither the notice of a draft nor a long name may hide it.
    editor = open_editor()
    expect warns(editor) == has_wrong_chart()
    press(editor, "n{"Lapis ".repeat(20)}blue\r ", "column 1: Lapis")
    expect warns(editor) == has_wrong_chart() and io.list("hall") == before
  })
}

test "wherever a save fails, there's a warning after it exactly if the chart is wrong"
    with scenarios {
  failing = each(0..=changes_in_a_save)
  on_a_machine(() => {
    make_hall()
    editor = open_editor()
    main_host().edit_disk(disk => disk.failing_changes = [failing])
    press(editor, "2 s", if failing == changes_in_a_save { "Saved the design" } else { "aved" })
    main_host().edit_disk(disk => disk.failing_changes = [])

    // A chart that's in place may not have reached the disk, so the editor can't call it written.
    is_in_doubt = screen(editor).contains("its chart isn't")
    press(editor, "l", "column 2")
    expect warns(editor) == (has_wrong_chart() or is_in_doubt)
    press(editor, "s", "Saved the design")
    expect not warns(editor) and not has_wrong_chart()
  })
}
