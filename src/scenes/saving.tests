// What I save is what I get back, and a design that is damaged or read-only is left alone.
import file_details
import io
import server/scenarios { main_host, read_file, run_command, write_file }
import ../main { on_a_machine }
import ./editor {
  ctrl_c, finish, make_chart_large, needs, no_notice, open_editor, press, question, screen,
}
import ./hall {
  expect_to_reopen_with, files_in_hall, hall_chart, hall_design, hall_draft, make_gold_wall,
  make_hall,
}

test "a saved design opens as it was, hidden paint and all, and has its chart" with scenarios {
  on_a_machine(() => {
    first = open_editor()
    press(first, "w5 2\rb4 1\rnLapis\r lll2 ttHs", "Saved the design")
    press(first, "h", "column 1: Turquoise")
    before = screen(first)
    expect before.contains("1 painted cell is hidden")
    expect finish(first, "q") == 0
    chart = read_file(hall_chart) else panic("there's no chart")
    expect chart.ends_with("Row 1: 1 Turquoise, 2 Ivory, 2 Turquoise\nRow 2: as row 1\n")

    second = open_editor(showing: no_notice)
    press(second, "2", "▶ 2")
    expect screen(second) == before
    press(second, "TT", "column 1: Lapis")
  })
}

test "paint that a smaller wall leaves out is saved, and comes back" with scenarios {
  on_a_machine(() => {
    first = open_editor()
    press(first, "ttlllll w3 x 3\r", "Wall      3 × 3")
    expect needs(first) == "Ivory 9" and screen(first).lines()[7].trim().ends_with(" 10")
    expect finish(first, "sq") == 0

    second = open_editor(showing: no_notice)
    press(second, "w60 x 36\r", "2,360")
    expect needs(second) == "Ivory 2,145, Cobalt 15"
    expect screen(second).lines()[8].trim().ends_with(" 17")
  })
}

test "a full disk doesn't end the editor, and the save can be tried again" with scenarios {
  on_a_machine(() => {
    editor = open_editor()
    main_host().edit_disk(disk => disk.free_bytes = 0)
    press(editor, " qs", "Not saved")
    press(editor, "l", "(unsaved changes)")
    main_host().edit_disk(disk => disk.free_bytes = 1_000_000)
    expect finish(editor, "qs") == 0
    _ = open_editor(showing: "Row 1, column 1: Cobalt")
  })
}

test "a save that leaves no chart says so, and isn't finished until it's tried again"
    with scenarios {
  on_a_machine(() => {
    editor = open_editor()
    press(editor, "{make_chart_large} s", "Saved the design")

    // There's room for the design, but not for its chart.
    main_host().edit_disk(disk => disk.max_file_size = 5000)
    press(editor, "2 s", "The design is saved, but its chart isn't")
    expect read_file(hall_chart) is none

    // This is the design that was last saved in full, but it's no longer the one in the file.
    press(editor, "uq", question)
    main_host().edit_disk(disk => disk.max_file_size = 1_000_000)
    expect finish(editor, "s") == 0
    chart = read_file(hall_chart) else panic("there's no chart")
    expect chart.contains("Row    1: 5 times [1 Cobalt, 10 Ivory, 1 Cobalt]\n")
    _ = open_editor(showing: "Row 1, column 1: Cobalt")
  })
}

test "a file that isn't a valid design is refused and left alone" with scenarios {
  (from, to) = each(
    (`"height":12`, `"height":11`),
    (`"width":60`, `"width":0`),
    (`"color":1`, `"color":10`),
    (`"Gold"`, `"cobalt"`),
    (`"allowance":10,`, ""),
    (`"strokes"`, `"marks"`),
    ("]}", ""),
  )
  on_a_machine(() => {
    make_hall()
    damaged = (read_file(hall_design) else panic("it wasn't saved")).replace(from, to)
    write_file(hall_design, damaged)
    result = run_command("hall")
    expect result.exit_code == 1 and result.stderr.contains("isn't a valid design")
    expect read_file(hall_design) == damaged
  })
}

test "a damaged draft is refused, and both it and the design are left alone" with scenarios {
  on_a_machine(() => {
    make_hall()
    saved = read_file(hall_design) else panic("it wasn't saved")
    write_file(hall_draft, saved[..saved.size / 2])
    result = run_command("hall")
    expect result.exit_code == 1 and result.stderr.contains(`draft.json" isn't a valid design`)
    expect read_file(hall_draft) == saved[..saved.size / 2]
    expect read_file(hall_design) == saved
  })
}

test "a design that can't be read isn't taken for a new one" with scenarios {
  on_a_machine(() => {
    make_hall()
    main_host().edit_disk(disk => disk.denied = [hall_design])
    result = run_command("hall")
    expect result.exit_code == 1 and result.stderr.contains("can't read the design")
  })
}

test "a design that's a link out of the folder is refused, and nothing is changed" with scenarios {
  on_a_machine(() => {
    make_hall()
    make_gold_wall("other")
    io.remove(hall_design)
    file_details.make_symlink("../other/design.json", hall_design)
    before = (io.list("hall"), io.list("other"), read_file("other/design.json"))
    result = run_command("hall")
    expect result.exit_code == 1 and result.stderr.contains("can't read the design")
    expect (io.list("hall"), io.list("other"), read_file("other/design.json")) == before
  })
}

test "a read-only design isn't replaced until I allow it" with scenarios {
  on_a_machine(() => {
    make_gold_wall("hall")
    file_details.chmod(hall_design, 0o444)
    before = files_in_hall()
    editor = open_editor()
    press(editor, " s", "the design is read-only")
    expect files_in_hall() == before
    press(editor, "q", question)
    press(editor, "s", "the design is read-only")

    file_details.chmod(hall_design, 0o644)
    press(editor, "s", "Saved the design")
    expect finish(editor, "q") == 0
    expect needs(open_editor()) == "Ivory 5,280, Cobalt 160, Gold 320"
  })
}

test "whoever saves, only a design that its owner may write is replaced, and no changes are lost"
    with scenarios {
  (mode, is_root) = (each(0o400, 0o444, 0o466, 0o577, 0o600, 0o644, 0o755), each(true, false))
  (is_link, keys) = (each(true, false), each("s", "2 s", "2 qs", "2 ss"))
  on_a_machine(() => {
    main_host().edit_disk(disk => disk.ignores_modes = is_root)
    make_hall()
    editor = open_editor()
    file_details.chmod(hall_chart, 0o444)
    file_details.chmod(hall_design, mode)
    if is_link {
      io.rename(hall_design, "hall/approved.json")
      file_details.make_symlink("approved.json", hall_design)
    }

    before = io.list("hall")
    expect finish(editor, "{keys}{ctrl_c}") is not none
    (is_protected, has_changes) = (mode & 0o200 == 0, keys != "s")
    for entry in before {
      expect io.list("hall").has(entry) == (is_protected or entry.name == "approved.json")
    }

    expect io.exists(hall_draft) == (is_protected and has_changes)
    expect_to_reopen_with(if has_changes { "Turquoise" } else { "Cobalt" })
  })
}

test "the draft of a read-only design can be saved again and again once that's moved away"
    with scenarios {
  on_a_machine(() => {
    make_hall()
    file_details.chmod(hall_design, 0o400)
    expect finish(open_editor(), "2 {ctrl_c}") == 130
    io.rename(hall_design, "approved.json")
    expect finish(open_editor(), "s4 sq") == 0
    expect file_details.metadata(hall_design, follow: true)?.mode == 0o600
  })
}
