// How long a draft lasts, and which saved designs it opens beside.
import io
import unix
import server/scenarios { main_host, read_file, run_command, write_file }
import ../folder/saving { changes_in_a_save }
import ../main { on_a_machine }
import ./editor {
  ctrl_c, draft_notice, finish, needs, open_editor, press, screen, two_color_needs, warns,
}
import ./hall {
  copy_file, design_with, earlier_visits, expect_hall_to_be_refused, expect_to_reopen_with,
  gold_wall_needs, hall_design, hall_draft, make_gold_wall, make_hall_with_draft,
}

test "a draft outlasts runs that end before it's saved or discarded" with scenarios {
  on_a_machine(() => {
    first = open_editor()
    expect finish(first, " {ctrl_c}") == 130
    draft = read_file(hall_draft) else panic("there's no draft")

    expect run_command("hall").exit_code == 1
    for signal in [unix.SignalKind.term, unix.SignalKind.kill] {
      editor = open_editor(showing: draft_notice)
      editor.signal(signal)
      expect editor.wait_for_exit(1s) is not none and read_file(hall_draft) == draft
    }

    last = open_editor()
    press(last, "s", "Saved the design")
    expect read_file(hall_design) == draft.replace(`"made_from":[],`, "")
    expect read_file(hall_draft) is none
  })
}

test "a draft doesn't come back once its changes have been taken out" with scenarios {
  has_design = each(true, false)
  on_a_machine(() => {
    if has_design { expect finish(open_editor(), "sq") == 0 }
    for keys in [" {ctrl_c}", "x{ctrl_c}"] {
      editor = open_editor()
      expect finish(editor, keys) == 130
    }

    // With no saved design, the blank wall is what's kept.
    expect io.exists(hall_draft) == not has_design
    expect_to_reopen_with("Ivory")
  })
}

test "a draft doesn't open beside a design from elsewhere, and each opens by itself"
    with scenarios {
  on_a_machine(() => {
    make_hall_with_draft()
    make_gold_wall("other")
    copy_file("other/design.json", hall_design)
    expect_hall_to_be_refused()

    io.make_folders("mine")
    io.rename(hall_draft, "mine/draft.json")
    mine = open_editor("mine")
    press(mine, "l", "(unsaved changes)")
    expect needs(mine) == two_color_needs and not warns(mine)
    expect needs(open_editor()) == gold_wall_needs
  })
}

test "a copy of a folder opens with its draft, even if the design is then the later file"
    with scenarios {
  on_a_machine(() => {
    make_hall_with_draft()
    for name in ["draft.json", "setting-chart.txt", "design.json"] {
      main_host().edit_disk(disk => disk.time += 60_000_000_000)
      copy_file("hall/{name}", "copy/{name}")
    }

    editor = open_editor("copy")
    press(editor, "l", "(unsaved changes)")
    expect needs(editor) == two_color_needs and not warns(editor)
  })
}

test "a draft of a design that was never saved doesn't open beside a saved one" with scenarios {
  on_a_machine(() => {
    expect finish(open_editor(), "3 {ctrl_c}") == 130
    make_gold_wall("other")
    copy_file("other/design.json", hall_design)
    expect_hall_to_be_refused()

    io.rename(hall_design, "kept.json")
    expect needs(open_editor()) == "Ivory 2,100, Terracotta 60"
  })
}

test "a draft doesn't belong to a design that was put there while its editor was open"
    with scenarios {
  on_a_machine(() => {
    make_hall_with_draft()
    make_gold_wall("other")
    editor = open_editor()
    copy_file("other/design.json", hall_design)
    press(editor, "s", "Not saved")
    expect finish(editor, ctrl_c) == 130
    expect_hall_to_be_refused()
    expect read_file(hall_design) == read_file("other/design.json")
  })
}

test "a draft that's renamed to design.json opens as the saved design" with scenarios {
  on_a_machine(() => {
    make_hall_with_draft()
    io.rename(hall_draft, hall_design)
    editor = open_editor()
    expect needs(editor) == two_color_needs
    expect finish(editor, "q") == 0
  })
}

test "a draft that a failed save leaves opens beside its own design, and beside no other"
    with scenarios {
  set_time_limit(120s)
  (earlier, failing) = (each(earlier_visits), each(0..=changes_in_a_save))
  ending = each("power cut", "kill", "another change")
  on_a_machine(() => {
    expect finish(open_editor(), earlier) is not none
    editor = open_editor()
    main_host().edit_disk(disk => {
      if ending == "power cut" {
        disk.power_loss_after = failing
      } else {
        disk.failing_changes = [failing]
      }
    })

    press(editor, "a22\rs", if failing == changes_in_a_save { "Saved the design" } else { "aved" })
    main_host().edit_disk(disk => disk.failing_changes = [])
    match ending {
      "power cut" => main_host().power_loss()
      "kill" => editor.signal(:kill)
      else => editor.type_text("a23\r{ctrl_c}")
    }

    expect editor.wait_for_exit(1s) is not none
    reopened = open_editor()
    if ending == "another change" { expect screen(reopened).contains("Breakage  23%") }
    reopened.signal(:kill)
    expect reopened.wait_for_exit(1s) is not none

    write_file(hall_design, design_with(11).to_json())
    if read_file(hall_draft) is not none { expect_hall_to_be_refused() }
  })
}

// In these tests a design is known by its allowance. There are few, so that they often coincide.
type Version = Int where 10 <= it <= 12

// Opens `hall`, sets an allowance and saves it if there's one to save, and then is interrupted.
data Visit { saves: Version?, leaves: Version }

type Event = visit(Visit) | copy_in(Version) | move_design_away | reformat_design
type Events = List<Event> where it.size <= 8

test "whatever has happened to a folder, a draft opens only if it can't replace unseen work" (
  events: Events,
) with scenarios {
  set_time_limit(120s)
  on_a_machine(() => {
    var saved: Version? = none, draft: Version? = none, made_from: Version? = none
    for event in events + [:visit(Visit { saves: none, leaves: 10 })] {
      match event {
        :copy_in(version) => {
          write_file(hall_design, design_with(version).to_json())
          saved = version
        }
        :move_design_away => if saved.take() is not none { io.rename(hall_design, "kept.json") }
        :reformat_design => if read_file(hall_design) is some(text) {
          write_file(hall_design, text.replace(",", ",\r\n"))
        }
        :visit(_)
          if draft is not none and saved is not none and saved != draft and saved != made_from =>
            expect_hall_to_be_refused()
        :visit(visit) => {
          editor = open_editor()
          expect screen(editor).contains("Breakage  {draft else saved else 10}%")
          if visit.saves is some(version) {
            press(editor, "a{version}\rs", "Saved the design")
            saved = version
          }

          expect finish(editor, "a{visit.leaves}\r{ctrl_c}") == 130
          is_blank = saved is none and draft is none and visit.leaves == 10
          draft = if visit.leaves == saved or is_blank { none } else { visit.leaves }
          made_from = saved
        }
      }
    }
  })
}
