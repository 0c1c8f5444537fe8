// Unsaved changes are kept after Ctrl-C or a signal, or else are printed.
import io
import tasks
import unix
import server/scenarios { becomes_true, main_host, write_file }
import ../main { on_a_machine }
import ./editor {
  at_file_operation, ctrl_c, draft_notice, finish, has_left_the_screen, interrupt, needs, no_notice,
  open_editor, press, two_color_needs,
}
import ./hall {
  allowance_in, copy_file, expect_to_reopen_with, files_in_hall, hall_design, hall_draft,
  make_gold_wall, make_hall,
}

// By default these do nothing, or only suspend a program.
const harmless_signals: List<unix.SignalKind> = [:winch, :chld, :cont, :urg, :tstp]

// While the disk is stalled, whatever the editor does in its folder has to wait.
fn set_stalled(is_stalled: Bool) {
  main_host().edit_disk(disk => {
    _ = disk.stall(if is_stalled { "hall" } else { none })
  })
}

test "changes outlast an interruption, without replacing the saved design" with scenarios {
  signal = each(none, some(unix.SignalKind.term), some(unix.SignalKind.hup))
  on_a_machine(() => {
    first = open_editor()
    press(first, " s2 ", "column 1: Turquoise")
    interrupt(first, signal)
    expect first.wait_for_exit(1s) is some(code) and code > 128

    second = open_editor(showing: draft_notice)
    press(second, "h", "column 1: Turquoise  (unsaved changes)")
    expect finish(second, "qD") == 0
    _ = open_editor(showing: "Row 1, column 1: Cobalt")
  })
}

test "the changes are kept after every signal that can be caught" with scenarios {
  signal =
    each(unix.SignalKind.all.filter(it => it.can_be_received and not harmless_signals.has(it)))
  on_a_machine(() => {
    editor = open_editor()
    press(editor, " ", "column 1: Cobalt")
    editor.signal(signal)
    expect editor.wait_for_exit(1s) is some(code) and code > 128 and has_left_the_screen(editor)
    expect_to_reopen_with("Cobalt")
  })
}

test "the warning of a power failure doesn't lose the changes" with scenarios {
  on_a_machine(() => {
    editor = open_editor()
    press(editor, " ", "column 1: Cobalt")
    editor.signal(:pwr)
    expect editor.wait_for_exit(1s) is some(code) and code > 128
    expect_to_reopen_with("Cobalt")
  })
}

test "a signal that wouldn't end another program doesn't end the editor" with scenarios {
  signal = each(harmless_signals.filter(it => it != :tstp))
  on_a_machine(() => {
    editor = open_editor()
    editor.signal(signal)
    expect editor.wait_for_exit(1s) is none
    press(editor, "l", "Row 1, column 2")
  })
}

test "a second Ctrl-C doesn't stop the changes from being kept" with scenarios {
  on_a_machine(() => {
    editor = open_editor()
    press(editor, " ", "column 1: Cobalt")
    set_stalled(true)
    editor.type_text(ctrl_c)
    expect becomes_true(1s, () => has_left_the_screen(editor))

    // The terminal is back to normal, so it turns the key into a signal.
    editor.signal(:int)
    set_stalled(false)
    expect editor.wait_for_exit(1s) == 130
    expect_to_reopen_with("Cobalt")
  })
}

test "an editor that's busy when its terminal closes still keeps the changes" with scenarios {
  on_a_machine(() => {
    editor = open_editor()
    press(editor, " ", "column 1: Cobalt")
    set_stalled(true)
    editor.type_text("s")
    _ = tasks.sleep(1s)
    editor.signal(:hup)
    _ = tasks.sleep(12s)
    set_stalled(false)
    expect editor.wait_for_exit(1s) == 129
    expect_to_reopen_with("Cobalt")
  })
}

test "the changes are kept after any two interruptions, even on a very slow disk" with scenarios {
  first: unix.SignalKind? = each(none, some(:int), some(:term), some(:hup), some(:pwr))
  second: unix.SignalKind = each(:int, :term, :hup, :quit, :xcpu, :usr1)
  on_a_machine(() => {
    editor = open_editor()
    press(editor, " ", "column 1: Cobalt")
    set_stalled(true)
    interrupt(editor, first)
    _ = tasks.sleep(1s)
    editor.signal(second)
    _ = tasks.sleep(5m)
    set_stalled(false)

    // The simulator can take a second to resume a call that blocks.
    expect editor.wait_for_exit(2s) is some(code) and code > 128
    expect_to_reopen_with("Cobalt")
  })
}

test "a signal at any step of a save doesn't lose the changes" with scenarios {
  set_time_limit(120s)
  on_a_machine(() => {
    var operation = 0
    loop {
      operation += 1
      io.remove_tree("hall")
      expect finish(open_editor(), "sq") == 0
      editor = open_editor()
      if at_file_operation(editor, "a22\rs", operation, () => editor.signal(:term)) is none {
        break
      }

      expect editor.wait_for_exit(1s) == 143
      expect (allowance_in(hall_draft) else allowance_in(hall_design)) == 22
    }

    expect operation > 10
  })
}

test "changes that can't be kept are printed" with scenarios {
  on_a_machine(() => {
    editor = open_editor()
    main_host().edit_disk(disk => disk.free_bytes = 0)
    expect finish(editor, " {ctrl_c}") == 1 and editor.terminal_output().contains(`"strokes":[{`)
  })
}

test "changes that would replace somebody else's draft are printed, and open as a design"
    with scenarios {
  on_a_machine(() => {
    make_hall()
    make_gold_wall("other")
    editor = open_editor(showing: no_notice)
    press(editor, "l3 ", "unsaved")
    copy_file("other/design.json", hall_draft)
    before = files_in_hall()
    expect finish(editor, ctrl_c) == 1 and files_in_hall() == before

    output = editor.terminal_output()
    expect output.contains("can't keep your changes")
    (_, some(rest)) = output.cut_text(`{"wall"`) else panic("the design wasn't printed")
    write_file("mine/design.json", `{"wall"` + rest.lines()[0])
    expect needs(open_editor("mine")) == two_color_needs
  })
}
