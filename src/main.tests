// These tests run the real main on a simulated machine, so waiting takes no time. The ones here are
// about starting and ending, and src/scenes/ has a file for each other subject.
import server/scenarios { run_command, write_file }
import ./scenes/editor {
  ctrl_c, finish, has_left_the_screen, no_notice, open_editor, press, screen,
}

pub fn on_a_machine(scene: fn()) { scenarios.run(main, autostart: false, scene) }

test "q quits, and the terminal is put back" with scenarios {
  on_a_machine(() => {
    editor = open_editor(showing: no_notice)
    press(editor, "l", "Row 1, column 2")
    expect finish(editor, "q") == 0 and has_left_the_screen(editor)
  })
}

test "Ctrl-C isn't a success" with scenarios {
  on_a_machine(() => {
    editor = open_editor()
    expect finish(editor, ctrl_c) == 130
  })
}

test "the terminal is put back after SIGTERM" with scenarios {
  on_a_machine(() => {
    editor = open_editor()
    editor.signal(:term)
    expect editor.wait_for_exit(1s) == 143 and has_left_the_screen(editor)
  })
}

test "it says so if there's no terminal" with scenarios {
  on_a_machine(() => {
    result = run_command("hall")
    expect result.exit_code == 1 and result.stderr.contains("can't use the terminal")
  })
}

test "tiles show their digits from the start only if the terminal has few colors" with scenarios {
  (variables, has_digits) = each(
    ("TERM=xterm", true),
    ("TERM=xterm-256color NO_COLOR=1", true),
    ("TERM=xterm-256color", false),
    ("TERM=xterm COLORTERM=truecolor", false),
  )
  on_a_machine(() => {
    editor = open_editor("{variables} hall", showing: no_notice)
    press(editor, "lj7 l", "Row 2, column 3")
    expect screen(editor).lines()[1].starts_with("│ 7 []") == has_digits
  })
}

test "the command line takes exactly one folder" with scenarios {
  on_a_machine(() => {
    expect run_command("").exit_code == 2 and run_command("hall other").exit_code == 2
    help = run_command("--help")
    expect help.exit_code == 0 and help.stdout.contains("usage: mosaic FOLDER")

    write_file("notes.txt", "")
    result = run_command("notes.txt")
    expect result.exit_code == 1 and result.stderr.contains("can't use the folder")
  })
}
