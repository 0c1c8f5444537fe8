// mosaic FOLDER
//
// A full-screen editor for mosaics that repeat under a symmetry.
import cli
import io
import screen_io { ScreenIo }
import sockets
import tasks
import terminal
import unix
import extra/term_ui as ui
import ./app { App }
import ./folder/chart_check
import ./folder/disk { Failure }
import ./folder/leaving
import ./folder/loading
import ./folder/memory { Memory, Remembered }
import ./folder/reservation { Reserved, reserve }
import ./folder/saving
import ./output
import ./quitting { Exit, Situation }
import ./view

// Designs a mosaic that repeats across a wall. The design and its setting chart are saved in
// FOLDER, which is made if it's new.
data Options { folder: cli.File }

Options is cli.Cli { folder as "FOLDER" }

// How long the program has to finish after a signal such as SIGTERM. It may first have to catch up
// with the keys, or wait for the disk, and the unsaved changes are lost if the time runs out.
const time_to_stop = 10m

// How long the terminal has to go back to its usual screen, before the draft is written anyway.
const time_to_leave_screen = 500ms

// The signals that can be caught, and would otherwise end the program.
const ending_signals: List<unix.SignalKind> = unix.SignalKind.all.filter(signal => {
  signal.can_be_received and signal is not (:winch | :chld | :cont | :urg | :tstp)
})

// Takes over the terminal, runs the view until it ends or a signal arrives, and then puts the
// terminal back. If that's frozen, the rest of the output is left for `output.send_rest`.
fn run_on_screen(edit app: App, path: Path, signals: sockets.SignalQueue) -> ui.Ending {
  (ending, received) = with Stdout = output.QueuedStdout {} {
    terminal.full_screen(time_to_stop, screen => with ScreenIo = screen.io() {
      with ScreenIo = output.QueuedScreen {} {
        tasks.cancel_when(() => run_view(edit app, path), () => { _ = signals.next() })
      }
    })
  }

  output.send_for(time_to_leave_screen)

  // If a signal stopped the program, it exits by that signal once main has returned.
  if received is some(signal) { Signals.exit_with_signal(signal) }
  ending
}

fn run_view(edit app: App, path: Path) -> ui.Ending {
  ui.run(
    edit app,
    ui.Options { uses_mouse: false, uses_alt: false },
    (edit shown_app, edit provider) => with ui.View = edit provider {
      view.show(
        edit shown_app,
        design => saving.save(path, design),
        current_app => situation(current_app, path),
      )
    },
  )
}

fn open_design(path: Path) -> App {
  found = loading.load(path)
  App.new(found.saved, found.draft, chart_check.is_stale(path, found.saved))
}

fn situation(app: App, path: Path) -> Situation {
  leaving.situation(path, app.design(), app.has_unsaved_changes())
}

// The draft comes first, since anything that's printed may wait forever.
fn finish_editing(app: App, path: Path, ending: ui.Ending) {
  exit: Exit = match ending {
    :interrupted => :interrupted
    :quit => if app.discarded_at is some(question) { :discarded(question) } else { :quit }
  }

  step = situation(app, path).draft_step(exit)
  leaving.settle_draft(path, app.design(), step) catch failure {
    output.send_rest()
    if step is not :write { fail failure }
    Console.print(app.design().to_json())
    fail Failure { message: "{failure.message}. The design is printed above." }
  }

  output.send_rest()
  if step is :write {
    Log.line("mosaic: your unsaved changes are kept, and will be there when you open it again")
  }
}

fn edit_design(path: Path) -> ui.Ending {
  var app = open_design(path)
  app.shows_digits = terminal.palette(:output) is :plain | :no_color | :ansi16

  // Signals are caught until the changes are safe, so a second Ctrl-C can't cut that short.
  sockets.receive_signals(ending_signals, signals => with output.Unsent = output.Queue {} {
    ending = run_on_screen(edit app, path, signals) catch e {
      finish_editing(app, path, :interrupted)
      fail Failure { message: "can't use the terminal: {e}" }
    }

    finish_editing(app, path, ending)
    ending
  })
}

fn main() -> u8 {
  options = cli.read<Options>("mosaic") catch e { return cli.report(e) }
  path = options.folder.path()
  ending = with Reserved = reserve(path), Remembered = Memory.new() {
    edit_design(path)
  } catch failure {
    return io.report(1, "mosaic: {failure.message}")
  }

  match ending {
    :quit => 0
    :interrupted => 130  // as a shell reports Ctrl-C
  }
}
