// The boxes that open over the wall. Each takes every key while it's open.
import extra/term_ui as ui
import extra/tui { Style }
import ./app { App, Dialog, Prompt }
import ./quitting { Question }
import ./styles { quiet }
import ./symmetry

const key_guide = """
  arrows, h j k l   Move one tile
  with Shift        Move one block
  0 to 9            Choose a color. 0 is the ground.
  Space, Enter      Paint this cell and its partners
  x, Delete         Erase this cell and its partners
  u, r              Undo, redo
  t, T              Try the next or previous symmetry
  m                 Choose a symmetry from a menu
  w, b              Set the size of the wall or block
  o, O              Add an opening, or remove this one
  n, c              Name the color, or change its shade
  a                 Set the allowance for breakage
  d                 Show or hide each tile's digit
  s                 Save the design and its chart
  q                 Quit

  [] is the cursor, and • marks its partners.
  The outline shows the block that repeats.
  // is an opening, which gets no tiles.
  """

table width_of(dialog: Dialog) -> Size {
  :symmetries(_)    => 44
  :prompt(_)        => 54
  :quit(_) or :help => 60
}

// The screen's columns where the open dialog begins and ends, if there is one. It's centered.
pub fn edges(app: App, screen_columns: Size) -> List<Int> {
  width = width_of(app.dialog else return [])
  left = (screen_columns - width) / 2
  [left, left + width]
}

pub fn show(edit app: App, save: fn(edit App) -> Bool) {
  dialog = app.dialog else return
  width = ui.Length.fixed(width_of(dialog))
  match dialog {
    :symmetries(selected) => symmetry_menu(edit app, width, selected)
    :prompt(prompt) => prompt_box(edit app, width, prompt)
    :quit(question) => quit_box(edit app, width, question, save)
    :help => help_box(edit app, width)
  }
}

fn symmetry_menu(edit app: App, width: ui.Length, selected: Size) {
  block = app.design().block
  offered = symmetry.fitting(block)
  ui.dialog("symmetries", "Symmetries for {block.width} × {block.height}", width, () => {
    now_selected = ui.list("offered", offered.size, selected, height: :at_most(14), at => {
      ui.label(" {offered[at].group.pad_end(5)}{offered[at].title}")
    })

    app.dialog = :symmetries(now_selected)

    if offered.size < symmetry.Symmetry.all.size {
      ui.text("A square block with even sides has more.", style: quiet)
    }

    if ui.is_pressed(:enter, help: "choose") {
      app.set_symmetry(offered[now_selected])
      app.dialog = none
    }

    if ui.is_pressed(:escape, help: "cancel") { app.dialog = none }
    ui.key_help()
  })
}

fn prompt_box(edit app: App, width: ui.Length, take prompt: Prompt) {
  field = prompt.field
  ui.dialog(field.name, field.title, width, () => {
    var next = copy prompt
    ui.text(field.hint, style: quiet)
    is_entered =
      ui.text_input("value", edit next.typed, placeholder: field.current(app.design(), app.brush))
    ui.text(prompt.problem, style: Style { color: :red, bold: true })
    ui.label("Enter accept  Esc cancel", style: quiet)

    // The empty input shows the current value, so Enter alone keeps that.
    var is_done = ui.is_pressed(:escape) or (is_entered and next.typed.is_empty())
    if is_entered and not is_done {
      is_done = true
      app.enter(field, next.typed) catch refusal {
        (is_done, next.problem) = (false, refusal.message)
      }
    }

    app.dialog = if is_done { none } else { :prompt(next) }
  })
}

fn quit_box(edit app: App, width: ui.Length, question: Question, save: fn(edit App) -> Bool) {
  ui.dialog("quit", "Save your changes?", width, () => {
    if question.warning is some(warning) { ui.text(warning, style: Style { bold: true }) }
    if ui.is_pressed(:char('s'), help: "save and quit") {
      app.dialog = none
      if save(edit app) { ui.quit() }
    }

    // A capital, so that a stray key can't throw the work away.
    if ui.is_pressed(:char('D'), help: "discard") {
      app.discarded_at = question
      ui.quit()
    }

    if ui.is_pressed(:escape, help: "keep editing") { app.dialog = none }
    ui.key_help()
  })
}

fn help_box(edit app: App, width: ui.Length) {
  ui.dialog("help", "Keys", width, () => {
    for line in key_guide.lines() { ui.label(line) }
    if ui.is_pressed(:escape, help: "close") or ui.is_pressed(:char('?')) { app.dialog = none }
    ui.key_help()
  })
}
