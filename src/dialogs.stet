// The boxes that open over the wall. Each takes every key while it's open.
import extra/term_ui as ui
import extra/tui { Style }
import ./app { App }
import ./symmetry

const quiet = Style { dim: true }

pub fn show(edit app: App) {
  match app.dialog {
    none => {}
    some(:symmetries(selected)) => symmetry_menu(edit app, selected)
  }
}

fn symmetry_menu(edit app: App, selected: Size) {
  block = app.design().block
  offered = symmetry.fitting(block)
  ui.dialog(
    "symmetries",
    "Symmetries for {block.width} × {block.height}",
    width: :fixed(44),
    () => {
      now_selected = ui.list("offered", offered.size, selected, height: :at_most(14), at => {
        ui.label(" {offered[at].group.pad_end(5)}{offered[at].title}")
      })

      app.dialog = :symmetries(now_selected)

      if offered.size < symmetry.Symmetry.all.size {
        ui.text("A square block with even sides has more.", style: quiet)
      }

      if ui.is_pressed(:enter, help: "choose") {
        app.set_symmetry(offered[now_selected])
        app.dialog = none
      }

      if ui.is_pressed(:escape, help: "cancel") { app.dialog = none }
      ui.key_help()
    },
  )
}
