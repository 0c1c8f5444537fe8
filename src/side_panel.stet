// The panel beside the wall, with the design's settings and the count of each color.
import extra/term_ui as ui
import extra/tui { Style }
import ./app { App }
import ./palette { color_count }
import ./symmetry
import ./wall_view

// The brush's arrow, the color's digit on its shade, and ten columns of its name.
const min_label_columns = 15

const heading = Style { bold: true }
const quiet = Style { dim: true }

pub fn show(app: App) {
  design = app.design()
  orders = app.orders()

  // The panel widens for large numbers, so that it's a name that gets cut short and never a count.
  number_columns = max(orders.sum().with_commas().size, "Order".size) + 1
  ui.label(" ", width: :fixed(1))
  ui.column(width: :fixed(min_label_columns + 2 * number_columns + 1), () => {
    ui.label(design.symmetry.title, style: heading)
    ui.label(
      "{design.symmetry.group}, {app.symmetry_position() + 1} of {symmetry.fitting(design.block).size} that fit",
      style: quiet,
    )
    ui.label("Wall      {design.wall.width} × {design.wall.height}")
    ui.label("Block     {design.block.width} × {design.block.height}")
    ui.label("Breakage  {design.allowance}%")
    ui.label("")

    count_line("Need", "Order", number_columns, quiet, () => ui.spacer())
    for color in 0..color_count {
      (needed, ordered) = (app.counts[color], orders[color])
      style = Style { bold: color == app.brush, dim: needed == 0 and color != app.brush }
      count_line(needed.with_commas(), ordered.with_commas(), number_columns, style, () => {
        ui.label(if color == app.brush { "▶" } else { " " })
        ui.label(" {color} ", style: wall_view.ink_on(design.palette.shade(color)))
        ui.label(" {design.palette.name(color)}", style: style, width: :fill)
      })
    }

    count_line(
      app.counts.sum().with_commas(),
      orders.sum().with_commas(),
      number_columns,
      heading,
      () => { ui.label("     Total", style: heading, width: :fill) },
    )

    hidden = app.hidden_count()
    if hidden > 0 {
      ui.label("")
      ui.text("{hidden.with_noun("painted cell is", "painted cells are")} hidden here, but kept.")
    }
  })
}

// The line ends in a blank, because a panel that's cut off has an ellipsis put in its last column.
fn count_line(needed: Str, ordered: Str, number_columns: Size, style: Style, label: fn()) {
  ui.row(() => {
    label()
    ui.label(
      needed.pad_start(number_columns) + ordered.pad_start(number_columns),
      style: style,
      width: :fixed(2 * number_columns + 1),
    )
  })
}
