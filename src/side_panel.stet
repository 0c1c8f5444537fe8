// The panel beside the wall, with the design's settings and the count of each color.
import unicode
import extra/term_ui as ui
import extra/tui { Style }
import ./app { App }
import ./palette { color_count }
import ./styles { quiet }
import ./symmetry
import ./wall_view

// The brush's arrow, and the color's digit on its shade.
const swatch_columns = 4

// Those, and ten columns of the color's name.
const min_label_columns = 15

const heading = Style { bold: true }

// `cuts` are the panel's columns where a line may be cut off, just before that column.
data Layout { label_columns: Size, number_columns: Size, cuts: List<Int> }

// The panel is at the right of the screen, where a dialog with these edges may cover part of it.
pub fn show(app: App, screen_columns: Size, dialog_edges: [Int]) {
  design = app.design()
  orders = app.orders()

  // The panel widens for large numbers, so that it's a name that gets cut short and never a count.
  number_columns = max(orders.sum().with_commas().size, "Order".size) + 1
  counts_columns = 2 * number_columns + 1
  columns = min(min_label_columns + counts_columns, max(screen_columns - 1, 0))
  layout = Layout {
    label_columns: max(columns - counts_columns, swatch_columns),
    number_columns,
    // A line is wrapped at the end of the panel, or has an ellipsis put in its last column.
    cuts: dialog_edges.map(edge => edge - (screen_columns - columns)) + [columns - 1, columns],
  }

  ui.label(" ", width: :fixed(1))
  ui.column(width: :fixed(columns), () => {
    layout.line(design.symmetry.title, heading)
    layout.line(
      "{design.symmetry.group}, {app.symmetry_position() + 1} of {symmetry.fitting(design.block).size} that fit",
      quiet,
    )
    layout.line("Wall      {design.wall.width} × {design.wall.height}")
    layout.line("Block     {design.block.width} × {design.block.height}")
    layout.line("Breakage  {design.allowance}%")
    ui.label("")

    layout.count_line("Need", "Order", quiet, () => ui.spacer())
    for color in 0..color_count {
      (needed, ordered) = (app.counts[color], orders[color])
      style = Style { bold: color == app.brush, dim: needed == 0 and color != app.brush }
      layout.count_line(needed.with_commas(), ordered.with_commas(), style, () => {
        ui.label(if color == app.brush { "▶" } else { " " })
        ui.label(" {color} ", style: wall_view.ink_on(design.palette.shade(color)))
        layout.name(" {design.palette.name(color)}", style)
      })
    }

    layout.count_line(app.counts.sum().with_commas(), orders.sum().with_commas(), heading, () => {
      ui.label("     Total", style: heading, width: :fill)
    })

    // This takes the place of the blank line above the note, since 24 rows have no room for more.
    left_out = app.left_out_count()
    if left_out > 0 {
      layout.line("{left_out.with_noun("tile", "tiles")} left out")
    }

    hidden = app.hidden_count()
    if hidden > 0 {
      note = "{hidden.with_noun("painted cell is", "painted cells are")} hidden here, but kept."
      if left_out == 0 { ui.label("") }
      ui.text(without_cut_numbers(note, 0, layout.cuts))
    }
  })
}

fn Layout.line(self, text: Str, style: Style = Style {}) {
  ui.label(without_cut_numbers(text, 0, @cuts), style: style)
}

// A name that's too long ends in an ellipsis, which is one more cut.
fn Layout.name(self, name: Str, style: Style) {
  is_long = swatch_columns + tui.display_width(name) > @label_columns
  cuts = if is_long { @cuts + [@label_columns - 1] } else { @cuts }
  ui.label(without_cut_numbers(name, swatch_columns, cuts), style: style, width: :fill)
}

// The line ends in a blank, which leaves room for the panel's ellipsis.
fn Layout.count_line(self, needed: Str, ordered: Str, style: Style, label: fn()) {
  counts = needed.pad_start(@number_columns) + ordered.pad_start(@number_columns)
  ui.row(() => {
    ui.row(width: :fixed(@label_columns), label)
    ui.label(
      without_cut_numbers(counts, @label_columns, @cuts),
      style: style,
      width: :fixed(2 * @number_columns + 1),
    )
  })
}

// Part of a number would be read as a smaller one. So in text that begins at `column`, each number
// that has a cut inside it is replaced by an ellipsis and blanks.
fn without_cut_numbers(text: Str, column: Int, cuts: [Int]) -> Text {
  var kept = "", start = column
  for run in unicode.graphemes(text)
      .list()
      .chunks_by(it => is_digit(it) or it == "," or it == ".") {
    piece = run.join("")
    end = start + tui.display_width(piece)
    is_cut = run.any(is_digit) and cuts.any(cut => start < cut < end)
    kept.add(if is_cut { "…".pad_start(end - start) } else { piece })
    start = end
  }

  kept
}

fn is_digit(grapheme: Str) -> Bool { grapheme.char_list().any(char => unicode.is_digit(char)) }
