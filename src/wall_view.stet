// Draws the part of the wall that fits on the screen.
import colors
import extra/term_ui as ui
import extra/tui { Frame, Style }
import ./app { App }
import ./grid { Block, Spot }
import ./opening { is_open }
import ./palette { ground }

// Two characters side by side are about square.
const tile_columns = 2

// Fills an opening. No tile has it, so it tells them apart even on a terminal without color.
const hatch = '/'

pub fn show(edit app: App) {
  ui.with_size((columns, rows) => {
    app.scroll_to_cursor(columns / tile_columns, rows)
    ui.canvas((edit frame) => draw_tiles(edit frame, app))
  })
}

// The background of the tile at this position on the wall. An opening has the terminal's own.
spec fn is_shade_of(background: tui.Color, app: App, x: Int, y: Int) -> Bool {
  if is_open(app.design().openings, x, y) { return background == :usual }

  block = app.pattern.block
  shade = app.design().palette
    .shade(app.pattern.rows[y.floor_mod(block.height)][x.floor_mod(block.width)])
  background == :rgb(shade.red(), shade.green(), shade.blue())
}

fn draw_tiles(edit frame: Frame, app: App) {
  // However far the wall has scrolled, a tile has the shade of its place, and an opening has none.
  claim before Frame.put(_, column, row, _, style) {
    is_shade_of(style.background, app, app.corner.x + column / tile_columns, app.corner.y + row)
  }

  design = app.design()
  partners = design.symmetry.partners(design.block, app.cursor_cell())
  for y in app.corner.y..min(app.corner.y + frame.rows, design.wall.height) {
    for x in app.corner.x..min(app.corner.x + frame.columns / tile_columns, design.wall.width) {
      spot = Spot { x, y }
      (face, style) = tile(app, spot, is_partner: partners.has(design.block.cell_at(spot)))
      frame.put((x - app.corner.x) * tile_columns, y - app.corner.y, face, style)
    }
  }
}

// Returns a tile's two characters, and their style.
fn tile(app: App, spot: Spot, is_partner: Bool) -> (Text, Style) {
  claim is_shade_of(result.1.background, app, spot.x, spot.y)

  if app.design().opening_at(spot) is not none { return open_place(app, spot) }

  color = app.pattern.color_at(spot)
  shade = app.design().palette.shade(color)
  inked = ink_on(shade)
  if spot == app.cursor { return ("[]", Style { ..inked, bold: true, reverse: true }) }

  digit: Char? = if app.shows_digits and color != ground { Char(u8('0' + color)) } else { none }
  mark = digit else if is_partner { '•' } else { none }
  face = match (outline_at(app.design().block, app.cursor, spot), mark) {
    (none, none) => return (" ▕", grout_on(shade))
    (none, some(char)) => "{char} "
    (some((left, right)), none) => "{left}{right}"
    (some(outline), some(char)) => marked(outline, char)
  }

  (face, Style { ..inked, underline: is_partner and digit is not none })
}

// The hatching shows beside the outline too, which by itself would look like an outlined tile.
fn open_place(app: App, spot: Spot) -> (Text, Style) {
  if spot == app.cursor { return ("[]", Style { bold: true, reverse: true }) }

  outline = outline_at(app.design().block, app.cursor, spot)
    else return ("{hatch}{hatch}", Style { dim: true })
  (marked(outline, hatch), Style {})
}

// A mark takes the half of the tile that the outline needs least.
fn marked(outline: (Char, Char), mark: Char) -> Text {
  match outline {
    ('─' | ' ', right) => "{mark}{right}"
    (left, _) => "{left}{mark}"
  }
}

// The outline runs through the outermost tiles of the repeat that the cursor is in. So it stays in
// sight as the wall scrolls, and leaves no gaps in the pattern.
fn outline_at(block: Block, cursor: Spot, spot: Spot) -> (Char, Char)? {
  is_same_repeat = spot.x / block.width == cursor.x / block.width
    and spot.y / block.height == cursor.y / block.height
  if not is_same_repeat { return none }

  cell = block.cell_at(spot)
  (left, middle, right) = outline_row(cell.y == 0, cell.y == block.height - 1)
  halves = (
    if cell.x == 0 { left } else { middle },
    if cell.x == block.width - 1 { right } else { middle },
  )
  if halves == (' ', ' ') { none } else { halves }
}

table outline_row(is_top: Bool, is_bottom: Bool) -> (Char, Char, Char) {
  true  | true  => ('├', '─', '┤')
  true  | false => ('┌', '─', '┐')
  false | true  => ('└', '─', '┘')
  false | false => ('│', ' ', '│')
}

// Black or white writing, whichever is easier to read on this shade.
pub fn ink_on(shade: colors.Color) -> Style {
  brightness = (3 * Int(shade.red()) + 6 * Int(shade.green()) + Int(shade.blue())) / 10
  Style {
    color: if brightness > 128 { :rgb(0, 0, 0) } else { :rgb(255, 255, 255) },
    background: :rgb(shade.red(), shade.green(), shade.blue()),
  }
}

// Darker lines along a tile's bottom and right, so that tiles of one color can be counted.
fn grout_on(shade: colors.Color) -> Style {
  Style {
    color: :rgb(shade.red() / 4 * 3, shade.green() / 4 * 3, shade.blue() / 4 * 3),
    background: :rgb(shade.red(), shade.green(), shade.blue()),
    underline: true,
  }
}
