// The setting chart: the tiles to order, and then each row of the wall for the setter to follow.
import unicode
import ./design { Design }
import ./grid { WallSide }
import ./palette { Color, Palette, color_count }
import ./tally { Counts }

const instructions = """
  Rows go from top to bottom, and each is set from left to right.
  Set what's in [brackets] as many times as it says, and then the rest of the row.
  """

// The chart of a large wall is long, so it's passed to `add` a piece at a time.
pub fn write<E>(design: Design, add: fn([u8]) fails E) {
  pattern = design.pattern()
  add("SETTING CHART\n\n{summary(design)}\n")
  add("TILES TO ORDER\n\n{order_table(design, tally.count(pattern, design.wall))}\n")
  add("ROWS\n\n{instructions}\n")

  rows = pattern.rows.map(row => describe_row(row, design.wall.width, design.palette))
  number_columns = "{design.wall.height}".size
  for y in 0..design.wall.height {
    if y % rows.size == 0 and (y == 0 or rows.size > 1) { add("\n") }
    add("Row {"{y + 1}".pad_start(number_columns)}: {rows[y % rows.size]}\n")
  }
}

fn summary(design: Design) -> Text {
  "Wall:      {design.wall.width} tiles across, {design.wall.height} down\n"
    + "Block:     {design.block.width} across, {design.block.height} down\n"
    + "Symmetry:  {design.symmetry.title} ({design.symmetry.group})\n"
    + "Breakage:  {design.allowance}%, rounded up for each color\n"
}

fn order_table(design: Design, counts: Counts) -> Text {
  orders = tally.to_order(counts, design.allowance)
  var lines: List<List<Text>> = [["Color", "Need", "Spare", "Order"]]
  for color in 0..color_count {
    if counts[color] > 0 {
      lines.push(order_line(written_name(design.palette, color), counts[color], orders[color]))
    }
  }

  lines.push(order_line("Total", counts.sum(), orders.sum()))
  unicode.format_table(lines, [:left, :right, :right, :right])
}

fn order_line(name: Str, needed: Int, ordered: Int) -> List<Text> {
  [name, needed.with_commas(), (ordered - needed).with_commas(), ordered.with_commas()]
}

// Describes a row of the wall, which repeats this row of the block until the edge cuts it off.
fn describe_row(row: [Color], width: WallSide, colors: Palette) -> Text {
  if row.all(color => color == row[0]) { return "{width} {written_name(colors, row[0])}" }

  (repeats, rest) = (width / row.size, row[..width % row.size])
  match repeats {
    0 => describe_runs(rest, colors)
    1 => describe_runs(row + rest, colors)
    _ if rest.is_empty() => "{repeats} times [{describe_runs(row, colors)}]"
    else => "{repeats} times [{describe_runs(row, colors)}], then {describe_runs(rest, colors)}"
  }
}

fn describe_runs(tiles: [Color], colors: Palette) -> Text {
  tiles.chunks_by(color => color).map(run => "{run.size} {written_name(colors, run[0])}").join(", ")
}

// A name such as `No. 4, matte` is quoted, so that it can't be read as more tiles.
fn written_name(colors: Palette, color: Color) -> Text {
  name = colors.name(color)
  is_plain = name.char_list().all(char => unicode.is_letter(char) or char is ' ' | '-')
  if is_plain { name } else { "\"{name.replace("\"", "\"\"")}\"" }
}
