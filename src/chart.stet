// The setting chart: the tiles to order, and then each row of the wall for the setter to follow.
import unicode
import ./design { Design }
import ./grid { WallSide }
import ./palette { Color, Palette, color_count }
import ./pattern { Pattern }
import ./tally { is_just_enough, tiles_on_wall }

const instructions = """
  Rows go from top to bottom, and each is set from left to right.
  Set what's in [brackets] as many times as it says, and then the rest of the row.
  """

// The first and last lines of the order, which have a label where the others have a color's name.
const heading_label = "Color"
const total_label = "Total"

// The chart of a large wall is long, so it's passed to `add` a piece at a time.
pub fn write<E>(design: Design, add: fn([u8]) fails E) {
  pattern = design.pattern()
  add("SETTING CHART\n\n{summary(design)}\n")
  add("TILES TO ORDER\n\n{order_table(orders_for(design, pattern), design.palette)}\n")
  add("ROWS\n\n{instructions}\n")

  rows = pattern.rows.map(row => describe_row(row, design.wall.width, design.palette))
  number_columns = "{design.wall.height}".size
  for y in 0..design.wall.height {
    if y % rows.size == 0 and (y == 0 or rows.size > 1) { add("\n") }
    add("Row {"{y + 1}".pad_start(number_columns)}: {rows[y % rows.size]}\n")
  }
}

fn summary(design: Design) -> Text {
  "Wall:      {design.wall.width} tiles across, {design.wall.height} down\n"
    + "Block:     {design.block.width} across, {design.block.height} down\n"
    + "Symmetry:  {design.symmetry.title} ({design.symmetry.group})\n"
    + "Breakage:  {design.allowance}%, rounded up for each color\n"
}

data Order { color: Color, needed: Int, ordered: Int }

fn orders_for(design: Design, pattern: Pattern) -> List<Order> {
  proved require design.is_shown_by(pattern)

  // Each color that's on the wall is listed once, and no other is.
  claim result.map(order => Int(order.color)) == range_list(0, color_count)
    .filter(color => tiles_on_wall(pattern, design.wall, design.openings, color) > 0)
  claim every order in result {
    order.needed == tiles_on_wall(pattern, design.wall, design.openings, order.color)
      and is_just_enough(order.ordered, order.needed, design.allowance)
  }

  counts = tally.count(pattern, design.wall, design.openings)
  ordered = tally.to_order(counts, design.allowance)
  var orders = List<Order>()
  for color in 0..color_count {
    if counts[color] > 0 {
      orders.push(Order { color, needed: counts[color], ordered: ordered[color] })
    }
  }

  orders
}

fn order_table(orders: [Order], colors: Palette) -> Text {
  var lines: List<List<Text>> = [[heading_label, "Need", "Spare", "Order"]]
  for order in orders {
    lines.push(order_line(written_name(colors, order.color), order.needed, order.ordered))
  }

  lines.push(
    order_line(total_label, orders.sum(order => order.needed), orders.sum(order => order.ordered))
  )
  unicode.format_table(lines, [:left, :right, :right, :right])
}

fn order_line(name: Str, needed: Int, ordered: Int) -> List<Text> {
  [name, needed.with_commas(), (ordered - needed).with_commas(), ordered.with_commas()]
}

// Describes a row of the wall, which repeats this row of the block until the edge cuts it off.
fn describe_row(row: [Color], width: WallSide, colors: Palette) -> Text {
  if row.all(color => color == row[0]) { return "{width} {written_name(colors, row[0])}" }

  (repeats, rest) = (width / row.size, row[..width % row.size])
  match repeats {
    0 => describe_runs(rest, colors)
    1 => describe_runs(row + rest, colors)
    _ if rest.is_empty() => "{repeats} times [{describe_runs(row, colors)}]"
    else => "{repeats} times [{describe_runs(row, colors)}], then {describe_runs(rest, colors)}"
  }
}

fn describe_runs(tiles: [Color], colors: Palette) -> Text {
  tiles.chunks_by(color => color).map(run => "{run.size} {written_name(colors, run[0])}").join(", ")
}

// A name such as `No. 4, matte` is quoted, so that it can't be read as more tiles. So is one that
// could be read as a label.
fn written_name(colors: Palette, color: Color) -> Text {
  name = colors.name(color)
  is_plain = name.char_list().all(char => unicode.is_letter(char) or char is ' ' | '-')
    and not name.equals_no_case_ascii(heading_label)
    and not name.equals_no_case_ascii(total_label)
  if is_plain { name } else { "\"{name.replace("\"", "\"\"")}\"" }
}
