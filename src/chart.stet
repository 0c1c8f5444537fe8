// The setting chart: the tiles to order, and then each row of the wall for the setter to follow.
import unicode
import ./design { Design }
import ./direction
import ./grid { Block, Wall, WallIndex, WallSide }
import ./opening { Opening, has_edge_above, open_places }
import ./palette { Color, Palette, color_count }
import ./pattern { Pattern }
import ./repeats { Repeat }
import ./tally { is_just_enough, tiles_on_wall }

const row_instructions = """
  Rows go from top to bottom, and each is set from left to right.
  Set what's in [brackets] as many times as it says, and then the rest of the row.
  """

const skip_instructions = """
  Where it says "skip", leave that many places empty for an opening.
  """

const as_instructions = """
  Where it says "as", set those rows again, in the same order.
  """

// The first and last lines of the order, which have a label where the others have a color's name.
const heading_label = "Color"
const total_label = "Total"

pub type Form =
  | short  // A repeat that's set as the first is takes one line.
  | long   // Every row is spelled out, as in the charts that earlier versions saved.

// The chart of a large wall is long, so it's passed to `add` a piece at a time.
pub fn write<E>(design: Design, form: Form, add: fn([u8]) fails E) {
  pattern = design.pattern()
  openings = design.openings.filter_map(opening => opening.part_on(design.wall))
  all_repeats = repeats.down_wall(design.wall, design.block, design.openings)
  add("SETTING CHART\n\n{summary(design, openings)}\n")
  add("TILES TO ORDER\n\n{order_table(orders_for(design, pattern), design.palette)}\n")
  add("ROWS\n\n{instructions(openings, all_repeats, form)}")

  var describer = RowDescriber { design, pattern, openings }
  for at, repeat in all_repeats {
    if at == 0 or form.has_blank_line_between(all_repeats[at - 1], repeat, design.block) {
      add("\n")
    }

    if form.shortens(repeat) {
      add(as_line(repeat, design.wall))
    } else {
      for y in repeat.top..repeat.bottom() { add(describer.line(y)) }
    }
  }
}

fn Form.shortens(self, repeat: Repeat) -> Bool { self is :short and repeat.is_as_first }

// Repeats of a single row, and two "as" lines, are easier to read as a list.
fn Form.has_blank_line_between(self, above: Repeat, below: Repeat, block: Block) -> Bool {
  block.height > 1 and not (@shortens(above) and @shortens(below))
}

// "Skip" and "as" are explained only if the chart uses them.
fn instructions(openings: [Opening], all_repeats: [Repeat], form: Form) -> Text {
  var text = "{row_instructions}\n"
  if not openings.is_empty() { text.add("{skip_instructions}\n") }
  if all_repeats.any(repeat => form.shortens(repeat)) { text.add("{as_instructions}\n") }
  text
}

fn as_line(repeat: Repeat, wall: Wall) -> Text {
  if repeat.height == 1 { return "{row_label(repeat.top, wall)}: as row 1\n" }
  "Rows {repeat.top + 1} to {repeat.bottom()}: as rows 1 to {repeat.height}\n"
}

fn row_label(y: WallIndex, wall: Wall) -> Text { "Row {"{y + 1}".pad_start("{wall.height}".size)}" }

// `openings` are the parts of the design's that are on the wall.
fn summary(design: Design, openings: [Opening]) -> Text {
  "Wall:      {design.wall.width} tiles across, {design.wall.height} down\n"
    + openings.map(opening => opening_line(opening)).join("")
    + "Block:     {design.block.width} across, {design.block.height} down\n"
    + "Symmetry:  {design.symmetry.title} ({design.symmetry.group})\n"
    + "Breakage:  {design.allowance}%, rounded up for each color\n"
}

fn opening_line(opening: Opening) -> Text {
  (row, column) = (opening.top_left.y + 1, opening.top_left.x + 1)
  "Opening:   rows {row} to {opening.bottom()}, columns {column} to {opening.right()}\n"
}

data Order { color: Color, needed: Int, ordered: Int }

fn orders_for(design: Design, pattern: Pattern) -> List<Order> {
  proved require design.is_shown_by(pattern)

  // Each color that's on the wall is listed once, and no other is.
  claim result.map(order => Int(order.color)) == range_list(0, color_count)
    .filter(color => tiles_on_wall(pattern, design.wall, design.openings, color) > 0)
  claim every order in result {
    order.needed == tiles_on_wall(pattern, design.wall, design.openings, order.color)
      and is_just_enough(order.ordered, order.needed, design.allowance)
  }

  counts = tally.count(pattern, design.wall, design.openings)
  ordered = tally.to_order(counts, design.allowance)
  var orders = List<Order>()
  for color in 0..color_count {
    if counts[color] > 0 {
      orders.push(Order { color, needed: counts[color], ordered: ordered[color] })
    }
  }

  orders
}

fn order_table(orders: [Order], colors: Palette) -> Text {
  var lines: List<List<Text>> = [[heading_label, "Need", "Spare", "Order"]]
  for order in orders {
    lines.push(order_line(written_name(colors, order.color), order.needed, order.ordered))
  }

  lines.push(
    order_line(total_label, orders.sum(order => order.needed), orders.sum(order => order.ordered))
  )
  lined_up(lines)
}

// Aligns the first column to the left, and the others to the right. `unicode.format_table` won't
// do, since it replaces the marks around a right-to-left name.
fn lined_up(lines: [List<Text>]) -> Text {
  widths = List.filled_by(lines[0].size, column => {
    lines.map(line => unicode.display_width(line[column])).max() else panic("there's a heading")
  })

  var text = ""
  for line in lines {
    text.add(unicode.pad_end(line[0], widths[0]))
    for column in 1..line.size {
      text.add("  {unicode.pad_start(line[column], widths[column])}")
    }

    text.add("\n")
  }

  text
}

fn order_line(name: Str, needed: Int, ordered: Int) -> List<Text> {
  [name, needed.with_commas(), (ordered - needed).with_commas(), ordered.with_commas()]
}

// Describes the wall's rows from the top down. That's slow for a wide block, so each of the block's
// rows is described only once for as long as the gaps stay the same.
type RowDescriber {
  design: read Design,
  pattern: read Pattern,
  openings: [Opening],
  // The last row of the wall that was described, and its stretches.
  last_y: Int? = none,
  stretches: List<Stretch> = [],
  // The steps for each row of the block that has been described with those stretches.
  known_steps: Map<Int, Text> = Map(),
}

fn RowDescriber.line(edit self, y: WallIndex) -> Text {
  // An opening may have begun or ended in any rows that were passed over.
  if @last_y != y - 1 or has_edge_above(@openings, y) {
    @stretches = stretches_of(open_places(@openings, y, @design.wall.width))
    @known_steps.clear()
  }

  @last_y = y
  block_y = y % @pattern.block.height
  steps = @known_steps.get_or_insert_by(block_y, () => {
    @stretches.map(stretch => stretch.describe(@pattern.rows[block_y], @design.palette)).join("; ")
  })

  "{row_label(y, @design.wall)}: {steps}\n"
}

// Places side by side in a row of the wall, which are all tiles or all one gap.
data Stretch { start: Size, length: WallSide, is_gap: Bool }

fn stretches_of(open: [Bool]) -> List<Stretch> {
  var stretches = List<Stretch>(), start = 0
  for run in open.chunks_by(is_gap => is_gap) {
    stretches.push(Stretch { start, length: run.size, is_gap: run[0] })
    start += run.size
  }

  stretches
}

// Tiles are described as if the wall began at the first of them. `row` is the block's.
fn Stretch.describe(self, row: [Color], colors: Palette) -> Text {
  if @is_gap { return "skip {@length}" }

  first_repeat = List.filled_by(min(@length, row.size), at => row[(@start + at) % row.size])
  describe_tiles(first_repeat, @length, colors)
}

// Describes a stretch of this many tiles, in which `tiles` comes again and again until it's cut
// off.
fn describe_tiles(tiles: [Color], length: WallSide, colors: Palette) -> Text {
  if tiles.all(color => color == tiles[0]) { return "{length} {written_name(colors, tiles[0])}" }

  (times, rest) = (length / tiles.size, tiles[..length % tiles.size])
  match times {
    0 => describe_runs(rest, colors)
    1 => describe_runs(tiles + rest, colors)
    _ if rest.is_empty() => "{times} times [{describe_runs(tiles, colors)}]"
    else => "{times} times [{describe_runs(tiles, colors)}], then {describe_runs(rest, colors)}"
  }
}

fn describe_runs(tiles: [Color], colors: Palette) -> Text {
  tiles.chunks_by(color => color).map(run => "{run.size} {written_name(colors, run[0])}").join(", ")
}

// A name such as `No. 4, matte` is quoted, so that it can't be read as more tiles. So is one that
// could be read as a label.
fn written_name(colors: Palette, color: Color) -> Text {
  name = colors.name(color)
  is_plain = name.char_list().all(char => unicode.is_letter(char) or char is ' ' | '-')
    and not name.equals_no_case_ascii(heading_label)
    and not name.equals_no_case_ascii(total_label)
  if is_plain {
    direction.isolated(name)
  } else {
    "\"{direction.isolated(name.replace("\"", "\"\""))}\""
  }
}
