import ./design { Change }
import ./grid { Block, Cell, Spot }
import ./samples { chart_of, design_after, opening }
import ./symmetry
import ./tally { Percent }

test "a whole chart, in the long form" {
  design = design_after([
    :set_wall(Wall { width: 7, height: 4 }),
    :set_block(Block { width: 3, height: 3 }),
    :paint(Cell { x: 1, y: 1 }, 4),
    :rename(4, `No. 4, 1" gold`),
  ])
  expect chart_of(design, :long) == """
    SETTING CHART

    Wall:      7 tiles across, 4 down
    Block:     3 across, 3 down
    Symmetry:  Kaleidoscope (p4m)
    Breakage:  10%, rounded up for each color

    TILES TO ORDER

    Color              Need  Spare  Order
    Ivory                26      3     29
    "No. 4, 1"" gold"     2      1      3
    Total                28      4     32

    ROWS

    Rows go from top to bottom, and each is set from left to right.
    Set what's in [brackets] as many times as it says, and then the rest of the row.

    Row 1: 7 Ivory
    Row 2: 2 times [1 Ivory, 1 "No. 4, 1"" gold", 1 Ivory], then 1 Ivory
    Row 3: 7 Ivory

    Row 4: 7 Ivory

    """
}

test "a whole chart with openings that touch, run past the edge and miss the wall" {
  design = design_after([
    :set_wall(Wall { width: 9, height: 4 }),
    :set_block(Block { width: 3, height: 3 }),
    :paint(Cell { x: 1, y: 1 }, 4),
    :add_opening(opening(5, 5, 3, 8)),
    :add_opening(opening(1, 1, 5, 1)),
    :add_opening(opening(1, 2, 1, 1)),
    :add_opening(opening(2, 1, 3, 6)),
    :add_opening(opening(1, 1, 1, 5)),
  ])
  expect chart_of(design, each(Form.all)) == """
    SETTING CHART

    Wall:      9 tiles across, 4 down
    Opening:   rows 3 to 4, columns 8 to 9
    Opening:   rows 1 to 2, columns 1 to 1
    Opening:   rows 3 to 3, columns 6 to 7
    Opening:   rows 1 to 1, columns 5 to 5
    Block:     3 across, 3 down
    Symmetry:  Kaleidoscope (p4m)
    Breakage:  10%, rounded up for each color

    TILES TO ORDER

    Color  Need  Spare  Order
    Ivory    24      3     27
    Gold      3      1      4
    Total    27      4     31

    ROWS

    Rows go from top to bottom, and each is set from left to right.
    Set what's in [brackets] as many times as it says, and then the rest of the row.
    Where it says "skip", leave that many places empty for an opening.

    Row 1: skip 1; 3 Ivory; skip 1; 4 Ivory
    Row 2: skip 1; 2 times [1 Gold, 2 Ivory], then 1 Gold, 1 Ivory
    Row 3: 5 Ivory; skip 4

    Row 4: 7 Ivory; skip 2

    """
}

// The first cell is Cobalt, and the one beside it Terracotta.
fn painted_wall(width: Int, height: Int, more: [Change] = []) -> Design {
  var design = design_after([
    :paint(Cell { x: 0, y: 0 }, 1),
    :paint(Cell { x: 1, y: 0 }, 3),
    :set_wall(Wall { width, height }),
  ])
  for change in more { design.apply(change) }
  design
}

const as_instruction = `Where it says "as", set those rows again, in the same order.`

test "each later repeat is one line, and all that's before it is as in the long form" {
  design = painted_wall(60, 36)
  (first_repeat, _) = chart_of(design, :long).cut_text("Row 13: ")
  expect first_repeat.ends_with(
    "Row 12: 5 times [1 Cobalt, 1 Terracotta, 8 Ivory, 1 Terracotta, 1 Cobalt]\n\n"
  )
  expect chart_of(design)
    == first_repeat.replace("of the row.\n", "of the row.\n{as_instruction}\n")
      + "Rows 13 to 24: as rows 1 to 12\nRows 25 to 36: as rows 1 to 12\n"
}

test "a repeat that's cut off names only the rows that it has" {
  (height, last_line, needs) = each(
    (40, "Rows 37 to 40: as rows 1 to 4", [2190, 70, 140]),
    (37, "Row 37: as row 1", [2020, 70, 130]),
  )
  chart = chart_of(painted_wall(60, height))
  expect chart.ends_with(
    "]\n\nRows 13 to 24: as rows 1 to 12\nRows 25 to 36: as rows 1 to 12\n{last_line}\n"
  )
  for at, name in ["Ivory", "Cobalt", "Terracotta"] {
    expect listed_for(chart, name) is some([needed, _, _]) and needed == needs[at]
  }
}

test "a block that's one row tall has no blank line among its rows" {
  design = painted_wall(60, 12, [:set_block(Block { width: 12, height: 1 })])
  var rows = "Row  1: 5 times [1 Cobalt, 1 Terracotta, 10 Ivory]\n"
  for row in 2..=9 { rows += "Row  {row}: as row 1\n" }
  for row in 10..=12 { rows += "Row {row}: as row 1\n" }
  expect chart_of(design).ends_with("{as_instruction}\n\n{rows}")
}

test "numbers in a range aren't padded" {
  design = painted_wall(30, 13, [:set_block(Block { width: 12, height: 5 })])
  expect chart_of(design).cut_text("{as_instruction}\n\n").1 == """
    Row  1: 2 times [1 Cobalt, 1 Terracotta, 10 Ivory], then 1 Cobalt, 1 Terracotta, 4 Ivory
    Row  2: 30 Ivory
    Row  3: 30 Ivory
    Row  4: 30 Ivory
    Row  5: 30 Ivory

    Rows 6 to 10: as rows 1 to 5
    Rows 11 to 13: as rows 1 to 3

    """
}

test "a repeat with other gaps than the first is spelled out, among those that aren't" {
  design = design_after([
    :set_wall(Wall { width: 9, height: 13 }),
    :set_block(Block { width: 2, height: 2 }),
    :add_opening(opening(2, 1, 2, 1)),
    :add_opening(opening(2, 1, 4, 1)),
    :add_opening(opening(3, 1, 8, 4)),
    :add_opening(opening(2, 1, 10, 1)),
    :add_opening(opening(2, 1, 12, 1)),
  ])
  expect chart_of(design).cut_text("rest of the row.\n").1 == """
    Where it says "skip", leave that many places empty for an opening.
    Where it says "as", set those rows again, in the same order.

    Row  1: 9 Ivory
    Row  2: skip 2; 7 Ivory

    Rows 3 to 4: as rows 1 to 2

    Row  5: 9 Ivory
    Row  6: 9 Ivory

    Row  7: 9 Ivory
    Row  8: 3 Ivory; skip 3; 3 Ivory

    Rows 9 to 10: as rows 1 to 2
    Rows 11 to 12: as rows 1 to 2
    Row 13: as row 1

    """
}

test "the row after an as line has its own gaps, and not those of the last that was spelled out" {
  // Rows 25 to 36 are as the first twelve, and the opening that begins in them runs on below.
  design = design_after([
    :set_wall(Wall { width: 60, height: 48 }),
    :add_opening(opening(5, 2, 11, 3)),
    :add_opening(opening(5, 6, 35, 3)),
  ])
  expect chart_of(design).contains("as rows 1 to 12\n\nRow 37: 2 Ivory; skip 5; 53 Ivory\n")
  expect_chart_to_set(design)
}

test "an opening that doesn't reach the wall leaves no trace in the chart" {
  (row, column) = each((37, 1), (1, 61), (37, 61))
  expect chart_of(design_after([:add_opening(opening(5, 5, row, column))]))
    == chart_of(Design.new())
}

test "a name is quoted if it could be read as a count, another run or a repeat" {
  (name, written) = each(
    ("Bleu pétrole", "Bleu pétrole"),
    ("Off-white", "Off-white"),
    ("2 Gold", `"2 Gold"`),
    ("Red, matte", `"Red, matte"`),
    ("Red; skip", `"Red; skip"`),
    ("times [Sky]", `"times [Sky]"`),
    (`Half "inch"`, `"Half ""inch"""`),
  )
  one_color = chart_of(design_after([:rename(0, name)]))
  expect one_color.contains("\n{written} ") and one_color.contains("Row  1: 60 {written}\n")

  two_colors = chart_of(design_after([:rename(0, name), :paint(Cell { x: 0, y: 0 }, 1)]))
  expect two_colors.contains("Row  1: 5 times [1 Cobalt, 10 {written}, 1 Cobalt]\n")
}

// Returns what's needed, spare and ordered on the line of the order table that has this name.
fn listed_for(chart: Str, name: Str) -> List<Int>? {
  line = try chart.lines().first_where(line => line.starts_with("{name} "))
  line.words().list().last_items(3).map(word => number(word))
}

test "the order uses the design's own allowance" {
  (allowance, spare) = each((0, 0), (1, 22), (25, 540), (100, 2160))
  chart = chart_of(design_after([:set_allowance(allowance)]))
  expect chart.contains("Breakage:  {allowance}%")
  expect listed_for(chart, each("Ivory", "Total")) == [2160, spare, 2160 + spare]
}

// Follows one row's instructions as a setter would, and returns the name of the tile that's set in
// each place, if any.
fn follow_row(row: Str) -> List<Text?> {
  var places = List<Text?>(), was_gap: Bool? = none
  for piece in row.split_text("; ") {
    skipped = piece.strip_prefix("skip ")
    if skipped is some(count) {
      places.grow_by(number(count), none)
    } else {
      for name in follow(piece) { places.push(name) }
    }

    // Gaps and stretches of tiles take turns.
    expect was_gap != (skipped is not none)
    was_gap = skipped is not none
  }

  places
}

fn follow(row: Str) -> List<Text> {
  if row.cut_text(" times [") is (times, some(more)) {
    (repeated, rest) = more.cut_text("], then ")
    var tiles = List<Text>()
    for _ in 0..number(times) { tiles += follow(repeated.trim_suffix("]")) }
    return if rest is some(last) { tiles + follow(last) } else { tiles }
  }

  row.split(',').list().flat_map(run => {
    [count, name] = run.words().list() else panic("`{run}` isn't a run of tiles")
    List.filled(number(count), "{name}")
  })
}

fn number(text: Str) -> Int {
  text.replace(",", "").to_int() else panic("`{text}` isn't a number")
}

type Small = Int where 1 <= it <= 6
type Medium = Int where 1 <= it <= 20

test "following the chart sets the wall that's on the screen, with just the tiles that it lists" (
  wall_size: (Medium, Medium),
  block_size: (Small, Small),
  choice: u8,
  allowance: Percent,
  painted: List<(Small, Small, Color)>,
  openings: List<(Small, Small, Medium, Medium)>,
) {
  wall = Wall { width: wall_size.0, height: wall_size.1 }
  block = Block { width: block_size.0, height: block_size.1 }
  offered = symmetry.fitting(block)
  var design = design_after([
    :set_wall(wall),
    :set_block(block),
    :set_allowance(allowance),
    :set_symmetry(offered[choice % offered.size]),
  ])
  for (x, y, color) in painted { design.apply(:paint(Cell { x: x - 1, y: y - 1 }, color)) }

  expect_chart_to_set(design)
  for (width, height, row, column) in openings.first_items(100) {
    design.apply(:add_opening(opening(width, height, row, column)))
  }

  expect_chart_to_set(design)
}

test "following the chart sets a larger wall too, with no two rows of the block alike" {
  block = Block { width: 23, height: 17 }
  (width, height) = each((22, 16), (23, 17), (45, 33), (46, 34), (68, 101))
  var design = design_after([:set_block(block), :set_wall(Wall { width, height })])
  for y in 0..block.height {
    for x in 0..block.width {
      design.apply(:paint(Cell { x, y }, (x * x / (y + 2) + y) % 10))
    }
  }

  expect Set.of(design.pattern().rows).size == block.height
  expect chart_of(design).contains("Block:     23 across, 17 down")
  expect_chart_to_set(design)

  // Some of these are more than a block tall, and leave stretches of more than two blocks.
  for added in [opening(3, 60, 2, 5), opening(30, 2, 15, 7), opening(99, 99, 30, 62)] {
    design.apply(:add_opening(added))
    expect_chart_to_set(design)
  }
}

test "a color named skip isn't taken for a gap" {
  expect_chart_to_set(design_after([:rename(0, "skip"), :add_opening(opening(5, 14, 1, 27))]))
}

// The rows that "row 3" or "rows 3 to 5" names.
fn rows_named(text: Str) -> List<Int> {
  match text.words().list() {
    ["Row" | "row", row] => [number(row)]
    ["Rows" | "rows", first, "to", last] if number(first) < number(last) =>
      List.filled_by(number(last) - number(first) + 1, at => number(first) + at)
    else => panic("`{text}` names no rows")
  }
}

data ReadRow { steps: Text, is_spelled_out: Bool }

// Reads down the chart as a setter would, looking back wherever it says "as".
fn read_rows(chart: Str) -> List<ReadRow> {
  var rows = List<ReadRow>()
  for line in chart.lines().filter(line => line.starts_with("Row") and line.contains(": ")) {
    (label, some(steps)) = line.cut_text(": ") else panic("`{line}` has no colon")
    named = rows_named(label)
    expect named[0] == rows.size + 1
    if steps.strip_prefix("as ") is some(earlier) {
      expect rows_named(earlier).size == named.size
      for row in rows_named(earlier) {
        expect row < named[0] and rows[row - 1].is_spelled_out
        rows.push(ReadRow { steps: rows[row - 1].steps, is_spelled_out: false })
      }
    } else {
      expect named.size == 1
      rows.push(ReadRow { steps, is_spelled_out: true })
    }
  }

  rows
}

// Both forms have the same rows, and the short one spells out just the repeats that it has to.
fn expect_chart_to_set(design: Design) {
  (short, long) = (chart_of(design, :short), chart_of(design, :long))
  expect_to_set(short, design)
  expect_to_set(long, design)
  expect short.cut_text("\nROWS\n").0 == long.cut_text("\nROWS\n").0

  (rows, all_rows) = (read_rows(short), read_rows(long))
  expect rows.map(row => row.steps) == all_rows.map(row => row.steps)
  expect all_rows.all(row => row.is_spelled_out)
  for y, row in rows {
    top = y - y % design.block.height
    repeat = all_rows[top..].first_items(design.block.height)
    expect row.is_spelled_out == (top == 0 or repeat != all_rows[..repeat.size])
  }

  expect (short == long) == rows.all(row => row.is_spelled_out)
}

fn expect_to_set(chart: Str, design: Design) {
  (wall, allowance, pattern) = (design.wall, design.allowance, design.pattern())
  rows = read_rows(chart)
  expect rows.size == wall.height

  var open = Set<(Int, Int)>()
  for it in design.openings {
    for y in 0..it.height {
      for x in 0..it.width { open.add((it.top_left.x + x, it.top_left.y + y)) }
    }
  }

  var used = Map<Text, Int>(), skipped = 0
  for y, row in rows {
    tiles = follow_row(row.steps)
    expect tiles.size == wall.width
    for x, tile in tiles {
      expect (tile is none) == open.has((x, y))
      name = tile else {
        skipped += 1
        continue
      }

      expect name == design.palette.name(pattern.color_at(Spot { x, y }))
      used.increment(name)
    }
  }

  var listed = Map<Text, Int>(), all_spare = 0
  for line in chart.lines() {
    if line.words().list() is [name, needed, _, _]
        and design.palette.color_named(name) is not none {
      expect not listed.has(name)
      listed[name] = number(needed)
    }
  }

  expect listed == used

  for name, needed in used {
    spare = (needed * allowance + 99) / 100
    expect listed_for(chart, name) == [needed, spare, needed + spare]
    all_spare += spare
  }

  area = wall.width * wall.height - skipped
  expect listed_for(chart, "Total") == [area, all_spare, area + all_spare]
  expect chart.contains(`says "skip"`) == (skipped > 0)
  expect chart.contains(as_instruction) == rows.any(row => not row.is_spelled_out)
}

test "a color named Total doesn't look like the total" {
  chart = chart_of(design_after([:rename(1, "Total"), :paint(Cell { x: 0, y: 0 }, 1)]))
  expect listed_for(chart, "Total") == [2160, 216, 2376]
}

test "no two lines of the order have one label, whichever of the chart's words names a color" {
  painted = design_after([:paint(Cell { x: 0, y: 0 }, 1)])
  word = each(Set.of(chart_of(painted).words().map(it => "{it}")).keys())
  name = each(word, word.lower_ascii(), word.upper_ascii())
  if painted.palette.color_named(name) is not none { return }

  var design = copy painted
  design.apply(:rename(1, name))
  labels = chart_of(design).split_text("\n\n").list()[3].lines().map(line => line.cut(' ').0)
  expect labels.size == 4 and Set.of(labels.map(label => label.lower_ascii())).size == 4
}

test "a right-to-left name is set apart inside its quotes, and the order still lines up" {
  design = painted_wall(12, 1, [
    :set_block(Block { width: 12, height: 1 }),
    :rename(0, "לבן"),
    :rename(1, "أزرق 12"),
  ])
  white = "\u{200e}\u{2068}לבן\u{2069}\u{200e}"
  blue = "\"\u{200e}\u{2068}أزرق 12\u{2069}\u{200e}\""
  lines = chart_of(design).lines().map(line => "{line}")
  expect lines.last() == "Row 1: 1 {blue}, 1 Terracotta, 10 {white}"
  expect lines[9..13] == [
    "Color       Need  Spare  Order",
    "{white}           10      1     11",
    "{blue}      1      1      2",
    "Terracotta     1      1      2",
  ]
}
