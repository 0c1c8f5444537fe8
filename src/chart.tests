import ./design { Change }
import ./grid { Block, Cell, Spot, Wall }
import ./symmetry
import ./tally { Percent }

fn design_after(changes: [Change]) -> Design {
  var design = Design.new()
  for change in changes { design.apply(change) }
  design
}

fn chart_of(design: Design) -> Text {
  var bytes = List<u8>()
  write(design, piece => bytes.extend(piece))
  bytes.into_text() else panic("a chart is text")
}

test "a whole chart" {
  design = design_after([
    :set_wall(Wall { width: 7, height: 4 }),
    :set_block(Block { width: 3, height: 3 }),
    :paint(Cell { x: 1, y: 1 }, 4),
    :rename(4, `No. 4, 1" gold`),
  ])
  expect chart_of(design) == """
    SETTING CHART

    Wall:      7 tiles across, 4 down
    Block:     3 across, 3 down
    Symmetry:  Kaleidoscope (p4m)
    Breakage:  10%, rounded up for each color

    TILES TO ORDER

    Color              Need  Spare  Order
    Ivory                26      3     29
    "No. 4, 1"" gold"     2      1      3
    Total                28      4     32

    ROWS

    Rows go from top to bottom, and each is set from left to right.
    Set what's in [brackets] as many times as it says, and then the rest of the row.

    Row 1: 7 Ivory
    Row 2: 2 times [1 Ivory, 1 "No. 4, 1"" gold", 1 Ivory], then 1 Ivory
    Row 3: 7 Ivory

    Row 4: 7 Ivory

    """
}

test "a name is quoted if it could be read as a count, another run or a repeat" {
  (name, written) = each(
    ("Bleu pétrole", "Bleu pétrole"),
    ("Off-white", "Off-white"),
    ("2 Gold", `"2 Gold"`),
    ("Red, matte", `"Red, matte"`),
    ("times [Sky]", `"times [Sky]"`),
    (`Half "inch"`, `"Half ""inch"""`),
  )
  one_color = chart_of(design_after([:rename(0, name)]))
  expect one_color.contains("\n{written} ") and one_color.contains("Row  1: 60 {written}\n")

  two_colors = chart_of(design_after([:rename(0, name), :paint(Cell { x: 0, y: 0 }, 1)]))
  expect two_colors.contains("Row  1: 5 times [1 Cobalt, 10 {written}, 1 Cobalt]\n")
}

// Returns what's needed, spare and ordered on the line of the order table that has this name.
fn listed_for(chart: Str, name: Str) -> List<Int>? {
  line = try chart.lines().first_where(line => line.starts_with("{name} "))
  line.words().list().last_items(3).map(word => number(word))
}

test "the order uses the design's own allowance" {
  (allowance, spare) = each((0, 0), (1, 22), (25, 540), (100, 2160))
  chart = chart_of(design_after([:set_allowance(allowance)]))
  expect chart.contains("Breakage:  {allowance}%")
  expect listed_for(chart, each("Ivory", "Total")) == [2160, spare, 2160 + spare]
}

// Follows one row's instructions as a setter would, and returns the name of each tile set.
fn follow(row: Str) -> List<Text> {
  if row.cut_text(" times [") is (times, some(more)) {
    (repeated, rest) = more.cut_text("], then ")
    var tiles = List<Text>()
    for _ in 0..number(times) { tiles += follow(repeated.trim_suffix("]")) }
    return if rest is some(last) { tiles + follow(last) } else { tiles }
  }

  row.split(',').list().flat_map(run => {
    [count, name] = run.words().list() else panic("`{run}` isn't a run of tiles")
    List.filled(number(count), "{name}")
  })
}

fn number(text: Str) -> Int {
  text.replace(",", "").to_int() else panic("`{text}` isn't a number")
}

type Small = Int where 1 <= it <= 6
type Medium = Int where 1 <= it <= 20

test "following the chart sets the wall that's on the screen, with just the tiles that it lists" (
  wall_size: (Medium, Medium),
  block_size: (Small, Small),
  choice: u8,
  allowance: Percent,
  painted: List<(Small, Small, Color)>,
) {
  wall = Wall { width: wall_size.0, height: wall_size.1 }
  block = Block { width: block_size.0, height: block_size.1 }
  offered = symmetry.fitting(block)
  var design = design_after([
    :set_wall(wall),
    :set_block(block),
    :set_allowance(allowance),
    :set_symmetry(offered[choice % offered.size]),
  ])
  for (x, y, color) in painted { design.apply(:paint(Cell { x: x - 1, y: y - 1 }, color)) }

  expect_chart_to_set(design)
}

test "following the chart sets a larger wall too, with no two rows of the block alike" {
  block = Block { width: 23, height: 17 }
  (width, height) = each((22, 16), (23, 17), (45, 33), (46, 34), (68, 101))
  var design = design_after([:set_block(block), :set_wall(Wall { width, height })])
  for y in 0..block.height {
    for x in 0..block.width {
      design.apply(:paint(Cell { x, y }, (x * x / (y + 2) + y) % 10))
    }
  }

  expect Set.of(design.pattern().rows).size == block.height
  expect chart_of(design).contains("Block:     23 across, 17 down")
  expect_chart_to_set(design)
}

fn expect_chart_to_set(design: Design) {
  (wall, allowance) = (design.wall, design.allowance)
  (chart, pattern) = (chart_of(design), design.pattern())
  rows = chart.lines().filter(line => line.starts_with("Row "))
  expect rows.size == wall.height

  var used = Map<Text, Int>()
  for y, row in rows {
    (label, some(steps)) = row.cut_text(": ") else panic("`{row}` has no colon")
    tiles = follow(steps)
    expect label.words().list() == ["Row", "{y + 1}"] and tiles.size == wall.width
    for x, name in tiles {
      expect name == design.palette.name(pattern.color_at(Spot { x, y }))
      used.increment(name)
    }
  }

  var listed = Map<Text, Int>(), all_spare = 0
  for line in chart.lines() {
    if line.words().list() is [name, needed, _, _]
        and design.palette.color_named(name) is not none {
      expect not listed.has(name)
      listed[name] = number(needed)
    }
  }

  expect listed == used

  for name, needed in used {
    spare = (needed * allowance + 99) / 100
    expect listed_for(chart, name) == [needed, spare, needed + spare]
    all_spare += spare
  }

  area = wall.width * wall.height
  expect listed_for(chart, "Total") == [area, all_spare, area + all_spare]
}

test "a color named Total doesn't look like the total" {
  chart = chart_of(design_after([:rename(1, "Total"), :paint(Cell { x: 0, y: 0 }, 1)]))
  expect listed_for(chart, "Total") == [2160, 216, 2376]
}

test "no two lines of the order have one label, whichever of the chart's words names a color" {
  painted = design_after([:paint(Cell { x: 0, y: 0 }, 1)])
  word = each(Set.of(chart_of(painted).words().map(it => "{it}")).keys())
  name = each(word, word.lower_ascii(), word.upper_ascii())
  if painted.palette.color_named(name) is not none { return }

  var design = copy painted
  design.apply(:rename(1, name))
  labels = chart_of(design).split_text("\n\n").list()[3].lines().map(line => line.cut(' ').0)
  expect labels.size == 4 and Set.of(labels.map(label => label.lower_ascii())).size == 4
}
