// The model here shares nothing with the table of moves. It describes each symmetry by a few
// mirrors, glides and turns of the endless plane, and finds partners by applying them over and
// over.

// Measured in quarter tiles, so that the centers of tiles and the quarters of a block are whole.
type Point = (Int, Int)

type Motion =
  | shift(Int, Int)
  | upright_glide(x: Int, down: Int)  // A mirror is a glide of no length.
  | level_glide(y: Int, across: Int)
  | falling_mirror
  | rising_mirror(x_plus_y: Int)
  | quarter_turn_about(Int, Int)
  | half_turn_about(Int, Int)

fn Motion.apply(self, point: Point) -> Point {
  (x, y) = point
  match self {
    :shift(across, down) => (x + across, y + down)
    :upright_glide(line, down) => (2 * line - x, y + down)
    :level_glide(line, across) => (x + across, 2 * line - y)
    :falling_mirror => (y, x)
    :rising_mirror(sum) => (sum - y, sum - x)
    :quarter_turn_about(cx, cy) => (cx - (y - cy), cy + (x - cx))
    :half_turn_about(cx, cy) => (2 * cx - x, 2 * cy - y)
  }
}

fn generators(symmetry: Symmetry, block: Block) -> List<Motion> {
  (w, h) = (4 * Int(block.width), 4 * Int(block.height))
  upright = Motion.upright_glide(0, 0)
  level = Motion.level_glide(0, 0)
  drop = Motion.shift(w / 2, h / 2)
  quarter = Motion.quarter_turn_about(0, 0)
  match symmetry {
    :plain => []
    :half_drop => [drop]
    :half_turn => [:half_turn_about(0, 0)]
    :mirror_left_right => [upright]
    :mirror_top_bottom => [level]
    :glide_across => [:level_glide(0, w / 2)]
    :glide_down => [:upright_glide(0, h / 2)]
    :dropped_left_right => [upright, drop]
    :dropped_top_bottom => [level, drop]
    :falling_diagonal => [:falling_mirror]
    :rising_diagonal => [:rising_mirror(w)]
    :both_mirrors => [upright, level]
    :zigzag_across => [upright, :level_glide(0, w / 2)]
    :zigzag_down => [level, :upright_glide(0, h / 2)]
    :both_glides => [:upright_glide(w / 4, h / 2), :level_glide(h / 4, w / 2)]
    :dropped_mirrors => [upright, level, :half_turn_about(w / 4, h / 4)]
    :both_diagonals => [:falling_mirror, :rising_mirror(w)]
    :quarter_turn => [quarter]
    :kaleidoscope => [quarter, upright]
    :mirrored_pinwheels => [quarter, :rising_mirror(w / 2)]
  }
}

// A motion fits if it takes tiles onto tiles, and whole repeats onto whole repeats.
fn Motion.fits(self, block: Block) -> Bool {
  (w, h) = (4 * Int(block.width), 4 * Int(block.height))
  (x, y) = @apply((2, 2))
  x.floor_mod(4) == 2 and y.floor_mod(4) == 2 and [(2 + w, 2), (2, 2 + h)].all(repeat => {
    (other_x, other_y) = @apply(repeat)
    (other_x - x) % w == 0 and (other_y - y) % h == 0
  })
}

fn model_partners(symmetry: Symmetry, block: Block, start: Cell) -> Set<Cell> {
  var found = Set<Cell>(), waiting: List<Cell> = [start]
  while waiting.pop() is some(cell) {
    if found.has(cell) { continue }
    found.add(cell)
    for motion in generators(symmetry, block) {
      (x, y) = motion.apply((4 * cell.x + 2, 4 * cell.y + 2))
      waiting.push(Cell {
        x: x.floor_div(4).floor_mod(block.width),
        y: y.floor_div(4).floor_mod(block.height),
      })
    }
  }

  found
}

test "a block is offered just the symmetries that the plane's geometry allows" {
  block = Block { width: each(1..=9), height: each(1..=9) }
  expect fitting(block)
    == Symmetry.all.filter(symmetry => generators(symmetry, block).all(it => it.fits(block)))
}

test "partners are those that the plane's mirrors, glides and turns reach, each listed once" {
  block = Block { width: each(1..=9), height: each(1..=9) }
  for symmetry in fitting(block) {
    for y in 0..block.height {
      for x in 0..block.width {
        partners = symmetry.partners(block, Cell { x, y })
        expected = model_partners(symmetry, block, Cell { x, y })
        expect Set.of(partners) == expected and partners.size == expected.size
      }
    }
  }
}

test "partners match the plane's in large blocks too, up to the largest" {
  (width, height) = each((12, 12), (101, 101), (256, 30), (999, 1000), (1000, 999), (1000, 1000))
  block = Block { width, height }
  expect fitting(block)
    == Symmetry.all.filter(symmetry => generators(symmetry, block).all(it => it.fits(block)))
  for symmetry in fitting(block) {
    for (x, y) in [(0, 1), (width / 2, height / 3), (width / 2 - 1, height / 2), (width - 1, 7)] {
      cell = Cell { x, y }
      expect Set.of(symmetry.partners(block, cell)) == model_partners(symmetry, block, cell)
    }
  }
}

// Draws the partners of one cell, with a slash between rows.
fn picture(symmetry: Symmetry, block: Block, cell: Cell) -> Text {
  partners = symmetry.partners(block, cell)
  List
    .filled_by(block.height, y => {
      List.filled_by(block.width, x => if partners.has(Cell { x, y }) { "#" } else { "." }).join("")
    })
    .join("/")
}

test "some that were worked out on paper" {
  (four, five) = (Block { width: 4, height: 4 }, Block { width: 5, height: 5 })
  second = Cell { x: 1, y: 0 }
  expect picture(:quarter_turn, four, second) == ".#../...#/#.../..#."
  expect picture(:kaleidoscope, four, second) == ".##./#..#/#..#/.##."
  expect picture(:glide_across, four, second) == ".#../..../..../...#"
  expect picture(:kaleidoscope, five, Cell { x: 2, y: 0 }) == "..#../...../#...#/...../..#.."
  expect picture(:kaleidoscope, five, Cell { x: 2, y: 2 }) == "...../...../..#../...../....."
}

test "no two symmetries are the same" {
  block = Block { width: 12, height: 12 }
  pictures = Symmetry.all.map(symmetry => picture(symmetry, block, Cell { x: 1, y: 0 }))
  expect Set.of(pictures).size == Symmetry.all.size
}
