import ./grid { Block, Cell, Spot }
import ./pattern { Stroke }
import ./samples { opening }
import ./symmetry

type Small = Int where 1 <= it <= 8
type Medium = Int where 1 <= it <= 20

test "the counts are those of a walk over the whole wall" (
  wall_size: (Medium, Medium),
  block_size: (Small, Small),
  painted: List<(Small, Small, Color)>,
  holes: List<(Medium, Medium, Small, Small)>,
) {
  wall = Wall { width: wall_size.0, height: wall_size.1 }
  block = Block { width: block_size.0, height: block_size.1 }
  strokes = painted.map(((x, y, color)) => Stroke { cell: Cell { x: x - 1, y: y - 1 }, color })
  openings = holes.map(((x, y, width, height)) => opening(width, height, y, x))
  var open = Set<(Int, Int)>()
  for (left, top, width, height) in holes {
    for y in 0..height {
      for x in 0..width { open.add((left - 1 + x, top - 1 + y)) }
    }
  }

  for chosen in symmetry.fitting(block) {
    pattern = Pattern.new(strokes, chosen, block)
    var solid = [0; 10], remaining = [0; 10]
    for y in 0..wall.height {
      for x in 0..wall.width {
        color = pattern.color_at(Spot { x, y })
        solid[color] += 1
        if not open.has((x, y)) { remaining[color] += 1 }
      }
    }

    expect count(pattern, wall, []) == solid and count(pattern, wall, openings) == remaining
  }
}

test "tiles on mirror lines count once, and so do those in a repeat that's cut off" {
  center = Stroke { cell: Cell { x: 1, y: 1 }, color: 1 }
  edge = Stroke { cell: Cell { x: 1, y: 0 }, color: 2 }
  pattern = Pattern.new([center, edge], :kaleidoscope, Block { width: 3, height: 3 })
  expect count(pattern, Wall { width: 3, height: 3 }, [])[..3] == [4, 1, 4]
  expect count(pattern, Wall { width: 5, height: 4 }, [])[..3] == [9, 2, 9]
  expect count(pattern, Wall { width: 1, height: 2 }, [])[..3] == [1, 0, 1]
}

test "the largest wall" {
  corner = Stroke { cell: Cell { x: 0, y: 0 }, color: 1 }
  pattern = Pattern.new([corner], :plain, Block { width: 3, height: 3 })
  expect count(pattern, Wall { width: 10_000, height: 10_000 }, [])[..2] == [88_884_444, 11_115_556]
}

test "the largest openings leave just the tiles that are outside them all" {
  corner = Stroke { cell: Cell { x: 0, y: 0 }, color: 1 }
  pattern = Pattern.new([corner], :plain, Block { width: 3, height: 3 })
  wall = Wall { width: 10_000, height: 10_000 }
  (below, last) = (opening(10_000, 10_000, 2, 1), opening(10_000, 10_000, 1, 10_000))
  expect count(pattern, wall, [below, last])[..2] == [6666, 3333]
  expect count(pattern, wall, [below, opening(10_000, 10_000, 1, 1)]) == [0; 10]
}

test "the allowance is rounded up, and an unused color needs none" {
  expect with_allowance(200, 10) == 220 and with_allowance(201, 10) == 222
  expect with_allowance(1, 1) == 2 and with_allowance(7, 0) == 7 and with_allowance(0, 10) == 0
}
