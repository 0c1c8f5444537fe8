import ./samples { design_after, opening }

fn block(width: Int, height: Int) -> Change { :set_block(Block { width, height }) }

fn paint(x: Int, y: Int, color: Color) -> Change { :paint(Cell { x, y }, color) }

// The block's colors, with a slash between rows.
fn Design.picture(self) -> Text {
  @pattern().rows.map(row => row.map(color => "{color}").join("")).join("/")
}

test "a painted cell appears at its partners" {
  design = design_after([block(3, 3), paint(0, 0, 1), paint(1, 0, 2), paint(1, 1, 3)])
  expect design.picture() == "121/232/121"
}

test "where two painted cells become partners the later shows, and the other comes back" {
  var design = design_after([block(4, 1), paint(0, 0, 1), paint(3, 0, 2)])
  design.apply(:set_symmetry(:mirror_left_right))
  expect design.picture() == "2002"

  design.apply(paint(3, 0, 5))
  expect design.picture() == "5005"

  design.apply(:set_symmetry(:plain))
  expect design.picture() == "1005"
}

test "painting a covered cell again brings it to the top" {
  design = design_after([block(2, 2), paint(0, 0, 1), paint(1, 1, 2), paint(0, 0, 1)])
  expect design.picture() == "11/11" and design.strokes.size == 2
}

test "any partner erases a painted cell, and leaves nothing that another symmetry would show" {
  var design = design_after([block(3, 3), paint(0, 0, 1), paint(1, 1, 3)])
  design.apply(:erase(Cell { x: 2, y: 2 }))
  expect design.picture() == "000/030/000" and design.strokes.size == 1
}

test "paint outside a smaller block comes back when the block grows" {
  var design = design_after([block(4, 1), paint(0, 0, 1), paint(3, 0, 2), block(2, 1)])
  expect design.picture() == "10"

  design.apply(block(5, 1))
  expect design.picture() == "10020"
}

test "a block keeps its symmetry only if that still fits" {
  expect design_after([block(5, 5)]).symmetry == :kaleidoscope
  expect design_after([block(5, 4)]).symmetry == :plain
}

test "painting and erasing keep the paint that's outside the block" {
  change = each(paint(0, 0, 3), Change.erase(Cell { x: 0, y: 0 }))
  design = design_after([paint(5, 5, 1), paint(0, 0, 2), block(4, 4), change, block(12, 12)])
  expect design.pattern().rows[5][5] == 1
}

test "erasing keeps the paint that's covered on other cells, and which is on top" {
  var design = design_after([block(4, 1), paint(0, 0, 1), paint(1, 0, 3), paint(3, 0, 2)])
  design.apply(:set_symmetry(:mirror_left_right))
  design.apply(:erase(Cell { x: 2, y: 0 }))
  expect design.picture() == "2002"

  design.apply(:set_symmetry(:plain))
  expect design.picture() == "1002"
}

test "removing takes the newest opening at a spot, and adding one again doesn't make it newer" {
  (first, second, apart) = (opening(4, 4, 1, 1), opening(2, 2, 4, 4), opening(1, 1, 10, 10))
  var design = design_after([first, second, apart, first].map(it => Change.add_opening(it)))
  expect design.openings == [first, second, apart]

  shared = Spot { x: 3, y: 3 }
  expect design.opening_at(shared) == second
  for left in [[first, apart][..], [apart], [apart]] {
    design.apply(:remove_opening(shared))
    expect design.openings == left
  }

  expect design.opening_at(shared) is none
}

test "an opening is kept whole, whatever else changes" {
  change = each(Change.set_wall(Wall { width: 2, height: 2 }), block(5, 3), paint(7, 7, 1))
  expect design_after([:add_opening(opening(99, 99, 8, 8)), change]).openings
    == [opening(99, 99, 8, 8)]
}

test "a file with more than 100 openings, or one with no size, isn't a design" {
  full = design_after(List.filled_by(100, x => Change.add_opening(opening(1, 1, 1, x + 1))))
  expect json.try_decode<Design>(full.to_json()) == full

  (from, to) = each(
    (`"openings":[`, `"openings":[{"top_left":{"x":0,"y":9},"width":1,"height":1},`),
    (`"height":1}]`, `"height":0}]`),
  )
  expect json.try_decode<Design>(full.to_json().replace(from, to)) is none
}
