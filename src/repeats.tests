import ./samples { opening }

const square = Block { width: 12, height: 12 }

test "the bottom edge cuts off the last repeat" {
  expect down_wall(Wall { width: 60, height: 28 }, square, []) == [
    Repeat { top: 0, height: 12, is_as_first: false },
    Repeat { top: 12, height: 12, is_as_first: true },
    Repeat { top: 24, height: 4, is_as_first: true },
  ]
  expect down_wall(Wall { width: 60, height: 7 }, square, [])
    == [Repeat { top: 0, height: 7, is_as_first: false }]
}

// The first row of each repeat that's as the first, on a wall of 60 by 40.
fn rows_as_first(openings: [Opening]) -> List<Int> {
  down_wall(Wall { width: 60, height: 40 }, square, openings)
    .filter(repeat => repeat.is_as_first)
    .map(repeat => repeat.top + 1)
}

test "an opening makes a repeat differ, whether it's in that one or in the first" {
  expect rows_as_first([opening(1, 1, each(13, 24), each(1, 60))]) == [25, 37]
  expect rows_as_first([opening(5, 2, 24, 27)]) == [37]
  expect rows_as_first([opening(5, 4, 1, 27)]).is_empty()
}

test "a repeat that's cut off is compared by just the rows that it has" {
  expect rows_as_first([opening(5, 1, 5, 27)]) == [37]
  expect rows_as_first([opening(5, 1, 41, 27)]) == [13, 25, 37]
}

test "repeats with the same gaps are alike, whichever openings make them" {
  expect rows_as_first([opening(5, 40, 1, 27)]) == [13, 25, 37]
  expect rows_as_first([opening(4, 2, 6, 9), opening(3, 2, 30, 9), opening(2, 2, 30, 11)])
    == [25, 37]
  expect rows_as_first([opening(5, 40, 1, 56), opening(9, 3, 14, 58)]) == [13, 25, 37]
  expect rows_as_first([opening(5, 5, 14, 61)]) == [13, 25, 37]
}
