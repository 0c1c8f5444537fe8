part of tally

spec fn one_if(condition: Bool) -> Int {
  if condition { 1 } else { 0 }
}

spec fn exact_copies(at: Int, side: Int, length: Int) -> Int {
  if side <= 0 { 0 } else { length / side + one_if(at < length % side) }
}

// A sum along the wall equals a sum along the block, with each term taken once for each copy.
proof fn sum_of_repeats<T: Exact>(items: [T], length: Int, term: fn(T) -> Int) {
  require items.size > 0, length >= 0
  decreases length
  claim range_list(0, length).sum(at => term(items[at % items.size]))
    == range_list(0, items.size).sum(at => term(items[at]) * exact_copies(at, items.size, length))

  if length > 0 {
    last = (length - 1) % items.size
    sum_of_repeats(items, length - 1, term)
    prove every at in 0..items.size {
      exact_copies(at, items.size, length)
        == exact_copies(at, items.size, length - 1) + one_if(at == last)
    }

    sum_differs_at(
      range_list(0, items.size),
      last,
      at => term(items[at]) * exact_copies(at, items.size, length),
      at => term(items[at]) * exact_copies(at, items.size, length - 1),
    )
  }
}

// How many copies of a column of the block are open, in the first `width` places of a wall's row.
spec fn exact_open_copies(at: Int, side: Int, width: Int, openings: [Opening], y: Int) -> Int {
  range_list(0, width).count(x => side > 0 and x % side == at and is_open(openings, x, y))
}

spec fn are_open_copies(open: [Int], side: Int, width: Int, openings: [Opening], y: Int) -> Bool {
  open.size == side
    and every at in 0..side { open[at] == exact_open_copies(at, side, width, openings, y) }
}

spec fn weighted(row: [Color], times: [Int], color: Int) -> Int {
  if times.size != row.size { return 0 }
  range_list(0, row.size).sum(at => if row[at] == color { times[at] } else { 0 })
}

// The open places in a row of the wall can be counted along the block.
proof fn open_by_columns(row: [Color], open: [Int], width: WallSide, openings: [Opening], y: Int) {
  require row.size > 0, are_open_copies(open, row.size, width, openings, y)
  claim every color in 0..color_count {
    open_in_row(row, width, openings, y, color) == weighted(row, open, color)
  } by {
    sum_of_open_repeats(row, width, openings, y, color)
  }

  claim if every times in open { times == 0 } {
    every color in 0..color_count { weighted(row, open, color) == 0 }
  }
}

proof fn sum_of_open_repeats(row: [Color], width: Int, openings: [Opening], y: Int, color: Int) {
  require row.size > 0, width >= 0
  decreases width
  claim open_in_row(row, width, openings, y, color) == range_list(0, row.size).sum(at => {
    if row[at] == color { exact_open_copies(at, row.size, width, openings, y) } else { 0 }
  })

  if width > 0 {
    last = (width - 1) % row.size
    sum_of_open_repeats(row, width - 1, openings, y, color)
    prove every at in 0..row.size {
      exact_open_copies(at, row.size, width, openings, y)
        == exact_open_copies(at, row.size, width - 1, openings, y)
          + one_if(at == last and is_open(openings, width - 1, y))
    }

    sum_differs_at(
      range_list(0, row.size),
      last,
      at => if row[at] == color { exact_open_copies(at, row.size, width, openings, y) } else { 0 },
      at => if row[at] == color {
        exact_open_copies(at, row.size, width - 1, openings, y)
      } else {
        0
      },
    )
  }
}

proof fn row_splits(row: [Color], width: Int, openings: [Opening], y: Int, color: Int) {
  require width >= 0
  decreases width
  claim remaining_in_row(row, width, openings, y, color)
    == tiles_in_row(row, width, color) - open_in_row(row, width, openings, y, color)

  if width > 0 { row_splits(row, width - 1, openings, y, color) }
}

// The tiles that remain are those of a solid wall, less those that would be in an opening.
proof fn rows_split(pattern: Pattern, width: Int, height: Int, openings: [Opening], color: Int) {
  require width >= 0, height >= 0
  decreases height
  claim range_list(0, height)
      .sum(y => remaining_in_row(pattern.rows[y % pattern.block.height], width, openings, y, color))
    == range_list(0, height)
        .sum(y => tiles_in_row(pattern.rows[y % pattern.block.height], width, color))
      - range_list(0, height)
        .sum(y => open_in_row(pattern.rows[y % pattern.block.height], width, openings, y, color))

  if height > 0 {
    rows_split(pattern, width, height - 1, openings, color)
    row_splits(
      pattern.rows[(height - 1) % pattern.block.height],
      width,
      openings,
      height - 1,
      color,
    )
  }
}

proof fn row_adds_up(row: [Color], width: Int, openings: [Opening], y: Int) {
  require row.size > 0, width >= 0
  decreases width
  claim range_list(0, color_count).sum(color => remaining_in_row(row, width, openings, y, color))
      + range_list(0, width).count(x => is_open(openings, x, y))
    == width

  if width > 0 {
    row_adds_up(row, width - 1, openings, y)
    sum_differs_at(
      range_list(0, color_count),
      row[(width - 1) % row.size],
      color => remaining_in_row(row, width, openings, y, color),
      color => remaining_in_row(row, width - 1, openings, y, color),
    )
  }
}

spec fn remaining_in_rows(
  pattern: Pattern,
  width: Int,
  height: Int,
  openings: [Opening],
  color: Int,
) -> Int {
  range_list(0, height)
    .sum(y => remaining_in_row(pattern.rows[y % pattern.block.height], width, openings, y, color))
}

// Each of the first `colors` colors gains the last row's tiles.
proof fn one_more_row(pattern: Pattern, width: Int, y: Int, openings: [Opening], colors: Int) {
  require y >= 0, colors >= 0
  decreases colors
  claim range_list(0, colors)
      .sum(color => remaining_in_rows(pattern, width, y + 1, openings, color))
    == range_list(0, colors).sum(color => remaining_in_rows(pattern, width, y, openings, color))
      + range_list(0, colors).sum(
        color => remaining_in_row(pattern.rows[y % pattern.block.height], width, openings, y, color)
      )

  if colors > 0 { one_more_row(pattern, width, y, openings, colors - 1) }
}

proof fn rows_add_up(pattern: Pattern, width: Int, height: Int, openings: [Opening]) {
  require width >= 0, height >= 0
  decreases height
  claim range_list(0, color_count)
        .sum(color => remaining_in_rows(pattern, width, height, openings, color))
      + range_list(0, height).sum(y => range_list(0, width).count(x => is_open(openings, x, y)))
    == width * height

  if height > 0 {
    rows_add_up(pattern, width, height - 1, openings)
    row_adds_up(pattern.rows[(height - 1) % pattern.block.height], width, openings, height - 1)
    one_more_row(pattern, width, height - 1, openings, color_count)
  }
}
