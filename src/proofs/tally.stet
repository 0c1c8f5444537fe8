part of tally

spec fn one_if(condition: Bool) -> Int {
  if condition { 1 } else { 0 }
}

spec fn exact_copies(at: Int, side: Int, length: Int) -> Int {
  if side <= 0 { 0 } else { length / side + one_if(at < length % side) }
}

// A sum along the wall equals a sum along the block, with each term taken once for each copy.
proof fn sum_of_repeats<T: Exact>(items: [T], length: Int, term: fn(T) -> Int) {
  require items.size > 0, length >= 0
  decreases length
  claim range_list(0, length).sum(at => term(items[at % items.size]))
    == range_list(0, items.size).sum(at => term(items[at]) * exact_copies(at, items.size, length))

  if length > 0 {
    last = (length - 1) % items.size
    sum_of_repeats(items, length - 1, term)
    prove every at in 0..items.size {
      exact_copies(at, items.size, length)
        == exact_copies(at, items.size, length - 1) + one_if(at == last)
    }

    sum_differs_at(
      range_list(0, items.size),
      last,
      at => term(items[at]) * exact_copies(at, items.size, length),
      at => term(items[at]) * exact_copies(at, items.size, length - 1),
    )
  }
}

proof fn row_adds_up(row: [Color], width: Int, openings: [Opening], y: Int) {
  require row.size > 0, width >= 0
  decreases width
  claim range_list(0, color_count).sum(color => remaining_in_row(row, width, openings, y, color))
      + range_list(0, width).count(x => is_open(openings, x, y))
    == width

  if width > 0 {
    row_adds_up(row, width - 1, openings, y)
    sum_differs_at(
      range_list(0, color_count),
      row[(width - 1) % row.size],
      color => remaining_in_row(row, width, openings, y, color),
      color => remaining_in_row(row, width - 1, openings, y, color),
    )
  }
}

proof fn rows_add_up(pattern: Pattern, width: Int, height: Int, openings: [Opening]) {
  require width >= 0, height >= 0
  decreases height
  claim range_list(0, color_count).sum(color => {
    range_list(0, height)
      .sum(y => remaining_in_row(pattern.rows[y % pattern.block.height], width, openings, y, color))
  }) + range_list(0, height).sum(y => range_list(0, width).count(x => is_open(openings, x, y)))
    == width * height

  if height > 0 {
    rows_add_up(pattern, width, height - 1, openings)
    row_adds_up(pattern.rows[(height - 1) % pattern.block.height], width, openings, height - 1)
  }
}
