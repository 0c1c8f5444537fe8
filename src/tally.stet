// How many tiles of each color the wall takes, and how many to order.
part proofs/tally

import ./grid { BlockSide, Wall, WallSide }
import ./opening { Opening, has_edge_above, is_open, open_places }
import ./palette { Color, color_count }
import ./pattern { Pattern }

// A number of tiles for each color.
pub type Counts = [Int; color_count]

// The allowance for breakage.
pub type Percent = Int where 0 <= it <= 100

// What you'd get by visiting every place on the wall once, and counting those of this color that
// aren't in an opening.
pub spec fn tiles_on_wall(pattern: Pattern, wall: Wall, openings: [Opening], color: Int) -> Int {
  range_list(0, wall.height).sum(y => {
    remaining_in_row(pattern.rows[y % pattern.block.height], wall.width, openings, y, color)
  })
}

spec fn remaining_in_row(row: [Color], width: Int, openings: [Opening], y: Int, color: Int) -> Int {
  range_list(0, width).count(x => has_color(row, x, color) and not is_open(openings, x, y))
}

// How many places on the wall are in at least one opening.
pub spec fn places_left_out(wall: Wall, openings: [Opening]) -> Int {
  range_list(0, wall.height).sum(y => range_list(0, wall.width).count(x => is_open(openings, x, y)))
}

spec fn has_color(row: [Color], x: Int, color: Int) -> Bool {
  row.size > 0 and row[x.floor_mod(row.size)] == color
}

spec fn tiles_on_solid_wall(pattern: Pattern, wall: Wall, color: Int) -> Int {
  range_list(0, wall.height).sum(y => {
    tiles_in_row(pattern.rows[y % pattern.block.height], wall.width, color)
  })
}

spec fn tiles_in_row(row: [Color], width: Int, color: Int) -> Int {
  range_list(0, width).count(x => has_color(row, x, color))
}

spec fn open_in_row(row: [Color], width: Int, openings: [Opening], y: Int, color: Int) -> Int {
  range_list(0, width).count(x => has_color(row, x, color) and is_open(openings, x, y))
}

// Each place on the wall is either counted once as a tile, or left out once.
pub proof fn counts_cover_the_wall(pattern: Pattern, wall: Wall, openings: [Opening]) {
  claim range_list(0, color_count).sum(color => tiles_on_wall(pattern, wall, openings, color))
      + places_left_out(wall, openings)
    == wall.width * wall.height

  rows_add_up(pattern, wall.width, wall.height, openings)
}

pub fn count(pattern: Pattern, wall: Wall, openings: [Opening]) -> Counts {
  claim every color in 0..color_count {
    result[color] == tiles_on_wall(pattern, wall, openings, color)
  }

  var counts = count_solid_wall(pattern, wall)
  add_times(edit counts, count_left_out(pattern, wall, openings), -1)
  prove every color in 0..color_count {
    counts[color] == tiles_on_wall(pattern, wall, openings, color)
  } by {
    rows_split(pattern, wall.width, wall.height, openings, color)
  }

  counts
}

// The tiles that would be in the openings. This looks along the wall only where an opening begins
// or ends, and otherwise along the block, once for each row that has an opening in it.
fn count_left_out(pattern: Pattern, wall: Wall, openings: [Opening]) -> Counts {
  claim every color in 0..color_count {
    result[color] == range_list(0, wall.height).sum(y => {
      open_in_row(pattern.rows[y % pattern.block.height], wall.width, openings, y, color)
    })
  }

  side = pattern.block.width
  var counts: Counts = [0; color_count], open = List.filled(side, 0), is_solid = true
  for y in 0..wall.height {
    invariant are_open_copies(open, side, wall.width, openings, y - 1)
    invariant not is_solid or every times in open { times == 0 }
    invariant every color in 0..color_count {
      counts[color] == range_list(0, y).sum(above => {
        open_in_row(pattern.rows[above % pattern.block.height], wall.width, openings, above, color)
      })
    }

    if has_edge_above(openings, y) {
      open = open_copies(side, wall.width, openings, y)
      is_solid = open.all(times => times == 0)
    }

    row = pattern.rows[y % pattern.block.height]
    proof open_by_columns(row, open, wall.width, openings, y)
    if not is_solid { add_times(edit counts, count_cells(row, open), 1) }
  }

  counts
}

// For each column of the block, how many of its copies in this row of the wall are open.
fn open_copies(side: BlockSide, width: WallSide, openings: [Opening], y: Int) -> List<Int> {
  claim are_open_copies(result, side, width, openings, y)

  var open = List.filled(side, 0)
  for x, is_gap in open_places(openings, y, width) {
    if is_gap { open[x % side] += 1 }
  }

  open
}

// Counts a row of the block, with each cell taken its own number of times.
fn count_cells(row: [Color], times: [Int]) -> Counts {
  require times.size == row.size
  claim every color in 0..color_count { result[color] == weighted(row, times, color) }

  var counts: Counts = [0; color_count]
  for x, here in row { counts[here] += times[x] }

  counts
}

// This visits only the block, so its time doesn't depend on the wall's size.
fn count_solid_wall(pattern: Pattern, wall: Wall) -> Counts {
  claim every color in 0..color_count { result[color] == tiles_on_solid_wall(pattern, wall, color) }

  var counts: Counts = [0; color_count]
  for y, row in pattern.rows {
    invariant every color in 0..color_count {
      counts[color] == range_list(0, y).sum(above => {
        tiles_in_row(pattern.rows[above], wall.width, color)
          * exact_copies(above, pattern.block.height, wall.height)
      })
    }

    add_times(edit counts, count_row(row, wall.width), copies(y, pattern.block.height, wall.height))
  }

  prove every color in 0..color_count {
    counts[color] == tiles_on_solid_wall(pattern, wall, color)
  } by {
    sum_of_repeats(pattern.rows, wall.height, row => tiles_in_row(row, wall.width, color))
  }

  counts
}

fn add_times(edit counts: Counts, more: Counts, times: Int) {
  claim every color in 0..color_count { counts[color] == (old counts)[color] + more[color] * times }

  for color in 0..color_count { counts[color] += more[color] * times }
}

// Counts one row of the wall, which repeats this row of the block.
fn count_row(row: [Color], width: WallSide) -> Counts {
  require row.size > 0
  claim every color in 0..color_count { result[color] == tiles_in_row(row, width, color) }

  var counts: Counts = [0; color_count]
  for x, here in row {
    invariant every color in 0..color_count {
      counts[color] == range_list(0, x)
        .sum(left => one_if(row[left] == color) * exact_copies(left, row.size, width))
    }

    counts[here] += copies(x, row.size, width)
  }

  prove every color in 0..color_count { counts[color] == tiles_in_row(row, width, color) } by {
    sum_of_repeats(row, width, here => one_if(here == color))
  }

  counts
}

// How often a row or a column of the block appears along the wall: once in each whole repeat, and
// once more if it's in the part that's left before the edge.
fn copies(at: Size, side: Size, length: WallSide) -> Int {
  require side > 0
  claim result == exact_copies(at, side, length)

  length / side + if at < length % side { 1 } else { 0 }
}

// Whether this order covers what's needed and the allowance, and one tile fewer wouldn't.
pub spec fn is_just_enough(ordered: Int, needed: Int, allowance: Int) -> Bool {
  ordered * 100 >= needed * (100 + allowance) > (ordered - 1) * 100
}

pub fn to_order(counts: Counts, allowance: Percent) -> Counts {
  claim every color in 0..color_count { is_just_enough(result[color], counts[color], allowance) }

  var orders = copy counts
  for edit tiles in orders { tiles = with_allowance(tiles, allowance) }
  orders
}

// Rounds up, since part of a spare tile is no use.
fn with_allowance(needed: Size, allowance: Percent) -> Int {
  needed + (needed * allowance).ceil_div(100)
}
