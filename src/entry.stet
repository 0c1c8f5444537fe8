// Reads what the user types for a setting or an opening, and says what's wrong if it can't be used.
import colors
import unicode
import ./design { Change, Design }
import ./grid { Block, BlockSide, Spot, Wall, WallSide, max_block_side, max_wall_side }
import ./opening { Opening, max_openings }
import ./palette { Color, Name, Shade }
import ./tally { Percent }

const opening_hint = """
  Across and down from the cursor, such as 5 x 14.
  Or from a row and column, as in 5 x 14 at 1, 27.
  """

// `name` and `shade` are those of the brush's color.
pub table Field | key: Char | title: Str           | hint: Str {
  wall          | 'w'       | "Wall size"          | "Tiles across and down, such as 60 x 36."
  block         | 'b'       | "Block size"         | "Tiles across and down, such as 12 x 8."
  allowance     | 'a'       | "Breakage allowance" | "A whole percentage, such as 10."
  color_name    | 'n'       | "Color name"         | "What you'd call it in an order."
  shade         | 'c'       | "Color on screen"    | "A code such as #1e46a0, or a word such as teal."
  opening       | 'o'       | "Add an opening"     | opening_hint
}

pub data Refusal { message: Text }

// The field's value as the user would type it. A new opening has none.
pub fn Field.current(self, design: Design, brush: Color) -> Text {
  match self {
    :wall => "{design.wall.width} x {design.wall.height}"
    :block => "{design.block.width} x {design.block.height}"
    :allowance => "{design.allowance}"
    :color_name => design.palette.name(brush)
    :shade => "#{(design.palette.shade(brush).rgba >> 8).hex(6)}"
    :opening => ""
  }
}

pub fn Field.read(self, typed: Str, design: Design, brush: Color, cursor: Spot) -> Change {
  text = unicode.trim(typed)
  match self {
    :wall => :set_wall(read_wall(text) else fail bad_size(max_wall_side))
    :block => :set_block(read_block(text) else fail bad_size(max_block_side))
    :allowance => :set_allowance(read_percent(text)
      else fail Refusal { message: "Type a whole number from 0 to 100." })
    :color_name => {
      name = Name.of(text) else fail Refusal { message: "Type a name, with no control characters." }
      if design.palette.color_named(name) is some(owner) and owner != brush {
        fail Refusal { message: "Color {owner} already has that name." }
      }

      :rename(brush, name)
    }
    :shade =>
      :set_shade(brush, read_shade(text) else fail Refusal { message: "That isn't a solid color." })
    :opening => {
      opening = read_opening(text, design.wall, cursor)
      if not design.has_room_for(opening) {
        fail Refusal { message: "A design holds up to {max_openings} openings. O removes one." }
      }

      :add_opening(opening)
    }
  }
}

// Reads "5 x 14", which begins at the cursor, or "5 x 14 at 1, 27".
fn read_opening(text: Str, wall: Wall, cursor: Spot) -> Opening {
  lowered = text.lower_ascii()
  (sides, place) = lowered.cut_text("at")
  Wall { width, height } = read_wall(sides) else fail bad_size(max_wall_side)
  top_left = if place is some(typed) { read_spot(typed, wall) } else { cursor }
  Opening { top_left, width, height }
}

fn read_spot(text: Str, wall: Wall) -> Spot {
  (row, column) = read_row_and_column(text)
    else fail Refusal { message: "After \"at\", type a row and a column, like 1, 27." }
  if not (1 <= row <= wall.height and 1 <= column <= wall.width) {
    fail Refusal {
      message: "The top left must be on the wall, in rows 1 to {wall.height} and columns 1 to {wall.width}.",
    }
  }

  Spot { x: column - 1, y: row - 1 }
}

fn read_row_and_column(text: Str) -> (Int, Int)? {
  (row, column) = text.cut(',')
  (try row.trim().to_int(), try (try column).trim().to_int())
}

fn bad_size(max_side: Int) -> Refusal {
  Refusal { message: "Type two whole numbers from 1 to {max_side}." }
}

// Reads "60 x 36" or "60 36". A single number is a square.
fn read_sides(text: Str) -> (Int, Int)? {
  spaced = text.lower_ascii().replace("×", "x").replace("x", " x ")
  match spaced.words().list() {
    [side] => (try side.to_int(), try side.to_int())
    [width, height] | [width, "x", height] => (try width.to_int(), try height.to_int())
    else => none
  }
}

fn read_wall(text: Str) -> Wall? {
  (width, height) = try read_sides(text)
  Wall { width: try WallSide.of(width), height: try WallSide.of(height) }
}

fn read_block(text: Str) -> Block? {
  (width, height) = try read_sides(text)
  Block { width: try BlockSide.of(width), height: try BlockSide.of(height) }
}

fn read_percent(text: Str) -> Percent? { Percent.of(try text.trim_suffix("%").trim().to_int()) }

fn read_shade(text: Str) -> Shade? { Shade.of(try colors.parse(text)) }
