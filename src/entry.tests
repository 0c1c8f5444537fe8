fn entered(field: Field, typed: Str) -> Change {
  field.read(typed, Design.new(), 1, Spot { x: 3, y: 7 })
}

test "a size can be written in several ways" {
  expect entered(:wall, each("60 x 36", "60x36", " 60  36 ", "60X36", "60 × 36"))
    == :set_wall(Wall { width: 60, height: 36 })
  expect entered(:block, "7") == :set_block(Block { width: 7, height: 7 })
  expect entered(:wall, "10000 1") == :set_wall(Wall { width: 10_000, height: 1 })
}

test "a size that's malformed or out of range is refused" {
  typed = each(
    "",
    "x",
    "6 x",
    "x 6",
    "0 5",
    "5 -1",
    "2.5 3",
    "1 2 3",
    "1,000",
    "10001 5",
    "99999999999999999999",
  )
  expect entered(each(Field.wall, Field.block), typed) fails Refusal { .. }
  expect entered(:block, "1001 x 2") fails Refusal {
    message: "Type two whole numbers from 1 to 1000.",
  }
}

test "an opening begins at the cursor, or at the row and column that are typed" {
  (typed, x, y, width, height) = each(
    ("5 x 14", 3, 7, 5, 14),
    ("12", 3, 7, 12, 12),
    ("5 x 14 at 1, 27", 26, 0, 5, 14),
    (" 5×14  AT 1 ,27 ", 26, 0, 5, 14),
    ("5 14 at 2,1", 0, 1, 5, 14),
    ("10000 at 36, 60", 59, 35, 10_000, 10_000),
  )
  expect entered(:opening, typed)
    == :add_opening(Opening { top_left: Spot { x, y }, width, height })
}

test "an opening that's malformed or begins off the wall is refused with the reason" {
  (reason, tries) = each(
    ("from 1 to 10000", ["0 x 5", "10001 x 5", "5 x 0 at 1, 1", "at 1, 1", "5 x 5, 1, 1"]),
    ("a row and a column", ["5 at", "5 x 5 at 3", "5 at 3 4", "5 at 1, 2, 3", "5 at 1, 2 at 3"]),
    (
      "rows 1 to 36 and columns 1 to 60",
      ["5 at 0, 1", "5 at 1, 0", "5 at 37, 1", "5 at 1, 61", "5 at -9223372036854775808, 1"],
    ),
  )
  _ = entered(:opening, each(tries)) catch refusal {
    expect refusal.message.contains(reason)
    return
  }

  panic("it wasn't refused")
}

test "an allowance is a whole percentage" {
  expect entered(:allowance, each("15", "15%", "15 %")) == :set_allowance(15)
  expect entered(:allowance, each("-1", "101", "7.5", "%")) fails Refusal { .. }
}

test "two colors can't share a name, but a color can keep its own" {
  expect entered(:color_name, " Bleu pétrole ") == :rename(1, "Bleu pétrole")
  expect entered(:color_name, "COBALT") == :rename(1, "COBALT")
  expect entered(:color_name, "gold") fails Refusal { message: "Color 4 already has that name." }
  expect entered(:color_name, each("  ", "a\nb", "\x1b[2J")) fails Refusal { .. }
}

test "a shade is a solid color" {
  expect entered(:shade, each("#008080", "teal")) == :set_shade(1, colors.rgb(0, 128, 128))
  expect entered(:shade, each("tealish", "transparent", "#00808080")) fails Refusal { .. }
}

test "typing a field's current value changes nothing" {
  field = each(Field.all.filter(it => it != :opening))  // A new opening has no current value.
  var design = Design.new()
  design.apply(entered(field, field.current(design, 1)))
  expect design == Design.new()
}

test "whatever is typed is either refused or can be applied" (field: Field, typed: Text) {
  var design = Design.new()
  design.apply(entered(field, typed) catch Refusal { .. } { return })
}
