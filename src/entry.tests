fn entered(field: Field, typed: Str) -> Change { field.read(typed, Design.new(), 1) }

test "a size can be written in several ways" {
  expect entered(:wall, each("60 x 36", "60x36", " 60  36 ", "60X36", "60 × 36"))
    == :set_wall(Wall { width: 60, height: 36 })
  expect entered(:block, "7") == :set_block(Block { width: 7, height: 7 })
  expect entered(:wall, "10000 1") == :set_wall(Wall { width: 10_000, height: 1 })
}

test "a size that's malformed or out of range is refused" {
  typed = each(
    "",
    "x",
    "6 x",
    "x 6",
    "0 5",
    "5 -1",
    "2.5 3",
    "1 2 3",
    "1,000",
    "10001 5",
    "99999999999999999999",
  )
  expect entered(each(Field.wall, Field.block), typed) fails Refusal { .. }
  expect entered(:block, "1001 x 2") fails Refusal {
    message: "Type two whole numbers from 1 to 1000.",
  }
}

test "an allowance is a whole percentage" {
  expect entered(:allowance, each("15", "15%", "15 %")) == :set_allowance(15)
  expect entered(:allowance, each("-1", "101", "7.5", "%")) fails Refusal { .. }
}

test "two colors can't share a name, but a color can keep its own" {
  expect entered(:color_name, " Bleu pétrole ") == :rename(1, "Bleu pétrole")
  expect entered(:color_name, "COBALT") == :rename(1, "COBALT")
  expect entered(:color_name, "gold") fails Refusal { message: "Color 4 already has that name." }
  expect entered(:color_name, each("  ", "a\nb", "\x1b[2J")) fails Refusal { .. }
}

test "a shade is a solid color" {
  expect entered(:shade, each("#008080", "teal")) == :set_shade(1, colors.rgb(0, 128, 128))
  expect entered(:shade, each("tealish", "transparent", "#00808080")) fails Refusal { .. }
}

test "typing a field's current value changes nothing" {
  field = each(Field.all)
  var design = Design.new()
  design.apply(entered(field, field.current(design, 1)))
  expect design == Design.new()
}

test "whatever is typed is either refused or can be applied" (field: Field, typed: Text) {
  var design = Design.new()
  design.apply(entered(field, typed) catch Refusal { .. } { return })
}
