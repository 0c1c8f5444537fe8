// A design's colors, which are known by the digit that chooses them.
import colors
import json { Json }
import unicode

pub const color_count = 10

pub type Color = Int where 0 <= it < color_count

// The color of every tile that isn't painted.
pub const ground: Color = 0

pub type Name = Text where is_name(it), "must be one line, with no space at either end"
pub type Shade = colors.Color where it.alpha() == 255, "must be a solid color"

fn is_name(text: Str) -> Bool {
  not text.is_empty()
    and unicode.trim(text) == text
    and not text.char_list().any(char => char.is_unsafe_to_print())
}

// The shade is only for the screen. Tiles are ordered by name.
pub data Swatch { name: Name, shade: Shade }

pub type Palette { swatches: List<Swatch> }
  where swatches.size == color_count and has_distinct_names(swatches),
    "must have ten colors with different names"

pub Palette is Json

fn has_distinct_names(swatches: [Swatch]) -> Bool {
  Set.of(swatches.map(swatch => unicode.name_key(swatch.name))).size == swatches.size
}

pub fn Palette.new() -> Palette {
  Palette {
    swatches: [
      Swatch { name: "Ivory", shade: colors.rgb(236, 228, 208) },
      Swatch { name: "Cobalt", shade: colors.rgb(30, 70, 160) },
      Swatch { name: "Turquoise", shade: colors.rgb(44, 170, 170) },
      Swatch { name: "Terracotta", shade: colors.rgb(196, 92, 54) },
      Swatch { name: "Gold", shade: colors.rgb(230, 178, 48) },
      Swatch { name: "Charcoal", shade: colors.rgb(44, 44, 52) },
      Swatch { name: "Emerald", shade: colors.rgb(32, 122, 72) },
      Swatch { name: "Garnet", shade: colors.rgb(140, 28, 48) },
      Swatch { name: "Sky", shade: colors.rgb(148, 194, 232) },
      Swatch { name: "Plum", shade: colors.rgb(118, 72, 144) },
    ],
  }
}

pub fn Palette.name(self, color: Color) -> Str { @swatches[color].name }

pub fn Palette.shade(self, color: Color) -> colors.Color { @swatches[color].shade }

// Names that differ only in ways such as case count as the same.
pub fn Palette.color_named(self, name: Str) -> Color? {
  key = unicode.name_key(name)
  @swatches.find_where(swatch => unicode.name_key(swatch.name) == key)
}

// No other color may have this name.
pub fn Palette.rename(edit self, color: Color, take name: Name) { @swatches[color].name = name }

pub fn Palette.set_shade(edit self, color: Color, shade: Shade) { @swatches[color].shade = shade }

// This color has the name, and all else is as it was before.
pub spec fn Palette.is_renamed(self, before: Palette, color: Color, name: Name) -> Bool {
  every other in 0..color_count {
    (now, was) = (@swatches[other], before.swatches[other])
    now.shade == was.shade and now.name == if other == color { name } else { was.name }
  }
}

// This color has the shade, and all else is as it was before.
pub spec fn Palette.is_reshaded(self, before: Palette, color: Color, shade: Shade) -> Bool {
  every other in 0..color_count {
    (now, was) = (@swatches[other], before.swatches[other])
    now.name == was.name and now.shade == if other == color { shade } else { was.shade }
  }
}
