// A design's colors, which are known by the digit that chooses them.
import colors

pub const color_count = 10

pub type Color = Int where 0 <= it < color_count

// The color of every tile that isn't painted.
pub const ground: Color = 0

// The shade is only for the screen. Tiles are ordered by name.
pub data Swatch { name: Text, shade: colors.Color }

pub type Palette { swatches: List<Swatch> } where swatches.size == color_count

pub fn Palette.new() -> Palette {
  Palette {
    swatches: [
      Swatch { name: "Ivory", shade: colors.rgb(236, 228, 208) },
      Swatch { name: "Cobalt", shade: colors.rgb(30, 70, 160) },
      Swatch { name: "Turquoise", shade: colors.rgb(44, 170, 170) },
      Swatch { name: "Terracotta", shade: colors.rgb(196, 92, 54) },
      Swatch { name: "Gold", shade: colors.rgb(230, 178, 48) },
      Swatch { name: "Charcoal", shade: colors.rgb(44, 44, 52) },
      Swatch { name: "Emerald", shade: colors.rgb(32, 122, 72) },
      Swatch { name: "Garnet", shade: colors.rgb(140, 28, 48) },
      Swatch { name: "Sky", shade: colors.rgb(148, 194, 232) },
      Swatch { name: "Plum", shade: colors.rgb(118, 72, 144) },
    ],
  }
}

pub fn Palette.name(self, color: Color) -> Str { @swatches[color].name }

pub fn Palette.shade(self, color: Color) -> colors.Color { @swatches[color].shade }
