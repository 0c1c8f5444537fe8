// A design's colors, which are known by the digit that chooses them.

pub const color_count = 10

pub type Color = Int where 0 <= it < color_count

// The color of every tile that isn't painted.
pub const ground: Color = 0
