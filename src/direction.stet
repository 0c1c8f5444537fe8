// Keeps text in a right-to-left script, such as Hebrew or Arabic, from reordering the line around
// it.
import unicode

const left_to_right_mark = "\u{200e}"
const begin_isolate = "\u{2068}"  // What follows takes its direction from its own first letter.
const end_isolate = "\u{2069}"

// Returns text that reads in its own direction, and keeps its place in a line that reads from left
// to right. The marks are for viewers that look inside an isolate to choose a line's direction.
pub fn isolated(text: Str) -> Text {
  if text.is_ascii() or not can_reorder_line(text) { return text }
  "{left_to_right_mark}{begin_isolate}{text}{end_isolate}{left_to_right_mark}"
}

// Arabic digits have no direction of their own. But a `[` between two of them can pair with a `]`
// after the text, and reverse all that's inside.
fn can_reorder_line(text: Str) -> Bool {
  chars = text.char_list()
  chars.any(is_right_to_left) or (chars.has('[') and chars.any(is_in_right_to_left_script))
}

// Whether a printable character's bidirectional class is R or AL, which the library doesn't give.
fn is_right_to_left(char: Char) -> Bool {
  match Int(char) {
    // The digits and signs, among those below, that have no direction of their own.
    0x600..=0x607 | 0x609..=0x60a | 0x60c | 0x60e..=0x60f | 0x660..=0x66c | 0x6dd..=0x6de => false
    0x6e9 | 0x6f0..=0x6f9 | 0x7f6..=0x7f9 | 0x890..=0x891 | 0x8e2 => false
    0xfb29 | 0xfd3e..=0xfd4f | 0xfdcf..=0xfdef | 0xfdfd..=0xfdff => false
    0x1091f | 0x10b39..=0x10b3f | 0x10d30..=0x10d39 | 0x10e60..=0x10e7e | 0x1eef0..=0x1eef1 => false
    else => is_in_right_to_left_script(char) and unicode.category(char) is not :nonspacing_mark
  }
}

// These are the ranges that Unicode keeps for such scripts.
fn is_in_right_to_left_script(char: Char) -> Bool {
  Int(char) is 0x590..=0x8ff | 0xfb1d..=0xfdff | 0xfe70..=0xfefe | 0x10800..=0x10fff
    | 0x1e800..=0x1efff
}

expect isolated("\u{660}[\u{667}").contains(begin_isolate)

expect isolated(each("Ivory", "Bleu pétrole", "青色", "No. ١٢", "۱۲", "a\u{64e}"))
  .char_list()
  .all(char => not char.is_unsafe_to_print())

expect isolated(each("כחול", "أزرق 12", "Blue ܐ", "ހ", "ߊ", "\u{fb2a}", "\u{1e900}"))
  .contains(begin_isolate)
