// Keeps a right-to-left name from reordering what's printed beside it.
import unicode

// Puts a left-to-right mark on each side of a name that needs them. The marks take no width.
pub fn marked(name: Str) -> Text {
  if name.chars.any(c => is_right_to_left(c)) { "\u{200e}{name}\u{200e}" } else { name }
}

// Whether its direction class is R, AL or AN. `unicode` doesn't have the classes, so these ranges
// are from Unicode 15.0. It keeps whole blocks for such scripts, which covers letters that came
// later.
fn is_right_to_left(c: Char) -> Bool {
  match Int(c) {
    // The signs and digits in those blocks that have another class.
    0x606..=0x607 | 0x609..=0x60a | 0x60c | 0x60e..=0x60f | 0x66a | 0x6de | 0x6e9 => false
    0x6f0..=0x6f9 | 0x7f6..=0x7f9 | 0xfb29 | 0xfd3e..=0xfd4f | 0xfdcf..=0xfdef => false
    0x1091f | 0x10b39..=0x10b3f | 0x1eef0..=0x1eef1 => false
    0x590..=0x8ff | 0xfb1d..=0xfdfc | 0xfe70..=0xfefe | 0x10800..=0x10fff | 0x1e800..=0x1efff =>
      unicode.category(c) is not :nonspacing_mark
    else => c == '\u{200f}'
  }
}
