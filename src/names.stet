// Decides when two ways of typing a name are the same name.
import unicode

const black_flag = '\u{1f3f4}'

fn is_tag(c: Char) -> Bool { c is '\u{e0020}'..='\u{e007f}' }

// Names with the same appearance are one name. This drops invisible characters, and gives each
// accented letter one form. Unlike `unicode.name_key`, it keeps case.
pub fn appearance(word: Str) -> Text {
  if word.is_ascii() { return word }
  var visible = "", follows_flag = false
  for c in word.chars {
    // A mark that changes the text's direction stays, so that it's refused.
    if c.is_unsafe_to_print() or not unicode.is_default_ignorable(c) {
      visible.push_char(c)
      follows_flag = c == black_flag
    } else if follows_flag and is_tag(c) {
      visible.push_char(c)  // These tags choose which flag is shown, such as Scotland's.
    }
  }

  unicode.nfc(visible)
}
