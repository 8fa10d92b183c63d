// Splits a script into lines and words. The rules for spaces, line endings, comments and characters
// that can't be shown are all here.
import unicode
import ./names { appearance }

// Why a line can't be read.
pub data Invalid { message: Text }

// Each character is of just one kind. One that `may_end_line` does so in some editors, though here
// only a line feed does.
table Kind            | may_end_line: Bool | ends_word: Bool | is_refused_in_word: Bool {
  printable           | false              | false           | false
  space               | false              | true            | false
  return_or_form_feed | true               | true            | false
  rare_line_ending    | true               | false           | true
  unprintable         | false              | false           | true
}

fn kind_of(c: Char) -> Kind {
  match c {
    '!'..='~' => :printable  // Most characters are these, so they skip the other tests.
    '\t' => :space
    '\r' | '\u{c}' => :return_or_form_feed
    '\u{b}' | '\u{85}' | '\u{2028}' | '\u{2029}' => :rare_line_ending
    _ if c.is_unsafe_to_print() => :unprintable
    _ if c.is_space() => :space
    else => :printable
  }
}

pub fn lines_of(text: Str) -> List<Str> { text.trim_prefix("\u{feff}").lines() }

// A line with several faults is refused for the first of these: a line ending inside it, a word
// that starts with #, and a character that can't be shown. Only the first counts in a comment.
pub fn words_of(line: Str) -> List<Str> {
  // An editor may show such a line as two, and the second would be read as more of the first.
  if unicode.trim(line).chars.any(c => kind_of(c).may_end_line) {
    fail Invalid { message: "it has an unusual line ending" }
  }

  words = words_before_comment(line)
  if words.any(word => word.chars.any(c => kind_of(c).is_refused_in_word)) {
    fail Invalid { message: "it has a character that can't be shown" }
  }

  words
}

// A comment is a line that starts with #, or follows a # that stands alone. If `#2` or `round#2`
// began one, a seal could lose the rest of its name and its cut.
fn words_before_comment(line: Str) -> List<Str> {
  var words = List<Str>()
  for word in unicode.split_where(line, c => kind_of(c).ends_word) {
    visible = appearance(word)
    if visible.strip_prefix("#") is some(rest) {
      if words.is_empty() or rest.chars.all(c => unicode.is_default_ignorable(c)) { break }
      fail Invalid {
        message: "{visible} can't start with #, and a comment needs a space after its #",
      }
    }

    if not visible.is_empty() { words.push(word) }
  }

  words
}
