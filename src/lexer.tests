import random
import server/scenarios
import ./main { expect_mistake, expect_script }
import ./names { invisibles, pick, spaces }
import ./script { mistake_in, parse }

test mistake_in {
  "judges b\u{1b}o"        => "1: it has a character that can't be shown"
  "judges bo\u{2028}cy"    => "1: it has an unusual line ending"
  "judges bo\u{2028}"      => "1: it has a character that can't be shown"
  "judges bo\r\u{200b}"    => "1: it has an unusual line ending"
  "judges \u{202e} bo"     => "1: it has a character that can't be shown"
  "judges bo \u{202e}# yc" => "1: it has a character that can't be shown"
}

test "a name that's copied from a ranking with its marks is refused" with scenarios {
  lines = ["judges hana bo", "entrants Ada", "score hana Ada 5", "score bo \u{200e}Ada\u{200e} 6\n"]
  expect_mistake(lines, 4, "it has a character that can't be shown")
}

test "a line with several faults is refused for its line ending, and then for its #" {
  expect mistake_in("judges b\u{1b}o #1 cy\rdi") == "1: it has an unusual line ending"
  expect mistake_in("judges b\u{1b}o #1 cy").starts_with("1: #1 can't start with #")
}

// A script with every form of line.
const every_form: List<Text> = [
  "judges hana bo cy",
  "entrants Ada Ben",
  "score bo Ada 1",
  "score bo Ada 1 for cy",
  "sign bo",
  "withdraw hana Ben",
  "seal hana final",
  "seal hana final hana=1 bo=2",
  "certify hana final",
  "certify hana final hana=1 bo=2",
  "show bo",
  "show bo final",
  "cards bo",
  "cards bo final",
  "log bo",
  "network",
  "network loss=1 repeat=2 delay=3",
  "split bo cy",
  "join bo cy",
  "wait 1",
  "sync",
  "sync 1",
  "crash bo",
  "crash bo saving 1",
  "restart bo",
]

fn with_line(index: Size, line: Str) -> Text {
  var lines = copy every_form
  lines[index] = line
  lines.join("\n")
}

// Puts invisible characters around each of the word's own, and a space of any kind before it.
fn disguised(word: Str, edit rng: random.Rng) -> Text {
  var text = pick(spaces, edit rng) + pick(invisibles, edit rng)
  for c in word.chars { text.add("{c}" + pick(invisibles, edit rng)) }
  text
}

test "a word like #12 is refused, and nothing is played" with scenarios {
  scored = "entrants Ada Ben\nscore bo Ada 5\nscore bo Ben 9\nwait 20"
  (lines, line_number, word) = each(
    ("entrants Ada #12 Ben\nshow hana\n", 2, "#12"),
    ("{scored}\nseal hana round #2 bo=1\n", 6, "#2"),
  )
  message = "{word} can't start with #, and a comment needs a space after its #"
  expect_mistake(["judges hana bo", lines], line_number, message)
}

test "a comment is a whole line, or follows a # that stands alone" with scenarios {
  expect_script(
    [
      "#Heat two",
      "judges hana bo # the panel, #1 is head",
      "entrants Ada no#12 #",
      "  #score bo Ada 5",
      "score hana no#12 4\t#\tfrom slip #7",
      "seal hana round#2 hana=1",
      "show hana round#2\n",
    ],
    [
      "hana#1 sets hana's score for no#12 to 4, having seen hana=0 bo=0",
      "hana seals round#2 at hana=1 bo=0",
      "round#2 on hana, sealed at hana=1 bo=0",
      "  place  entrant  total  hana  bo",
      "      1  no#12        4     4   -",
      "      2  Ada          0     -   -",
    ],
  )
}

test "no word is ignored unless it's in a comment" (seed: Int) {
  var rng = random.new(seed)
  plain = parse(every_form.join("\n"))
  for index, line in every_form {
    words = line.words().list()
    for at in 1..=words.size {
      extra = pick(["", "#", "##", "x#"], edit rng) + pick(["7", "x", "cy=7", "#", "!"], edit rng)
      if extra == "#" { continue }
      longer = "{words[..at].join(" ")}{disguised(extra, edit rng)} {words[at..].join(" ")}"
      text = with_line(index, longer)
      expect mistake_in(text) != "none" or parse(text) != plain
      if extra.starts_with("#") {
        expect mistake_in(text)
          == "{index + 1}: {extra} can't start with #, and a comment needs a space after its #"
      }
    }
  }
}

test "a comment changes nothing, whatever it says" (remark: Text, seed: Int) {
  var rng = random.new(seed)
  plain = parse(every_form.join("\n"))
  var said = remark.replace("\n", " ")
  for ending in unusual_endings { said = said.replace(ending, " ") }
  for index, line in every_form {
    hash = disguised("#", edit rng) + pick(["", "", "\u{200f}"], edit rng)
    expect parse(with_line(index, line + hash)) == plain
    expect parse(with_line(index, "{line}{hash}{pick(spaces, edit rng)}#1 {said}")) == plain
    expect parse(with_line(index, "{hash}{said}\n{line}")) == plain
  }
}

test "a stray carriage return is refused, and nothing is played" with scenarios {
  (lines, line_number) = each(
    ("\nscore hana Ada 5\n# late slip\rscore hana Ben 9\nseal hana final\nshow hana final", 4),
    ("\rsync\nshow hana", 2),
  )
  message = "it has an unusual line ending"
  expect_mistake(["judges hana", "entrants Ada Ben{lines}\n"], line_number, message)
}

test "an unusual line ending with only spaces on one side does no harm" with scenarios {
  expect_script(
    [
      "judges hana\r",
      "entrants Ada Ben\r\r",
      "\u{c}",
      "# late slip\u{2028} ",
      "\rscore hana Ben 9 # checked\r",
      "show hana\r",
    ],
    [
      "hana#1 sets hana's score for Ben to 9, having seen hana=0",
      "standings on hana, not sealed, at hana=1",
      "  place  entrant  total  hana",
      "      1  Ben          9     9",
      "      2  Ada          0     -",
    ],
  )
}

const unusual_endings: List<Text> = ["\r", "\u{b}", "\u{c}", "\u{85}", "\u{2028}", "\u{2029}"]

// Up to two spaces of any kind, which include the unusual line endings.
fn any_padding(edit rng: random.Rng) -> Text {
  choices = unusual_endings + [" ", "\t", "\u{a0}", "\u{3000}"]
  List.filled_by(rng.below(3), _ => pick(choices, edit rng)).join("")
}

test "no step is lost to a line ending" (seed: Int) {
  var rng = random.new(seed)
  for index, line in every_form {
    earlier = every_form[..index].map(step => step + pick(["\n", "\r\n"], edit rng)).join("")
    for ending in unusual_endings {
      for first in ["#", "# slip", "{line} # slip", line] {
        gap = any_padding(edit rng) + ending + any_padding(edit rng)
        expect mistake_in("{earlier}{first}{gap}{pick(every_form, edit rng)}\n")
          == "{index + 1}: it has an unusual line ending"
      }
    }
  }
}

test "a line ending with only spaces on one side isn't a mistake in itself" (seed: Int) {
  var rng = random.new(seed)
  plain = parse(every_form.join("\n"))
  for index, line in every_form {
    start = pick(["\r", "\u{c}", " \r\u{a0}\r "], edit rng)
    expect parse(with_line(index, "{start}{line} # slip{any_padding(edit rng)}")) == plain
    expect parse(with_line(index, "{line}{start}")) == plain
    for ending in ["\u{b}", "\u{85}", "\u{2028}", "\u{2029}"] {
      expect mistake_in(with_line(index, pick([ending + line, line + ending], edit rng)))
        == "{index + 1}: it has a character that can't be shown"
    }
  }
}
