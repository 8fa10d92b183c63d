import random
import ./names { invisibles, pick, spaces }

const header = "judges hana bo cy  # The first is the head judge.\n\nentrants Ada Ben\n"

fn step_of(line: Str) -> Step { parse(header + line).steps[0] }

pub fn mistake_in(text: Str) -> Text {
  _ = parse(text) catch mistake { return "{mistake.line_number}: {mistake.message}" }
  "none"
}

expect parse(header).roster == Roster { judges: ["hana", "bo", "cy"], entrants: ["Ada", "Ben"] }

test step_of {
  "score bo Ben -3"         => :score(1, 1, 1, -3)
  "score bo Ada 8 for cy"   => :score(1, 2, 0, 8)
  "sign cy"                 => :sign(2)
  "withdraw cy Ben"         => :withdraw(2, 1)
  "seal hana final"         => :seal(0, "final", none)
  "seal hana a cy=2 hana=1" => :seal(0, "a", [1, 0, 2])
  "seal hana a#2 bo=1 # b"  => :seal(0, "a#2", [0, 1, 0])
  "certify hana final"      => :certify(0, "final", none)
  "certify hana a cy=2"     => :certify(0, "a", [0, 0, 2])
  "show cy"                 => :show(2, none)
  "show cy final"           => :show(2, "final")
  "cards cy"                => :cards(2, none)
  "cards cy final"          => :cards(2, "final")
  "log bo"                  => :log(1)
  "network"                 => :network(Conditions { loss: 0, repeat: 0, max_delay: 1 })
  "network delay=4 loss=20" => :network(Conditions { loss: 20, repeat: 0, max_delay: 4 })
  "network repeat=100"      => :network(Conditions { loss: 0, repeat: 100, max_delay: 1 })
  "split bo cy"             => :split([1, 2])
  "  join\tcy\r\n"          => :join([2])
  "wait 5"                  => :wait(5)
  "sync"                    => :sync(10_000)
  "sync 20"                 => :sync(20)
  "crash bo"                => :crash(1, none)
  "crash bo saving 0"       => :crash(1, 0)
  "restart bo"              => :restart(1)
}

test mistake_in {
  ""                               => "1: expected the judges and the entrants"
  "entrants Ada"                   => "1: expected judges NAME..."
  "judges bo\nentrants"            => "2: expected entrants NAME..."
  "judges bo bo"                   => "1: bo is listed twice"
  "judges b=o"                     => "1: the name b=o can't have an = in it"
  "judges b\u{1b}o"                => "1: it has a character that can't be shown"
  "judges bo\u{2028}cy"            => "1: it has an unusual line ending"
  "judges bo\u{2028}"              => "1: it has a character that can't be shown"
  "judges bo\r\u{200b}"            => "1: it has an unusual line ending"
  "judges \u{202e} bo"             => "1: it has a character that can't be shown"
  "judges bo \u{202e}# yc"         => "1: it has a character that can't be shown"
  header + "dance"                 => "4: dance isn't a step"
  header + "split"                 => "4: expected split TABLET..."
  header + "score di Ada 1"        => "4: di isn't a judge"
  header + "score bo Al 1"         => "4: Al isn't an entrant"
  header + "withdraw bo Al"        => "4: Al isn't an entrant"
  header + "withdraw hana Ada Ben" => "4: expected withdraw TABLET ENTRANT"
  header + "score bo Ada 8.5"      => "4: '8.5' isn't a whole number of up to 64 bits"
  header + "seal hana bo=1"        => "4: expected the seal's name before bo=1"
  header + "certify hana bo=1"     => "4: expected the seal's name before bo=1"
  header + "seal hana a bo"        => "4: expected bo=NUMBER"
  header + "seal hana a bo=1 bo=2" => "4: bo is given twice"
  header + "seal hana a bo=-1"     => "4: -1 isn't from 0 to 2^56"
  header + "network loss=101"      => "4: 101 isn't from 0 to 100"
  header + "network delay=0"       => "4: the delay has to be at least 1"
}

// A script with every form of line.
const every_form: List<Text> = [
  "judges hana bo cy",
  "entrants Ada Ben",
  "score bo Ada 1",
  "score bo Ada 1 for cy",
  "sign bo",
  "withdraw hana Ben",
  "seal hana final",
  "seal hana final hana=1 bo=2",
  "certify hana final",
  "certify hana final hana=1 bo=2",
  "show bo",
  "show bo final",
  "cards bo",
  "cards bo final",
  "log bo",
  "network",
  "network loss=1 repeat=2 delay=3",
  "split bo cy",
  "join bo cy",
  "wait 1",
  "sync",
  "sync 1",
  "crash bo",
  "crash bo saving 1",
  "restart bo",
]

fn with_line(index: Size, line: Str) -> Text {
  var lines = copy every_form
  lines[index] = line
  lines.join("\n")
}

// Puts invisible characters around each of the word's own, and a space of any kind before it.
fn disguised(word: Str, edit rng: random.Rng) -> Text {
  var text = pick(spaces, edit rng) + pick(invisibles, edit rng)
  for c in word.chars { text.add("{c}" + pick(invisibles, edit rng)) }
  text
}

test "no word is ignored unless it's in a comment" (seed: Int) {
  var rng = random.new(seed)
  plain = parse(every_form.join("\n"))
  for index, line in every_form {
    words = line.words().list()
    for at in 1..=words.size {
      extra = pick(["", "#", "##", "x#"], edit rng) + pick(["7", "x", "cy=7", "#", "!"], edit rng)
      if extra == "#" { continue }
      longer = "{words[..at].join(" ")}{disguised(extra, edit rng)} {words[at..].join(" ")}"
      text = with_line(index, longer)
      expect mistake_in(text) != "none" or parse(text) != plain
      if extra.starts_with("#") {
        expect mistake_in(text)
          == "{index + 1}: {extra} can't start with #, and a comment needs a space after its #"
      }
    }
  }
}

test "a comment changes nothing, whatever it says" (remark: Text, seed: Int) {
  var rng = random.new(seed)
  plain = parse(every_form.join("\n"))
  var said = remark.replace("\n", " ")
  for ending in unusual_endings { said = said.replace(ending, " ") }
  for index, line in every_form {
    hash = disguised("#", edit rng) + pick(["", "", "\u{200f}"], edit rng)
    expect parse(with_line(index, line + hash)) == plain
    expect parse(with_line(index, "{line}{hash}{pick(spaces, edit rng)}#1 {said}")) == plain
    expect parse(with_line(index, "{hash}{said}\n{line}")) == plain
  }
}

const unusual_endings: List<Text> = ["\r", "\u{b}", "\u{c}", "\u{85}", "\u{2028}", "\u{2029}"]

// Up to two spaces of any kind, which include the unusual line endings.
fn any_padding(edit rng: random.Rng) -> Text {
  choices = unusual_endings + [" ", "\t", "\u{a0}", "\u{3000}"]
  List.filled_by(rng.below(3), _ => pick(choices, edit rng)).join("")
}

test "no step is lost to a line ending" (seed: Int) {
  var rng = random.new(seed)
  for index, line in every_form {
    earlier = every_form[..index].map(step => step + pick(["\n", "\r\n"], edit rng)).join("")
    for ending in unusual_endings {
      for first in ["#", "# slip", "{line} # slip", line] {
        gap = any_padding(edit rng) + ending + any_padding(edit rng)
        expect mistake_in("{earlier}{first}{gap}{pick(every_form, edit rng)}\n")
          == "{index + 1}: it has an unusual line ending"
      }
    }
  }
}

test "a line ending with only spaces on one side isn't a mistake in itself" (seed: Int) {
  var rng = random.new(seed)
  plain = parse(every_form.join("\n"))
  for index, line in every_form {
    start = pick(["\r", "\u{c}", " \r\u{a0}\r "], edit rng)
    expect parse(with_line(index, "{start}{line} # slip{any_padding(edit rng)}")) == plain
    expect parse(with_line(index, "{line}{start}")) == plain
    for ending in ["\u{b}", "\u{85}", "\u{2028}", "\u{2029}"] {
      expect mistake_in(with_line(index, pick([ending + line, line + ending], edit rng)))
        == "{index + 1}: it has a character that can't be shown"
    }
  }
}
