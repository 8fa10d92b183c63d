import random

const header = "judges hana bo cy  # The first is the head judge.\n\nentrants Ada Ben\n"

fn step_of(line: Str) -> Step { parse(header + line).steps[0] }

fn mistake_in(text: Str) -> Text {
  _ = parse(text) catch mistake { return "{mistake.line_number}: {mistake.message}" }
  "none"
}

expect parse(header).roster == Roster { judges: ["hana", "bo", "cy"], entrants: ["Ada", "Ben"] }

test "a name keeps the invisible characters that shape it" {
  name = "\u{639}\u{644}\u{6cc}\u{200c}\u{631}\u{636}\u{627}"
  expect parse("judges {name}\nentrants {name}\nseal {name} {name}")
    == Script { roster: Roster { judges: [name], entrants: [name] }, steps: [:seal(0, name, none)] }
}

test step_of {
  "score bo Ben -3"         => :score(1, 1, 1, -3)
  "score bo Ada 8 for cy"   => :score(1, 2, 0, 8)
  "sign cy"                 => :sign(2)
  "withdraw cy Ben"         => :withdraw(2, 1)
  "seal hana final"         => :seal(0, "final", none)
  "seal hana a cy=2 hana=1" => :seal(0, "a", [1, 0, 2])
  "seal hana a#2 bo=1 # b"  => :seal(0, "a#2", [0, 1, 0])
  "certify hana final"      => :certify(0, "final", none)
  "certify hana a cy=2"     => :certify(0, "a", [0, 0, 2])
  "show cy"                 => :show(2, none)
  "show cy final"           => :show(2, "final")
  "cards cy"                => :cards(2, none)
  "cards cy final"          => :cards(2, "final")
  "log bo"                  => :log(1)
  "network"                 => :network(Conditions { loss: 0, repeat: 0, max_delay: 1 })
  "network delay=4 loss=20" => :network(Conditions { loss: 20, repeat: 0, max_delay: 4 })
  "network repeat=100"      => :network(Conditions { loss: 0, repeat: 100, max_delay: 1 })
  "split bo cy"             => :split([1, 2])
  "  join\tcy\r\n"          => :join([2])
  "wait 5"                  => :wait(5)
  "sync"                    => :sync(10_000)
  "sync 20"                 => :sync(20)
  "crash bo"                => :crash(1, none)
  "crash bo saving 0"       => :crash(1, 0)
  "restart bo"              => :restart(1)
}

test mistake_in {
  ""                               => "1: expected the judges and the entrants"
  "entrants Ada"                   => "1: expected judges NAME..."
  "judges bo\nentrants"            => "2: expected entrants NAME..."
  "judges bo bo"                   => "1: bo is listed twice"
  "judges b=o"                     => "1: the name b=o can't have an = in it"
  "judges b\u{1b}o"                => "1: it has a character that can't be shown"
  "judges bo\u{2028}cy"            => "1: it has an unusual line ending"
  "judges bo\u{2028}"              => "1: it has a character that can't be shown"
  "judges bo\r\u{200b}"            => "1: it has an unusual line ending"
  "judges \u{202e} bo"             => "1: it has a character that can't be shown"
  "judges bo \u{202e}# yc"         => "1: it has a character that can't be shown"
  header + "dance"                 => "4: dance isn't a step"
  header + "split"                 => "4: expected split TABLET..."
  header + "score di Ada 1"        => "4: di isn't a judge"
  header + "score bo Al 1"         => "4: Al isn't an entrant"
  header + "withdraw bo Al"        => "4: Al isn't an entrant"
  header + "withdraw hana Ada Ben" => "4: expected withdraw TABLET ENTRANT"
  header + "score bo Ada 8.5"      => "4: '8.5' isn't a whole number of up to 64 bits"
  header + "seal hana bo=1"        => "4: expected the seal's name before bo=1"
  header + "certify hana bo=1"     => "4: expected the seal's name before bo=1"
  header + "seal hana a bo"        => "4: expected bo=NUMBER"
  header + "seal hana a bo=1 bo=2" => "4: bo is given twice"
  header + "seal hana a bo=-1"     => "4: -1 isn't from 0 to 2^56"
  header + "network loss=101"      => "4: 101 isn't from 0 to 100"
  header + "network delay=0"       => "4: the delay has to be at least 1"
}

// Each row is the ways to type one piece of a name. No two rows look the same.
const pieces: List<List<Text>> = [
  ["a", "a\u{e0067}", "a\u{200b}\u{e0067}\u{e007f}"],
  ["A"],
  ["e"],
  ["\u{e9}", "e\u{301}"],
  ["\u{1ec7}", "e\u{323}\u{302}", "e\u{302}\u{323}", "\u{ea}\u{323}", "e\u{34f}\u{323}\u{302}"],
  ["\u{d55c}", "\u{1112}\u{1161}\u{11ab}"],
  ["\u{2764}", "\u{2764}\u{fe0f}"],
  // Tags count after a black flag, but not after a white one, or once a visible character has come.
  ["\u{1f3f3}", "\u{1f3f3}\u{e0067}\u{e007f}"],
  ["\u{1f3f4}", "\u{1f3f4}\u{fe0f}", "\u{1f3f4}\u{e0001}", "\u{1f3f4}\u{e001f}\u{e0080}"],
  ["\u{1f3f4}\u{301}", "\u{1f3f4}\u{301}\u{e0067}"],
  ["\u{1f3f4}\u{e0020}", "\u{1f3f4}\u{e0001}\u{e0020}"],
  ["\u{1f3f4}\u{e007f}"],
  ["\u{1f3f4}\u{e0067}", "\u{1f3f4}\u{fe0f}\u{200d}\u{e0067}"],
  ["\u{1f3f4}\u{e0067}\u{e0062}", "\u{1f3f4}\u{e0067}\u{200b}\u{e0062}"],
  ["\u{1f3f4}\u{e0067}\u{e007f}", "\u{1f3f4}\u{ad}\u{e0067}\u{ad}\u{e007f}"],
  ["\u{1f3f4}\u{e0067}\u{e007f}\u{e0062}"],
]

const invisibles: List<Text> = ["", "", "\u{200b}", "\u{200c}", "\u{200d}", "\u{ad}", "\u{feff}"]
const spaces: List<Text> = [" ", "\t", "\u{a0}", "\u{2009}", "\u{3000}", " \u{200b} "]

type Piece = Size where it < 16
type Name = List<Piece> where 1 <= it.size <= 3

fn pick(choices: [Text], edit rng: random.Rng) -> Text { choices[rng.below(choices.size)] }

fn typed(name: [Piece], edit rng: random.Rng) -> Text {
  var text = pick(invisibles, edit rng)
  for piece in name {
    text.add(pick(pieces[piece], edit rng) + pick(invisibles, edit rng))
  }

  text
}

// Types each A and B as that name, and each space, in a way of its own.
fn typed_script(outline: Str, a: Name, b: Name, seed: Int) -> Text {
  var rng = random.new(seed), text = ""
  for c in outline.chars {
    match c {
      'A' => text.add(typed(a, edit rng))
      'B' => text.add(typed(b, edit rng))
      ' ' => text.add(pick(spaces, edit rng) + if rng.chance(0.2) { " " } else { "" })
      else => text.push_char(c)
    }
  }

  text
}

test "judges and entrants are the same exactly when they look the same" (
  a: Name,
  b: Name,
  seed: Int,
) {
  text = typed_script("judges A B # x\nentrants A B \nscore B A 1 for A\nseal A x B=2 ", a, b, seed)
  if a == b {
    expect mistake_in(text).ends_with("is listed twice")
    return
  }

  parsed = parse(text)
  expect parsed.roster.judges.size == 2 and parsed.roster.entrants.size == 2
  expect parsed.steps == [:score(1, 0, 0, 1), :seal(0, "x", [0, 2])]
}

test "a name can't be listed or counted twice, however it's typed" (name: Name, seed: Int) {
  outline = each("judges A B", "judges x\nentrants A B", "judges A\nentrants x\nseal A x A=1 B=2")
  expect mistake_in(typed_script(outline, name, name, seed)).ends_with(" twice")
}

test "seals are the same exactly when their names look the same" (a: Name, b: Name, seed: Int) {
  outline = "judges x\nentrants y\nseal x A \nseal x A x=1\nshow x A # z\nseal x B"
  [:seal(_, first, none), :seal(_, again, _), :show(_, some(shown)), :seal(_, other, none)] =
    parse(typed_script(outline, a, b, seed)).steps else panic("the steps were misread")
  expect again == first and shown == first
  expect (other == first) == (a == b)
}

test "names that differ in just one piece are never confused" (stem: Name, seed: Int) {
  var rng = random.new(seed)
  names = List.filled_by(pieces.size, piece => [Piece(piece)] + stem)
  listed = names.map(name => typed(name, edit rng)).join(" ")
  lines = names.map(name => {
    again = "\u{e0067}" + typed(name, edit rng)  // A tag at the start follows no flag.
    "score {again} {typed(name, edit rng)} 1\nseal {again} {typed(name, edit rng)}"
  })

  steps = parse("judges {listed}\nentrants {listed}\n{lines.join("\n")}").steps
  var seal_names = Set<Text>()
  for at in 0..names.size {
    expect steps[2 * at] == :score(at, at, at, 1)
    expect steps[2 * at + 1] is :seal(_, name, _) and seal_names.add(name)
  }
}

// A script with every form of line.
const every_form: List<Text> = [
  "judges hana bo cy",
  "entrants Ada Ben",
  "score bo Ada 1",
  "score bo Ada 1 for cy",
  "sign bo",
  "withdraw hana Ben",
  "seal hana final",
  "seal hana final hana=1 bo=2",
  "certify hana final",
  "certify hana final hana=1 bo=2",
  "show bo",
  "show bo final",
  "cards bo",
  "cards bo final",
  "log bo",
  "network",
  "network loss=1 repeat=2 delay=3",
  "split bo cy",
  "join bo cy",
  "wait 1",
  "sync",
  "sync 1",
  "crash bo",
  "crash bo saving 1",
  "restart bo",
]

fn with_line(index: Size, line: Str) -> Text {
  var lines = copy every_form
  lines[index] = line
  lines.join("\n")
}

// Puts invisible characters around each of the word's own, and a space of any kind before it.
fn disguised(word: Str, edit rng: random.Rng) -> Text {
  var text = pick(spaces, edit rng) + pick(invisibles, edit rng)
  for c in word.chars { text.add("{c}" + pick(invisibles, edit rng)) }
  text
}

test "no word is ignored unless it's in a comment" (seed: Int) {
  var rng = random.new(seed)
  plain = parse(every_form.join("\n"))
  for index, line in every_form {
    words = line.words().list()
    for at in 1..=words.size {
      extra = pick(["", "#", "##", "x#"], edit rng) + pick(["7", "x", "cy=7", "#", "!"], edit rng)
      if extra == "#" { continue }
      longer = "{words[..at].join(" ")}{disguised(extra, edit rng)} {words[at..].join(" ")}"
      text = with_line(index, longer)
      expect mistake_in(text) != "none" or parse(text) != plain
      if extra.starts_with("#") {
        expect mistake_in(text)
          == "{index + 1}: {extra} can't start with #, and a comment needs a space after its #"
      }
    }
  }
}

test "a comment changes nothing, whatever it says" (remark: Text, seed: Int) {
  var rng = random.new(seed)
  plain = parse(every_form.join("\n"))
  var said = remark.replace("\n", " ")
  for ending in unusual_endings { said = said.replace(ending, " ") }
  for index, line in every_form {
    hash = disguised("#", edit rng) + pick(["", "", "\u{200f}"], edit rng)
    expect parse(with_line(index, line + hash)) == plain
    expect parse(with_line(index, "{line}{hash}{pick(spaces, edit rng)}#1 {said}")) == plain
    expect parse(with_line(index, "{hash}{said}\n{line}")) == plain
  }
}

const unusual_endings: List<Text> = ["\r", "\u{b}", "\u{c}", "\u{85}", "\u{2028}", "\u{2029}"]

// Up to two spaces of any kind, which include the unusual line endings.
fn any_padding(edit rng: random.Rng) -> Text {
  choices = unusual_endings + [" ", "\t", "\u{a0}", "\u{3000}"]
  List.filled_by(rng.below(3), _ => pick(choices, edit rng)).join("")
}

test "no step is lost to a line ending" (seed: Int) {
  var rng = random.new(seed)
  for index, line in every_form {
    earlier = every_form[..index].map(step => step + pick(["\n", "\r\n"], edit rng)).join("")
    for ending in unusual_endings {
      for first in ["#", "# slip", "{line} # slip", line] {
        gap = any_padding(edit rng) + ending + any_padding(edit rng)
        expect mistake_in("{earlier}{first}{gap}{pick(every_form, edit rng)}\n")
          == "{index + 1}: it has an unusual line ending"
      }
    }
  }
}

test "a line ending with only spaces on one side isn't a mistake in itself" (seed: Int) {
  var rng = random.new(seed)
  plain = parse(every_form.join("\n"))
  for index, line in every_form {
    start = pick(["\r", "\u{c}", " \r\u{a0}\r "], edit rng)
    expect parse(with_line(index, "{start}{line} # slip{any_padding(edit rng)}")) == plain
    expect parse(with_line(index, "{line}{start}")) == plain
    for ending in ["\u{b}", "\u{85}", "\u{2028}", "\u{2029}"] {
      expect mistake_in(with_line(index, pick([ending + line, line + ending], edit rng)))
        == "{index + 1}: it has a character that can't be shown"
    }
  }
}
