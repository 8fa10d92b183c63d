// Which ways of typing a name are the same name. direction.tests has how one is printed.
import random
import server/scenarios
import ./main { expect_mistake, expect_play, expect_script }
import ./script { Roster, Script, mistake_in, parse }

test "a name keeps the invisible characters that shape it" {
  name = "\u{639}\u{644}\u{6cc}\u{200c}\u{631}\u{636}\u{627}"
  expect parse("judges {name}\nentrants {name}\nseal {name} {name}")
    == Script { roster: Roster { judges: [name], entrants: [name] }, steps: [:seal(0, name, none)] }
}

test "a name can't be sealed again by typing it in another way" with scenarios {
  again = each("cafe\u{301}", "caf\u{e9}\u{a0}", "caf\u{200b}\u{e9}")
  expect_play(
    [
      "score hana Ada 1",
      "seal hana caf\u{e9}",
      "score hana Ada 2",
      "seal hana {again}",
      "show hana {again}",
    ],
    [
      "hana#1 sets hana's score for Ada to 1, having seen hana=0 bo=0 cy=0",
      "hana seals caf\u{e9} at hana=1 bo=0 cy=0",
      "hana#2 sets hana's score for Ada to 2, having seen hana=1 bo=0 cy=0",
      "hana refuses to seal caf\u{e9}: it's already sealed at hana=1 bo=0 cy=0",
      "caf\u{e9} on hana, sealed at hana=1 bo=0 cy=0",
      "  place  entrant  total  hana  bo  cy",
      "      1  Ada          1     1   -   -",
    ],
  )
}

test "certify and cards share seal's names, however they're typed" with scenarios {
  expect_script(
    [
      "judges hana",
      "entrants Ada",
      "score hana Ada 5",
      "sign hana",
      "certify hana caf\u{e9}",
      "seal hana cafe\u{301} hana=1",
      "cards hana caf\u{200b}\u{e9}",
    ],
    [
      "hana#1 sets hana's score for Ada to 5, having seen hana=0",
      "hana#2 signs hana's card, having seen hana=1",
      "hana seals caf\u{e9} at hana=2",
      "hana refuses to seal caf\u{e9}: it's already sealed at hana=2",
      "cards for caf\u{e9} on hana, sealed at hana=2",
      "  hana signed with hana#2",
    ],
  )
}

const england = "\u{1f3f4}\u{e0067}\u{e0062}\u{e0065}\u{e006e}\u{e0067}\u{e007f}"
const scotland = "\u{1f3f4}\u{e0067}\u{e0062}\u{e0073}\u{e0063}\u{e0074}\u{e007f}"

test "the flags of England and Scotland are two names" with scenarios {
  expect_script(
    [
      "judges hana",
      "entrants {england} {scotland} Ada",
      "score hana \u{1f3f4}\u{fe0f}{scotland.trim_prefix("\u{1f3f4}")} 9",
      "seal hana heat{england}",
      "score hana Ada\u{e0067} 4",
      "seal hana heat{scotland}",
      "cards hana heat{scotland}",
    ],
    [
      "hana#1 sets hana's score for {scotland} to 9, having seen hana=0",
      "hana seals heat{england} at hana=1",
      "hana#2 sets hana's score for Ada to 4, having seen hana=1",
      "hana seals heat{scotland} at hana=2",
      "cards for heat{scotland} on hana, sealed at hana=2",
      "  hana has not signed; no score for {england}",
    ],
  )
}

test "a step for Scotland doesn't go to England" with scenarios {
  step = each("withdraw hana {scotland}\n", "score hana {scotland} 9\n")
  expect_mistake(["judges hana", "entrants {england} Ben", step], 3, "{scotland} isn't an entrant")
}

// Each row is the ways to type one piece of a name. No two rows look the same.
const pieces: List<List<Text>> = [
  ["a", "a\u{e0067}", "a\u{200b}\u{e0067}\u{e007f}"],
  ["A"],
  ["e"],
  ["\u{e9}", "e\u{301}"],
  ["\u{1ec7}", "e\u{323}\u{302}", "e\u{302}\u{323}", "\u{ea}\u{323}", "e\u{34f}\u{323}\u{302}"],
  ["\u{d55c}", "\u{1112}\u{1161}\u{11ab}"],
  ["\u{2764}", "\u{2764}\u{fe0f}"],
  // Tags count after a black flag, but not after a white one, or once a visible character has come.
  ["\u{1f3f3}", "\u{1f3f3}\u{e0067}\u{e007f}"],
  ["\u{1f3f4}", "\u{1f3f4}\u{fe0f}", "\u{1f3f4}\u{e0001}", "\u{1f3f4}\u{e001f}\u{e0080}"],
  ["\u{1f3f4}\u{301}", "\u{1f3f4}\u{301}\u{e0067}"],
  ["\u{1f3f4}\u{e0020}", "\u{1f3f4}\u{e0001}\u{e0020}"],
  ["\u{1f3f4}\u{e007f}"],
  ["\u{1f3f4}\u{e0067}", "\u{1f3f4}\u{fe0f}\u{200d}\u{e0067}"],
  ["\u{1f3f4}\u{e0067}\u{e0062}", "\u{1f3f4}\u{e0067}\u{200b}\u{e0062}"],
  ["\u{1f3f4}\u{e0067}\u{e007f}", "\u{1f3f4}\u{ad}\u{e0067}\u{ad}\u{e007f}"],
  ["\u{1f3f4}\u{e0067}\u{e007f}\u{e0062}"],
]

pub const invisibles: List<Text> = [
  "",
  "",
  "\u{200b}",
  "\u{200c}",
  "\u{200d}",
  "\u{ad}",
  "\u{feff}",
]

pub const spaces: List<Text> = [" ", "\t", "\u{a0}", "\u{2009}", "\u{3000}", " \u{200b} "]

type Piece = Size where it < 16
type Name = List<Piece> where 1 <= it.size <= 3

pub fn pick(choices: [Text], edit rng: random.Rng) -> Text { choices[rng.below(choices.size)] }

fn typed(name: [Piece], edit rng: random.Rng) -> Text {
  var text = pick(invisibles, edit rng)
  for piece in name {
    text.add(pick(pieces[piece], edit rng) + pick(invisibles, edit rng))
  }

  text
}

// Types each A and B as that name, and each space, in a way of its own.
fn typed_script(outline: Str, a: Name, b: Name, seed: Int) -> Text {
  var rng = random.new(seed), text = ""
  for c in outline.chars {
    match c {
      'A' => text.add(typed(a, edit rng))
      'B' => text.add(typed(b, edit rng))
      ' ' => text.add(pick(spaces, edit rng) + if rng.chance(0.2) { " " } else { "" })
      else => text.push_char(c)
    }
  }

  text
}

test "judges and entrants are the same exactly when they look the same" (
  a: Name,
  b: Name,
  seed: Int,
) {
  text = typed_script("judges A B # x\nentrants A B \nscore B A 1 for A\nseal A x B=2 ", a, b, seed)
  if a == b {
    expect mistake_in(text).ends_with("is listed twice")
    return
  }

  parsed = parse(text)
  expect parsed.roster.judges.size == 2 and parsed.roster.entrants.size == 2
  expect parsed.steps == [:score(1, 0, 0, 1), :seal(0, "x", [0, 2])]
}

test "a name can't be listed or counted twice, however it's typed" (name: Name, seed: Int) {
  outline = each("judges A B", "judges x\nentrants A B", "judges A\nentrants x\nseal A x A=1 B=2")
  expect mistake_in(typed_script(outline, name, name, seed)).ends_with(" twice")
}

test "seals are the same exactly when their names look the same" (a: Name, b: Name, seed: Int) {
  outline = "judges x\nentrants y\nseal x A \nseal x A x=1\nshow x A # z\nseal x B"
  [:seal(_, first, none), :seal(_, again, _), :show(_, some(shown)), :seal(_, other, none)] =
    parse(typed_script(outline, a, b, seed)).steps else panic("the steps were misread")
  expect again == first and shown == first
  expect (other == first) == (a == b)
}

test "names that differ in just one piece are never confused" (stem: Name, seed: Int) {
  var rng = random.new(seed)
  names = List.filled_by(pieces.size, piece => [Piece(piece)] + stem)
  listed = names.map(name => typed(name, edit rng)).join(" ")
  lines = names.map(name => {
    again = "\u{e0067}" + typed(name, edit rng)  // A tag at the start follows no flag.
    "score {again} {typed(name, edit rng)} 1\nseal {again} {typed(name, edit rng)}"
  })

  steps = parse("judges {listed}\nentrants {listed}\n{lines.join("\n")}").steps
  var seal_names = Set<Text>()
  for at in 0..names.size {
    expect steps[2 * at] == :score(at, at, at, 1)
    expect steps[2 * at + 1] is :seal(_, name, _) and seal_names.add(name)
  }
}
