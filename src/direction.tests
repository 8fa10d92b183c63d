// The marks that a ranking puts around right-to-left names.
import random
import server/scenarios
import ./edits { EntrantId, entry }
import ./main { expect_script }
import ./ranking
import ./report { Three, nothing_seen, ranking_lines, roster }
import ./script { Roster }

const ron = "\u{5e8}\u{5d5}\u{5df}"
const dana = "\u{5d3}\u{5e0}\u{5d4}"
const tal = "\u{5d8}\u{5dc}"
const mark = "\u{200e}"

test "show puts marks around right-to-left names, under its first line" with scenarios {
  expect_script(
    [
      "judges hana {ron}",
      "entrants Ben {dana} {tal}",
      "score hana {dana} 9",
      "score {ron} {dana} 6",
      "score hana {dana} 7 for {ron}",
      "score hana Ben 5",
      "withdraw hana {tal}",
      "wait 20",
      "show hana",
    ],
    [
      "hana#1 sets hana's score for {dana} to 9, having seen hana=0 {ron}=0",
      "{ron}#1 sets {ron}'s score for {dana} to 6, having seen hana=0 {ron}=0",
      "hana#2 sets {ron}'s score for {dana} to 7, having seen hana=1 {ron}=0",
      "hana#3 sets hana's score for Ben to 5, having seen hana=2 {ron}=0",
      "hana#4 withdraws {tal}, having seen hana=3 {ron}=0",
      "standings on hana, not sealed, at hana=4 {ron}=1",
      "  place  entrant  total  hana  {mark}{ron}{mark}",
      "      1  {mark}{dana}{mark}         16     9   *7",
      "      2  Ben          5     5    -",
      "  * {mark}{ron}{mark}'s score for {mark}{dana}{mark}: 7 (hana#2) wins over 6 ({mark}{ron}{mark}#1)",
      "  withdrawn: {mark}{tal}{mark}",
    ],
  )
}

test "wide names line up, and a right-to-left name has no marks outside a ranking" with scenarios {
  li = "\u{674e}\u{660e}"
  taro = "\u{5c71}\u{7530}\u{592a}\u{90ce}"
  ali = "\u{639}\u{644}\u{64a}"
  expect_script(
    [
      "judges {li}",
      "entrants Zo\u{eb} {ali} {taro}",
      "score {li} {taro} 12",
      "score {li} Zo\u{eb} 7",
      "seal {li} {ali}",
      "show {li} {ali}",
      "cards {li} {ali}",
    ],
    [
      "{li}#1 sets {li}'s score for {taro} to 12, having seen {li}=0",
      "{li}#2 sets {li}'s score for Zo\u{eb} to 7, having seen {li}=1",
      "{li} seals {ali} at {li}=2",
      "{ali} on {li}, sealed at {li}=2",
      "  place  entrant   total  {li}",
      "      1  {taro}     12    12",
      "      2  Zo\u{eb}           7     7",
      "      3  {mark}{ali}{mark}           0     -",
      "cards for {ali} on {li}, sealed at {li}=2",
      "  {li} has not signed; no score for {ali}",
    ],
  )
}

// Characters of the direction classes R, AL and AN, from each block that has them.
const right_to_left =
  "\u{5be}\u{5d3}\u{600}\u{608}\u{60b}\u{60d}\u{61f}\u{639}\u{640}\u{660}\u{669}"
    + "\u{66b}\u{6dd}\u{6fa}\u{710}\u{780}\u{7c0}\u{7fa}\u{8e2}\u{fb1d}\u{fb2a}\u{fd3d}\u{fdfc}\u{fe70}"
    + "\u{fefc}\u{10800}\u{10d30}\u{10e60}\u{10ff6}\u{1e800}\u{1e900}\u{1ec71}\u{1eebb}"

// Characters of other classes. Most are from those same blocks, such as vowel points and Persian
// digits, and the rest have unusual widths.
const not_right_to_left =
  "\u{58f}\u{5b4}\u{606}\u{609}\u{60c}\u{60f}\u{64e}\u{66a}\u{6de}\u{6e9}\u{6f0}"
    + "\u{6f9}\u{7f6}\u{903}\u{fb17}\u{fb1e}\u{fb29}\u{fd3e}\u{fdcf}\u{fdfd}\u{feff}\u{1091f}\u{10b39}"
    + "\u{1e944}\u{1eef0}x7-\u{301}\u{200c}\u{200d}\u{2764}\u{fe0f}\u{d55c}\u{1f3f4}\u{1f3fd}\u{e0067}"

// Returns a name, and how a ranking should print it.
fn any_name(edit rng: random.Rng) -> (Text, Text) {
  var name = "", needs_marks = false
  for _ in 0..rng.between(1, 9) {
    is_right_to_left = rng.chance(0.15)
    choices = (if is_right_to_left { right_to_left } else { not_right_to_left }).char_list()
    name.push_char(choices[rng.below(choices.size)])
    needs_marks = needs_marks or is_right_to_left
  }

  (name, if needs_marks { "\u{200e}{name}\u{200e}" } else { name })
}

test "just the right-to-left names are marked, wherever they are, and no padding changes" (
  made_up: List<(Three, Three, Three, i8)>,
  withdrawn: List<Three>,
  seed: Int,
) {
  var rng = random.new(seed)
  counted = made_up.map(
    ((author, judge, entrant, points)) => entry(author, nothing_seen, points, judge, entrant)
  )
  ranked = ranking.rank(counted, 3, 3, withdrawn.map(entrant => EntrantId(entrant)))
  names = List.filled_by(6, _ => any_name(edit rng))
  listed = names.map(((name, _)) => name)
  lines = ranking_lines(Roster { judges: listed[..3], entrants: listed[3..] }, ranked)

  var expected = ranking_lines(roster, ranked).join("\n")
  for at, plain in roster.judges + roster.entrants {
    expected = expected.replace(plain, names[at].1)
  }

  words = lines.map(line => line.words().map(word => "{word}"))
  expect words == expected.lines().map(line => line.words().map(word => "{word}"))

  // format_table leaves the marks out.
  height = 1 + ranked.rows.size
  expect lines[..height].map(line => line.replace("\u{200e}", "") + "\n").join("")
    == unicode.format_table(words[..height], [:right, :left, :right, :right, :right, :right])
}
