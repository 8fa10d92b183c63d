import random
import ./edits { Signature, Vector, entry, score_edit }
import ./ranking { Tally, Row }

type Three = Size where it < 3

const roster = Roster { judges: ["hana", "bo", "cy"], entrants: ["Ada", "Ben", "Cleo"] }

const nothing_seen: Vector = [0, 0, 0]

expect edit_text(roster, :signature(Signature { author: 1, seen: [2, 2, 0] }))
  == "bo#3 signs bo's card, having seen hana=2 bo=2 cy=0"

test "a refusal words each of its gaps, however many" (picks: List<(Three, u8, Three?)>) {
  var gaps = List<Gap>(), phrases = List<Text>()
  for (author, start, dependent) in picks {
    name = roster.judges[author]
    span = Span { author, start, end: Int(start) + 2 }
    named = "{name}#{Int(start) + 1} to {name}#{Int(start) + 2}"
    if dependent is some(other) {
      gaps.push(:outside(score_edit(other, nothing_seen, judge: 0), span))
      phrases.push("{roster.judges[other]}#1 depends on {named}, outside the cut")
    } else {
      gaps.push(:absent(span))
      phrases.push("it lacks {named}")
    }
  }

  expect refusal_text(roster, :incomplete(gaps)) == phrases.join("; ")
}

test "conflicts are listed for every judge and entrant, in the table's order" {
  counted = [
    entry(0, nothing_seen, 1, judge: 1, entrant: 0),
    entry(1, nothing_seen, 2, judge: 1, entrant: 0),
    entry(1, nothing_seen, 3, judge: 2, entrant: 0),
    entry(2, nothing_seen, 4, judge: 2, entrant: 0),
    entry(0, nothing_seen, 9, judge: 0, entrant: 1),
    entry(2, nothing_seen, -6, judge: 0, entrant: 1),
    entry(1, nothing_seen, 5, judge: 1, entrant: 2),
  ]
  expect ranking_lines(roster, ranking.rank(counted, 3, 3, [])) == [
    "place  entrant  total  hana  bo  cy",
    "    1  Ben          9    *9   -   -",
    "    2  Ada          5     -  *1  *4",
    "    2  Cleo         5     -   5   -",
    "* hana's score for Ben: 9 (hana#1) wins over -6 (cy#1)",
    "* bo's score for Ada: 1 (hana#1) wins over 2 (bo#1)",
    "* cy's score for Ada: 4 (cy#1) wins over 3 (bo#1)",
  ]
}

// Each cell is a list of authors and their points, with the winner first.
data MadeUpRow { place: u8, entrant: Three, total: Int, cells: [List<(Three, Int)>; 3] }

test "every winning and losing value of a ranking is printed" (made_up: List<MadeUpRow>) {
  var rows = List<Row>(), table_rows: List<Text> = ["place entrant total hana bo cy"]
  var conflict_lines = List<Text>()
  for MadeUpRow { place, entrant, total, cells } in made_up {
    var scores = List<Score?>(), printed = "{place} {roster.entrants[entrant]} {total}"
    for judge, cell in cells {
      changes = cell.map(((author, points)) => entry(author, nothing_seen, points, judge, entrant))
      values = cell.map(((author, points)) => "{points} ({roster.judges[author]}#1)")
      scores.push(changes.first().map(winner => Score { winner, losers: changes[1..] }))
      printed.add(match cell {
        [] => " -"
        [(_, points)] => " {points}"
        [(_, points), ..] => " *{points}"
      })

      if cell.size > 1 {
        conflict_lines.push(
          "* {roster.judges[judge]}'s score for {roster.entrants[entrant]}: "
            + "{values[0]} wins over {values[1..].join(" and ")}"
        )
      }
    }

    rows.push(Row { place, tally: Tally { entrant, scores, total } })
    table_rows.push(printed)
  }

  without_padding = ranking_lines(roster, Ranking { rows, withdrawn: [] })
    .map(line => line.words().list().join(" "))
  expect without_padding == table_rows + conflict_lines
}

// Characters of the direction classes R, AL and AN, from each block that has them.
const right_to_left =
  "\u{5be}\u{5d3}\u{600}\u{608}\u{60b}\u{60d}\u{61f}\u{639}\u{640}\u{660}\u{669}"
    + "\u{66b}\u{6dd}\u{6fa}\u{710}\u{780}\u{7c0}\u{7fa}\u{8e2}\u{fb1d}\u{fb2a}\u{fd3d}\u{fdfc}\u{fe70}"
    + "\u{fefc}\u{10800}\u{10d30}\u{10e60}\u{10ff6}\u{1e800}\u{1e900}\u{1ec71}\u{1eebb}"

// Characters of other classes. Most are from those same blocks, such as vowel points and Persian
// digits, and the rest have unusual widths.
const not_right_to_left =
  "\u{58f}\u{5b4}\u{606}\u{609}\u{60c}\u{60f}\u{64e}\u{66a}\u{6de}\u{6e9}\u{6f0}"
    + "\u{6f9}\u{7f6}\u{903}\u{fb17}\u{fb1e}\u{fb29}\u{fd3e}\u{fdcf}\u{fdfd}\u{feff}\u{1091f}\u{10b39}"
    + "\u{1e944}\u{1eef0}x7-\u{301}\u{200c}\u{200d}\u{2764}\u{fe0f}\u{d55c}\u{1f3f4}\u{1f3fd}\u{e0067}"

// Returns a name, and how a ranking should print it.
fn any_name(edit rng: random.Rng) -> (Text, Text) {
  var name = "", needs_marks = false
  for _ in 0..rng.between(1, 9) {
    is_right_to_left = rng.chance(0.15)
    choices = (if is_right_to_left { right_to_left } else { not_right_to_left }).char_list()
    name.push_char(choices[rng.below(choices.size)])
    needs_marks = needs_marks or is_right_to_left
  }

  (name, if needs_marks { "\u{200e}{name}\u{200e}" } else { name })
}

test "just the right-to-left names are marked, wherever they are, and no padding changes" (
  made_up: List<(Three, Three, Three, i8)>,
  withdrawn: List<Three>,
  seed: Int,
) {
  var rng = random.new(seed)
  counted = made_up.map(
    ((author, judge, entrant, points)) => entry(author, nothing_seen, points, judge, entrant)
  )
  ranked = ranking.rank(counted, 3, 3, withdrawn.map(entrant => EntrantId(entrant)))
  names = List.filled_by(6, _ => any_name(edit rng))
  listed = names.map(((name, _)) => name)
  lines = ranking_lines(Roster { judges: listed[..3], entrants: listed[3..] }, ranked)

  var expected = ranking_lines(roster, ranked).join("\n")
  for at, plain in roster.judges + roster.entrants {
    expected = expected.replace(plain, names[at].1)
  }

  words = lines.map(line => line.words().map(word => "{word}"))
  expect words == expected.lines().map(line => line.words().map(word => "{word}"))

  // format_table leaves the marks out.
  height = 1 + ranked.rows.size
  expect lines[..height].map(line => line.replace("\u{200e}", "") + "\n").join("")
    == unicode.format_table(words[..height], [:right, :left, :right, :right, :right, :right])
}
