import ./edits { Signature, Vector, entry, score_edit }
import ./ranking { Tally, Row }

pub type Three = Size where it < 3

pub const roster = Roster { judges: ["hana", "bo", "cy"], entrants: ["Ada", "Ben", "Cleo"] }

pub const nothing_seen: Vector = [0, 0, 0]

expect edit_text(roster, :signature(Signature { author: 1, seen: [2, 2, 0] }))
  == "bo#3 signs bo's card, having seen hana=2 bo=2 cy=0"

test "a refusal words each of its gaps, however many" (picks: List<(Three, u8, Three?)>) {
  var gaps = List<Gap>(), phrases = List<Text>()
  for (author, start, dependent) in picks {
    name = roster.judges[author]
    span = Span { author, start, end: Int(start) + 2 }
    named = "{name}#{Int(start) + 1} to {name}#{Int(start) + 2}"
    if dependent is some(other) {
      gaps.push(:outside(score_edit(other, nothing_seen, judge: 0), span))
      phrases.push("{roster.judges[other]}#1 depends on {named}, outside the cut")
    } else {
      gaps.push(:absent(span))
      phrases.push("it lacks {named}")
    }
  }

  expect seal_refusal_lines(roster, head, "final", :incomplete(gaps))
    == ["hana refuses to seal final: {phrases.join("; ")}"]
}

test "conflicts are listed for every judge and entrant, in the table's order" {
  counted = [
    entry(0, nothing_seen, 1, judge: 1, entrant: 0),
    entry(1, nothing_seen, 2, judge: 1, entrant: 0),
    entry(1, nothing_seen, 3, judge: 2, entrant: 0),
    entry(2, nothing_seen, 4, judge: 2, entrant: 0),
    entry(0, nothing_seen, 9, judge: 0, entrant: 1),
    entry(2, nothing_seen, -6, judge: 0, entrant: 1),
    entry(1, nothing_seen, 5, judge: 1, entrant: 2),
  ]
  expect ranking_lines(roster, ranking.rank(counted, 3, 3, [])) == [
    "place  entrant  total  hana  bo  cy",
    "    1  Ben          9    *9   -   -",
    "    2  Ada          5     -  *1  *4",
    "    2  Cleo         5     -   5   -",
    "* hana's score for Ben: 9 (hana#1) wins over -6 (cy#1)",
    "* bo's score for Ada: 1 (hana#1) wins over 2 (bo#1)",
    "* cy's score for Ada: 4 (cy#1) wins over 3 (bo#1)",
  ]
}

// Each cell is a list of authors and their points, with the winner first.
data MadeUpRow { place: u8, entrant: Three, total: Int, cells: [List<(Three, Int)>; 3] }

test "every winning and losing value of a ranking is printed" (made_up: List<MadeUpRow>) {
  var rows = List<Row>(), table_rows: List<Text> = ["place entrant total hana bo cy"]
  var conflict_lines = List<Text>()
  for MadeUpRow { place, entrant, total, cells } in made_up {
    var scores = List<Score?>(), printed = "{place} {roster.entrants[entrant]} {total}"
    for judge, cell in cells {
      changes = cell.map(((author, points)) => entry(author, nothing_seen, points, judge, entrant))
      values = cell.map(((author, points)) => "{points} ({roster.judges[author]}#1)")
      scores.push(changes.first().map(winner => Score { winner, losers: changes[1..] }))
      printed.add(match cell {
        [] => " -"
        [(_, points)] => " {points}"
        [(_, points), ..] => " *{points}"
      })

      if cell.size > 1 {
        conflict_lines.push(
          "* {roster.judges[judge]}'s score for {roster.entrants[entrant]}: "
            + "{values[0]} wins over {values[1..].join(" and ")}"
        )
      }
    }

    rows.push(Row { place, tally: Tally { entrant, scores, total } })
    table_rows.push(printed)
  }

  without_padding = ranking_lines(roster, Ranking { rows, withdrawn: [] })
    .map(line => line.words().list().join(" "))
  expect without_padding == table_rows + conflict_lines
}
