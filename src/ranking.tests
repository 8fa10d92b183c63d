import server/scenarios
import ./edits { entry }
import ./main { expect_script }

// Each row's place, entrant and total, in a contest with two judges.
fn outline(counted: [Entry], entrant_count: Size, withdrawn: [EntrantId] = []) -> Text {
  rows = rank(counted, 2, entrant_count, withdrawn).rows
  rows.map(row => "{row.place}:{row.tally.entrant}={row.tally.total}").join(" ")
}

expect outline([], 0) == ""
expect outline([], 2) == "1:0=0 1:1=0"

test "ties share a place, and an entrant with no score is above one with a penalty" {
  counted = [
    entry(0, [0, 0], 7, entrant: 3),
    entry(0, [1, 0], 3, entrant: 1),
    entry(1, [0, 0], 4, entrant: 1),
    entry(1, [0, 1], -2),
  ]
  expect outline(counted, 4) == "1:1=7 1:3=7 3:2=0 4:0=-2"
  expect outline(counted, 4, withdrawn: [1]) == "1:3=7 2:2=0 3:0=-2"
}

test "only the winner of a conflict is added" {
  expect outline([entry(0, [0, 0], 3, judge: 1), entry(1, [0, 0], 9)], 1) == "1:0=3"
}

test "a total can be larger than any one score can" {
  most = Int.max_value()
  expect outline([entry(0, [0, 0], most), entry(1, [0, 0], most)], 1) == "1:0=18446744073709551614"
}

test "the largest and the smallest totals are shown in full" with scenarios {
  expect_script(
    [
      "judges hana bo",
      "entrants Ada Ben",
      "score hana Ada -9223372036854775808",
      "score hana Ada -9223372036854775808 for bo",
      "score hana Ben 9223372036854775807",
      "score hana Ben 9223372036854775807 for bo",
      "show hana",
    ],
    [
      "hana#1 sets hana's score for Ada to -9223372036854775808, having seen hana=0 bo=0",
      "hana#2 sets bo's score for Ada to -9223372036854775808, having seen hana=1 bo=0",
      "hana#3 sets hana's score for Ben to 9223372036854775807, having seen hana=2 bo=0",
      "hana#4 sets bo's score for Ben to 9223372036854775807, having seen hana=3 bo=0",
      "standings on hana, not sealed, at hana=4 bo=0",
      "  place  entrant                  total                  hana                    bo",
      "      1  Ben       18446744073709551614   9223372036854775807   9223372036854775807",
      "      2  Ada      -18446744073709551616  -9223372036854775808  -9223372036854775808",
    ],
  )
}
