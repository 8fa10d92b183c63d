import server/scenarios
import ./edits { entry }
import ./main { expect_play, expect_script }

// The winning points, followed by the losing ones.
fn outcome(rivals: [Entry]) -> List<Int> {
  score = resolve(rivals) else return []
  [score.winner.points] + score.losers.map(loser => loser.points)
}

expect outcome([]) == []

test "a correction replaces what its author had seen, even from the head judge" {
  expect outcome([entry(0, [0, 0, 0, 0], 5, judge: 2), entry(3, [1, 0, 0, 0], 6, judge: 2)]) == [6]
  expect outcome([entry(1, [0, 0, 0, 0], 5, judge: 2), entry(1, [0, 1, 0, 0], 6, judge: 2)]) == [6]
}

test "a conflict goes to the head judge, then the score's judge, then the first listed" {
  (winner, loser) = each((0, 1), (0, 2), (0, 3), (2, 1), (2, 3), (1, 3))
  wins = entry(winner, [0, 0, 0, 0], 4, judge: 2)
  loses = entry(loser, [0, 0, 0, 0], 9, judge: 2)
  expect outcome([wins, loses]) == [4, 9]
  expect outcome([loses, wins]) == [4, 9]
}

test "a correction settles only the side of a conflict that it has seen" {
  conflict = [entry(0, [0, 0, 0, 0], 5, judge: 2), entry(1, [0, 0, 0, 0], 8, judge: 2)]
  expect outcome([conflict[0], conflict[1], entry(3, [1, 0, 0, 0], 6, judge: 2)]) == [8, 6]
  expect outcome([conflict[0], conflict[1], entry(3, [1, 1, 0, 0], 6, judge: 2)]) == [6]
}

test "every loser is shown, and stays in the log once the conflict is settled" with scenarios {
  expect_play(
    [
      "score bo Ada 1 for cy",
      "score cy Ada 2",
      "score hana Ada 3 for cy",
      "sync",
      "show bo",
      "score cy Ada 4",
      "show cy",
      "log cy",
    ],
    [
      "bo#1 sets cy's score for Ada to 1, having seen hana=0 bo=0 cy=0",
      "cy#1 sets cy's score for Ada to 2, having seen hana=0 bo=0 cy=0",
      "hana#1 sets cy's score for Ada to 3, having seen hana=0 bo=0 cy=0",
      "in sync at tick 1",
      "standings on bo, not sealed, at hana=1 bo=1 cy=1",
      "  place  entrant  total  hana  bo  cy",
      "      1  Ada          3     -   -  *3",
      "  * cy's score for Ada: 3 (hana#1) wins over 1 (bo#1) and 2 (cy#1)",
      "cy#2 sets cy's score for Ada to 4, having seen hana=1 bo=1 cy=1",
      "standings on cy, not sealed, at hana=1 bo=1 cy=2",
      "  place  entrant  total  hana  bo  cy",
      "      1  Ada          4     -   -   4",
      "cy holds 4 edits and 0 seals",
      "  hana#1 sets cy's score for Ada to 3, having seen hana=0 bo=0 cy=0",
      "  bo#1 sets cy's score for Ada to 1, having seen hana=0 bo=0 cy=0",
      "  cy#1 sets cy's score for Ada to 2, having seen hana=0 bo=0 cy=0",
      "  cy#2 sets cy's score for Ada to 4, having seen hana=1 bo=1 cy=1",
    ],
  )
}

test "a seal keeps its conflicts, though a later edit settles one in the standings" with scenarios {
  expect_script(
    [
      "judges hana bo cy di",
      "entrants Ada Ben Cleo Dov",
      "score di Ada 1 for cy",
      "score bo Ada 2 for cy",
      "score cy Ada 6",
      "score di Cleo 9 for hana",
      "score bo Cleo 6 for hana",
      "score di Ben -2",
      "wait 20",
      "seal hana final",
      "score hana Ada 7 for cy",
      "wait 20",
      "show di final",
      "show di",
    ],
    [
      "di#1 sets cy's score for Ada to 1, having seen hana=0 bo=0 cy=0 di=0",
      "bo#1 sets cy's score for Ada to 2, having seen hana=0 bo=0 cy=0 di=0",
      "cy#1 sets cy's score for Ada to 6, having seen hana=0 bo=0 cy=0 di=0",
      "di#2 sets hana's score for Cleo to 9, having seen hana=0 bo=0 cy=0 di=1",
      "bo#2 sets hana's score for Cleo to 6, having seen hana=0 bo=1 cy=0 di=0",
      "di#3 sets di's score for Ben to -2, having seen hana=0 bo=0 cy=0 di=2",
      "hana seals final at hana=0 bo=2 cy=1 di=3",
      "hana#1 sets cy's score for Ada to 7, having seen hana=0 bo=2 cy=1 di=3",
      "final on di, sealed at hana=0 bo=2 cy=1 di=3",
      "  place  entrant  total  hana  bo  cy  di",
      "      1  Ada          6     -   -  *6   -",
      "      1  Cleo         6    *6   -   -   -",
      "      3  Dov          0     -   -   -   -",
      "      4  Ben         -2     -   -   -  -2",
      "  * cy's score for Ada: 6 (cy#1) wins over 2 (bo#1) and 1 (di#1)",
      "  * hana's score for Cleo: 6 (bo#2) wins over 9 (di#2)",
      "standings on di, not sealed, at hana=1 bo=2 cy=1 di=3",
      "  place  entrant  total  hana  bo  cy  di",
      "      1  Ada          7     -   -   7   -",
      "      2  Cleo         6    *6   -   -   -",
      "      3  Dov          0     -   -   -   -",
      "      4  Ben         -2     -   -   -  -2",
      "  * hana's score for Cleo: 6 (bo#2) wins over 9 (di#2)",
    ],
  )
}
